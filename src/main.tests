// These tests run the real main on a simulated machine.
import io
import sim
import server/scenarios {
  CommandResult, main_host, read_file_bytes, run_command, start_command, write_file,
}
import ./flights { Copies, Crash, Plan, Reread, Rereads }
import ./recorder { Fate, Format, left_in_log, recorded }

pub const salvage_7 = "salvage log --flight 7 --into store"
pub const salvage_both = "salvage a b --flight 7 --into store"

// Each function whose name begins with `with_` plays a scene on a new machine.
pub fn with_files(files: [(Str, [u8])], scene: fn()) {
  scenarios.run(main, autostart: false, files: files, scene: scene)
}

pub fn with_no_files(scene: fn()) { with_files([], scene) }
pub fn with_log(log: [u8], scene: fn()) { with_files([("log", log)], scene) }
pub fn with_copies(a: [u8], b: [u8], scene: fn()) { with_files([("a", a), ("b", b)], scene) }

// The scene begins once `salvage_7` has finished.
pub fn with_store_of(log: [u8], scene: fn()) {
  with_log(log, () => {
    expect run_command(salvage_7).exit_code == 0
    scene()
  })
}

// Runs a command whose reader has closed the pipe.
pub fn run_unread(arguments: Str) -> CommandResult {
  process = start_command(arguments)
  process.close_output()
  exit_code = process.wait_for_exit(1m) else panic("it ends")
  CommandResult { exit_code, stdout: process.stdout(), stderr: process.stderr() }
}

// The name and bytes of each file in a folder, hidden ones included.
pub fn files_in(folder: Str) -> List<(Text, List<u8>)> {
  main_host().run_function(() => {
    io.list_names("./{folder}").map(name => (name, io.read("./{folder}/{name}")))
  })
}

test "a payload can't break its line or control the terminal" {
  record = Record { time: 5, payload: ['a', ' ', '~', '\n', '\\', 0x1b, 0x7f, 0xff] }
  expect record_line(3, record) == `3 5 a ~\x0a\x5c\x1b\x7f\xff` + "\n"
}

type Fates = List<Fate> where 1 <= it.size <= 8

// Builds flight 7's log, with the pages starting at any place in it.
fn log_with(fates: Fates, landed: Bool, rotation: u8) -> List<u8> {
  var slots = List<List<u8>>()
  for number, fate in fates {
    is_last = number == fates.size - 1
    (new, before) = (recorded(7, number, is_last and landed), recorded(6, number, is_last))
    slots.push(left_in_log(fate, new, before))
  }

  first = Int(rotation) % slots.size
  concat([slots[first..].join([]), slots[..first].join([])])
}

// The model knows what happened to each page, and never looks at the log's bytes.
fn survives(fates: Fates, number: Int) -> Bool { fates.get(number) is some(:intact | :repeated) }

fn model_records(fates: Fates, from: Int, to: Int) -> Text {
  var text = ""
  for sequence in 0..2 * fates.size {
    time = 10 * ((sequence + 1) / 2)
    if survives(fates, sequence / 2) and from <= time <= to {
      text += "{sequence} {time} f7r{sequence}\n"
    }
  }

  text
}

fn model_gaps(fates: Fates, landed: Bool, from: Int, to: Int) -> Text {
  var text = ""
  for start in 0..=fates.size {
    if survives(fates, start) or (start > 0 and not survives(fates, start - 1)) { continue }
    var end = start
    while end < fates.size and not survives(fates, end) { end += 1 }

    if end < fates.size {
      if (from > 10 * end) or (to < 10 * start) { continue }
      text += "missing: records {2 * start} to {2 * end - 1}, "
      text += "between {10 * start} ms and {10 * end} ms\n"
    } else if (start < fates.size or not landed) and to >= 10 * start {
      text += "ending unconfirmed: any records from {2 * start} on, from {10 * start} ms\n"
    }
  }

  text
}

type NearbyTime = Int where 0 <= it <= 90

test "any mix of damage gives what the model says" (
  fates: Fates,
  landed: Bool,
  rotation: u8,
  from: NearbyTime,
  length: NearbyTime,
) with scenarios {
  with_log(log_with(fates, landed, rotation), () => {
    has_survivor = fates.any(fate => fate is :intact | :repeated)
    expect run_command(salvage_7).exit_code == if has_survivor { 0 } else { 1 }
    if not has_survivor { return }

    all_gaps = model_gaps(fates, landed, 0, 1000)
    expect run_command("gaps store").stdout == if all_gaps == "" { "no gaps\n" } else { all_gaps }
    expect run_command("find store").stdout == model_records(fates, 0, 1000)

    to = from + length
    expect run_command("find store --from {from} --to {to}") == CommandResult {
      stdout: model_records(fates, from, to),
      stderr: model_gaps(fates, landed, from, to),
    }
  })
}

// Salvages the log, and compares the store and each of the lookups with the model.
fn expect_salvage_of(crash: Crash, periods: [(Int, Int)]) {
  with_log(crash.log, () => {
    salvaged = run_command(salvage_7)
    expect salvaged.exit_code == if crash.survivors.is_empty() { 1 } else { 0 }
    if crash.survivors.is_empty() { return }

    all_gaps = if crash.gaps() == "" { "no gaps\n" } else { crash.gaps() }
    expect salvaged.stdout.starts_with("flight 7: salvaged {crash.survivors.size.with_commas()} ")
    expect salvaged.stdout.ends_with("\n{crash.warning()}{all_gaps}")
    expect salvaged.stdout.count("warning") == min(crash.old_pages, 1)
    expect read_file_bytes("store/records.pages") == crash.intact_pages.join([])
    expect run_command("gaps store") == CommandResult { stdout: all_gaps }
    expect run_command("find store")
      == CommandResult { stdout: crash.records(), stderr: crash.gaps() }

    for (from, to) in periods {
      expect run_command("find store --from {from} --to {to}")
        == CommandResult { stdout: crash.records(from, to), stderr: crash.gaps(from, to) }

      // With nobody reading the records, the gaps are the same.
      exit_code = if crash.records(from, to) == "" { 0 } else { 141 }
      expect run_unread("find store --from {from} --to {to}")
        == CommandResult { exit_code, stderr: crash.gaps(from, to) }
    }
  })
}

test "pages of any shape go from the log through to find" (plan: Plan) with scenarios {
  crash = plan.crash()
  (a, b) = (sim.one_of(crash.edges()), sim.one_of(crash.edges()))
  expect_salvage_of(crash, [(a, a), (min(a, b), max(a, b))])
}

// Salvages the copies, and compares the report, the store and its trace with the model.
fn expect_salvage_of_copies(copies: Copies, periods: [(Int, Int)]) {
  with_no_files(() => {
    for (name, crash) in copies.named { write_file(name, crash.log) }
    (names, whole) = (copies.named.map(named => named.0), copies.whole)
    salvaged = run_command("salvage {names.join(" ")} --flight 7 --into store")
    expect salvaged.exit_code == if whole.survivors.is_empty() { 1 } else { 0 }
    if whole.survivors.is_empty() { return }

    modeled = salvaged.stdout.lines().filter(line => {
      not line.ends_with(" of flight 6") and not line.ends_with(" torn or blank")
    })

    expect modeled == copies.report().lines()
    expect run_command("find store")
      == CommandResult { stdout: whole.records(), stderr: whole.gaps() }
    expect run_command("trace store")
      == CommandResult { stdout: copies.traced(), stderr: whole.gaps() }
    for (from, to) in periods {
      expect run_command("trace store --from {from} --to {to}")
        == CommandResult { stdout: copies.traced(from, to), stderr: whole.gaps(from, to) }
    }

    // The order of the copies only affects the places.
    expect run_command("salvage {names.reversed().join(" ")} --flight 7 --into reversed").exit_code
      == 0
    for file in ["records.pages", "time.index"] {
      expect read_file_bytes("reversed/{file}") == read_file_bytes("store/{file}")
    }

    for (name, crash) in copies.named { expect read_file_bytes(name) == crash.log }
  })
}

test "any copies of a log go through to trace" (plan: Plan, rereads: Rereads) with scenarios {
  copies = plan.copies(rereads)
  (a, b) = (sim.one_of(copies.whole.edges()), sim.one_of(copies.whole.edges()))
  expect_salvage_of_copies(copies, [(a, a), (min(a, b), max(a, b))])
}

test "the most extreme pages go from the log through to find" with scenarios {
  format = each(Format.all)
  plan = Plan {
    pages: [
      (:few([(:tie, [])]), format, :intact),
      (:crowded(:tie), format, :intact),
      (:few([(:next, "a".bytes), (:tie, []), (:next, []), (:tie, "b".bytes)]), format, :repeated),
      (:one_long(:tie), format, :intact),
      (:crowded(:next), format, :leftover),
      (:few([(:leap, [0, 0xff]), (:to_highest, [])]), format, :intact),
      (:crowded(:tie), format, :intact),
    ],
    leftovers: format,
    landed: each(false, true),
    ends_at_highest_sequence: each(false, true),
    shuffle: 1,
  }

  crash = plan.crash()
  expect crash.survivors.size == 682 and crash.survivors[681].time == u32.max_value()
  expect_salvage_of(crash, crash.edges().map(time => (time, time)))
}

test "the highest times and sequence numbers go through to trace" with scenarios {
  plan = Plan {
    pages: [
      (:few([(:tie, []), (:leap, [])]), :flg1, :intact),
      (:crowded(:tie), :flg2, :blank),
      (:few([(:to_highest, [])]), :flg2, :repeated),
    ],
    leftovers: :flg2,
    landed: true,
    ends_at_highest_sequence: true,
    shuffle: 1,
  }

  copies = plan.copies([Reread { fates: [:intact; 8], shuffle: 2 }])
  expect copies.traced().contains("records 4294967295 to 4294967295: ")
  expect_salvage_of_copies(copies, copies.whole.edges().map(time => (time, time)))
}
