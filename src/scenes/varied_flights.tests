// Compares the commands with the model in ../flights.tests, on flights with pages of every shape
// and up to four copies. Times may be far apart, so each period begins and ends beside a record or
// at a limit of the clock. uniform_flights.tests has a simpler model.
// Salvages the log, and compares the store and each of the lookups with the model.
import sim
import server/scenarios { CommandResult, read_file_bytes, run_command, write_file }
import ../flights { Copies, Crash, Plan, Reread, Rereads }
import ../main { run_unread, salvage_7, with_log, with_no_files }
import ../recorder { Format }

fn expect_salvage_of(crash: Crash, periods: [(Int, Int)]) {
  with_log(crash.log, () => {
    salvaged = run_command(salvage_7)
    expect salvaged.exit_code == if crash.survivors.is_empty() { 1 } else { 0 }
    if crash.survivors.is_empty() { return }

    all_gaps = if crash.gaps() == "" { "no gaps\n" } else { crash.gaps() }
    expect salvaged.stdout.starts_with("flight 7: salvaged {crash.survivors.size.with_commas()} ")
    expect salvaged.stdout.ends_with("\n{crash.warning()}{all_gaps}")
    expect salvaged.stdout.count("warning") == min(crash.old_pages, 1)
    expect read_file_bytes("store/records.pages") == crash.intact_pages.join([])
    expect run_command("gaps store") == CommandResult { stdout: all_gaps }
    expect run_command("find store")
      == CommandResult { stdout: crash.records(), stderr: crash.gaps() }

    for (from, to) in periods {
      expect run_command("find store --from {from} --to {to}")
        == CommandResult { stdout: crash.records(from, to), stderr: crash.gaps(from, to) }

      // With nobody reading the records, the gaps are the same.
      exit_code = if crash.records(from, to) == "" { 0 } else { 141 }
      expect run_unread("find store --from {from} --to {to}")
        == CommandResult { exit_code, stderr: crash.gaps(from, to) }
    }
  })
}

test "pages of any shape go from the log through to find" (plan: Plan) with scenarios {
  crash = plan.crash()
  (a, b) = (sim.one_of(crash.edges()), sim.one_of(crash.edges()))
  expect_salvage_of(crash, [(a, a), (min(a, b), max(a, b))])
}

test "the most extreme pages go from the log through to find" with scenarios {
  format = each(Format.all)
  plan = Plan {
    pages: [
      (:few([(:tie, [])]), format, :intact),
      (:crowded(:tie), format, :intact),
      (:few([(:next, "a".bytes), (:tie, []), (:next, []), (:tie, "b".bytes)]), format, :repeated),
      (:one_long(:tie), format, :intact),
      (:crowded(:next), format, :leftover),
      (:few([(:leap, [0, 0xff]), (:to_highest, [])]), format, :intact),
      (:crowded(:tie), format, :intact),
    ],
    leftovers: format,
    landed: each(false, true),
    ends_at_highest_sequence: each(false, true),
    shuffle: 1,
  }

  crash = plan.crash()
  expect crash.survivors.size == 682 and crash.survivors[681].time == u32.max_value()
  expect_salvage_of(crash, crash.edges().map(time => (time, time)))
}

// Salvages the copies, and compares the report, the store and its trace with the model.
fn expect_salvage_of_copies(copies: Copies, periods: [(Int, Int)]) {
  with_no_files(() => {
    for (name, crash) in copies.named { write_file(name, crash.log) }
    (names, whole) = (copies.named.map(named => named.0), copies.whole)
    salvaged = run_command("salvage {names.join(" ")} --flight 7 --into store")
    expect salvaged.exit_code == if whole.survivors.is_empty() { 1 } else { 0 }
    if whole.survivors.is_empty() { return }

    modeled = salvaged.stdout.lines().filter(line => {
      not line.ends_with(" of flight 6") and not line.ends_with(" torn or blank")
    })

    expect modeled == copies.report().lines()
    expect run_command("find store")
      == CommandResult { stdout: whole.records(), stderr: whole.gaps() }
    expect run_command("trace store")
      == CommandResult { stdout: copies.traced(), stderr: whole.gaps() }
    for (from, to) in periods {
      expect run_command("trace store --from {from} --to {to}")
        == CommandResult { stdout: copies.traced(from, to), stderr: whole.gaps(from, to) }
    }

    // The order of the copies only affects the places.
    expect run_command("salvage {names.reversed().join(" ")} --flight 7 --into reversed").exit_code
      == 0
    for file in ["records.pages", "time.index"] {
      expect read_file_bytes("reversed/{file}") == read_file_bytes("store/{file}")
    }

    for (name, crash) in copies.named { expect read_file_bytes(name) == crash.log }
  })
}

test "any copies of a log go through to trace" (plan: Plan, rereads: Rereads) with scenarios {
  copies = plan.copies(rereads)
  (a, b) = (sim.one_of(copies.whole.edges()), sim.one_of(copies.whole.edges()))
  expect_salvage_of_copies(copies, [(a, a), (min(a, b), max(a, b))])
}

test "the highest times and sequence numbers go through to trace" with scenarios {
  plan = Plan {
    pages: [
      (:few([(:tie, []), (:leap, [])]), :flg1, :intact),
      (:crowded(:tie), :flg2, :blank),
      (:few([(:to_highest, [])]), :flg2, :repeated),
    ],
    leftovers: :flg2,
    landed: true,
    ends_at_highest_sequence: true,
    shuffle: 1,
  }

  copies = plan.copies([Reread { fates: [:intact; 8], shuffle: 2 }])
  expect copies.traced().contains("records 4294967295 to 4294967295: ")
  expect_salvage_of_copies(copies, copies.whole.edges().map(time => (time, time)))
}
