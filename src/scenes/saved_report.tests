// What `--report` saves, and which files it may replace. report_draft.tests has its hidden draft.
import io
import sim
import server/scenarios {
  CommandResult, main_host, read_file, read_file_bytes, run_command, write_file,
}
import ../main { files_in, run_unread, salvage_7, with_copies, with_log, with_no_files }
import ../recorder { recorded }
import ./logs {
  climb_page, damaged_gaps, damaged_log, landing_page, make_two_samples, sample_report,
  two_samples_report,
}
import ./messages {
  different_salvage, is_spared, not_a_report, not_saved, not_text, only_flights_6_and_7,
}

const earlier_report = """
  flight 7: salvaged 32 records from 1 page
  ending unconfirmed: any records from 32 on, from 620 ms

  """

test "the report of two samples replaces an earlier one, if the salvage finishes" with scenarios {
  with_no_files(() => {
    write_file("report.txt", earlier_report)
    make_two_samples()
    report = two_samples_report("a.log", "b.log")
    expect run_command("salvage a.log b.log --flight 7 --into s --report report.txt")
      == CommandResult { stdout: report }
    expect read_file("report.txt") == report

    expect run_command("salvage a.log --flight 9 --into u --report report.txt")
      == only_flights_6_and_7
    expect run_command("salvage a.log --flight 7 --into s --report report.txt") == different_salvage
    expect read_file("report.txt") == report

    expect run_command("salvage a.log b.log --flight 7 --into s --report nowhere/report.txt")
      == not_saved("nowhere/report.txt", "no such file or folder")
    expect not main_host().run_function(() => io.exists("nowhere"))
  })
}

test "the report may go in the store's new folder, and changes nothing else there" with scenarios {
  with_no_files(() => {
    expect run_command("sample --out a.log").exit_code == 0
    plain = run_command("salvage a.log --flight 7 --into plain")
    expect plain == CommandResult { stdout: sample_report }
    write_file("plain/report.txt", sample_report)

    for _ in 0..2 {
      expect run_command("salvage a.log --flight 7 --into t --report t/report.txt") == plain
      expect run_command("sample --out t/report.txt").stderr.contains("exists")
      expect files_in("t") == files_in("plain")
    }
  })
}

test "a reader that stops doesn't cut the saved report short" with scenarios {
  with_log(damaged_log(), () => {
    expect run_unread("{salvage_7} --report report") == run_unread(salvage_7)
    expect read_file("report") == run_command(salvage_7).stdout
  })
}

test "a report that can't be saved is named, and isn't printed" with scenarios {
  (name, reason) = each(
    ("store", "it's a folder"),
    ("store/papers/report", "no such file or folder"),
    ("log/report", "it isn't a folder"),
  )

  with_log(damaged_log(), () => {
    expect run_command("{salvage_7} --report {name}") == not_saved(name, reason)
    expect run_command("gaps store") == CommandResult { stdout: damaged_gaps }
    expect files_in("store").size == 3
  })
}

test "a report replaces one of its flight, however long, and an empty file" with scenarios {
  with_log(damaged_log(), () => {
    write_file(
      "report",
      each(
        "",
        "flight 7: salvaged ",
        "{earlier_report}\r\n\tFür die Akten",
        earlier_report.repeat(2000),
      ),
    )
    salvaged = run_command("{salvage_7} --report report")
    expect salvaged == run_command(salvage_7) and read_file("report") == salvaged.stdout
  })
}

test "a report doesn't replace notes, an erased card or another flight's report" with scenarios {
  before = each<List<u8>>(
    "flight 7: the left rear propeller was found cracked\n".bytes,
    List.filled(8192, u8(0xff)),
    "flight 70: salvaged 4 records from 2 pages\nno gaps\n".bytes,
    "flight 6: salvaged 4 records from 2 pages\nno gaps\n".bytes,
    "Für die Akten:\r\n\t{earlier_report}".bytes,
    "flight 7: salvaged".bytes,
    "\n".bytes,
  )

  with_log(climb_page() + landing_page(), () => {
    write_file("notes.txt", before)
    expect run_command("{salvage_7} --report notes.txt") == not_saved("notes.txt", not_a_report)
    expect read_file_bytes("notes.txt") == before
  })
}

// store/../log leads nowhere until the store's folder is made.
test "a report never replaces a copy or a file of the store, by any name" with scenarios {
  name = each(
    "log",
    "./log",
    "store/../log",
    "blank",
    "store/../blank",
    "store/records.pages",
    "store/time.index",
    "store/source.places",
    "./store/../store/time.index",
  )

  with_log(damaged_log(), () => {
    write_file("blank", "")
    expect run_command("salvage log blank --flight 7 --into reference").exit_code == 0
    expect run_command("salvage log blank --flight 7 --into store --report {name}")
      == not_saved(name, is_spared)
    expect read_file_bytes("log") == damaged_log() and read_file("blank") == ""
    expect files_in("store") == files_in("reference")
  })
}

test "a report never replaces a copy that wasn't named, or another store's file" with scenarios {
  name = each("b", "torn", "late", "other/records.pages", "other/time.index", "other/source.places")
  with_copies(recorded(7, 0), recorded(7, 1), () => {
    write_file("torn", recorded(7, 2)[..1000])
    write_file("late", concat([earlier_report.repeat(2000), recorded(7, 2)]))
    expect run_command("salvage b --flight 7 --into other").exit_code == 0
    before = read_file_bytes(name)

    expect run_command("salvage --report {name} a --flight 7 --into store")
      == not_saved(name, not_text)
    expect read_file_bytes(name) == before
  })
}

test "whatever fails, the report's file is as it was or whole, and a rerun saves it"
    with scenarios {
  (name, before) = each(("store/report", none), ("report", some(earlier_report)))
  with_log(recorded(7, 1), () => {
    whole = run_command("salvage log --flight 7 --into reference").stdout
    if before is some(text) { write_file(name, text) }

    interrupted = simulate(() => run_command("{salvage_7} --report {name}"))
    if interrupted.exit_code == 0 { expect interrupted.stdout == whole }
    if read_file(name) == whole {
      expect run_command("trace store") == run_command("trace reference")
    } else {
      expect read_file(name) == before and interrupted.exit_code != 0 and interrupted.stdout == ""
    }

    // The rerun also clears away any draft of the report.
    expect run_command("{salvage_7} --report {name}") == CommandResult { stdout: whole }
    expect read_file(name) == whole
    if name == "store/report" { write_file("reference/report", whole) }
    expect files_in("store") == files_in("reference")
  })
}

test "two salvages at once leave the whole report of one that finished" with scenarios {
  (flight, folder) = each((6, "store"), (6, "other"), (7, "other"))
  operation = each(1..=130)
  with_log(recorded(7, 0) + recorded(6, 1), () => {
    write_file("later", recorded(7, 1) + recorded(6, 1))
    (first, second) = sim.pause_at_file_operation(
      operation,
      20s,  // The second may wait out the pause, and after 30 s a paused read counts as failed.
      () => run_command("{salvage_7} --report report"),
      _ => run_command("salvage later --flight {flight} --into {folder} --report report"),
    )

    if operation == 130 { expect second is none }  // So no operation was left out.

    // Neither a store nor a report is replaced by another flight's.
    results: List<CommandResult> = if second is some(other) { [first, other] } else { [first] }
    finished = results.filter(ended => ended.exit_code == 0)
    expect finished.size == if flight == 6 { 1 } else { results.size }
    expect finished.any(ended => read_file("report") == ended.stdout)
  })
}
