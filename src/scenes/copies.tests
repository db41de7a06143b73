// What a salvage of several copies keeps, and what it says of each.
import server/scenarios { CommandResult, read_file_bytes, run_command, write_file }
import ../main { salvage_both, with_copies, with_files, with_no_files }
import ../recorder { erased, in_format, page_of, recorded }
import ./logs { checksums, cruise_page, make_two_samples, takeoff_page, two_samples_report }
import ./messages { only_flights_6_and_7, recorder_warning }

test "copies fill each other's holes, in either order" with scenarios {
  a = concat([recorded(7, 3), erased(), recorded(7, 0)])
  b = concat([recorded(7, 1), recorded(7, 3)])
  with_copies(a, b, () => {
    expect run_command("salvage {each("a b", "b a")} --flight 7 --into store").exit_code == 0
    expect read_file_bytes("store/records.pages")
      == concat([recorded(7, 0), recorded(7, 1), recorded(7, 3)])
    expect read_file_bytes("a") == a and read_file_bytes("b") == b
  })
}

test "only one of the copies needs a page of the flight" with scenarios {
  with_copies(recorded(6, 0), recorded(7, 0), () => {
    expect run_command("salvage a b --flight 8 --into store") == only_flights_6_and_7

    // With no other copy to share a page with, there's no warning.
    report = """
      flight 7: salvaged 2 records from 1 page
      copy a: 0 pages, 0 in no other copy
      copy b: 1 page, 1 in no other copy
      left out: 1 page of flight 6
      ending unconfirmed: any records from 2 on, from 10 ms

      """
    expect run_command(salvage_both) == CommandResult { stdout: report }
  })
}

test "the report says what each of two samples gave, in the order named" with scenarios {
  with_no_files(() => {
    make_two_samples()
    for (first, second) in [("a.log", "b.log"), ("b.log", "a.log")] {
      expect run_command("salvage {first} {second} --flight 7 --into s")
        == CommandResult { stdout: two_samples_report(first, second) }
    }

    // The store has kept the first salvage's places.
    pages = """
      records 96 to 127: a.log at byte 72686, b.log at byte 71680
      records 160 to 191: a.log at byte 74780, b.log at byte 75776
      records 192 to 223: a.log at byte 76828, b.log at byte 77824
      records 224 to 255: a.log at byte 78876, b.log at byte 79872
      records 256 to 287: a.log at byte 80924

      """
    expect run_command("trace s --from 2540 --to 5200") == CommandResult {
      stdout: pages,
      stderr: "missing: records 128 to 159, between 2540 ms and 3200 ms\n",
    }
  })
}

test "a copy's counts have commas, and its name is escaped" with scenarios {
  with_copies(recorded(7, 0), recorded(7, 0), () => {
    write_file("é.log", List.filled_by(1200, number => recorded(7, number + 1)).join([]))
    report = """
      flight 7: salvaged 2,402 records from 1,201 pages
      copy a: 1 page, 0 in no other copy
      copy \\xc3\\xa9.log: 1,200 pages, 1,200 in no other copy
      copy b: 1 page, 0 in no other copy
      left out: 1 repeated page
      {recorder_warning(`\xc3\xa9.log`)}
      ending unconfirmed: any records from 2402 on, from 12010 ms

      """
    expect run_command("salvage a é.log b --flight 7 --into s") == CommandResult { stdout: report }
    expect run_command("trace s --from 12010").stdout
      == "records 2400 to 2401: \\xc3\\xa9.log at byte 2455552\n"
  })
}

// The cruise page is split between one.log and two.log.
fn with_unrelated_copies(scene: fn()) {
  closing = in_format(:flg1, page_of(7, 3, [(60, "stall"), (100, "impact 265")], is_last: true))
  leftover = page_of(6, 2, [(50, "cruise 26")])
  expect checksums([takeoff_page(), cruise_page(), closing, leftover])
    == ["223b323a775c4928", "5a011c686a2d647c", "050b6c2b764b545e", "320f7d776c052630"]
  one = concat(["xyz", takeoff_page(), takeoff_page(), cruise_page()[..1000]])
  two = cruise_page()[1000..] + closing
  files = [("one.log", one), ("two.log", two), ("old.log", leftover)]
  with_files(files.map(((name, log)) => (name, log[..])), scene)
}

test "a copy that shares no page with another is salvaged, with a warning" with scenarios {
  with_unrelated_copies(() => {
    report = """
      flight 7: salvaged 4 records from 2 pages
      copy one.log: 1 page, 1 in no other copy
      copy two.log: 1 page, 1 in no other copy
      copy old.log: 0 pages, 0 in no other copy
      left out: 1 page of flight 6
      left out: 1 repeated page
      left out: 2,051 bytes torn or blank
      warning: 1 page in the old format, whose checksum can miss a torn write
      {recorder_warning("one.log")}
      {recorder_warning("two.log")}
      missing: records 2 to 2, between 40 ms and 60 ms

      """
    expect run_command("salvage one.log two.log old.log --flight 7 --into s")
      == CommandResult { stdout: report }
    expect run_command("trace s --from 40 --to 59") == CommandResult {
      stdout: "records 0 to 1: one.log at byte 3, one.log at byte 2051\n",
      stderr: "missing: records 2 to 2, between 40 ms and 60 ms\n",
    }
  })
}
