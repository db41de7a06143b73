// What a salvage of one copy keeps and reports, in either format.
import server/scenarios { CommandResult, read_file_bytes, run_command }
import ../main { salvage_7, with_log }
import ../recorder {
  full_of_readings, impact_page, in_format, page_of, recorded, resealed, torn_in_sectors,
}
import ./logs { checksums, damaged_gaps, damaged_log }

test "a salvage keeps the flight's intact pages, and reports the rest" with scenarios {
  with_log(damaged_log(), () => {
    summary = """
      flight 7: salvaged 6 records from 3 pages
      left out: 2 pages of flight 6
      left out: 1 repeated page
      left out: 4,096 bytes torn or blank
      """
    expect run_command(salvage_7) == CommandResult { stdout: "{summary}\n{damaged_gaps}" }
    expect read_file_bytes("store/records.pages")
      == concat([recorded(7, 1), recorded(7, 3), recorded(7, 5)])
    expect read_file_bytes("log") == damaged_log()
  })
}

test "a flight that's whole has no gaps" with scenarios {
  with_log(concat([recorded(7, 0), recorded(7, 1, is_last: true)]), () => {
    expect run_command(salvage_7).stdout == "flight 7: salvaged 4 records from 2 pages\nno gaps\n"
  })
}

test "a closing page that understates its count doesn't hide its other records" with scenarios {
  var closing = recorded(7, 1, is_last: true)
  closing[12] = 1
  with_log(concat([recorded(7, 0), resealed(closing)]), () => {
    expect run_command(salvage_7).exit_code == 0
    expect run_command("gaps store").stdout
      == "ending unconfirmed: any records from 2 on, from 10 ms\n"
  })
}

test "a page that lost a sector is a gap, though its payloads have their own CRCs" with scenarios {
  (new, before) = (full_of_readings(7, "boot000066"), full_of_readings(6, "boot000066"))
  with_log(torn_in_sectors(new, before, [1]) + impact_page("impact 239"), () => {
    gap = "missing: records 0 to 125, between 0 ms and 126 ms\n"
    expect run_command(salvage_7) == CommandResult {
      stdout: "flight 7: salvaged 2 records from 1 page\nleft out: 2,048 bytes torn or blank\n{gap}",
    }

    expect run_command("find store")
      == CommandResult { stdout: "126 126 motor 2 stalled\n127 127 impact 239\n", stderr: gap }
  })
}

test "another flight's old page brings no warning" with scenarios {
  pages: List<List<u8>> = [
    in_format(:flg1, page_of(6, 0, [(0, "leftover 57")], is_last: true)),
    full_of_readings(7, "boot000066"),
    impact_page("impact 239"),
  ]

  expect checksums(pages) == ["7e3b604d3c4a6c7f", "4346342f07662b7c", "1851253f765d5254"]
  with_log(pages.join([]), () => {
    expect run_command(salvage_7) == CommandResult {
      stdout: "flight 7: salvaged 128 records from 2 pages\nleft out: 1 page of flight 6\nno gaps\n",
    }
  })
}

test "an old page that may be torn is salvaged, and only the salvage warns" with scenarios {
  new = in_format(:flg1, full_of_readings(7, "boot000033"))
  before = in_format(:flg1, full_of_readings(6, "boot000033"))
  closing = in_format(:flg1, impact_page("impact 167"))
  expect checksums([new, closing]) == ["16147d1032226c51", "5948101e47110b6c"]
  with_log(concat([torn_in_sectors(new, before, [1]), closing, closing]), () => {
    report = """
      flight 7: salvaged 128 records from 2 pages
      left out: 1 repeated page
      warning: 2 pages in the old format, whose checksum can miss a torn write
      no gaps

      """
    expect run_command(salvage_7) == CommandResult { stdout: report }
    expect run_command("find store --from 126")
      == CommandResult { stdout: "126 126 motor 2 stalled\n127 127 impact 167\n" }
    expect run_command("gaps store") == CommandResult { stdout: "no gaps\n" }

    // A rerun warns again.
    expect run_command(salvage_7) == CommandResult { stdout: report }
  })
}

test "a flight may mix formats, but a page can't have the other's checksum" with scenarios {
  pages: List<List<u8>> = [
    in_format(:flg1, page_of(7, 0, [(0, "armed 960")])),
    resealed(page_of(7, 1, [(10, "climb 473")]), :flg1),
    resealed(in_format(:flg1, page_of(7, 2, [(20, "hover 235")])), :flg2),
    page_of(7, 3, [(30, "landed 185")], is_last: true),
  ]

  expect checksums(pages)
    == ["281e611528435c39", "307b76725e351151", "434d5b184f106661", "6d28086b33766b2c"]
  with_log(pages.join([]), () => {
    report = """
      flight 7: salvaged 2 records from 2 pages
      left out: 4,096 bytes torn or blank
      warning: 1 page in the old format, whose checksum can miss a torn write
      missing: records 1 to 2, between 0 ms and 30 ms

      """
    expect run_command(salvage_7) == CommandResult { stdout: report }
  })
}

test "a warning counts old pages as the report's other lines do" with scenarios {
  with_log(List.filled_by(1376, number => in_format(:flg1, recorded(7, number))).join([]), () => {
    expect run_command(salvage_7).stdout.contains("\nwarning: 1,376 pages in the old format, ")
  })
}
