// These tests run the real main on a simulated machine.
import server/scenarios { CommandResult, read_file_bytes, run_command, write_file }
import ./recorder { erased, recorded, torn }

const salvage_7 = "salvage log --flight 7 --into store"

// Flight 7 wrapped around the log's end. Pages 0, 2, 4 and 6 of it never made it whole.
fn damaged_log() -> List<u8> {
  concat([
    torn(recorded(7, 4), recorded(6, 4), 15),
    recorded(7, 5),
    recorded(6, 6, is_last: true),
    erased(),
    recorded(7, 1),
    recorded(6, 2),
    recorded(7, 3),
    recorded(7, 3),
  ])
}

const damaged_gaps = """
  missing: records 0 to 1, between 0 ms and 10 ms
  missing: records 4 to 5, between 20 ms and 30 ms
  missing: records 8 to 9, between 40 ms and 50 ms
  ending unconfirmed: any records from 12 on, from 60 ms

  """

fn with_log(log: [u8], scene: fn()) {
  scenarios.run(main, autostart: false, files: [("log", log)], scene)
}

fn failure(message: Str) -> CommandResult {
  CommandResult { exit_code: 1, stderr: "flightlog: {message}\n" }
}

test "a salvage keeps the flight's intact pages, and reports the rest" with scenarios {
  with_log(damaged_log(), () => {
    summary = """
      flight 7: salvaged 6 records from 3 pages
      left out: 2 pages of flight 6
      left out: 1 repeated page
      left out: 4,096 bytes torn or blank
      """
    expect run_command(salvage_7) == CommandResult { stdout: "{summary}\n{damaged_gaps}" }
    expect read_file_bytes("store/records.pages")
      == concat([recorded(7, 1), recorded(7, 3), recorded(7, 5)])
    expect read_file_bytes("log") == damaged_log()
  })
}

test "a flight that's whole has no gaps" with scenarios {
  with_log(concat([recorded(7, 0), recorded(7, 1, is_last: true)]), () => {
    expect run_command(salvage_7).stdout == "flight 7: salvaged 4 records from 2 pages\nno gaps\n"
  })
}

test "a salvage that's refused makes no store" with scenarios {
  with_log(damaged_log(), () => {
    expect run_command("salvage log --flight 8 --into store")
      == failure("the log has no intact page of that flight, only of [6, 7]")
    expect run_command("salvage absent --flight 7 --into store")
      == failure("\"absent\": no such file or folder")
    expect run_command("salvage log --flight 4294967296 --into store").exit_code == 2

    write_file("log", "")
    expect run_command(salvage_7) == failure("the log has no intact page of any flight")

    write_file("log", concat([recorded(7, 0, is_last: true), recorded(7, 1)]))
    expect run_command(salvage_7)
      == failure("the pages that begin with records 0 and 2 contradict each other")
    expect read_file_bytes("store/records.pages") is none
  })
}

test "a log that has the name of a store's file isn't overwritten" with scenarios {
  scenarios.run(main, autostart: false, files: [("store/records.pages", damaged_log())], () => {
    expect run_command("salvage store/records.pages --flight 7 --into store")
      == failure("the log is inside the store's folder, so choose another folder")
    expect read_file_bytes("store/records.pages") == damaged_log()
  })
}
