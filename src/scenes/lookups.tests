// What `find`, `trace` and `gaps` answer from an undamaged store.
import server/scenarios { CommandResult, remove_file, run_command, write_file }
import ../main { files_in, run_unread, with_store_of }
import ./logs { damaged_gaps, damaged_log }

test "gaps and find answer from the store alone" with scenarios {
  with_store_of(damaged_log(), () => {
    write_file("log", "")

    expect run_command("gaps store") == CommandResult { stdout: damaged_gaps }
    expect run_command("find store") == CommandResult {
      stdout: "2 10 f7r2\n3 20 f7r3\n6 30 f7r6\n7 40 f7r7\n10 50 f7r10\n11 60 f7r11\n",
      stderr: damaged_gaps,
    }

    expect run_command("find store --from 21 --to 29")
      == CommandResult { stderr: "missing: records 4 to 5, between 20 ms and 30 ms\n" }
    expect run_command("find store --from 31 --to 39") == CommandResult {}
    expect run_command("find store --from 2 --to 1").exit_code == 2
  })
}

const damaged_trace = """
  records 2 to 3: log at byte 8192
  records 6 to 7: log at byte 12288, log at byte 14336
  records 10 to 11: log at byte 2048

  """

test "trace answers from the store alone, with the pages that have a record in the period"
    with scenarios {
  with_store_of(damaged_log(), () => {
    remove_file("log")
    finished = files_in("store")

    expect run_command("trace store")
      == CommandResult { stdout: damaged_trace, stderr: damaged_gaps }
    expect run_unread("trace store") == CommandResult { exit_code: 141, stderr: damaged_gaps }
    expect run_command("trace store --from 31 --to 39") == CommandResult {}
    expect run_command("trace store --from 2 --to 1").exit_code == 2
    expect files_in("store") == finished
  })
}
