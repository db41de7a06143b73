// The logs that `sample` makes up.
import server/scenarios { CommandResult, read_file_bytes, run_command }
import ../main { with_log, with_no_files }
import ./logs { damaged_log, sample_made, sample_report }

test "a salvage finds as many records as a sample says are intact" (seed: Int) with scenarios {
  with_no_files(() => {
    intact = run_command("sample --out made --pages 24 --seed {seed}").stdout.split(' ').get(4)
    expect run_command("salvage made --flight 7 --into store").exit_code == 0
    found = run_command("find store").stdout.lines().map(line => Text(line))
    expect intact == "{found.size}" and found.all(line => line.contains(" flight=7 "))
  })
}

test "a sample has only new pages, and the damage that its seed always gave" with scenarios {
  with_no_files(() => {
    expect run_command("sample --out made") == sample_made
    expect read_file_bytes("made") is some(made) and not made.contains("FLG1")

    expect run_command("salvage made --flight 7 --into store")
      == CommandResult { stdout: sample_report }
  })
}

test "a sample never overwrites a log" with scenarios {
  with_log(damaged_log(), () => {
    expect run_command("sample --out log").exit_code == 1
    expect read_file_bytes("log") == damaged_log()
  })
}
