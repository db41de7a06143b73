// What becomes of the store after a kill, a power cut or a failing disk, and when something else
// acts during a salvage.
import io
import sim
import server/scenarios {
  check_all_or_nothing, check_concurrent, main_host, read_file_bytes, remove_file, run_command,
  write_file,
}
import ../main { files_in, salvage_7, salvage_both, with_copies, with_log }
import ../recorder { erased, recorded }
import ./logs { damaged_log }
import ./messages { failure, unfinished_store }

const lookups: List<Text> = ["find store", "gaps store", "trace store"]

test "whatever fails, the store is whole or unfinished, and a rerun finishes it" with scenarios {
  with_log(damaged_log(), () => check_all_or_nothing(salvage_7, reads: lookups))
}

// What a store's folder holds before a salvage. Any store there is from an earlier salvage of the
// same pages.
type Earlier = nothing | finished | unfinished | no_places | damaged_places | one_stray_page

// `log` names the earlier salvage's copy. For `:one_stray_page`, it must have flight 7's page 3.
fn Earlier.leave_in(self, folder: Str, log: Str) {
  if self is not :nothing | :one_stray_page {
    expect run_command("salvage {log} --flight 7 --into {folder}").exit_code == 0
  }

  match self {
    :nothing | :finished => {}
    :unfinished => remove_file("{folder}/time.index")
    :no_places => remove_file("{folder}/source.places")
    :damaged_places => write_file("{folder}/source.places", erased())
    :one_stray_page => write_file("{folder}/records.pages", erased() + recorded(7, 3))
  }
}

test "the index never points to a missing record, and a rerun gives the same files" with scenarios {
  earlier = each<Earlier>(:nothing, :finished, :one_stray_page)
  with_log(damaged_log(), () => {
    expect run_command("salvage log --flight 7 --into reference").exit_code == 0
    whole = run_command("find reference")
    earlier.leave_in("store", "log")

    interrupted = simulate(() => run_command(salvage_7))

    has_index = read_file_bytes("store/time.index") is not none
    if interrupted.exit_code == 0 or earlier == :finished { expect has_index }
    expect run_command("find store") == if has_index { whole } else { unfinished_store }

    expect run_command(salvage_7).exit_code == 0
    expect files_in("store") == files_in("reference")
    expect read_file_bytes("log") == damaged_log()
  })
}

test "whatever fails, the store has all of its places or none" with scenarios {
  earlier = each(Earlier.all)
  (a, b) = (recorded(7, 0) + recorded(7, 1), recorded(7, 1) + recorded(7, 3))
  with_copies(a, b, () => {
    write_file("joined", a + b)
    earlier.leave_in("reference", "joined")
    expect run_command("salvage a b --flight 7 --into reference").exit_code == 0
    whole = run_command("trace reference")
    expect whole.stdout.contains("joined") == (earlier == :finished)

    earlier.leave_in("store", "joined")
    before = run_command("trace store")
    interrupted = simulate(() => run_command(salvage_both))

    after = run_command("trace store")
    expect after == whole or (after == before and interrupted.exit_code != 0)

    expect run_command(salvage_both).exit_code == 0
    expect files_in("store") == files_in("reference")
    expect read_file_bytes("a") == a and read_file_bytes("b") == b
  })
}

table Concurrent | arguments: Str {
  flight_7       | "salvage log --flight 7 --into store"
  flight_6       | "salvage log --flight 6 --into store"
  find           | "find store"
}

test "two commands at once act as if one ran after the other" with scenarios {
  (first, second) = (each(Concurrent.all), each(Concurrent.all))
  with_log(damaged_log(), () => {
    check_concurrent(first.arguments, second.arguments, reads: lookups)
  })
}

test "a salvage of other copies, or a trace, acts as if it ran before or after" with scenarios {
  other = each("salvage b a --flight 7 --into store", "trace store")
  earlier = each<Earlier>(:nothing, :no_places)
  with_copies(recorded(7, 0), recorded(7, 0), () => {
    write_file("joined", recorded(7, 0))
    earlier.leave_in("store", "joined")
    check_concurrent(salvage_both, other, reads: lookups)
  })
}

test "a log that's replaced during the salvage puts no wrong record in the store" with scenarios {
  with_log(concat([recorded(7, 0), recorded(7, 1)]), () => {
    operation = each(1..=60)
    (salvaged, replaced) = sim.pause_at_file_operation(
      operation,
      1m,
      () => run_command(salvage_7),
      _ => main_host().run_function(() => io.open_to_write("log").write_at(2048, recorded(6, 1))),
    )

    if operation == 60 { expect replaced is none }  // So no operation was left out.

    found = run_command("find store").stdout
    if salvaged.exit_code == 0 {
      expect found is "0 0 f7r0\n1 10 f7r1\n" | "0 0 f7r0\n1 10 f7r1\n2 10 f7r2\n3 20 f7r3\n"
    } else {
      expect salvaged == failure("the log changed while it was being salvaged") and found == ""
    }
  })
}
