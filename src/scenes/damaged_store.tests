// How the lookups fail when a store's files are damaged or gone.
import server/scenarios {
  CommandResult, main_host, read_file_bytes, remove_file, run_command, write_file,
}
import ../flights { Plan }
import ../harm { Harm }
import ../main { files_in, run_unread, salvage_7, with_store_of }
import ../recorder { erased, recorded }
import ./logs { climb_page, damaged_gaps, damaged_log, landing_page }
import ./messages { damaged_index, damaged_places, damaged_records, no_places }

test "a damaged store says how to mend it" with scenarios {
  with_store_of(damaged_log(), () => {
    write_file("store/records.pages", erased())
    expect run_command("find store") == damaged_records

    write_file("store/time.index", erased())
    expect run_command("gaps store") == damaged_index
  })
}

test "a store whose records are gone says how to mend it" with scenarios {
  with_store_of(damaged_log(), () => {
    remove_file("store/records.pages")
    expect run_command("find store") == damaged_records
  })
}

test "a lookup prints the records that come before the damage" with scenarios {
  with_store_of(damaged_log(), () => {
    write_file("store/records.pages", recorded(7, 1))
    expect run_command("find store")
      == CommandResult { ..damaged_records, stdout: "2 10 f7r2\n3 20 f7r3\n" }

    // A reader that has stopped never gets as far as the damage.
    expect run_unread("find store") == CommandResult { exit_code: 141, stderr: damaged_gaps }
  })
}

test "trace stops at damaged records, as find does" with scenarios {
  with_store_of(damaged_log(), () => {
    write_file("store/records.pages", recorded(7, 1))
    expect run_command("trace store")
      == CommandResult { ..damaged_records, stdout: "records 2 to 3: log at byte 8192\n" }
  })
}

test "gaps doesn't vouch for records that are gone, cut short or changed" with scenarios {
  log = climb_page() + landing_page()
  left = each<List<u8>?>(none, climb_page(), log.replace("landed", "lended"))
  with_store_of(log, () => {
    remove_file("store/records.pages")
    if left is some(contents) { write_file("store/records.pages", contents) }
    expect run_command("gaps store") == damaged_records
  })
}

test "however a store is harmed, gaps fails just as find does" (plan: Plan, harm: Harm)
    with scenarios {
  (crash, file) = (plan.crash(), each("records.pages", "time.index", "source.places"))
  if crash.survivors.is_empty() { return }
  with_store_of(crash.log, () => {
    listed = run_command("gaps store")
    main_host().run_function(() => harm.apply_to("store/{file}"))

    found = run_command("find store")
    if found.exit_code == 0 {
      expect run_command("gaps store") == listed and found.stdout == crash.records()
    } else {
      expect run_command("gaps store") == CommandResult { ..found, stdout: "" }
    }
  })
}

test "places that are missing or damaged fail only trace, and a rerun adds them" with scenarios {
  with_store_of(damaged_log(), () => {
    (finished, found) = (files_in("store"), run_command("find store"))

    // Without that file, the store is as the last release wrote it.
    if each(true, false) {
      remove_file("store/source.places")
      expect run_command("trace store") == no_places
    } else {
      contents = read_file_bytes("store/source.places") else panic("it was saved")
      write_file("store/source.places", contents.replace("log", "dog"))
      expect run_command("trace store") == damaged_places
    }

    expect run_command("find store") == found
    expect run_command("gaps store") == CommandResult { stdout: damaged_gaps }
    expect run_command(salvage_7).exit_code == 0
    expect files_in("store") == finished
  })
}
