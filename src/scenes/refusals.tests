// When a salvage is refused. lost_index.tests has the refusal that protects records with no index.
import file_details
import io
import server/scenarios { CommandResult, main_host, read_file_bytes, run_command, write_file }
import ../main {
  files_in, salvage_7, salvage_both, with_copies, with_files, with_log, with_no_files,
  with_store_of,
}
import ../recorder { altered, erased, framed_page, in_format, page_of, recorded }
import ./logs { checksums, climb_page, cruise_page, damaged_log, landing_page, takeoff_page }
import ./messages {
  contradiction, different_salvage, failure, inside_store, missing_file, only_flights_6_and_7,
  same_file,
}

test "a salvage that's refused makes no store" with scenarios {
  with_log(damaged_log(), () => {
    expect run_command("salvage log --flight 8 --into store") == only_flights_6_and_7
    expect run_command("salvage absent --flight 7 --into store") == missing_file("absent")
    expect run_command("salvage log --flight 4294967296 --into store").exit_code == 2

    write_file("log", "")
    expect run_command(salvage_7) == failure("the log has no intact page of any flight")

    write_file("log", concat([recorded(7, 0, is_last: true), recorded(7, 1)]))
    expect run_command(salvage_7) == contradiction("0 (log at byte 0)", "2 (log at byte 2048)")
    expect read_file_bytes("store/records.pages") is none
  })
}

// Copies that can't be used.

test "a salvage needs a copy, and takes no name twice" with scenarios {
  with_copies(recorded(7, 0), recorded(7, 1), () => {
    names = each("", "a a", "a b a", "absent absent")
    expect run_command("salvage {names} --flight 7 --into store").exit_code == 2
    expect read_file_bytes("store/records.pages") is none
  })
}

test "any copy that can't be used is named, and nothing is written" with scenarios {
  (name, refusal) = each(
    ("absent", missing_file("absent")),
    ("store/inner", inside_store("store/inner")),
    ("folder", failure("\"folder\": it's a folder")),
  )

  with_copies(recorded(7, 0), recorded(7, 1), () => {
    write_file("store/inner", recorded(7, 2))
    write_file("folder/file", "")
    names = each("{name} a b", "a {name} b", "a b {name}")
    expect run_command("salvage {names} --flight 7 --into store") == refusal
    expect files_in("store") == [("inner", recorded(7, 2))]
  })
}

test "a log that has the name of a store's file isn't overwritten" with scenarios {
  with_files([("store/records.pages", damaged_log())], () => {
    expect run_command("salvage store/records.pages --flight 7 --into store")
      == inside_store("store/records.pages")
    expect read_file_bytes("store/records.pages") == damaged_log()
  })
}

test "one file doesn't pass for two copies" with scenarios {
  with_no_files(() => {
    for name in ["a.log", "b.log"] { write_file(name, climb_page() + landing_page()) }
    expect run_command("salvage a.log b.log ./a.log --flight 7 --into s")
      == same_file("a.log", "./a.log")
    expect not main_host().run_function(() => io.exists("s"))
  })
}

// Names for the files a and b, which have equal bytes.
table Alias  | typed: Str    | shown: Str    | file: Str {
  plain      | "a"           | "a"           | "a"
  dotted     | "./a"         | "./a"         | "a"
  roundabout | "folder/../a" | "folder/../a" | "a"
  symbolic   | "é"           | `\xc3\xa9`    | "a"
  hard       | "twin"        | "twin"        | "a"
  other      | "b"           | "b"           | "b"
  other_hard | "folder/a"    | "folder/a"    | "b"
}

type Aliases = List<Alias> where 1 <= it.size <= 4

test "copies are refused just if two of their names lead to one file" (named: Aliases)
    with scenarios {
  var refusals = List<CommandResult>()
  for at, later in named {
    for earlier in named[..at].filter(alias => alias.file == later.file) {
      refusals.push(same_file(earlier.shown, later.shown))
    }
  }

  with_copies(recorded(7, 0), recorded(7, 0), () => {
    main_host().run_function(() => {
      io.make_folders("folder")
      file_details.make_symlink("a", "é")
      file_details.make_hard_link("a", "twin")
      file_details.make_hard_link("b", "folder/a")
    })

    names = named.map(alias => Text(alias.typed))
    salvaged = run_command("salvage {names.join(" ")} --flight 7 --into store --report report")
    if Set.of(names).size < names.size {
      expect salvaged.exit_code == 2
    } else {
      expect if refusals.is_empty() { salvaged.exit_code == 0 } else { refusals.has(salvaged) }
    }

    is_written = main_host().run_function(() => io.exists("store") or io.exists("report"))
    expect is_written == refusals.is_empty()
  })
}

// Pages that contradict each other.

test "pages that differ only in a payload contradict each other" with scenarios {
  with_log(concat([recorded(7, 0), recorded(7, 1), altered(7, 1)]), () => {
    expect run_command(salvage_7) == contradiction("2 (log at byte 2048)", "2 (log at byte 4096)")
    expect read_file_bytes("store/records.pages") is none
  })
}

test "pages that differ only in their format contradict each other" with scenarios {
  with_log(recorded(7, 0) + in_format(:flg1, recorded(7, 0)), () => {
    expect run_command(salvage_7) == contradiction("0 (log at byte 0)", "0 (log at byte 2048)")
  })
}

test "different pages with the same checksum contradict each other" with scenarios {
  (low, high) = (framed_page("12m"), framed_page("99m"))
  expect low[2040..] == high[2040..]
  with_log(low + high, () => {
    expect run_command(salvage_7) == contradiction("0 (log at byte 0)", "0 (log at byte 2048)")
  })
}

test "copies that contradict each other are refused, with both pages' places" with scenarios {
  hover = page_of(7, 2, [(50, "hover 108")])
  expect checksums([hover]) == ["5a7169061b614336"]
  with_no_files(() => {
    write_file("b.log", takeoff_page() + cruise_page())
    write_file("a.log", concat(["xyz", takeoff_page(), hover]))
    expect run_command("salvage b.log a.log --flight 7 --into store")
      == contradiction("2 (b.log at byte 2048)", "2 (a.log at byte 2051)")
    expect run_command("salvage a.log b.log --flight 7 --into store")
      == contradiction("2 (a.log at byte 2051)", "2 (b.log at byte 2048)")
    expect read_file_bytes("store/records.pages") is none
  })
}

test "a contradiction gives the lower record first, and each page's first place" with scenarios {
  (closing, after) = (recorded(7, 0, is_last: true), recorded(7, 1))
  with_copies(concat([erased(), after, after]), closing, () => {
    write_file("é", concat(["x", after, closing, closing]))
    expect run_command("salvage a é b --flight 7 --into store")
      == contradiction(`0 (\xc3\xa9 at byte 2049)`, "2 (a at byte 2048)")
  })
}

// A folder that holds a different salvage.

test "a salvage isn't replaced by one that differs only in a payload" with scenarios {
  with_store_of(concat([recorded(7, 0), recorded(7, 1)]), () => {
    finished = files_in("store")

    write_file("log", concat([recorded(7, 0), altered(7, 1)]))
    expect run_command(salvage_7) == different_salvage
    expect files_in("store") == finished
  })
}

test "a salvage isn't replaced by a different one with the same checksums" with scenarios {
  with_store_of(framed_page("12m"), () => {
    finished = files_in("store")

    write_file("log", framed_page("99m"))
    expect run_command(salvage_7) == different_salvage
    expect files_in("store") == finished
  })
}

test "copies are the same salvage only if they give just the store's pages" with scenarios {
  with_copies(recorded(7, 0), recorded(7, 1), () => {
    expect run_command(salvage_both).exit_code == 0
    finished = files_in("store")

    write_file("more", recorded(7, 2))
    write_file("other", altered(7, 1))
    for names in ["a", "a b more", "a other"] {
      expect run_command("salvage {names} --flight 7 --into store") == different_salvage
      expect files_in("store") == finished
    }

    write_file("joined", recorded(7, 1) + recorded(7, 0))
    for names in ["joined", "b joined a"] {
      write_file("store/records.pages", erased())
      expect run_command("salvage {names} --flight 7 --into store")
        == run_command("salvage {names} --flight 7 --into fresh{names.size}")
      expect files_in("store") == finished
    }
  })
}
