// The hidden draft that `--report` first writes. A killed salvage's is cleared away, and a copy of
// the log is never taken for one.
import file_details
import io
import sim
import server/scenarios {
  CommandResult, main_host, read_file, read_file_bytes, remove_file, run_command, write_file,
}
import ../main { files_in, salvage_7, with_files, with_log, with_no_files }
import ../recorder { page_of, recorded }
import ./logs { climb_page, landing_page }
import ./messages { draft_is_spared, not_a_report, not_saved }

const r_txt_draft = ".r.txt.0a93ef64a38202b3.saving~"
const short_report = "flight 7: salvaged 2 records from 1 page\nno gaps\n"

fn short_flight() -> List<u8> {
  page_of(7, 0, [(0, "takeoff"), (20, "landed 29")], is_last: true)
}

// This disk has locks. test/no_locks.sh tries one that doesn't.
test "a killed salvage's draft is removed, and the report is saved" with scenarios {
  (folder, drafted, before) = each(
    (".", "flight 7: salv", none),
    ("store", "", some("flight 7: salvaged 1 record from 1 page\nno gaps\n")),
  )

  with_log(short_flight(), () => {
    write_file("{folder}/{r_txt_draft}", drafted)
    if before is some(text) { write_file("{folder}/r.txt", text) }

    expect run_command("{salvage_7} --report {folder}/r.txt")
      == CommandResult { stdout: short_report }
    expect read_file("{folder}/r.txt") == short_report
    expect read_file("{folder}/{r_txt_draft}") is none
  })
}

test "a killed salvage's draft doesn't let another flight's report be replaced" with scenarios {
  other = "flight 6: salvaged 2 records from 1 page\nno gaps\n"
  with_log(short_flight(), () => {
    write_file(r_txt_draft, short_report)
    write_file("r.txt", other)
    expect run_command("{salvage_7} --report r.txt") == not_saved("r.txt", not_a_report)
    expect read_file("r.txt") == other
  })
}

test "a copy with the name of the report's draft isn't deleted" with scenarios {
  (name, log) = (r_txt_draft, climb_page() + landing_page())
  with_no_files(() => {
    write_file(name, log)
    expect run_command("salvage {name} --flight 7 --into s --report r.txt")
      == not_saved("r.txt", draft_is_spared)
    expect run_command("salvage {name} --flight 7 --into t")
      == CommandResult { stdout: "flight 7: salvaged 4 records from 2 pages\nno gaps\n" }
    expect read_file_bytes(name) == log and read_file("r.txt") is none

    // It's only in the way of that one file.
    for other in ["q.txt", "t/r.txt"] {
      expect run_command("salvage {name} --flight 7 --into t --report {other}").exit_code == 0
      expect read_file_bytes(name) == log
    }
  })
}

test "a second copy with the name of the report's draft isn't deleted" with scenarios {
  with_log(short_flight(), () => {
    write_file(r_txt_draft, short_flight())
    expect run_command("salvage log {r_txt_draft} --flight 7 --into s --report r.txt")
      == not_saved("r.txt", draft_is_spared)
    expect read_file_bytes(r_txt_draft) == short_flight()
  })
}

test "an obstacle in the report's file is named before one in its draft" with scenarios {
  with_files([(r_txt_draft, short_flight()), ("r.txt", "notes")], () => {
    expect run_command("salvage {r_txt_draft} --flight 7 --into s --report r.txt")
      == not_saved("r.txt", not_a_report)
  })
}

// Watches a salvage for every name that it uses beside its report, so that the test doesn't rest on
// how the library names a draft. It leaves the folder empty.
fn names_used_for(report: Str) -> List<Text> {
  main_host().run_function(() => io.make_folders("papers"))
  var used = Set<Text>(), operation = 1
  loop {
    (salvaged, seen) = sim.pause_at_file_operation(
      operation,
      1m,
      () => run_command("{salvage_7} --report papers/{report}"),
      _ => files_in("papers").map(file => file.0),
    )

    expect salvaged.exit_code == 0
    remove_file("papers/{report}")
    used.extend(seen else return used.keys())
    operation += 1
  }
}

fn expect_copies_spared_by(report: Str) {
  with_log(recorded(7, 0), () => {
    used = names_used_for(report)
    expect used.size >= 2
    for name in used {
      write_file("papers/{name}", recorded(7, 0))
      main_host().run_function(() => {
        top = io.Folder.open_to_edit(".")
        file_details.make_symlink_below(top, "soft", "papers/{name}")
        file_details.make_hard_link("papers/{name}", "hard")
        file_details.make_symlink_below(top, "linked", "papers/{report}")
      })

      for named in ["papers/{name}", "soft", "log hard"] {
        for file in ["papers/{report}", "store/../papers/{report}", "linked"] {
          refused = run_command("salvage {named} --flight 7 --into store --report {file}")
          expect files_in("papers") == [(name, recorded(7, 0))]
          expect refused.exit_code == 1 and refused.stdout == ""
        }
      }

      remove_file("papers/{name}")
      main_host().run_function(() => {
        for link in ["soft", "hard", "linked"] { io.remove("./{link}") }
      })
    }
  })
}

// A name is some padding, to reach the longest that a disk allows, and then a few characters.
type NamePadding = Int where 0 <= it <= 223
type NameEnding = List<Character> where 1 <= it.size <= 8

table Character | text: Str {
  small         | "r"
  capital       | "R"
  extension     | ".txt"
  two_bytes     | "É"
  three_bytes   | "€"
  four_bytes    | "🚁"
}

test "no copy is lost, whatever name beside the report it has" (
  padding: NamePadding,
  ending: NameEnding,
) with scenarios {
  expect_copies_spared_by("x".repeat(padding) + ending.map(character => character.text).join(""))
}

test "no copy is lost where a draft's name cuts the report's short" with scenarios {
  expect_copies_spared_by("{"x".repeat(each(217..=223))}🚁R")
}
