// A folder that has records and no index. It answers nothing, and no salvage may lose its pages.
import server/scenarios { CommandResult, read_file, remove_file, run_command, write_file }
import ../main { files_in, salvage_7, salvage_both, with_copies, with_log, with_no_files }
import ../recorder { page_of, recorded }
import ./logs { checksums, climb_page, landing_page }
import ./messages {
  damaged_places, different_salvage, inside_store, unfinished_store, would_lose_pages,
}

test "a store with no index answers nothing" with scenarios {
  with_no_files(() => {
    expect run_command("gaps store") == unfinished_store
    write_file("store/records.pages", recorded(7, 0))
    expect run_command("find store") == unfinished_store
    expect run_command("trace store") == unfinished_store
  })
}

test "a store that has lost its index keeps its records, which can be salvaged" with scenarios {
  with_copies(recorded(7, 0) + recorded(6, 1), recorded(7, 1), () => {
    expect run_command(salvage_both).exit_code == 0
    found = run_command("find store")
    remove_file("store/time.index")
    before = files_in("store")

    arguments = each("a b --flight 6", "a --flight 7")
    expect run_command("salvage {arguments} --into store") == would_lose_pages
    expect files_in("store") == before

    expect run_command("salvage store/records.pages --flight 7 --into new").exit_code == 0
    expect run_command("find new") == found
  })
}

test "a page at an odd offset of the records is kept, until a copy has it" with scenarios {
  with_no_files(() => {
    write_file("a.log", climb_page())
    write_file("b.log", climb_page() + landing_page())
    write_file("s/records.pages", concat(["xyz", landing_page()]))
    expect run_command("salvage a.log --flight 7 --into s") == would_lose_pages

    report = """
      flight 7: salvaged 4 records from 2 pages
      copy a.log: 1 page, 0 in no other copy
      copy b.log: 2 pages, 1 in no other copy
      left out: 1 repeated page
      no gaps

      """
    write_file("empty.txt", "")
    expect run_command("salvage a.log b.log --flight 7 --into s --report empty.txt")
      == CommandResult { stdout: report }
    expect read_file("empty.txt") == report
  })
}

test "whatever fails, another flight's records with no index are kept" with scenarios {
  with_log(recorded(7, 0), () => {
    write_file("store/records.pages", recorded(6, 2))
    expect simulate(() => run_command(salvage_7)).exit_code != 0
    expect run_command(salvage_7) == would_lose_pages
    expect files_in("store") == [("records.pages", recorded(6, 2))]
  })
}

// Records 2 and 3 belong between these two pages.
fn armed_page() -> List<u8> { page_of(7, 0, [(0, "armed"), (20, "mode\\auto\tfix 56\n")]) }
fn stall_page() -> List<u8> { page_of(7, 4, [(80, ""), (100, "stall 110")]) }

test "records with no index are rescued into a new folder, which then answers" with scenarios {
  expect checksums([armed_page(), stall_page()]) == ["36717e775d2e7e41", "0a54265a5a122035"]
  hole = "missing: records 2 to 3, between 20 ms and 80 ms\n"
  all_gaps = "{hole}ending unconfirmed: any records from 6 on, from 100 ms\n"
  with_no_files(() => {
    write_file("old/records.pages", armed_page() + stall_page())
    expect run_command("find old") == unfinished_store
    expect run_command("salvage old/records.pages --flight 7 --into old")
      == inside_store("old/records.pages")
    expect run_command("salvage old/records.pages --flight 7 --into s")
      == CommandResult { stdout: "flight 7: salvaged 4 records from 2 pages\n{all_gaps}" }

    write_file("part.log", armed_page())
    expect run_command("salvage part.log --flight 7 --into s") == different_salvage
    expect run_command("find s --from 20 --to 80")
      == CommandResult { stdout: `1 20 mode\x5cauto\x09fix 56\x0a` + "\n4 80 \n", stderr: hole }

    backward = run_command("find s --from 81 --to 80")
    expect backward.exit_code == 2 and backward.stdout == ""
    expect backward.stderr.contains("--from is after --to")

    write_file("s/source.places", "these are not the places that were saved\n")
    expect run_command("trace s") == damaged_places
    expect run_command("gaps s") == CommandResult { stdout: all_gaps }
  })
}
