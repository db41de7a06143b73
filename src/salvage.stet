// Salvages one flight from one or more copies of a log into a store.
import io
import system
import ./index { Entry, Index }
import ./log_copy { LogCopy }
import ./page { Flight }
import ./places { Places }
import ./report_text
import ./source { Survey }
import ./store

pub type SalvageError =
  | flight_not_found(other_flights: List<Flight>)
  | contradiction(earlier: Text, later: Text)

SalvageError is Shown {
  fn text(self) -> LogLine {
    match self {
      :flight_not_found([]) => "the log has no intact page of any flight"
      :flight_not_found(others) => "the log has no intact page of that flight, only of {others}"
      :contradiction(earlier, later) => system.unquoted_line(
        "the pages that begin with records {earlier} and {later} contradict each other"
      )
    }
  }
}

// Returns a report for the technician. Nothing is written until every copy has been surveyed.
pub fn run(copies: [LogCopy], flight: Flight, store_path: Path) -> Text {
  // The copies are only read, and the store that's written contains none of them.
  claim never uses files except [files.read, store.save]
  claim before store.save(folder, _, _, _) {
    every each in copies { io.is_within(each.path, folder) returned false }
  }

  claim before store.save(_, saved, _, _) { saved.flight == flight }

  // The index is built only from pages that are really in a copy. So a flight is only refused as a
  // contradiction if the copies have two pages that do contradict each other.
  claim before Index.of(_, entries) {
    every entry in entries { is_in_a_copy(entry, copies, flight) }
  }

  claim if fails SalvageError.contradiction(_, _) {
    any Index.of(_, _) failed pair {
      is_in_a_copy(pair.earlier, copies, flight)
        and is_in_a_copy(pair.later, copies, flight)
        and index.contradict(pair.earlier, pair.later)
    }
  }

  // The store is given every intact page of the flight that a copy holds, with all of its places,
  // and no other page or place.
  claim store.save.calls.size <= 1
  claim before store.save(_, saved, placed, _) {
    source.are_placed(saved.entries, placed.all)
      and placed.names == copies.map(each => system.raw_name_bytes(each.name))
  }

  claim before store.save(_, saved, placed, _) {
    every contents: List<u8> {
      every number, each in copies {
        if io.holds(each.path.display(), contents) {
          source.agrees_with_copy(saved.entries, placed.all, number, contents, flight)
        }
      }
    }
  }

  // It never reports a salvage that wasn't saved.
  claim if succeeds { store.save(store_path) returned _ }

  // A salvage that took in any old page says so.
  claim if succeeds and store.is_old_page_added() { result.contains(" in the old format") }

  logs = log_copy.open_all(copies, store_path)
  found = source.survey_all(logs, flight)
  if found.entries.is_empty() {
    fail SalvageError.flight_not_found(found.other_flights.keys().sorted())
  }

  places = Places.new(copies.map(each => each.name_bytes()), found.places)
  prove every entry in found.entries { is_in_a_copy(entry, copies, flight) }
  salvaged = Index.of(flight, found.entries) catch pair {
    prove is_in_a_copy(pair.earlier, copies, flight)
    prove is_in_a_copy(pair.later, copies, flight)
    prove index.contradict(pair.earlier, pair.later)
    fail SalvageError.contradiction(
      with_first_place(pair.earlier, found, places),
      with_first_place(pair.later, found, places),
    )
  }

  proof source.agreement_carries_over(
    found.entries, found.places, salvaged.entries, places.all, flight,
  )
  old_pages =
    store.save(store_path, salvaged, places, entry => source.read_again(logs, places.of(entry)[0]))
  report_text.of(found, salvaged, places, old_pages)
}

fn with_first_place(entry: Entry, found: Survey, places: Places) -> Text {
  "{entry.first_sequence} ({places.describe(found.first_place(entry))})"
}

spec fn is_in_a_copy(entry: Entry, copies: [LogCopy], flight: Flight) -> Bool {
  any each in copies { source.is_in_copy(entry, each.path.display(), flight) }
}
