// A salvaged flight's folder, which has three files:
//
//   records.pages  the flight's intact pages, in order. They're kept byte for byte, so that the
//                  recorder's own checksums still protect them
//   time.index     an entry for each of those pages, in the same order
//   source.places  where the copies of the log held those pages. An older release's store has none
//
// Each file is replaced whole or not at all, and the index comes last. So a salvage is finished
// exactly when there's an index, and after that nothing but the same salvage may write here.
// Before that, any salvage may, so long as it keeps every intact page that records.pages has.
//
// This file has what the parts in store/ share: the files' names, the failures, and the reading of
// the index, the places and a page.
part store/saving, store/unindexed, store/lookups

import io
import ./index { Entry, Index }
import ./page { Flight, Page, Record, Time }
import ./places { Places, SavedPlaces }
import ./search

const records_name = "records.pages"
const index_name = "time.index"
const places_name = "source.places"

pub fn file_paths(folder: Path) -> List<Path> {
  ["{folder}/{records_name}", "{folder}/{index_name}", "{folder}/{places_name}"]
}

pub type StoreError =
  | unfinished
  | damaged_index
  | damaged_records
  | damaged_places
  | no_places
  | holds_another_salvage(Flight)
  | would_lose_pages
  | log_changed

StoreError is Shown {
  fn text(self) -> LogLine {
    match self {
      :unfinished => "the store holds no finished salvage"
      :damaged_index => "the store's index is damaged, so salvage into a new folder"
      :damaged_records => "the store's records are damaged, so run the salvage again"
      :damaged_places => "the store's places are damaged, so run the salvage again"
      :no_places => "the store has no places, so run the salvage again"
      :holds_another_salvage(flight) =>
        "the store holds a different salvage, of flight {flight}, so choose a new folder"
      :would_lose_pages =>
        "the folder holds pages that this salvage would lose, so choose a new folder"
      :log_changed => "the log changed while it was being salvaged"
    }
  }
}

// Returns none unless the bytes are the very page that the entry describes. Every page passes
// through here on its way into the store, and again on its way out.
fn indexed_page(flight: Flight, entry: Entry, bytes: [u8]) -> Page? {
  claim (result is not none) == entry.describes(bytes, flight)
  claim if result is some(found) { page.is_reading_of(found, bytes) }

  found = try page.decode(bytes)
  if found.flight != flight or not entry.matches(Entry.of(found, bytes)) { return none }
  found
}

// Reads an entry's page from the log, which may have changed since it was surveyed.
fn read_checked_page(
  flight: Flight,
  entry: Entry,
  read_page: fn(Entry) -> List<u8> fails io.Error,
) -> List<u8> {
  claim if succeeds { entry.describes(result, flight) }

  bytes = read_page(entry)
  if indexed_page(flight, entry, bytes) is none { fail StoreError.log_changed }
  bytes
}

fn read_index(folder: io.Folder) -> Index? {
  // An index that's damaged, or can't be read just now, is never taken for no index.
  claim if succeeds and result is none {
    any io.Folder.read(_, name, _) failed error { name == index_name and error.reason is :missing }
  }

  claim if succeeds and result is some(index) {
    any io.Folder.read(_, name, _) returned contents {
      name == index_name and Index.decode(contents) == index
    }
  }

  contents = folder.read(index_name) catch io.Error { reason: :missing, .. } { return none }
  Index.decode(contents) else fail StoreError.damaged_index
}

fn read_places(folder: io.Folder, saved: Index) -> SavedPlaces {
  // Places that can't be read just now are never taken for none, so they aren't overwritten.
  claim if succeeds {
    (result is :absent and any io.Folder.read(_, name, _) failed error {
      name == places_name and error.reason is :missing
    })
      or any io.Folder.read(_, name, _) returned contents {
        name == places_name and result == Places.decode(contents, saved)
      }
  }

  contents = folder.read(places_name) catch io.Error { reason: :missing, .. } { return :absent }
  Places.decode(contents, saved)
}

spec fn are_records_missing() -> Bool {
  any io.Folder.open(_, name) failed error { name == records_name and error.reason is :missing }
}
