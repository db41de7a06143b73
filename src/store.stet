// A salvaged flight's folder, which has three files:
//
//   records.pages  the flight's intact pages, in order. They're kept byte for byte, so that the
//                  recorder's own checksums still protect them
//   time.index     an entry for each of those pages, in the same order
//   source.places  where the copies of the log held those pages. An older release's store has none
//
// Each file is replaced whole or not at all, and the index comes last. So a salvage is finished
// exactly when there's an index, and after that nothing but the same salvage may write here.
// Before that, any salvage may, so long as it keeps every intact page that records.pages has.
part store/lookups

import io
import ./index { Entry, Index }
import ./page { Flight, Page, Record, Time }
import ./places { Places, SavedPlaces }
import ./search

const records_name = "records.pages"
const index_name = "time.index"
const places_name = "source.places"

pub fn file_paths(folder: Path) -> List<Path> {
  ["{folder}/{records_name}", "{folder}/{index_name}", "{folder}/{places_name}"]
}

pub type StoreError =
  | unfinished
  | damaged_index
  | damaged_records
  | damaged_places
  | no_places
  | holds_another_salvage(Flight)
  | would_lose_pages
  | log_changed

StoreError is Shown {
  fn text(self) -> LogLine {
    match self {
      :unfinished => "the store holds no finished salvage"
      :damaged_index => "the store's index is damaged, so salvage into a new folder"
      :damaged_records => "the store's records are damaged, so run the salvage again"
      :damaged_places => "the store's places are damaged, so run the salvage again"
      :no_places => "the store has no places, so run the salvage again"
      :holds_another_salvage(flight) =>
        "the store holds a different salvage, of flight {flight}, so choose a new folder"
      :would_lose_pages =>
        "the folder holds pages that this salvage would lose, so choose a new folder"
      :log_changed => "the log changed while it was being salvaged"
    }
  }
}

// Writes the store, with the bytes that `read_page` gives for each entry. Saving the same salvage
// again rewrites all the files, which mends damage and whatever a failed sync left, but it keeps
// the places that the store has. Returns how many of the pages are in the old format.
pub fn save(
  path: Path,
  salvaged: Index,
  found: Places,
  read_page: fn(Entry) -> List<u8> fails io.Error,
) -> Int {
  // The places are written only once the records are safely on the disk, and the index only once
  // the places are too.
  claim before io.Folder.save(_, name, _, _, _) {
    io.Folder.save_with(path: records_name, durable: true) returned _
      and (name == places_name
        or (name == index_name and io.Folder.save(path: places_name, durable: true) returned _))
  }

  // The records file gets one page for each entry, in order: the page that the entry describes.
  claim io.Folder.save_with.calls.size <= 1
  claim before add_page(_, bytes, _) { is_next_page(salvaged, bytes) }

  // The index that's written is this salvage's, and goes beside all of its pages.
  claim before io.Folder.save(folder, name, contents, _, _) {
    add_page.calls.size == salvaged.entries.size
      and add_page never failed
      and (name == places_name or contents == salvaged.encode())
      and every io.Folder.save_with(other, _, _, _, _) returned _ { identical(other, folder) }
  }

  // A finished salvage keeps its intact places. Any other store gets the ones that were found.
  claim before io.Folder.save(_, name, contents, _, _) {
    name == index_name
      or ((any read_index(_) returned existing { existing is none })
        and contents == found.encode(salvaged))
      or any read_places(_, saved) returned had {
        (any read_index(_) returned existing { existing == saved })
          and contents
            == if had is :intact(kept) { kept.encode(salvaged) } else { found.encode(salvaged) }
      }
  }

  // Success means that the index is safely on the disk too.
  claim if succeeds { io.Folder.save(path: index_name, durable: true) returned _ }

  // The count is above 0 exactly when an old page went in.
  claim if succeeds { (result > 0) == is_old_page_added() }

  // Nothing is written over a different salvage.
  claim before io.Folder.save_with(_, name, _, _, _) {
    name == records_name and any read_index(_) returned existing {
      if existing is some(saved) { is_same_salvage(saved, salvaged) }
    }
  }

  // Without an index, the records are only replaced by ones that have all of their intact pages.
  claim before io.Folder.save_with(folder, _, _, _, _) {
    (any read_index(_) returned existing { existing is not none })
      or are_pages_kept(folder.name_of(records_name), salvaged)
  }

  claim before read_index(_) { io.Folder.lock returned _ }

  // It changes files in no other way.
  claim never uses files except [
    files.read,
    io.Folder.open_or_create,
    io.Folder.lock,
    io.Folder.save_with,
    io.Folder.save,
    read_page,
  ]

  folder = io.Folder.open_or_create(path)
  _lock = folder.lock()

  // Without an index, any places that are here were left by a salvage that never finished.
  var had = SavedPlaces.absent
  if read_index(folder) is some(existing) {
    if not existing.matches(salvaged) { fail StoreError.holds_another_salvage(existing.flight) }
    had = read_places(folder, existing)
  } else {
    check_pages_kept(folder, salvaged, read_page)
  }

  var old_pages = 0
  folder.save_with(records_name, add => { old_pages = add_pages(add, salvaged, read_page) })
  folder.save(
    places_name,
    if had is :intact(kept) { kept.encode(salvaged) } else { found.encode(salvaged) },
  )
  folder.save(index_name, salvaged.encode())
  old_pages
}

// They differ in nothing, except that the saved index may have no digests.
spec fn is_same_salvage(saved: Index, salvaged: Index) -> Bool {
  saved.flight == salvaged.flight
    and saved.entries.size == salvaged.entries.size
    and every i, entry in salvaged.entries {
      saved.entries[i] == entry or saved.entries[i] == Entry { ..entry, digest: none }
    }
}

// Fails if the records file has an intact page that this salvage's wouldn't.
fn check_pages_kept(
  folder: io.Folder,
  salvaged: Index,
  read_page: fn(Entry) -> List<u8> fails io.Error,
) {
  claim if succeeds { are_pages_kept(folder.name_of(records_name), salvaged) }

  records = folder.open(records_name) catch io.Error { reason: :missing, .. } { return }
  held = search.digests_of(records)
  var at_risk = Set.of(held)
  for entry in salvaged.entries {
    invariant every digest in held { at_risk.has(digest) or would_have(salvaged, digest) }

    if entry.digest is some(digest) { _ = at_risk.swap_remove(digest) }
  }

  if at_risk.is_empty() { return }

  // The payloads of two neighbors may together make a page that no copy has. If that counted as
  // lost, a salvage that was killed before it wrote its index would refuse its own records.
  var previous = List<u8>()
  for position, entry in salvaged.entries {
    invariant every digest in held { at_risk.has(digest) or would_have(salvaged, digest) }
    invariant previous.size == 0
      or (position > 0 and salvaged.entries[position - 1].describes(previous, salvaged.flight))

    bytes = read_page(entry)
    if indexed_page(salvaged.flight, entry, bytes) is none { fail StoreError.log_changed }
    for digest in search.digests_in(previous + bytes) { _ = at_risk.swap_remove(digest) }
    previous = bytes
  }

  if not at_risk.is_empty() { fail StoreError.would_lose_pages }
}

spec fn are_pages_kept(name: Str, salvaged: Index) -> Bool {
  are_records_missing() or any search.digests_of(file, _) returned digests {
    file.name == name and every digest in digests { would_have(salvaged, digest) }
  }
}

// Whether a page with this digest is one of the index's, or lies across two neighbors among them.
spec fn would_have(index: Index, digest: u64) -> Bool {
  any position, entry in index.entries {
    entry.digest == digest or any earlier: List<u8> {
      any later: List<u8> {
        (earlier.size == 0
            or (position > 0 and index.entries[position - 1].describes(earlier, index.flight)))
          and entry.describes(later, index.flight)
          and search.has_digest(earlier + later, digest)
      }
    }
  }
}

fn add_pages(
  add: fn([u8]) fails io.Error,
  salvaged: Index,
  read_page: fn(Entry) -> List<u8> fails io.Error,
) -> Int {
  claim before add_page(_, bytes, _) { is_next_page(salvaged, bytes) }
  claim if succeeds { add_page.calls.size == salvaged.entries.size }
  claim if succeeds { (result > 0) == is_old_page_added() }

  var old_pages = 0
  for entry in salvaged.entries {
    bytes = read_page(entry)
    if indexed_page(salvaged.flight, entry, bytes) is none { fail StoreError.log_changed }
    add_page(add, bytes, salvaged.flight)
    if page.has_old_format(bytes) { old_pages += 1 }
  }

  old_pages
}

pub spec fn is_old_page_added() -> Bool {
  any add_page(_, bytes, _) returned _ { page.is_old(bytes) }
}

// Whether the bytes are the page of the first entry that has none in the records file yet.
spec fn is_next_page(salvaged: Index, bytes: [u8]) -> Bool {
  salvaged.entries.get(add_page.calls.size) is some(entry)
    and entry.describes(bytes, salvaged.flight)
}

// The way into the records file. Code that could pass it a torn page, or another flight's, fails
// its proof.
fn add_page(add: fn([u8]) fails io.Error, bytes: [u8], flight: Flight) {
  proved require page.is_whole(bytes) and page.is_of_flight(bytes, flight)

  add(bytes)
}

// Returns none unless the bytes are the very page that the entry describes. Every page passes
// through here on its way into the store, and again on its way out.
fn indexed_page(flight: Flight, entry: Entry, bytes: [u8]) -> Page? {
  claim (result is not none) == entry.describes(bytes, flight)
  claim if result is some(found) { page.is_reading_of(found, bytes) }

  found = try page.decode(bytes)
  if found.flight != flight or not entry.matches(Entry.of(found, bytes)) { return none }
  found
}

fn read_index(folder: io.Folder) -> Index? {
  // An index that's damaged, or can't be read just now, is never taken for no index.
  claim if succeeds and result is none {
    any io.Folder.read(_, name, _) failed error { name == index_name and error.reason is :missing }
  }

  claim if succeeds and result is some(index) {
    any io.Folder.read(_, name, _) returned contents {
      name == index_name and Index.decode(contents) == index
    }
  }

  contents = folder.read(index_name) catch io.Error { reason: :missing, .. } { return none }
  Index.decode(contents) else fail StoreError.damaged_index
}

fn read_places(folder: io.Folder, saved: Index) -> SavedPlaces {
  // Places that can't be read just now are never taken for none, so they aren't overwritten.
  claim if succeeds {
    (result is :absent and any io.Folder.read(_, name, _) failed error {
      name == places_name and error.reason is :missing
    })
      or any io.Folder.read(_, name, _) returned contents {
        name == places_name and result == Places.decode(contents, saved)
      }
  }

  contents = folder.read(places_name) catch io.Error { reason: :missing, .. } { return :absent }
  Places.decode(contents, saved)
}

spec fn are_records_missing() -> Bool {
  any io.Folder.open(_, name) failed error { name == records_name and error.reason is :missing }
}
