// Writes a store.
part of store

// Writes the store, with the bytes that `read_page` gives for each entry. Saving the same salvage
// again rewrites all the files, which mends damage and whatever a failed sync left, but it keeps
// the places that the store has. Returns how many of the pages are in the old format.
pub fn save(
  path: Path,
  salvaged: Index,
  found: Places,
  read_page: fn(Entry) -> List<u8> fails io.Error,
) -> Int {
  // The places are written only once the records are safely on the disk, and the index only once
  // the places are too.
  claim before io.Folder.save(_, name, _, _, _) {
    io.Folder.save_with(path: records_name, durable: true) returned _
      and (name == places_name
        or (name == index_name and io.Folder.save(path: places_name, durable: true) returned _))
  }

  // The records file gets one page for each entry, in order: the page that the entry describes.
  claim io.Folder.save_with.calls.size <= 1
  claim before add_page(_, bytes, _) { is_next_page(salvaged, bytes) }

  // The index that's written is this salvage's, and goes beside all of its pages.
  claim before io.Folder.save(folder, name, contents, _, _) {
    add_page.calls.size == salvaged.entries.size
      and add_page never failed
      and (name == places_name or contents == salvaged.encode())
      and every io.Folder.save_with(other, _, _, _, _) returned _ { identical(other, folder) }
  }

  // A finished salvage keeps its intact places. Any other store gets the ones that were found.
  claim before io.Folder.save(_, name, contents, _, _) {
    name == index_name
      or ((any read_index(_) returned existing { existing is none })
        and contents == found.encode(salvaged))
      or any read_places(_, saved) returned had {
        (any read_index(_) returned existing { existing == saved })
          and contents
            == if had is :intact(kept) { kept.encode(salvaged) } else { found.encode(salvaged) }
      }
  }

  // Success means that the index is safely on the disk too.
  claim if succeeds { io.Folder.save(path: index_name, durable: true) returned _ }

  // The count is above 0 exactly when an old page went in.
  claim if succeeds { (result > 0) == is_old_page_added() }

  // Nothing is written over a different salvage.
  claim before io.Folder.save_with(_, name, _, _, _) {
    name == records_name and any read_index(_) returned existing {
      if existing is some(saved) { is_same_salvage(saved, salvaged) }
    }
  }

  // Without an index, the records are only replaced by ones that have all of their intact pages.
  claim before io.Folder.save_with(folder, _, _, _, _) {
    (any read_index(_) returned existing { existing is not none })
      or are_pages_kept(folder.name_of(records_name), salvaged)
  }

  claim before read_index(_) { io.Folder.lock returned _ }

  // It changes files in no other way.
  claim never uses files except [
    files.read,
    io.Folder.open_or_create,
    io.Folder.lock,
    io.Folder.save_with,
    io.Folder.save,
    read_page,
  ]

  folder = io.Folder.open_or_create(path)
  _lock = folder.lock()

  // Without an index, any places that are here were left by a salvage that never finished.
  var had = SavedPlaces.absent
  if read_index(folder) is some(existing) {
    if not existing.matches(salvaged) { fail StoreError.holds_another_salvage(existing.flight) }
    had = read_places(folder, existing)
  } else {
    check_pages_kept(folder, salvaged, read_page)
  }

  // An entry doesn't say which format its page has, so the old ones are counted as they're added.
  // `save_with` passes on no result from its closure.
  var old_pages = 0
  folder.save_with(records_name, add => { old_pages = add_pages(add, salvaged, read_page) })
  folder.save(
    places_name,
    if had is :intact(kept) { kept.encode(salvaged) } else { found.encode(salvaged) },
  )
  folder.save(index_name, salvaged.encode())
  old_pages
}

// Adds each entry's page to the records file. Returns how many are in the old format.
fn add_pages(
  add: fn([u8]) fails io.Error,
  salvaged: Index,
  read_page: fn(Entry) -> List<u8> fails io.Error,
) -> Int {
  claim before add_page(_, bytes, _) { is_next_page(salvaged, bytes) }
  claim if succeeds { add_page.calls.size == salvaged.entries.size }
  claim if succeeds { (result > 0) == is_old_page_added() }

  var old_pages = 0
  for entry in salvaged.entries {
    bytes = read_checked_page(salvaged.flight, entry, read_page)
    add_page(add, bytes, salvaged.flight)
    if page.has_old_format(bytes) { old_pages += 1 }
  }

  old_pages
}

// The way into the records file. Code that could pass it a torn page, or another flight's, fails
// its proof.
fn add_page(add: fn([u8]) fails io.Error, bytes: [u8], flight: Flight) {
  proved require page.is_whole(bytes) and page.is_of_flight(bytes, flight)

  add(bytes)
}

// They differ in nothing, except that the saved index may have no digests.
spec fn is_same_salvage(saved: Index, salvaged: Index) -> Bool {
  saved.flight == salvaged.flight
    and saved.entries.size == salvaged.entries.size
    and every i, entry in salvaged.entries {
      saved.entries[i] == entry or saved.entries[i] == Entry { ..entry, digest: none }
    }
}

// Whether the bytes are the page of the first entry that has none in the records file yet.
spec fn is_next_page(salvaged: Index, bytes: [u8]) -> Bool {
  salvaged.entries.get(add_page.calls.size) is some(entry)
    and entry.describes(bytes, salvaged.flight)
}

pub spec fn is_old_page_added() -> Bool {
  any add_page(_, bytes, _) returned _ { page.is_old(bytes) }
}
