// Answers lookups from a finished store.
part of store

// A finished salvage. Readers take no lock, since only the same salvage replaces its files.
pub type Store { pub readonly index: Index, folder: io.Folder }

pub fn Store.open(path: Path) -> Store {
  folder = io.Folder.open_to_read(path) catch io.Error { reason: :missing, .. } {
    fail StoreError.unfinished
  }

  Store { index: read_index(folder) else fail StoreError.unfinished, folder }
}

// Visits the records with a time from `from` to `to`, in order, each with its sequence number.
pub fn Store.each_record(self, from: Time, to: Time, visit: fn(Int, Record) fails io.Error) {
  claim never uses files except [files.read]

  // Whatever the records file holds, only the flight's own records of that period are visited.
  claim before visit_record(_, sequence, record) {
    from <= record.time <= to and any indexed_page(flight, entry, bytes) returned _ {
      flight == @index.flight
        and @index.entries.has(entry)
        and entry.describes(bytes, flight)
        and 0 <= sequence - entry.first_sequence < entry.count
        and page.has_record(bytes, sequence - entry.first_sequence, record)
    }
  }

  // None is visited twice, or out of order.
  claim before visit_record(_, sequence, _) { are_visited_below(sequence) }

  // If the file has the pages that were saved, none is left out, and it's never called damaged.
  claim every contents: List<u8> {
    if not are_records_missing()
        and io.holds(@folder.name_of(records_name), contents)
        and has_pages_of(contents, @index) {
      fails io.Error or (succeeds and are_pages_visited(contents, @index.entries.size, from, to))
    }
  }

  // It only succeeds if the file has all of the period's pages.
  claim every contents: List<u8> {
    if succeeds and io.holds(@folder.name_of(records_name), contents) {
      every position, entry in @index.entries {
        if from <= entry.last_time and entry.first_time <= to {
          entry.describes(page_in(contents, position), @index.flight)
        }
      }
    }
  }

  // If the file is gone, the lookup fails with the advice that mends it.
  claim if are_records_missing() { fails StoreError.damaged_records }

  records = @folder.open(records_name) catch io.Error { reason: :missing, .. } {
    fail StoreError.damaged_records
  }

  (start, end) = @index.pages_between(from, to)
  for position in start..end {
    invariant position == start or are_visited_below(@index.entries[position - 1].next_sequence())
    invariant position > start or visit_record never called
    invariant every contents: List<u8> {
      if io.holds(records.name, contents) and has_pages_of(contents, @index) {
        are_pages_visited(contents, position, from, to)
      }
    }

    invariant every contents: List<u8> {
      if io.holds(records.name, contents) {
        every done in start..position {
          @index.entries[done].describes(page_in(contents, done), @index.flight)
        }
      }
    }

    bytes = records.read_exact(position * page.size, page.size) else fail StoreError.damaged_records
    found = indexed_page(@index.flight, @index.entries[position], bytes)
      else fail StoreError.damaged_records

    for i, record in found.records {
      invariant are_records_visited(bytes, i, from, to)

      if from <= record.time <= to { visit_record(visit, found.first_sequence + i, record) }
    }
  }
}

// Claims can't name the calls of `visit`, so they name this function's.
fn visit_record(visit: fn(Int, Record) fails io.Error, sequence: Int, record: Record) {
  visit(sequence, record)
}

// Fails just as a lookup of the whole flight would.
pub fn Store.check_records(self) {
  claim never uses files except [files.read]
  claim every contents: List<u8> {
    if succeeds and io.holds(@folder.name_of(records_name), contents) {
      has_pages_of(contents, @index)
    }
  }

  @each_record(0, u32.max_value(), (_, _) => {})
}

// Visits the entry of each page that has a record from `from` to `to`, in order. The index alone
// can't say which those are, since the period may fall between two of a page's records.
pub fn Store.each_page(self, from: Time, to: Time, visit: fn(Entry) fails io.Error) {
  var next_sequence = 0
  @each_record(from, to, (sequence, _) => {
    if sequence < next_sequence { return }
    entry = @index.entry_with(sequence)
    next_sequence = entry.next_sequence()
    visit(entry)
  })
}

pub fn Store.places(self) -> Places {
  // They come from a file that's intact, and was written for this index.
  claim if succeeds {
    any io.Folder.read(_, name, _) returned contents {
      name == places_name and Places.decode(contents, @index) == :intact(result)
    }
  }

  match read_places(@folder, @index) {
    :intact(saved) => saved
    :absent => fail StoreError.no_places
    :damaged => fail StoreError.damaged_places
  }
}

spec fn page_in(contents: [u8], position: Int) -> [u8] {
  contents.slice(2048 * position, 2048 * position + 2048) else []
}

// Whether a records file is as `save` wrote it for this index.
spec fn has_pages_of(contents: [u8], index: Index) -> Bool {
  every position, entry in index.entries {
    entry.describes(page_in(contents, position), index.flight)
  }
}

spec fn are_visited_below(limit: Int) -> Bool {
  every visit_record(_, sequence, _) returned _ { sequence < limit }
}

// Whether those of a page's first `count` records that are in the period have been visited.
spec fn are_records_visited(bytes: [u8], count: Int, from: Time, to: Time) -> Bool {
  every i in 0..count {
    not from <= page.time_of(bytes, i) <= to or any visit_record(_, sequence, record) returned _ {
      sequence == page.first_sequence_of(bytes) + i and page.has_record(bytes, i, record)
    }
  }
}

// The same, for all the records in a file's first `count` pages.
spec fn are_pages_visited(contents: [u8], count: Int, from: Time, to: Time) -> Bool {
  every position in 0..count {
    bytes = page_in(contents, position)
    are_records_visited(bytes, page.count_of(bytes), from, to)
  }
}
