// The index of a salvaged flight, which has an entry for each page. A flight's clock never goes
// back, so the entries are in the order of both their sequence numbers and their times.
import bytes { Bytes }
import crc
import xxh
import ./page { Flight, Page, Time }

pub data Entry {
  first_sequence: u32,
  count: u16,
  first_time: Time,
  last_time: Time,
  is_last: Bool,
  checksum: u64,

  // The XXH64 of the page, which tells it from others. The old format's checksum can't, since it's
  // blind to any part of a payload that's followed by its own CRC-64. Only an older release's index
  // has none.
  digest: u64? = none,
} where count >= 1, first_time <= last_time

// Whether the bytes are an intact page of the flight, and this is their entry. It ties the claims
// about entries, such as those on gaps and lookups, to the records themselves.
pub spec fn Entry.describes(self, bytes: [u8], flight: Flight) -> Bool {
  page.is_intact(bytes) and page.is_of_flight(bytes, flight) and @summarizes(bytes)
}

spec fn Entry.summarizes(self, bytes: [u8]) -> Bool {
  @first_sequence == page.first_sequence_of(bytes)
    and @count == page.count_of(bytes)
    and @first_time == page.time_of(bytes, 0)
    and @last_time == page.time_of(bytes, @count - 1)
    and @is_last == page.closes_flight(bytes)
    and bytes.le64(2040) == @checksum
    and (@digest is none or @digest == xxh.xxh64(bytes))
}

// The same as `describes`, for an entry that has a digest.
pub spec fn Entry.identifies(self, bytes: [u8], flight: Flight) -> Bool {
  @describes(bytes, flight) and @digest is not none
}

// Describes a page that was decoded from these bytes.
pub fn Entry.of(found: Page, bytes: [u8]) -> Entry {
  proved require page.is_intact(bytes) and page.is_reading_of(found, bytes)
  claim result.identifies(bytes, found.flight)

  // A lookup by any of its records' times is led to this page.
  claim every record in found.records { result.first_time <= record.time <= result.last_time }

  // No intact page is too much for an entry.
  claim never panics

  Entry {
    first_sequence: found.first_sequence,
    count: u16(found.records.size),
    first_time: found.records[0].time,
    last_time: found.records[found.records.size - 1].time,
    is_last: found.is_last,
    checksum: page.stored_checksum(bytes),
    digest: xxh.xxh64(bytes),
  }
}

// Whether this saved entry is for the page that `found` was just made from.
pub fn Entry.matches(self, found: Entry) -> Bool {
  self == found or self == Entry { ..found, digest: none }
}

pub fn Entry.next_sequence(self) -> Int { Int(@first_sequence) + @count }

// Whether one flight could have written this page, and some time afterward the other.
fn Entry.precedes(self, later: Entry) -> Bool {
  not @is_last and @next_sequence() <= later.first_sequence and @last_time <= later.first_time
}

pub type Index { pub readonly flight: Flight, pub readonly entries: List<Entry> }
  claim @entries.size >= 1
  claim every i in 1..@entries.size { @entries[i - 1].precedes(@entries[i]) }

pub Index is Bytes { is_saved = true }

// Two intact pages that one flight can't have written. The earlier begins with the lower record, or
// with the same one and was found first.
pub data Contradiction { earlier: Entry, later: Entry }

pub spec fn contradict(a: Entry, b: Entry) -> Bool {
  a != b and not may_follow(a, b) and not may_follow(b, a)
}

// The format's rules: sequence numbers rise, time never goes back, and the closing page is the
// last.
spec fn may_follow(later: Entry, earlier: Entry) -> Bool {
  later.first_sequence > earlier.first_sequence + earlier.count - 1
    and later.first_time >= earlier.last_time
    and not earlier.is_last
}

// Puts a flight's pages in order, and keeps one copy of each.
pub fn Index.of(flight: Flight, found: [Entry]) -> Index fails Contradiction {
  require found.size >= 1

  // No page is lost or made up, and it's refused exactly when there's a contradiction, which it
  // names.
  claim if succeeds { result.flight == flight }
  claim if succeeds {
    every entry in found { result.entries.has(entry) }
  }

  claim if succeeds {
    every entry in result.entries { found.has(entry) }
  }

  claim if fails Contradiction { earlier, later } {
    found.has(earlier)
      and found.has(later)
      and contradict(earlier, later)
      and earlier.first_sequence <= later.first_sequence
  }

  claim if succeeds {
    every a in found {
      every b in found { not contradict(a, b) }
    }
  }

  var entries = List<Entry>()
  for entry in found.sorted_by(each => each.first_sequence) {
    if entries.last() is some(previous) {
      if previous == entry { continue }
      if not previous.precedes(entry) { fail Contradiction { earlier: previous, later: entry } }
    }

    entries.push(entry)
  }

  // The order between neighbors carries over to any two pages.
  prove every j in 0..entries.size {
    every i in 0..j { may_follow(entries[j], entries[i]) }
  }

  Index { flight, entries }
}

// The index, and so the records and the gaps, don't depend on the order in which the pages were
// found, or on how often. `Index.of` claims that its result has just the entries that it was given.
pub proof fn pages_decide_index(a: Index, b: Index) {
  require every entry in a.entries { b.entries.has(entry) }
  require every entry in b.entries { a.entries.has(entry) }
  claim a.entries == b.entries

  same_members_sorted(a.entries, b.entries, (x, y) => x.first_sequence < y.first_sequence)
}

// Whether this saved index is of the same salvage as one that was just made.
pub fn Index.matches(self, found: Index) -> Bool {
  @flight == found.flight
    and @entries.size == found.entries.size
    and every i in 0..@entries.size { @entries[i].matches(found.entries[i]) }
}

// Tells this index's pages from any others. An index that has no digests has another answer than
// the same one with them.
pub fn Index.digest(self) -> u64 {
  var digests = List<u8>()
  for entry in @entries {
    if entry.digest is some(digest) { digests.put_le64(digest) }
  }

  xxh.xxh64(digests)
}

pub fn Index.record_count(self) -> Int { @entries.sum(entry => Int(entry.count)) }

// Returns the start and the end of the run of pages that span any time from `from` to `to`.
pub fn Index.pages_between(self, from: Time, to: Time) -> (Int, Int) {
  claim 0 <= result.0 <= @entries.size and 0 <= result.1 <= @entries.size
  claim every i, entry in @entries {
    (result.0 <= i < result.1) == (from <= entry.last_time and entry.first_time <= to)
  }

  start = @entries.partition_point(entry => entry.last_time < from)
  end = @entries.partition_point(entry => entry.first_time <= to)
  (start, end)
}

// Returns the entry of the page that has a salvaged record.
pub fn Index.entry_with(self, sequence: Int) -> Entry {
  claim every entry in @entries {
    if entry.first_sequence <= sequence < entry.next_sequence() { result == entry }
  }

  @entries[@entries.partition_point(entry => entry.next_sequence() <= sequence)]
}

// Returns the contents of the index's file, which ends with a checksum.
pub fn Index.encode(self) -> List<u8> {
  var contents = bytes.encode(self)
  contents.put_le64(crc.crc64(0, contents))
  contents
}

// Returns none if the file is damaged.
pub fn Index.decode(contents: [u8]) -> Index? {
  body = try contents.slice(0, contents.size - 8)
  if contents.le64(body.size) != crc.crc64(0, body) { return none }
  bytes.try_decode<Index>(body)
}

pub proof fn saved_index_reads_back(index: Index) { claim Index.decode(index.encode()) == index }
