// Reads the copies of the damaged log. A copy may have lost any bytes, and not only whole pages, so
// a page is looked for at every offset.
import io
import xxh
import ./index { Entry }
import ./page { Flight }
import ./places { Place }

type ChunkSize = Int where 1 <= it <= 1 << 20

// What one or more copies hold, seen from one flight.
pub data Survey {
  entries: List<Entry> = [],  // The flight's intact pages, by copy and offset, with any repeats.
  places: List<Place> = [],  // Where each of those entries was found.
  other_flights: Map<Flight, Int> = Map(),  // How many intact pages each other flight has.
  unreadable_bytes: Int = 0,  // Bytes that are in no intact page: torn, erased or never used.
}

// The page's worth of bytes at an offset, if there are that many.
pub spec fn window(contents: [u8], offset: Int) -> [u8] {
  contents.slice(offset, offset + 2048) else []
}

// Whether each intact page of the flight that begins before `end` in a copy has an entry, and has
// that place.
pub spec fn misses_no_page(
  entries: [Entry],
  places: [Place],
  copy_number: Int,
  contents: [u8],
  flight: Flight,
  end: Int,
) -> Bool {
  every offset in 0..end {
    bytes = window(contents, offset)
    not (page.is_intact(bytes) and page.is_of_flight(bytes, flight))
      or ((any entry in entries { entry.identifies(bytes, flight) }) and any place in places {
        place.copy_number == copy_number
          and place.offset == offset
          and place.first_sequence == page.first_sequence_of(bytes)
      })
  }
}

// Whether each place in a copy has an intact page of the flight, which is the one that it names.
pub spec fn invents_no_place(
  entries: [Entry],
  places: [Place],
  copy_number: Int,
  contents: [u8],
  flight: Flight,
) -> Bool {
  every place in places {
    place.copy_number != copy_number or any entry in entries {
      entry.first_sequence == place.first_sequence
        and entry.identifies(window(contents, place.offset), flight)
    }
  }
}

// Whether the entry is that of an intact page of the flight in a copy. Having a place isn't enough,
// since a place names only a page's first record.
spec fn has_page(contents: [u8], entry: Entry, flight: Flight) -> Bool {
  any offset in 0..contents.size { entry.identifies(window(contents, offset), flight) }
}

// The same for the copy with this name, unless it changed while it was read.
pub spec fn is_in_copy(entry: Entry, name: Str, flight: Flight) -> Bool {
  every contents: List<u8> {
    not io.holds(name, contents) or has_page(contents, entry, flight)
  }
}

// Whether each entry has a place.
pub spec fn are_placed(entries: [Entry], places: [Place]) -> Bool {
  every entry in entries {
    any place in places { place.first_sequence == entry.first_sequence }
  }
}

// Whether these are just the flight's pages and their places, as far as one copy can tell.
pub spec fn agrees_with_copy(
  entries: [Entry],
  places: [Place],
  copy_number: Int,
  contents: [u8],
  flight: Flight,
) -> Bool {
  misses_no_page(entries, places, copy_number, contents, flight, contents.size)
    and invents_no_place(entries, places, copy_number, contents, flight)
}

// What agrees with a copy still does if it's reordered, loses its repeats, or gains the pages and
// places of other copies.
pub proof fn agreement_carries_over(
  entries: [Entry],
  places: [Place],
  new_entries: [Entry],
  new_places: [Place],
  flight: Flight,
) {
  require every entry in entries { new_entries.has(entry) }
  require every place in places { new_places.has(place) }
  claim every contents: List<u8> {
    every number: Int {
      if agrees_with_copy(entries, places, number, contents, flight)
          and every place in new_places { place.copy_number != number or places.has(place) } {
        agrees_with_copy(new_entries, new_places, number, contents, flight)
      }
    }
  }
}

// Searches each copy alone, so that no page is pieced together from two.
pub fn survey_all(logs: [io.File], flight: Flight) -> Survey {
  claim never uses files except [files.read]

  // It finds the flight's intact pages, in whatever copy, and nothing else.
  claim if succeeds {
    every entry in result.entries {
      any log in logs { is_in_copy(entry, log.name, flight) }
    }
  }

  claim if succeeds { are_placed(result.entries, result.places) }
  claim if succeeds {
    every place in result.places { place.copy_number < logs.size }
  }

  claim every contents: List<u8> {
    every number, log in logs {
      if succeeds and io.holds(log.name, contents) {
        agrees_with_copy(result.entries, result.places, number, contents, flight)
      }
    }
  }

  var found = Survey {}
  for number, log in logs {
    invariant every place in found.places { place.copy_number < number }
    invariant every contents: List<u8> {
      every done in 0..number {
        if io.holds(logs[done].name, contents) {
          agrees_with_copy(found.entries, found.places, done, contents, flight)
        }
      }
    }

    found.append(survey(log, number, flight))
  }

  found
}

fn Survey.append(edit self, take later: Survey) {
  @entries.append(take later.entries)
  @places.append(take later.places)
  for flight, count in later.other_flights { @other_flights.get_or_insert(flight, 0) += count }
  @unreadable_bytes += later.unreadable_bytes
}

fn survey(
  log: io.File,
  copy_number: Size,
  flight: Flight,
  chunk_size: ChunkSize = 1 << 20,
) -> Survey {
  claim never uses files except [files.read]

  // It finds the flight's intact pages, at whatever offset, and nothing else.
  claim if succeeds {
    every entry in result.entries { is_in_copy(entry, log.name, flight) }
  }

  claim if succeeds { are_placed(result.entries, result.places) }
  claim if succeeds {
    every place in result.places { place.copy_number == copy_number }
  }

  claim every contents: List<u8> {
    if succeeds and io.holds(log.name, contents) {
      agrees_with_copy(result.entries, result.places, copy_number, contents, flight)
    }
  }

  // The buffer has room for the whole of a page that begins at the chunk's last byte.
  var buffer = List.filled(chunk_size + page.size - 1, u8(0)), start = 0
  var found = Survey {}, readable_end = 0
  loop {
    invariant every contents: List<u8> {
      if io.holds(log.name, contents) {
        start <= contents.size
          and misses_no_page(found.entries, found.places, copy_number, contents, flight, start)
          and invents_no_place(found.entries, found.places, copy_number, contents, flight)
          and every entry in found.entries { has_page(contents, entry, flight) }
      }
    }

    filled = log.read_at(start, edit buffer)
    found.scan(copy_number, flight, buffer[..filled], start, edit readable_end)
    if filled < buffer.size {
      // A short pipe gets this far. Going back refuses it now, and not once the store is begun.
      _ = log.read_exact(0, 1)
      found.unreadable_bytes += start + filled - readable_end
      return found
    }

    start += chunk_size
  }
}

// Adds the pages that lie wholly in a chunk, which was read from offset `start`. `readable_end` is
// where in the log the latest intact page ended.
fn Survey.scan(
  edit self,
  copy_number: Size,
  flight: Flight,
  chunk: [u8],
  start: Int,
  edit readable_end: Int,
) {
  claim every contents: List<u8> {
    if appears_at(contents, chunk, start)
        and misses_no_page(old @entries, old @places, copy_number, contents, flight, start) {
      misses_no_page(@entries, @places, copy_number, contents, flight, start + chunk.size - 2047)
    }
  }

  claim every contents: List<u8> {
    if appears_at(contents, chunk, start)
        and invents_no_place(old @entries, old @places, copy_number, contents, flight) {
      invents_no_place(@entries, @places, copy_number, contents, flight)
    }
  }

  claim every contents: List<u8> {
    if appears_at(contents, chunk, start)
        and every entry in old @entries { has_page(contents, entry, flight) } {
      every entry in @entries { has_page(contents, entry, flight) }
    }
  }

  var at = 0
  while chunk[at..].find_bytes(page.magic) is some(distance) {
    invariant every contents: List<u8> {
      if appears_at(contents, chunk, start)
          and misses_no_page(old @entries, old @places, copy_number, contents, flight, start) {
        misses_no_page(@entries, @places, copy_number, contents, flight, start + at)
      }
    }

    proof no_page_is_skipped(chunk, start, at, distance)
    at += distance
    if at + page.size > chunk.size { break }

    (offset, bytes) = (start + at, chunk[at..at + page.size])
    prove every contents: List<u8> {
      if appears_at(contents, chunk, start) { window(contents, offset) == bytes }
    }

    if page.decode(bytes) is some(intact) {
      @unreadable_bytes += max(offset - readable_end, 0)
      readable_end = offset + page.size
      if intact.flight == flight {
        @entries.push(Entry.of(intact, bytes))
        @places.push(Place { first_sequence: intact.first_sequence, copy_number, offset })
      } else {
        @other_flights.increment(intact.flight)
      }
    }

    // Even an intact page isn't skipped. If the copy lost its last byte, and the next page's first
    // byte is the same, the two overlap.
    at += 1
  }

  proof no_page_is_skipped(chunk, start, at, chunk.size - 2047 - at)
}

// No page begins in the `distance` bytes that a search for the magic passes over.
proof fn no_page_is_skipped(chunk: [u8], start: Int, at: Int, distance: Int) {
  require 0 <= at <= chunk.size
  claim every contents: List<u8> {
    if appears_at(contents, chunk, start)
        and at + distance + 3 <= chunk.size
        and every j in 0..distance { not appears_at(chunk[at..], "FLG", j) } {
      every offset in start + at..start + at + distance {
        not page.is_intact(window(contents, offset))
      }
    }
  }

  prove every contents: List<u8> {
    every offset in start + at..start + at + distance {
      if appears_at(contents, chunk, start)
          and at + distance + 3 <= chunk.size
          and page.is_intact(window(contents, offset)) {
        appears_at(chunk[at..], "FLG", offset - start - at)
      }
    }
  }
}

// Whether an intact page with this digest, of any flight, begins anywhere in the bytes.
pub spec fn has_digest(contents: [u8], digest: u64) -> Bool {
  any offset in 0..contents.size {
    page.is_intact(window(contents, offset)) and xxh.xxh64(window(contents, offset)) == digest
  }
}

// Whether the digests include that of each intact page that begins before `end`.
spec fn misses_no_digest(digests: [u64], contents: [u8], end: Int) -> Bool {
  every offset in 0..end {
    not page.is_intact(window(contents, offset)) or digests.has(xxh.xxh64(window(contents, offset)))
  }
}

// Returns the digest of each intact page in a file, of any flight and at any offset.
pub fn digests_of(file: io.File, chunk_size: ChunkSize = 1 << 20) -> List<u64> {
  claim never uses files except [files.read]
  claim every contents: List<u8> {
    if succeeds and io.holds(file.name, contents) {
      misses_no_digest(result, contents, contents.size)
    }
  }

  var buffer = List.filled(chunk_size + page.size - 1, u8(0)), start = 0, digests = List<u64>()
  loop {
    invariant every contents: List<u8> {
      if io.holds(file.name, contents) {
        start <= contents.size and misses_no_digest(digests, contents, start)
      }
    }

    filled = file.read_at(start, edit buffer)
    chunk = buffer[..filled]
    found = digests_in(chunk)
    proof chunk_adds_its_digests(digests, found, chunk, start)
    digests.extend(found)
    if filled < buffer.size { return digests }
    start += chunk_size
  }
}

proof fn chunk_adds_its_digests(earlier: [u64], found: [u64], chunk: [u8], start: Int) {
  require misses_no_digest(found, chunk, chunk.size)
  claim every contents: List<u8> {
    if appears_at(contents, chunk, start) and misses_no_digest(earlier, contents, start) {
      misses_no_digest(earlier + found, contents, start + chunk.size - 2047)
    }
  }

  prove every contents: List<u8> {
    every offset in start..start + chunk.size - 2047 {
      if appears_at(contents, chunk, start) {
        window(contents, offset) == window(chunk, offset - start)
      }
    }
  }
}

// Returns the digest of each intact page that lies wholly in a chunk.
pub fn digests_in(chunk: [u8]) -> List<u64> {
  claim misses_no_digest(result, chunk, chunk.size)
  claim every digest in result { has_digest(chunk, digest) }

  var digests = List<u64>(), at = 0
  while chunk[at..].find_bytes(page.magic) is some(distance) {
    invariant misses_no_digest(digests, chunk, at)

    proof no_page_is_skipped(chunk, 0, at, distance)
    at += distance
    bytes = chunk.slice(at, at + page.size) else break
    if page.decode(bytes) is not none { digests.push(xxh.xxh64(bytes)) }
    at += 1
  }

  proof no_page_is_skipped(chunk, 0, at, chunk.size - 2047 - at)
  digests
}

// Goes by the whole entry, since pages that contradict each other may begin with the same record.
pub fn Survey.first_place(self, entry: Entry) -> Place {
  @places[@entries.find(entry) else panic("the entry came from this survey")]
}

// Reads a page that the survey found.
pub fn read_again(logs: [io.File], place: Place) -> List<u8> {
  claim never uses files except [files.read]

  log = logs[place.copy_number]
  log.read_exact(place.offset, page.size) else fail log.error(:changed)
}
