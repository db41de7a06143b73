// Surveys the copies of the damaged log: which of the flight's pages they hold, where, and what
// else is in them.
import io
import ./index { Entry }
import ./page { Flight }
import ./places { Place }
import ./search { ChunkSize, window }

// What one or more copies hold, seen from one flight.
pub data Survey {
  entries: List<Entry> = [],  // The flight's intact pages, by copy and offset, with any repeats.
  places: List<Place> = [],  // Where each of those entries was found.
  other_flights: Map<Flight, Int> = Map(),  // How many intact pages each other flight has.
  unreadable_bytes: Int = 0,  // Bytes that are in no intact page: torn, erased or never used.
}

// Whether each intact page of the flight that begins before `end` in a copy has an entry, and has
// that place.
pub spec fn misses_no_page(
  entries: [Entry],
  places: [Place],
  copy_number: Int,
  contents: [u8],
  flight: Flight,
  end: Int,
) -> Bool {
  every offset in 0..end {
    bytes = window(contents, offset)
    not (page.is_intact(bytes) and page.is_of_flight(bytes, flight))
      or ((any entry in entries { entry.identifies(bytes, flight) }) and any place in places {
        place.copy_number == copy_number
          and place.offset == offset
          and place.first_sequence == page.first_sequence_of(bytes)
      })
  }
}

// Whether each place in a copy has an intact page of the flight, which is the one that it names.
pub spec fn invents_no_place(
  entries: [Entry],
  places: [Place],
  copy_number: Int,
  contents: [u8],
  flight: Flight,
) -> Bool {
  every place in places {
    place.copy_number != copy_number or any entry in entries {
      entry.first_sequence == place.first_sequence
        and entry.identifies(window(contents, place.offset), flight)
    }
  }
}

// Whether the entry is that of an intact page of the flight in a copy. Having a place isn't enough,
// since a place names only a page's first record.
spec fn has_page(contents: [u8], entry: Entry, flight: Flight) -> Bool {
  any offset in 0..contents.size { entry.identifies(window(contents, offset), flight) }
}

// The same for the copy with this name, unless it changed while it was read.
pub spec fn is_in_copy(entry: Entry, name: Str, flight: Flight) -> Bool {
  every contents: List<u8> {
    not io.holds(name, contents) or has_page(contents, entry, flight)
  }
}

// Whether each entry has a place.
pub spec fn are_placed(entries: [Entry], places: [Place]) -> Bool {
  every entry in entries {
    any place in places { place.first_sequence == entry.first_sequence }
  }
}

// Whether these are just the flight's pages and their places, as far as one copy can tell.
pub spec fn agrees_with_copy(
  entries: [Entry],
  places: [Place],
  copy_number: Int,
  contents: [u8],
  flight: Flight,
) -> Bool {
  misses_no_page(entries, places, copy_number, contents, flight, contents.size)
    and invents_no_place(entries, places, copy_number, contents, flight)
}

// What agrees with a copy still does if it's reordered, loses its repeats, or gains the pages and
// places of other copies.
pub proof fn agreement_carries_over(
  entries: [Entry],
  places: [Place],
  new_entries: [Entry],
  new_places: [Place],
  flight: Flight,
) {
  require every entry in entries { new_entries.has(entry) }
  require every place in places { new_places.has(place) }
  claim every contents: List<u8> {
    every number: Int {
      if agrees_with_copy(entries, places, number, contents, flight)
          and every place in new_places { place.copy_number != number or places.has(place) } {
        agrees_with_copy(new_entries, new_places, number, contents, flight)
      }
    }
  }
}

// Searches each copy alone, so that no page is pieced together from two.
pub fn survey_all(logs: [io.File], flight: Flight) -> Survey {
  claim never uses files except [files.read]

  // It finds the flight's intact pages, in whatever copy, and nothing else.
  claim if succeeds {
    every entry in result.entries {
      any log in logs { is_in_copy(entry, log.name, flight) }
    }
  }

  claim if succeeds { are_placed(result.entries, result.places) }
  claim if succeeds {
    every place in result.places { place.copy_number < logs.size }
  }

  claim every contents: List<u8> {
    every number, log in logs {
      if succeeds and io.holds(log.name, contents) {
        agrees_with_copy(result.entries, result.places, number, contents, flight)
      }
    }
  }

  var found = Survey {}
  for number, log in logs {
    invariant every place in found.places { place.copy_number < number }
    invariant every contents: List<u8> {
      every done in 0..number {
        if io.holds(logs[done].name, contents) {
          agrees_with_copy(found.entries, found.places, done, contents, flight)
        }
      }
    }

    found.append(survey(log, number, flight))
  }

  found
}

fn Survey.append(edit self, take later: Survey) {
  @entries.append(take later.entries)
  @places.append(take later.places)
  for flight, count in later.other_flights { @other_flights.get_or_insert(flight, 0) += count }
  @unreadable_bytes += later.unreadable_bytes
}

fn survey(
  log: io.File,
  copy_number: Size,
  flight: Flight,
  chunk_size: ChunkSize = search.usual_chunk_size,
) -> Survey {
  claim never uses files except [files.read]

  // It finds the flight's intact pages, at whatever offset, and nothing else.
  claim if succeeds {
    every entry in result.entries { is_in_copy(entry, log.name, flight) }
  }

  claim if succeeds { are_placed(result.entries, result.places) }
  claim if succeeds {
    every place in result.places { place.copy_number == copy_number }
  }

  claim every contents: List<u8> {
    if succeeds and io.holds(log.name, contents) {
      agrees_with_copy(result.entries, result.places, copy_number, contents, flight)
    }
  }

  var pages = search.Pages.of(log, chunk_size), surveyed = Survey {}
  var readable_end = 0  // Where the latest intact page ended.
  loop {
    invariant every contents: List<u8> {
      if io.holds(log.name, contents) {
        pages.agrees_with(contents)
          and misses_no_page(
            surveyed.entries,
            surveyed.places,
            copy_number,
            contents,
            flight,
            pages.position(),
          )
          and invents_no_place(surveyed.entries, surveyed.places, copy_number, contents, flight)
          and every entry in surveyed.entries { has_page(contents, entry, flight) }
      }
    }

    found = pages.next(log) else break
    (offset, intact) = (found.offset, found.page)
    surveyed.unreadable_bytes += max(offset - readable_end, 0)
    readable_end = offset + page.size
    if intact.flight == flight {
      surveyed.entries.push(Entry.of(intact, pages.bytes_of(found)))
      surveyed.places.push(Place { first_sequence: intact.first_sequence, copy_number, offset })
    } else {
      surveyed.other_flights.increment(intact.flight)
    }
  }

  // A short pipe gets this far. Going back refuses it now, and not once the store is begun.
  _ = log.read_exact(0, 1)
  surveyed.unreadable_bytes += pages.bytes_read() - readable_end
  surveyed
}

// Goes by the whole entry, since pages that contradict each other may begin with the same record.
pub fn Survey.first_place(self, entry: Entry) -> Place {
  @places[@entries.find(entry) else panic("the entry came from this survey")]
}

// Reads a page that the survey found.
pub fn read_again(logs: [io.File], place: Place) -> List<u8> {
  claim never uses files except [files.read]

  log = logs[place.copy_number]
  log.read_exact(place.offset, page.size) else fail log.error(:changed)
}
