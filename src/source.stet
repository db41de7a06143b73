// Reads the damaged log. A copy may have lost any bytes, and not only whole pages, so a page is
// looked for at every offset.
import io
import ./index { Entry }
import ./page { Flight }

type ChunkSize = Int where 1 <= it <= 1 << 20

// What a log holds, seen from one flight.
pub data Survey {
  entries: List<Entry> = [],  // The flight's intact pages, in the log's order and with any repeats.
  offsets: Map<u32, Int> = Map(),  // Where each of them is, by its first sequence number.
  other_flights: Map<Flight, Int> = Map(),  // How many intact pages each other flight has.
  unreadable_bytes: Int = 0,  // Bytes that are in no intact page: torn, erased or never used.
}

pub fn survey(log: io.File, flight: Flight, chunk_size: ChunkSize = 1 << 20) -> Survey {
  var found = Survey {}, readable_end = 0
  log_size = each_candidate(log, chunk_size, (offset, bytes) => {
    if page.decode(bytes) is some(intact) {
      found.unreadable_bytes += max(offset - readable_end, 0)
      readable_end = offset + page.size
      if intact.flight == flight {
        found.entries.push(Entry.of(intact, bytes))
        found.offsets[intact.first_sequence] = offset
      } else {
        found.other_flights.increment(intact.flight)
      }
    }
  })

  found.unreadable_bytes += log_size - readable_end
  found
}

// Visits a page's worth of bytes wherever the magic is, and returns the size of the log.
fn each_candidate(log: io.File, chunk_size: ChunkSize, visit: fn(Int, [u8])) -> Int {
  // The buffer has room for the whole of a page that begins at the chunk's last byte.
  var buffer = List.filled(chunk_size + page.size - 1, u8(0)), start = 0
  loop {
    filled = log.read_at(start, edit buffer)
    var at = 0
    while buffer[at..filled].find_bytes(page.magic) is some(distance) {
      at += distance
      if at + page.size > filled { break }
      visit(start + at, buffer[at..at + page.size])

      // Even an intact page isn't skipped. If the copy lost its last byte, and the next page's
      // first byte is the same, the two overlap.
      at += 1
    }

    if filled < buffer.size { return start + filled }
    start += chunk_size
  }
}

// Reads a page that the survey found.
pub fn read_again(log: io.File, found: Survey, entry: Entry) -> List<u8> {
  claim never uses files except [files.read]

  offset = found.offsets.get(entry.first_sequence) else panic("the entry came from this survey")
  log.read_exact(offset, page.size) else fail log.error(:changed)
}
