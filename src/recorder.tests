// Makes pages for the tests. Every flight has the same sequence numbers and times, so an earlier
// flight's page fits a later flight's hole perfectly.
import crc
import xxh
import ./page { Flight, Page, Record, Time }

pub fn encoded(written: Page) -> List<u8> { page.encode(written) else panic("its records fit") }

// A page in the new format that begins with record `first`. Each record is a time and a payload.
pub fn page_of(
  flight: Flight,
  first: u32,
  records: [(Time, [u8])],
  is_last: Bool = false,
) -> List<u8> {
  encoded(Page {
    flight,
    first_sequence: first,
    is_last,
    records: records.map(((time, payload)) => Record { time, payload }),
  })
}

// Page n has records 2n and 2n + 1, at 10n and 10n + 10 ms, so neighboring pages share a time.
pub fn recorded(flight: Flight, number: Int, is_last: Bool = false) -> List<u8> {
  (first, time) = (u32(2 * number), u32(10 * number))
  (earlier, later) = ("f{flight}r{first}", "f{flight}r{first + 1}")
  page_of(flight, first, [(time, earlier), (time + 10, later)], is_last)
}

// An intact page that differs from `recorded(flight, number)` in one byte of a payload, and so in
// its checksum, but in nothing else.
pub fn altered(flight: Flight, number: Int) -> List<u8> {
  var other = page.decode(recorded(flight, number)) else panic("it's intact")
  other.records[1].payload[0] = 'g'
  encoded(other)
}

// Follows a reading with its own CRC-64, as a sensor might.
pub fn framed(reading: [u8]) -> List<u8> { concat([reading, crc.crc64(0, reading).le_bytes()]) }

// Flight 7's only page, with one framed reading. It's in the old format, whose checksum is then the
// same for all readings of one size.
pub fn framed_page(reading: [u8]) -> List<u8> {
  in_format(:flg1, page_of(7, 0, [(0, framed(reading))], is_last: true))
}

// A page of 126 records of 16 bytes, so that a sector holds 32 of them. Each after the first has a
// 2-byte reading and its CRC-64. Flights 6 and 7 have none of those readings in common.
pub fn full_of_readings(flight: Flight, first_payload: Str) -> List<u8> {
  records = List.filled_by(126, i => Record {
    time: u32(i),
    payload: if i == 0 { first_payload.bytes } else { frames[32 * (7 - flight) + i % 32] },
  })

  encoded(Page { flight, first_sequence: 0, is_last: false, records })
}

// The 64 readings that are ASCII, along with their CRC-64.
const frames: List<List<u8>> = ascii_frames()

fn ascii_frames() -> List<List<u8>> {
  readings = List.filled_by(128 * 128, n => [u8(n / 128), u8(n % 128)])
  readings.map(reading => framed(reading)).filter(frame => frame.is_ascii())
}

// The page that follows `full_of_readings` in flight 7, and closes it.
pub fn impact_page(last_payload: Str) -> List<u8> {
  page_of(7, 126, [(126, "motor 2 stalled"), (127, last_payload)], is_last: true)
}

// Flight 7's records 0 and 2, on a page each. Side by side, their payloads make an intact page of
// `flight`, from the middle of the first to the middle of the second.
pub fn straddled_pages(flight: Flight) -> (List<u8>, List<u8>) {
  filling = List.filled(2019, u8(0))
  header = page_of(flight, 9, [(0, filling)])[..21]
  first = page_of(7, 0, [(0, filling[..1003] + header)])
  var second = page_of(7, 2, [(0, filling)])
  across = resealed(first[1024..] + second[..1024])
  second.store_le64(1016, page.stored_checksum(across))
  (first, resealed(second))
}

pub table Format | digit: u8 {
  flg1           | '1'
  flg2           | '2'
}

// The same page, as a recorder with this format writes it.
pub fn in_format(format: Format, take bytes: List<u8>) -> List<u8> {
  bytes[3] = format.digit
  resealed(bytes, format)
}

// Gives the bytes a format's checksum, whatever they hold, as a recorder with a bug would.
pub fn resealed(take bytes: List<u8>, format: Format = :flg2) -> List<u8> {
  checksum = match format {
    :flg1 => crc.crc64(0, bytes[..2040])
    :flg2 => xxh.xxh64(bytes[..2040])
  }

  bytes.store_le64(2040, checksum)
  bytes
}

// What's left when a write stops after `written` bytes.
pub fn torn(new: [u8], before: [u8], written: Int) -> List<u8> {
  new[..written] + before[written..]
}

// What's left when some of a write's four sectors never reach the disk.
pub fn torn_in_sectors(new: [u8], before: [u8], lost: [Int]) -> List<u8> {
  List.filled_by(page.size, at => if lost.has(at / 512) { before[at] } else { new[at] })
}

pub fn erased() -> List<u8> { List.filled(page.size, u8(0xff)) }

// What became of a page that the flight wrote.
pub type Fate = intact | repeated | dropped | blank | leftover | torn_at(Cut) | cut_at(Cut)
pub type Cut = Int where 5 <= it <= 2040

// What the log has where `new` was written over `before`.
pub fn left_in_log(fate: Fate, new: [u8], before: [u8]) -> List<u8> {
  match fate {
    :intact => new
    :repeated => new + new
    :dropped => []
    :blank => erased()
    :leftover => before
    :torn_at(written) => torn(new, before, written)
    :cut_at(kept) => new[..kept]
  }
}
