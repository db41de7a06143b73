// Makes pages for the tests. Every flight has the same sequence numbers and times, so an earlier
// flight's page fits a later flight's hole perfectly.
import crc
import ./page { Flight, Page, Record }

// Page n has records 2n and 2n + 1, at 10n and 10n + 10 ms, so neighboring pages share a time.
pub fn recorded(flight: Flight, number: Int, is_last: Bool = false) -> List<u8> {
  records = List.filled_by(2, i => Record {
    time: u32(10 * (number + i)),
    payload: "f{flight}r{2 * number + i}".bytes,
  })

  page.encode(Page { flight, first_sequence: u32(2 * number), is_last, records })
    else panic("two short records fit")
}

// An intact page that differs from `recorded(flight, number)` in one byte of a payload, and so in
// its checksum, but in nothing else.
pub fn with_other_payload(flight: Flight, number: Int) -> List<u8> {
  var other = page.decode(recorded(flight, number)) else panic("it's intact")
  other.records[1].payload[0] = 'g'
  page.encode(other) else panic("it's no longer than it was")
}

// Flight 7's first page, whose one payload ends with its own CRC-64, as a sensor's frame might. The
// page's checksum is then the same for all readings of one size.
pub fn with_framed_reading(reading: [u8]) -> List<u8> {
  payload = concat([reading, crc.crc64(0, reading).le_bytes()])
  records = [Record { time: 0, payload }]
  page.encode(Page { flight: 7, first_sequence: 0, is_last: true, records }) else panic("it fits")
}

// Gives the bytes a right checksum, as a recorder with a bug would.
pub fn resealed(take bytes: List<u8>) -> List<u8> {
  bytes.store_le64(2040, crc.crc64(0, bytes[..2040]))
  bytes
}

// What's left when a write stops after `written` bytes.
pub fn torn(new: [u8], before: [u8], written: Int) -> List<u8> {
  new[..written] + before[written..]
}

pub fn erased() -> List<u8> { List.filled(page.size, u8(0xff)) }

// What became of a page that the flight wrote.
pub type Fate = intact | repeated | dropped | blank | leftover | torn_at(Cut) | cut_at(Cut)
pub type Cut = Int where 5 <= it <= 2040

// What the log has where `new` was written over `before`.
pub fn left_in_log(fate: Fate, new: [u8], before: [u8]) -> List<u8> {
  match fate {
    :intact => new
    :repeated => new + new
    :dropped => []
    :blank => erased()
    :leftover => before
    :torn_at(written) => torn(new, before, written)
    :cut_at(kept) => new[..kept]
  }
}
