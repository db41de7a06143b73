// The recorder's page format. A page is 2,048 bytes, and its numbers are little-endian:
//
//   at 0      "FLG1"
//   at 4      u32  the flight's number, which the recorder never uses again
//   at 8      u32  the sequence number of the page's first record. Each flight counts from 0
//   at 12     u16  how many records the page has, which is at least 1
//   at 14     u8   1 if the recorder closed the flight with this page, and otherwise 0
//   at 15     the records, and then zeros
//   at 2,040  u64  the CRC-64/XZ of all the bytes before it
//
// A record is a u32 time, a u16 size and a payload of that size. It never spans two pages.
//
// One checksum covers the header and the records, so a torn page can't pass off an earlier flight's
// records under a new flight's header.
import crc

must not panic

pub const size = 2048
pub const magic = "FLG1"

const flight_at = 4
const first_sequence_at = 8
const count_at = 12
const is_last_at = 14
const records_at = 15
const checksum_at = size - 8
const record_header_size = 6
const zeros: [u8; size] = [0; size]

pub type Flight = u32

// Milliseconds since the flight began, by a clock that never goes back.
pub type Time = u32

pub data Record { time: Time, payload: List<u8> }

pub data Page { flight: Flight, first_sequence: u32, is_last: Bool, records: List<Record> }
  where records.size >= 1

// What "not torn" means. It spells out the offsets, so that it shares no slip with the code.
pub spec fn is_whole(bytes: [u8]) -> Bool {
  bytes.size == 2048 and bytes.le64(2040) == crc.crc64(0, bytes[..2040])
}

pub spec fn is_of_flight(bytes: [u8], flight: Flight) -> Bool { bytes.le32(4) == flight }

// Returns none unless the bytes are exactly one intact page.
pub fn decode(bytes: [u8]) -> Page? {
  claim if result is some(page) { is_whole(bytes) and is_of_flight(bytes, page.flight) }

  if bytes.size != size or not bytes.starts_with(magic) { return none }
  if stored_checksum(bytes) != crc.crc64(0, bytes[..checksum_at]) { return none }
  if bytes[is_last_at] > 1 { return none }

  records = try decode_records(bytes[records_at..checksum_at], bytes.load_le16(count_at))
  if records.is_empty() { return none }
  Page {
    flight: bytes.load_le32(flight_at),
    first_sequence: bytes.load_le32(first_sequence_at),
    is_last: bytes[is_last_at] == 1,
    records,
  }
}

fn decode_records(body: [u8], count: u16) -> List<Record>? {
  var records = List<Record>(), rest = body, previous_time: Time = 0
  for _ in 0..count {
    if rest.size < record_header_size { return none }
    time = rest.load_le32(0)
    end = record_header_size + Int(rest.load_le16(4))
    if end > rest.size or time < previous_time { return none }

    records.push(Record { time, payload: rest[record_header_size..end] })
    (rest, previous_time) = (rest[end..], time)
  }

  // Anything else here may be records that the count leaves out, and they'd be lost with no gap.
  if not zeros.starts_with(rest) { return none }
  records
}

pub fn stored_checksum(bytes: [u8]) -> u64 {
  require bytes.size == size

  bytes.load_le64(checksum_at)
}

// Writes a page as the recorder does. Returns none if its records don't fit.
pub fn encode(page: Page) -> List<u8>? {
  var bytes = copy magic.bytes
  bytes.put_le32(page.flight)
  bytes.put_le32(page.first_sequence)
  bytes.put_le16(try u16.of(page.records.size))
  bytes.push(if page.is_last { 1 } else { 0 })
  for record in page.records {
    if bytes.size + record_header_size + record.payload.size > checksum_at { return none }
    bytes.put_le32(record.time)
    bytes.put_le16(u16(record.payload.size))
    bytes.extend(record.payload)
  }

  bytes.grow_to(checksum_at, 0)
  bytes.put_le64(crc.crc64(0, bytes))
  bytes
}
