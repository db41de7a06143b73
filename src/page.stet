// The recorder's page format. A page is 2,048 bytes, and its numbers are little-endian:
//
//   at 0      "FLG2"
//   at 4      u32  the flight's number, which the recorder never uses again
//   at 8      u32  the sequence number of the page's first record. Each flight counts from 0
//   at 12     u16  how many records the page has, which is at least 1
//   at 14     u8   1 if the recorder closed the flight with this page, and otherwise 0
//   at 15     the records, and then zeros
//   at 2,040  u64  the XXH64, with seed 0, of all the bytes before it
//
// A record is a u32 time, a u16 size and a payload of that size. It never spans two pages.
//
// One checksum covers the header and the records, so a torn page can't pass off an earlier flight's
// records under a new flight's header.
//
// A page in the old format begins with "FLG1", and has a CRC-64/XZ in place of the XXH64. That's
// blind to a payload that ends with its own CRC-64, so it can miss a torn write. Such pages are
// read, and never written.
import crc
import xxh

must not panic

pub const size = 2048

// How a page of either format begins. The next byte says which it is.
pub const magic = "FLG"

const format_at = 3
const old_format: u8 = '1'
const new_format: u8 = '2'
const flight_at = 4
const first_sequence_at = 8
const count_at = 12
const is_last_at = 14
const records_at = 15
const checksum_at = size - 8
const record_header_size = 6
const zeros: [u8; size] = [0; size]

pub type Flight = u32

// Milliseconds since the flight began, by a clock that never goes back.
pub type Time = u32

pub data Record { time: Time, payload: List<u8> }

pub data Page { flight: Flight, first_sequence: u32, is_last: Bool, records: List<Record> }
  where records.size >= 1

// The spec functions spell out the format's numbers, so that they share no slip with the code.

// What "not torn" means: it has the checksum that its first four bytes call for.
pub spec fn is_whole(bytes: [u8]) -> Bool {
  bytes.size == 2048
    and ((is_old(bytes) and bytes.le64(2040) == crc.crc64(0, bytes[..2040]))
      or (appears_at(bytes, "FLG2", 0) and bytes.le64(2040) == xxh.xxh64(bytes[..2040], 0)))
}

pub spec fn is_old(bytes: [u8]) -> Bool { appears_at(bytes, "FLG1", 0) }

pub spec fn is_of_flight(bytes: [u8], flight: Flight) -> Bool { bytes.le32(4) == flight }

pub spec fn first_sequence_of(bytes: [u8]) -> Int { bytes.le32(8) else 0 }
pub spec fn count_of(bytes: [u8]) -> Int { bytes.le16(12) else 0 }
pub spec fn closes_flight(bytes: [u8]) -> Bool { bytes.get(14) == 1 }

// Where record i begins, and so where the one before it ends.
spec fn record_start(bytes: [u8], i: Int) -> Int {
  claim result >= 15

  if i <= 0 { return 15 }
  previous = record_start(bytes, i - 1)
  previous + 6 + (bytes.le16(previous + 4) else 0)
}

pub spec fn time_of(bytes: [u8], i: Int) -> Int { bytes.le32(record_start(bytes, i)) else 0 }

// Whether this is the page's record i.
pub spec fn has_record(bytes: [u8], i: Int, record: Record) -> Bool {
  record.time == time_of(bytes, i)
    and bytes.slice(record_start(bytes, i) + 6, record_start(bytes, i + 1)) == record.payload[..]
}

spec fn times_rise(bytes: [u8], count: Int) -> Bool {
  every later in 0..count {
    every earlier in 0..later { time_of(bytes, earlier) <= time_of(bytes, later) }
  }
}

// The records fit, their times never go back, and there are only zeros after them.
spec fn has_sound_records(bytes: [u8]) -> Bool {
  count = count_of(bytes)
  (every i in 0..count { record_start(bytes, i + 1) <= 2040 })
    and times_rise(bytes, count)
    and every at in record_start(bytes, count)..2040 { bytes.get(at) == 0 }
}

// A page that's whole, and keeps every rule of the format.
pub spec fn is_intact(bytes: [u8]) -> Bool {
  is_whole(bytes) and count_of(bytes) >= 1 and bytes[14] <= 1 and has_sound_records(bytes)
}

// Whether the page has just what the bytes say.
pub spec fn is_reading_of(page: Page, bytes: [u8]) -> Bool {
  is_of_flight(bytes, page.flight)
    and page.first_sequence == first_sequence_of(bytes)
    and page.is_last == closes_flight(bytes)
    and page.records.size == count_of(bytes)
    and every i, record in page.records { has_record(bytes, i, record) }
}

// Returns none unless the bytes are exactly one intact page.
pub fn decode(bytes: [u8]) -> Page? {
  claim (result is not none) == is_intact(bytes)
  claim if result is some(page) { is_reading_of(page, bytes) }
  claim never panics

  if bytes.size != size or not bytes.starts_with(magic) { return none }
  checksum = match bytes[format_at] {
    page.old_format => crc.crc64(0, bytes[..checksum_at])
    page.new_format => xxh.xxh64(bytes[..checksum_at])
    else => return none
  }

  if stored_checksum(bytes) != checksum { return none }
  if bytes[is_last_at] > 1 { return none }

  records = try decode_records(bytes)
  if records.is_empty() { return none }
  Page {
    flight: bytes.load_le32(flight_at),
    first_sequence: bytes.load_le32(first_sequence_at),
    is_last: bytes[is_last_at] == 1,
    records,
  }
}

fn decode_records(bytes: [u8]) -> List<Record>? {
  require bytes.size == size
  claim (result is not none) == has_sound_records(bytes)
  claim if result is some(records) {
    records.size == count_of(bytes) and every i, record in records { has_record(bytes, i, record) }
  }

  var records = List<Record>(), at = records_at, previous_time: Time = 0
  for done in 0..bytes.load_le16(count_at) {
    invariant records.size == done and at == record_start(bytes, done) and at <= checksum_at
    invariant previous_time == if done == 0 { 0 } else { time_of(bytes, done - 1) }
    invariant every i in 0..done { record_start(bytes, i + 1) <= 2040 }
    invariant times_rise(bytes, done)

    payload_at = at + record_header_size
    if payload_at > checksum_at { return none }
    time = bytes.load_le32(at)
    end = payload_at + bytes.load_le16(at + 4)
    prove end == record_start(bytes, done + 1) and time == time_of(bytes, done)
    if end > checksum_at or time < previous_time { return none }

    records.push(Record { time, payload: bytes[payload_at..end] })
    (at, previous_time) = (end, time)
  }

  // Anything else here may be records that the count leaves out, and they'd be lost with no gap.
  if not zeros.starts_with(bytes[at..checksum_at]) { return none }
  records
}

pub fn has_old_format(bytes: [u8]) -> Bool {
  proved require is_whole(bytes)
  claim result == is_old(bytes)

  bytes[format_at] == old_format
}

pub fn stored_checksum(bytes: [u8]) -> u64 {
  require bytes.size == size
  claim bytes.le64(2040) == result

  bytes.load_le64(checksum_at)
}

// Writes a page as the recorder does. Returns none if its records don't fit.
pub fn encode(page: Page) -> List<u8>? {
  var bytes = copy magic.bytes
  bytes.push(new_format)
  bytes.put_le32(page.flight)
  bytes.put_le32(page.first_sequence)
  bytes.put_le16(try u16.of(page.records.size))
  bytes.push(if page.is_last { 1 } else { 0 })
  for record in page.records {
    if bytes.size + record_header_size + record.payload.size > checksum_at { return none }
    bytes.put_le32(record.time)
    bytes.put_le16(u16(record.payload.size))
    bytes.extend(record.payload)
  }

  bytes.grow_to(checksum_at, 0)
  bytes.put_le64(xxh.xxh64(bytes))
  bytes
}
