import random
import xxh
import ./recorder { Format, encoded, in_format, page_of, resealed, torn_in_sectors }

fn full_page(flight: Flight, format: Format) -> List<u8> {
  in_format(format, page_of(flight, 0, [(5, List.filled(2019, u8(flight)))]))
}

fn two_records() -> Page {
  records = [Record { time: 0x0102, payload: "hi".bytes }, Record { time: 0x0103, payload: [] }]
  Page { flight: 7, first_sequence: 9, is_last: true, records }
}

test "the format, worked by hand" {
  var expected = copy "FLG2".bytes
  expected.extend([7, 0, 0, 0, 9, 0, 0, 0, 2, 0, 1])
  expected.extend([2, 1, 0, 0, 2, 0, 'h', 'i'])
  expected.extend([3, 1, 0, 0, 0, 0])
  expected.grow_to(2048, 0)
  expected = resealed(expected)

  expect encode(two_records()) == expected
  expect decode(expected) == two_records()
  expect decode(in_format(:flg1, expected)) == two_records()
}

test "a page is judged only by the checksum that its first four bytes call for" {
  for format in Format.all {
    for digit in 0..256 {
      var bytes = full_page(1, format)
      bytes[3] = u8(digit)
      expect (decode(resealed(bytes, format)) is not none) == (digit == format.digit)
    }
  }
}

test "decoding undoes encoding" (unsorted: Page) {
  page = Page { ..unsorted, records: unsorted.records.sorted_by(record => record.time) }
  fits = page.records.sum(record => 6 + record.payload.size) <= 2025
  expect (encode(page) is not none) == fits
  if encode(page) is some(bytes) { expect decode(bytes) == page }
}

test "a record may fill the page, and no more" {
  expect decode(full_page(1, each(Format.all))) is not none
  records = [Record { time: 0, payload: List.filled(2020, u8(0)) }]
  expect encode(Page { ..two_records(), records }) is none
}

test "a page that's torn at any byte is refused, whatever was there before" {
  (written, leftover) = (full_page(2, each(Format.all)), full_page(1, each(Format.all)))
  for before in [leftover, List.filled(size, u8(0)), List.filled(size, u8(0xff))] {
    for at in 0..size {
      for torn in [written[..at] + before[at..], before[..at] + written[at..]] {
        if torn != written and torn != before { expect decode(torn) is none }
      }

      expect decode(written[..at]) is none
    }
  }
}

// The checksum that a sensor puts after each of its readings.
type Framing = bare | crc32 | crc64 | xxh64

fn Framing.of(self, reading: [u8]) -> List<u8> {
  match self {
    :bare => reading
    :crc32 => concat([reading, crc.crc32(0, reading).le_bytes()])
    :crc64 => concat([reading, crc.crc64(0, reading).le_bytes()])
    :xxh64 => concat([reading, xxh.xxh64(reading).le_bytes()])
  }
}

type ReadingSize = Int where 1 <= it <= 600

// Fills a page with readings. They change only now and then, as a sensor's do, so that a sector's
// edge often falls where two flights agree.
fn page_of_readings(flight: Flight, framing: Framing, length: ReadingSize, seed: Int) -> List<u8> {
  var rng = random.new(seed)
  records = List.filled_by(2025 / (14 + length), i => {
    reading = List.filled(length, if rng.below(2) == 0 { u8(flight) } else { 0 })
    Record { time: u32(i), payload: framing.of(reading) }
  })

  encoded(Page { flight, first_sequence: 0, is_last: false, records })
}

fn sets_of_sectors() -> List<List<Int>> {
  List.filled_by(16, bits => [0, 1, 2, 3].filter(sector => ((bits >> sector) & 1) == 1))
}

test "a page that lost any of its sectors is refused, whatever checksums its payloads have" (
  length: ReadingSize,
  seed: Int,
) {
  for framing in Framing.all {
    written = page_of_readings(7, framing, length, seed)
    expect decode(written) is not none
    leftover = page_of_readings(6, framing, length, seed)
    for before in [leftover, List.filled(size, u8(0)), List.filled(size, u8(0xff))] {
      for lost in sets_of_sectors() {
        torn = torn_in_sectors(written, before, lost)
        if torn != written and torn != before { expect decode(torn) is none }
      }
    }
  }
}

test "a new page that's torn over an old one never passes for the new flight's" (
  length: ReadingSize,
  seed: Int,
) {
  written = page_of_readings(7, :crc64, length, seed)
  before = in_format(:flg1, page_of_readings(6, :crc64, length, seed))
  for lost in sets_of_sectors() {
    torn = torn_in_sectors(written, before, lost)

    // With its first and last sectors lost, it's flight 6's old page, whose checksum may pass.
    if torn != written and decode(torn) is some(found) {
      expect found.flight == 6 and lost.has(0) and lost.has(3)
    }
  }
}

test "a flipped bit in any byte is refused" {
  format = each(Format.all)
  for at in 0..size {
    var bytes = full_page(1, format)
    bytes[at] ^= u8(1) << (at % 8)
    expect decode(bytes) is none
  }
}

table Malformed       | at: Int | byte: u8 {
  other_magic         | 3       | '3'
  no_records          | 12      | 0
  too_many            | 13      | 9
  unknown_flag        | 14      | 2
  long_payload        | 20      | 8
  time_reversed       | 23      | 1
  too_few             | 12      | 1
  dirty_padding_start | 29      | 1
  dirty_padding_end   | 2039    | 1
}

test "a right checksum doesn't excuse a page that breaks the format" {
  (malformed, format) = (each(Malformed.all), each(Format.all))
  var bytes = in_format(format, encoded(two_records()))
  bytes[malformed.at] = malformed.byte
  expect decode(resealed(bytes, format)) is none
}

test "a full page can't claim one more record" {
  format = each(Format.all)
  var bytes = full_page(1, format)
  bytes[12] = 2
  expect decode(resealed(bytes, format)) is none
}
