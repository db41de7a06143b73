// Makes up a damaged log to try the salvager on. Flight 6 filled the recorder once and landed.
// Flight 7 then began at the same place, wrapped around the end, and crashed three quarters of the
// way round. So wherever one of its writes was lost, there's a leftover that fits perfectly.
import io
import random
import ./page { Flight, Page, Record }

// With more pages than this, the records' times wouldn't fit the format.
pub type PageCount = Int where 4 <= it <= 6_000_000

const earlier_flight = 6
const crashed_flight = 7
const records_per_page = 32
const record_interval_ms = 20

// What became of a page that the crashed flight wrote.
type Fate = intact | repeated | write_lost | torn | erased | cut_short

fn draw_fate(edit rng: random.Rng) -> Fate {
  match rng.below(50) {
    0 => :repeated
    1 => :write_lost
    2 => :torn
    3 => :erased
    4 => :cut_short
    else => :intact
  }
}

// Writes a new file, and returns a line that says what a salvage should find in it.
pub fn write(path: Path, page_count: PageCount, seed: Int) -> Text {
  // It can't overwrite a real log.
  claim never uses files except [io.create_new, io.File.add, io.File.close]

  file = io.create_new(path, replacing: none)
  var rng = random.new(seed), intact_records = 0
  for slot in 0..page_count {
    number = (slot + page_count / 2) % page_count
    before = recorded(earlier_flight, number, is_last: number == page_count - 1)
    if number >= page_count * 3 / 4 {
      file.add(before)
      continue
    }

    written = recorded(crashed_flight, number, is_last: false)
    fate = draw_fate(edit rng)
    if fate is :intact | :repeated { intact_records += records_per_page }

    cut = rng.between(8, page.size - 8)
    file.add(match fate {
      :intact => written
      :repeated => written + written
      :write_lost => before
      :torn => written[..cut] + before[cut..]
      :erased => List.filled(page.size, u8(0xff))
      :cut_short => written[..cut]
    })
  }

  file.close()
  "flight {crashed_flight} crashed, and {intact_records.with_commas()} of its records are intact\n"
}

fn recorded(flight: Flight, number: Int, is_last: Bool) -> List<u8> {
  first_sequence = number * records_per_page
  records = List.filled_by(records_per_page, i => {
    sequence = first_sequence + i
    altitude = 120 - (sequence / 10 % 240 - 120).abs()
    Record {
      time: u32(sequence * record_interval_ms),
      payload: "flight={flight} record={sequence} altitude={altitude}m".into_bytes(),
    }
  })

  page.encode(Page { flight, first_sequence: u32(first_sequence), is_last, records })
    else panic("a page has room for these records")
}
