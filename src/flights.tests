// Makes up flights with pages of every shape, and says what a salvage should find of them. The
// model knows what became of each record, and never looks at a page's bytes or at an index.
// scenes/varied_flights.tests compares the commands with it. scenes/uniform_flights.tests has a
// second, simpler model, and says how the two differ.
import codec
import random
import ./page { Page, Record }
import ./recorder { Fate, Format, encoded, in_format, left_in_log }

const highest = 4_294_967_295

// How the clock moves between two records. It stops at its highest time.
pub type Tick = tie | next | leap | to_highest

type Payload = List<u8> where it.size <= 12
type FewRecords = List<(Tick, Payload)> where 1 <= it.size <= 4

pub type Shape =
  | few(FewRecords)
  | one_long(Tick)  // One record fills the page.
  | crowded(Tick)   // As many records as there can be fill the page.

type Pages = List<(Shape, Format, Fate)> where 1 <= it.size <= 8

pub data Plan {
  pages: Pages,
  leftovers: Format,
  landed: Bool,
  ends_at_highest_sequence: Bool,  // If so, all the records before these pages were lost.
  shuffle: Int,
}

fn Shape.records(self) -> List<(Tick, List<u8>)> {
  match self {
    :few(records) => records.map(((tick, payload)) => (tick, List<u8>() + payload))
    :one_long(tick) => [(tick, List.filled_by(2019, i => u8.wrap(i)))]
    :crowded(tick) =>
      List.filled_by(337, i => (tick, List.filled(if i < 3 { 1 } else { 0 }, u8('c'))))
  }
}

fn Tick.after(self, time: Int) -> u32 {
  step = match self {
    :tie => 0
    :next => 1
    :leap => 900_000_000
    :to_highest => highest
  }

  u32(min(time + step, highest))
}

pub data Survivor { sequence: Int, time: Int, payload: List<u8>, page_number: Int }

pub data Crash {
  log: List<u8> = [],
  intact_pages: List<List<u8>> = [],
  old_pages: Int = 0,  // How many of those are in the old format.
  survivors: List<Survivor> = [],
  finds: List<(Int, Int)> = [],  // The number and offset of each intact page, in the log's order.
  is_closed: Bool = false,       // The closing page survived.
}

pub fn Plan.crash(self) -> Crash {
  total = @pages.sum(((shape, _, _)) => shape.records().size)
  var sequence = if @ends_at_highest_sequence { highest + 1 - total } else { 0 }
  var crash = Crash {}, slots = List<(Int, Fate, List<u8>)>(), time: u32 = 0
  for number, (shape, format, fate) in @pages {
    survives = fate is :intact | :repeated
    var records = List<Record>()
    for i, (tick, payload) in shape.records() {
      time = tick.after(time)
      records.push(Record { time, payload })
      if survives {
        crash.survivors.push(Survivor {
          sequence: sequence + i,
          time,
          payload,
          page_number: number,
        })
      }
    }

    is_last = @landed and number == @pages.size - 1
    written = Page { flight: 7, first_sequence: u32(sequence), is_last, records }
    new = in_format(format, encoded(written))
    before = in_format(@leftovers, encoded(Page { ..written, flight: 6 }))
    slots.push((number, fate, left_in_log(fate, new, before)))
    if survives { crash.intact_pages.push(new) }
    if survives and format == :flg1 { crash.old_pages += 1 }
    crash.is_closed = is_last and survives
    sequence += records.size
  }

  var rng = random.new(@shuffle)
  rng.shuffle(edit slots)
  for (number, fate, bytes) in slots {
    if fate is :intact | :repeated { crash.finds.push((number, crash.log.size)) }
    if fate is :repeated { crash.finds.push((number, crash.log.size + 2048)) }
    crash.log.extend(bytes)
  }

  crash
}

// The times at which a lookup's answer may change.
pub fn Crash.edges(self) -> List<Int> {
  near = @survivors.flat_map(record => [record.time - 1, record.time, record.time + 1].map(t => t))
  Set.of(near.filter(time => 0 <= time <= highest) + [0, highest]).keys()
}

pub fn Crash.records(self, from: Int = 0, to: Int = highest) -> Text {
  var text = ""
  for record in @survivors {
    if record.time < from or record.time > to { continue }
    shown = record.payload.map(byte => {
      if byte < 32 or byte > 126 or byte == 92 { "\\x{codec.hex([byte])}" } else { "{Char(byte)}" }
    })

    text += "{record.sequence} {record.time} {shown.join("")}\n"
  }

  text
}

pub fn Crash.warning(self) -> Text {
  if @old_pages == 0 { return "" }
  noun = if @old_pages == 1 { "page" } else { "pages" }
  "warning: {@old_pages} {noun} in the old format, whose checksum can miss a torn write\n"
}

pub fn Crash.gaps(self, from: Int = 0, to: Int = highest) -> Text {
  var text = "", expected = 0, time = 0
  for record in @survivors {
    if record.sequence != expected and time <= to and record.time >= from {
      text += "missing: records {expected} to {record.sequence - 1}, "
      text += "between {time} ms and {record.time} ms\n"
    }

    (expected, time) = (record.sequence + 1, record.time)
  }

  if not @is_closed and time <= to {
    text += "ending unconfirmed: any records from {expected} on, from {time} ms\n"
  }

  text
}

// Another read of the same card, with a fate for each page that a plan can have.
pub data Reread { fates: [Fate; 8], shuffle: Int }
pub type Rereads = List<Reread> where it.size <= 3

// Several copies of one log, and what a log with all of their intact pages would give.
pub data Copies { named: List<(Text, Crash)>, whole: Crash }

pub fn Plan.copies(self, rereads: Rereads) -> Copies {
  var named: List<(Text, Crash)> = [("log", @crash())], best = copy self
  for at, reread in rereads {
    var plan = Plan { ..self, shuffle: reread.shuffle }
    for number in 0..@pages.size {
      plan.pages[number].2 = reread.fates[number]
      if reread.fates[number] is :intact | :repeated { best.pages[number].2 = :intact }
    }

    named.push(("copy{at}", plan.crash()))
  }

  Copies { named, whole: best.crash() }
}

fn Crash.page_numbers(self) -> Set<Int> { Set.of(@finds.map(find => find.0)) }

fn Copies.in_no_other(self, crash: Crash) -> Int {
  crash.page_numbers().count(number => {
    @named.count(((_, other)) => other.page_numbers().has(number)) == 1
  })
}

fn counted(count: Int, noun: Str) -> Text {
  "{count.with_commas()} {noun}{if count == 1 { "" } else { "s" }}"
}

// The report, without its lines on other flights and torn bytes.
pub fn Copies.report(self) -> Text {
  pages = @whole.intact_pages.size
  var text = "flight 7: salvaged {counted(@whole.survivors.size, "record")} "
  text += "from {counted(pages, "page")}\n"
  for (name, crash) in @named {
    if @named.size == 1 { continue }
    text += "copy {name}: {counted(crash.intact_pages.size, "page")}, "
    text += "{@in_no_other(crash)} in no other copy\n"
  }

  repeats = @named.sum(((_, crash)) => crash.finds.size) - pages
  if repeats > 0 { text += "left out: {counted(repeats, "repeated page")}\n" }
  text += @whole.warning()

  with_pages = @named.filter(((_, crash)) => not crash.finds.is_empty())
  for (name, crash) in with_pages {
    if with_pages.size == 1 or @in_no_other(crash) < crash.intact_pages.size { continue }
    text += "warning: {name} shares no page of this flight with another copy, "
    text += "so check that it is from the same recorder\n"
  }

  text + if @whole.gaps() == "" { "no gaps\n" } else { @whole.gaps() }
}

pub fn Copies.traced(self, from: Int = 0, to: Int = highest) -> Text {
  var text = ""
  for records in @whole.survivors.chunks_by(record => record.page_number) {
    if not records.any(record => from <= record.time <= to) { continue }
    var places = List<Text>()
    for (name, crash) in @named {
      for (number, offset) in crash.finds {
        if number == records[0].page_number { places.push("{name} at byte {offset}") }
      }
    }

    text += "records {records[0].sequence} to {records[records.size - 1].sequence}: "
    text += "{places.join(", ")}\n"
  }

  text
}
