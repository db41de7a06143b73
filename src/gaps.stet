// What a salvage couldn't recover. Gaps are worked out from the index and never stored, so the two
// can't disagree.
import ./index { Entry, Index }
import ./page { Time }

// Records `first` to `last` are lost. Their times were somewhere from `earliest` to `latest`.
pub data Hole { first: Int, last: Int, earliest: Time, latest: Time }

// The flight's last page wasn't found, so there may have been records from `first` on.
pub data OpenEnding { first: Int, earliest: Time }

pub data Gaps { holes: List<Hole>, open_ending: OpenEnding? }

spec fn is_salvaged(entries: [Entry], sequence: Int) -> Bool {
  any entry in entries {
    entry.first_sequence <= sequence < entry.first_sequence + entry.count
  }
}

spec fn is_after_closing_page(entries: [Entry], sequence: Int) -> Bool {
  any entry in entries {
    entry.is_last and sequence >= entry.first_sequence + entry.count
  }
}

spec fn is_in_hole(holes: [Hole], sequence: Int) -> Bool {
  any hole in holes { hole.first <= sequence <= hole.last }
}

spec fn Gaps.covers(self, sequence: Int) -> Bool {
  is_in_hole(@holes, sequence) or (@open_ending is some(ending) and sequence >= ending.first)
}

// Whether the flight could have had a record with this number and time, on a page that was lost.
spec fn may_be_lost(entries: [Entry], sequence: Int, time: Time) -> Bool {
  sequence >= 0 and every entry in entries {
    if sequence < entry.first_sequence {
      time <= entry.first_time
    } else {
      sequence >= entry.first_sequence + entry.count
        and time >= entry.last_time
        and not entry.is_last
    }
  }
}

// Whether a gap that begins with record `first` takes its time from the record just before it.
spec fn begins_at(entries: [Entry], first: Int, earliest: Time) -> Bool {
  (first == 0 and earliest == 0) or any entry in entries {
    entry.first_sequence + entry.count == first and entry.last_time == earliest
  }
}

spec fn has_times_of_neighbors(entries: [Entry], hole: Hole) -> Bool {
  begins_at(entries, hole.first, hole.earliest) and any entry in entries {
    entry.first_sequence == hole.last + 1 and entry.first_time == hole.latest
  }
}

pub fn Gaps.of(salvaged: Index) -> Gaps {
  // A record that isn't salvaged is in a gap, unless the flight is known to have ended before it.
  claim every sequence: Int {
    result.covers(sequence)
      == (sequence >= 0
        and not is_salvaged(salvaged.entries, sequence)
        and not is_after_closing_page(salvaged.entries, sequence))
  }

  // No record is in two gaps, and holes that touch are listed as one.
  claim every hole in result.holes { hole.first <= hole.last }
  claim every i in 1..result.holes.size { result.holes[i - 1].last + 1 < result.holes[i].first }
  claim if result.open_ending is some(ending) {
    every hole in result.holes { hole.last < ending.first }
  }

  // The ending is never taken on trust.
  claim (result.open_ending is none) == any entry in salvaged.entries { entry.is_last }

  // A gap's times are those of the records on either side.
  claim every hole in result.holes { has_times_of_neighbors(salvaged.entries, hole) }
  claim if result.open_ending is some(ending) {
    begins_at(salvaged.entries, ending.first, ending.earliest)
  }

  var holes = List<Hole>(), next = 0, earliest: Time = 0
  for at, entry in salvaged.entries {
    invariant next == if at == 0 { 0 } else { salvaged.entries[at - 1].next_sequence() }
    invariant begins_at(salvaged.entries, next, earliest)
    invariant every sequence: Int {
      is_in_hole(holes, sequence)
        == (0 <= sequence < next and not is_salvaged(salvaged.entries[..at], sequence))
    }

    if entry.first_sequence > next {
      last = Int(entry.first_sequence) - 1
      holes.push(Hole { first: next, last, earliest, latest: entry.first_time })
    }

    (next, earliest) = (entry.next_sequence(), entry.last_time)
  }

  is_closed = salvaged.entries[salvaged.entries.size - 1].is_last
  Gaps { holes, open_ending: if is_closed { none } else { OpenEnding { first: next, earliest } } }
}

// Keeps the gaps that may have held a record with a time from `from` to `to`.
pub fn Gaps.between(self, from: Time, to: Time) -> Gaps {
  claim every hole: Hole {
    result.holes.has(hole) == (@holes.has(hole) and not (hole.latest < from or to < hole.earliest))
  }

  claim every ending: OpenEnding {
    (result.open_ending == ending) == (@open_ending == ending and not to < ending.earliest)
  }

  Gaps {
    holes: @holes.filter(hole => hole.earliest <= to and from <= hole.latest),
    open_ending: if @open_ending is some(ending) and ending.earliest <= to { ending } else { none },
  }
}

// A lost record is never mistaken for silence: a lookup of its time has a gap with its number.
pub proof fn lookup_warns_of_lost_record(
  salvaged: Index,
  sequence: Int,
  time: Time,
  from: Time,
  to: Time,
) {
  require may_be_lost(salvaged.entries, sequence, time), from <= time <= to
  claim Gaps.of(salvaged).between(from, to).covers(sequence)

  gaps = Gaps.of(salvaged)
  prove gaps.covers(sequence)
}

// Describes each gap in a line.
pub fn Gaps.lines(self) -> List<Text> {
  var lines = @holes.map(hole => {
    "missing: records {hole.first} to {hole.last}, between {hole.earliest} ms and {hole.latest} ms"
  })

  if @open_ending is some(ending) {
    lines.push("ending unconfirmed: any records from {ending.first} on, from {ending.earliest} ms")
  }

  lines
}

// Lists all of a flight's gaps, and says so if there are none.
pub fn Gaps.listing(self) -> Text {
  lines = @lines()
  if lines.is_empty() { "no gaps\n" } else { "{lines.join("\n")}\n" }
}
