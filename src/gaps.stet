// What a salvage couldn't recover. Gaps are worked out from the index and never stored, so the two
// can't disagree.
import ./index { Entry, Index }
import ./page { Time }

// Records `first` to `last` are lost. Their times were somewhere from `earliest` to `latest`.
pub data Hole { first: Int, last: Int, earliest: Time, latest: Time }

// The flight's last page wasn't found, so there may have been records from `first` on.
pub data OpenEnding { first: Int, earliest: Time }

pub data Gaps { holes: List<Hole>, open_ending: OpenEnding? }

spec fn is_salvaged(entries: [Entry], sequence: Int) -> Bool {
  any entry in entries {
    entry.first_sequence <= sequence < entry.first_sequence + entry.count
  }
}

spec fn is_after_closing_page(entries: [Entry], sequence: Int) -> Bool {
  any entry in entries {
    entry.is_last and sequence >= entry.first_sequence + entry.count
  }
}

spec fn is_in_hole(holes: [Hole], sequence: Int) -> Bool {
  any hole in holes { hole.first <= sequence <= hole.last }
}

spec fn Gaps.covers(self, sequence: Int) -> Bool {
  is_in_hole(@holes, sequence) or (@open_ending is some(ending) and sequence >= ending.first)
}

pub fn Gaps.of(salvaged: Index) -> Gaps {
  // A record that isn't salvaged is in a gap, unless the flight is known to have ended before it.
  claim every sequence: Int {
    result.covers(sequence)
      == (sequence >= 0
        and not is_salvaged(salvaged.entries, sequence)
        and not is_after_closing_page(salvaged.entries, sequence))
  }

  // No record is in two gaps, and holes that touch are listed as one.
  claim every hole in result.holes { hole.first <= hole.last }
  claim every i in 1..result.holes.size { result.holes[i - 1].last + 1 < result.holes[i].first }
  claim if result.open_ending is some(ending) {
    every hole in result.holes { hole.last < ending.first }
  }

  // The ending is never taken on trust.
  claim (result.open_ending is none) == any entry in salvaged.entries { entry.is_last }

  var holes = List<Hole>(), next = 0, earliest: Time = 0
  for at, entry in salvaged.entries {
    invariant next == if at == 0 { 0 } else { salvaged.entries[at - 1].next_sequence() }
    invariant every sequence: Int {
      is_in_hole(holes, sequence)
        == (0 <= sequence < next and not is_salvaged(salvaged.entries[..at], sequence))
    }

    if entry.first_sequence > next {
      last = Int(entry.first_sequence) - 1
      holes.push(Hole { first: next, last, earliest, latest: entry.first_time })
    }

    (next, earliest) = (entry.next_sequence(), entry.last_time)
  }

  is_closed = salvaged.entries[salvaged.entries.size - 1].is_last
  Gaps { holes, open_ending: if is_closed { none } else { OpenEnding { first: next, earliest } } }
}

// Keeps the gaps that may have held a record with a time from `from` to `to`.
pub fn Gaps.between(self, from: Time, to: Time) -> Gaps {
  Gaps {
    holes: @holes.filter(hole => hole.earliest <= to and from <= hole.latest),
    open_ending: if @open_ending is some(ending) and ending.earliest <= to { ending } else { none },
  }
}

// Describes each gap in a line.
pub fn Gaps.lines(self) -> List<Text> {
  var lines = @holes.map(hole => {
    "missing: records {hole.first} to {hole.last}, between {hole.earliest} ms and {hole.latest} ms"
  })

  if @open_ending is some(ending) {
    lines.push("ending unconfirmed: any records from {ending.first} on, from {ending.earliest} ms")
  }

  lines
}

// Lists all of a flight's gaps, and says so if there are none.
pub fn Gaps.listing(self) -> Text {
  lines = @lines()
  if lines.is_empty() { "no gaps\n" } else { "{lines.join("\n")}\n" }
}
