// The entry of a page whose records are 10 ms apart, so that record n is at 10 * n.
pub fn entry(first_sequence: u32, count: u16, is_last: Bool = false) -> Entry {
  last_time = 10 * (first_sequence + count - 1)
  Entry { first_sequence, count, first_time: 10 * first_sequence, last_time, is_last, checksum: 0 }
}

test "pages are put in order, and a page that's there twice counts once" {
  index = Index.of(7, [entry(8, 2), entry(0, 3), entry(8, 2), entry(3, 1)])
  expect index.entries == [entry(0, 3), entry(3, 1), entry(8, 2)]
  expect index.record_count() == 6
}

test "pages that one flight can't have written are refused" {
  rewritten = Entry { ..entry(0, 3), checksum: 1 }
  expect Index.of(7, [entry(0, 3), rewritten]) fails Contradiction {
    earlier: entry(0, 3),
    later: rewritten,
  }

  overlapping = entry(2, 3)
  expect Index.of(7, [overlapping, entry(0, 3)]) fails Contradiction {
    earlier: entry(0, 3),
    later: overlapping,
  }

  back_in_time = Entry { ..entry(5, 1), first_time: 19 }
  expect Index.of(7, [entry(0, 3), back_in_time]) fails Contradiction {
    earlier: entry(0, 3),
    later: back_in_time,
  }

  closing = entry(0, 3, is_last: true)
  expect Index.of(7, [closing, entry(3, 1)]) fails Contradiction {
    earlier: closing,
    later: entry(3, 1),
  }
}

test "a time that several pages share finds them all" {
  tied = Entry { ..entry(3, 2), first_time: 20, last_time: 20 }
  index = Index.of(7, [entry(0, 3), tied, Entry { ..entry(5, 2), first_time: 20 }, entry(9, 1)])
  expect index.pages_between(20, 20) == (0, 3)
  expect index.pages_between(0, 19) == (0, 1)
  expect index.pages_between(61, 89) == (3, 3)
  expect index.pages_between(90, u32.max_value()) == (3, 4)
}

test "the highest sequence number doesn't overflow" {
  highest = Entry { ..entry(0, 2), first_sequence: u32.max_value() }
  expect highest.next_sequence() == 4_294_967_297
}

test "an index reads back, unless its file is damaged or cut short" {
  index = Index.of(7, [entry(0, 3), entry(8, 2, is_last: true)])
  contents = index.encode()
  expect Index.decode(contents) == index
  for at in 0..contents.size {
    var damaged = copy contents
    damaged[at] ^= 1
    expect Index.decode(damaged) is none
    expect Index.decode(contents[..at]) is none
  }
}
