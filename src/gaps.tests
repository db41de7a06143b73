import ./index { entry }

fn gaps_of(entries: [Entry]) -> Gaps { Gaps.of(Index.of(7, entries)) }

test "a whole flight has no gaps" {
  expect gaps_of([entry(0, 3), entry(3, 2, is_last: true)]).lines().is_empty()
}

test "a flight with no holes still has a gap if its last page is missing" {
  expect gaps_of([entry(0, 3), entry(3, 2)]).lines()
    == ["ending unconfirmed: any records from 5 on, from 40 ms"]
}

test "a lost beginning and a single lost record are gaps" {
  expect gaps_of([entry(2, 3), entry(6, 2, is_last: true)]).lines() == [
    "missing: records 0 to 1, between 0 ms and 20 ms",
    "missing: records 5 to 5, between 40 ms and 60 ms",
  ]
}

// A lost record may have the same time as the salvaged one beside it.
test "a gap touches the times at both of its edges" {
  gaps = gaps_of([entry(0, 3), entry(6, 2)])
  expect gaps.between(0, 19) == Gaps { holes: [], open_ending: none }
  expect gaps.between(0, 20) == Gaps { ..gaps, open_ending: none }
  expect gaps.between(60, 69) == Gaps { ..gaps, open_ending: none }
  expect gaps.between(61, 69) == Gaps { holes: [], open_ending: none }
  expect gaps.between(61, 70) == Gaps { ..gaps, holes: [] }
}
