import system { FakeDisk }
import xxh
import ./recorder { Format, erased, in_format, recorded, torn }

with Fs, Disk, FileInfo, FileControl = FakeDisk.new()

fn survey_of(log: [u8], chunk_size: ChunkSize = 5000) -> Survey {
  Fs.files["log"] = log
  survey(io.open("log"), 0, 7, chunk_size)
}

fn Survey.firsts(self) -> List<u32> { @entries.map(entry => entry.first_sequence) }

test "only the flight's intact pages are found" {
  new_header_on_old_records = torn(recorded(7, 2), recorded(6, 2), 15)
  found = survey_of(concat([
    recorded(7, 3),
    recorded(6, 1),
    new_header_on_old_records,
    erased(),
    recorded(7, 0),
    recorded(7, 4)[..2047],
  ]))

  expect found.firsts() == [6, 0]
  expect found.places.map(place => (place.first_sequence, place.offset)) == [(6, 0), (0, 4 * 2048)]
  expect found.other_flights == Map.of_pairs([(u32(6), 1)])
  expect found.unreadable_bytes == 2048 + 2048 + 2047
}

test "an empty log has nothing in it" { expect survey_of([]) == Survey {} }

test "a page is found once, wherever the edge of a chunk falls" {
  lost = each(0, 1, 3, 2044, 2047)
  chunk_size = each(1, 3, 2047, 2048, 2049, 4096, 1 << 20)
  cut_short = recorded(7, 1)[..lost]
  last = in_format(each(Format.all), recorded(7, 2))
  found = survey_of(concat([recorded(7, 0), cut_short, last]), chunk_size)
  expect found.firsts() == [0, 4]
  expect found.unreadable_bytes == lost
  expect search.digests_of(io.open("log"), chunk_size)
    == [xxh.xxh64(recorded(7, 0)), xxh.xxh64(last)]
}

test "a page that lost its last byte doesn't hide the next one" {
  var number = 0
  while recorded(7, number)[2047] != 'F' { number += 1 }
  found = survey_of(concat([recorded(7, number)[..2047], recorded(7, number + 1)]))
  expect found.firsts() == [u32(2 * number), u32(2 * number + 2)]
  expect found.unreadable_bytes == 0
}

test "a page can't be read again from a log that has shrunk" {
  found = survey_of(concat([erased(), recorded(7, 0)]))
  expect read_again([io.open("log")], found.places[0]) == recorded(7, 0)
  Fs.files["log"] = erased()
  expect read_again([io.open("log")], found.places[0]) fails io.Error { reason: :changed, .. }
}

test "each copy is searched alone, and what's left out is totaled" {
  split = recorded(7, 1)
  Fs.files["a"] = concat([recorded(6, 0), recorded(7, 2), split[..1000]])
  Fs.files["b"] = concat([split[1000..], recorded(7, 2), recorded(6, 0), recorded(5, 0)])
  found = survey_all([io.open("a"), io.open("b")], 7)
  expect found.firsts() == [4, 4]
  expect found.places == [
    Place { first_sequence: 4, copy_number: 0, offset: 2048 },
    Place { first_sequence: 4, copy_number: 1, offset: 1048 },
  ]

  expect found.other_flights == Map.of_pairs([(u32(6), 2), (u32(5), 1)])
  expect found.unreadable_bytes == 2048
}
