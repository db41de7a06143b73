import codec
import system { FakeDisk }
import ./harm { Harm }
import ./places { Place }
import ./recorder {
  Fate, Format, altered, framed, in_format, left_in_log, page_of, recorded, straddled_pages, torn,
}

with Fs, Disk, FileInfo, FileControl = FakeDisk.new()

fn entry_of(bytes: [u8]) -> Entry {
  Entry.of(page.decode(bytes) else panic("it's intact"), bytes)
}

fn index_of(flight: Flight, numbers: [Int], format: Format = :flg2) -> Index {
  Index.of(flight, numbers.map(number => entry_of(in_format(format, recorded(flight, number)))))
}

// The places that the pages would have in one copy that held nothing else.
fn places_in(name: Str, salvaged: Index) -> Places {
  Places.new([name.bytes], List.filled_by(salvaged.entries.size, at => Place {
    first_sequence: salvaged.entries[at].first_sequence,
    copy_number: 0,
    offset: 2048 * at,
  }))
}

fn save_pages(flight: Flight, numbers: [Int], format: Format = :flg2, name: Str = "log") {
  salvaged = index_of(flight, numbers, format)
  _ = save("store", salvaged, places_in(name, salvaged), entry => {
    in_format(format, recorded(flight, entry.first_sequence / 2))
  })
}

fn save_page(salvaged: Index, bytes: [u8]) {
  _ = save("store", salvaged, places_in("log", salvaged), _ => bytes)
}

fn saved_places() -> SavedPlaces {
  opened = Store.open("store")
  read_places(opened.folder, opened.index)
}

fn payloads(from: Time = 0, to: Time = 1000) -> Text {
  var found = List<Text>()
  Store.open("store").each_record(from, to, (_, record) => found.push(record.payload.utf8_lossy()))
  found.join(" ")
}

fn payloads_from(records_file: [u8]) -> Text {
  io.save("store/records.pages", records_file)
  payloads()
}

test "saved records are found by their times" {
  save_pages(7, [3, 0, 1])
  expect payloads() == "f7r0 f7r1 f7r2 f7r3 f7r6 f7r7"
  expect payloads(10, 10) == "f7r1 f7r2"
  expect payloads(21, 29) == ""
  expect payloads(20, 30) == "f7r3 f7r6"
}

test "a finished salvage is only replaced by the same one" {
  save_pages(7, [0, 1])
  expect save_pages(6, [0, 1]) fails StoreError.holds_another_salvage(7)
  expect save_pages(7, [0]) fails StoreError.holds_another_salvage(7)
  expect save_pages(7, [1, 0]) succeeds
  expect payloads() == "f7r0 f7r1 f7r2 f7r3"
}

test "a page that changed after the survey isn't saved" {
  changed =
    each(recorded(6, 0), recorded(7, 1), torn(recorded(7, 0), recorded(6, 0), 15), altered(7, 0))

  expect save_page(index_of(7, [0]), changed) fails StoreError.log_changed
  expect Store.open("store") fails StoreError.unfinished
  expect io.list_names("store").is_empty()
}

test "damaged records are never returned, and the same salvage mends them" {
  save_pages(7, [0, 1])
  second = each(
    List<u8>(),
    recorded(6, 1),
    recorded(7, 0),
    torn(recorded(7, 1), recorded(6, 1), 15),
    altered(7, 1),
  )

  io.save("store/records.pages", recorded(7, 0) + second)
  expect payloads(0, 0) == "f7r0"
  expect payloads() fails StoreError.damaged_records

  save_pages(7, [0, 1])
  expect payloads() == "f7r0 f7r1 f7r2 f7r3"
}

// The harms that take records away, and don't put a folder in the file's place.
type Loss = Harm where it is not :lengthened | :made_folder

test "however records are lost, they're called damaged, and the same salvage mends them" (
  loss: Loss,
) {
  save_pages(7, [0, 1])
  loss.apply_to("store/records.pages")
  expect payloads() fails StoreError.damaged_records
  save_pages(7, [0, 1])
  expect payloads() == "f7r0 f7r1 f7r2 f7r3"
}

test "records that are there but can't be opened keep their own reason" {
  save_pages(7, [0])
  Fs.denied = ["store/records.pages"]
  expect payloads() fails io.Error { reason: :denied, .. }

  Fs.denied = []
  io.remove("store/records.pages")
  io.make_folders("store/records.pages")
  expect payloads() fails io.Error { reason: :is_folder, .. }
}

test "a store from before digests still answers, and the same salvage adds them" {
  older_index = "828902abed07a206f70de058d57d138f87ab45e40000000a1f409b04db3a2b16e802041400181e1f"
    + "e346a48ad7b7054a02defd6a915ac1ab30"
  io.make_folders("store")
  io.save("store/time.index", codec.from_hex(older_index) else panic("it's hex"))
  first = in_format(:flg1, recorded(7, 0))
  expect payloads_from(first + in_format(:flg1, recorded(7, 2))) == "f7r0 f7r1 f7r4 f7r5"
  expect payloads_from(first + in_format(:flg1, altered(7, 2))) fails StoreError.damaged_records
  expect save_pages(7, [0, 1], :flg1) fails StoreError.holds_another_salvage(7)
  expect save_pages(7, [0, 2, 3], :flg1) fails StoreError.holds_another_salvage(7)
  expect save_pages(7, [0, 2], :flg2) fails StoreError.holds_another_salvage(7)

  // A rerun that was killed before it replaced the index has given the store no places.
  salvaged = index_of(7, [0, 2], :flg1)
  io.save("store/source.places", places_in("killed", salvaged).encode(salvaged))
  expect saved_places() == :absent

  save_pages(7, [0, 2], :flg1)
  expect saved_places() == :intact(places_in("log", salvaged))
  expect payloads() == "f7r0 f7r1 f7r4 f7r5"
  expect Store.open("store").index == index_of(7, [0, 2], :flg1)
}

test "a damaged index is neither used nor overwritten" {
  save_pages(7, [0])
  io.save("store/time.index", io.read("store/time.index")[1..])
  expect payloads() fails StoreError.damaged_index
  expect save_pages(6, [0]) fails StoreError.damaged_index
}

test "the same salvage keeps the places that the store has" {
  save_pages(7, [0, 1], name: "first")
  io.remove("store/records.pages")
  save_pages(7, [0, 1], name: "second")
  expect saved_places() == :intact(places_in("first", index_of(7, [0, 1])))
  expect payloads() == "f7r0 f7r1 f7r2 f7r3"
}

test "an unfinished salvage's places aren't kept" {
  save_pages(7, [0, 1], name: "first")
  io.remove("store/time.index")
  save_pages(7, [0, 1], name: "second")
  expect saved_places() == :intact(places_in("second", index_of(7, [0, 1])))
}

test "places that are lost don't affect the records, and the same salvage replaces them" {
  save_pages(7, [0, 1], name: "first")
  other = index_of(7, [0, 1], :flg1)
  (contents, expected) = each<(List<u8>?, SavedPlaces)>(
    (none, :absent),
    (places_in("other", other).encode(other), :absent),
    (io.read("store/source.places") + [0], :damaged),
  )

  io.remove("store/source.places")
  if contents is some(left) { io.save("store/source.places", left) }
  expect saved_places() == expected
  expect payloads() == "f7r0 f7r1 f7r2 f7r3"

  save_pages(7, [0, 1], name: "second")
  expect saved_places() == :intact(places_in("second", index_of(7, [0, 1])))
}

test "places that can't be read just now aren't replaced" {
  save_pages(7, [0], name: "first")
  Fs.denied = ["store/source.places"]
  expect save_pages(7, [0], name: "second") fails io.Error { reason: :denied, .. }

  Fs.denied = []
  expect saved_places() == :intact(places_in("first", index_of(7, [0])))
}

test "places are damaged if any bit of their file is changed, or it's cut short" {
  salvaged = index_of(7, [0, 1])
  contents = places_in("log", salvaged).encode(salvaged)
  for at in 0..contents.size {
    expect Places.decode(contents[..at], salvaged) == :damaged
    for bit in 0..8 {
      var damaged = copy contents
      damaged[at] ^= u8(1 << bit)
      expect Places.decode(damaged, salvaged) == :damaged
    }
  }
}

type Padding = Int where 0 <= it <= 1990
type Readings = List<(u8, u8)> where it.size <= 20

// A page with a reading somewhere in its payload. If the reading is followed by its own CRC-64, an
// old page's checksum doesn't depend on it.
fn padded_page(padding: Padding, reading: [u8], is_framed: Bool) -> List<u8> {
  var payload = List.filled(padding, u8('.'))
  if is_framed { payload.extend(framed(reading)) } else { payload.extend(reading) }
  page_of(7, 0, [(0, payload)])
}

test "one page passes for another only if all their bytes are the same" (
  padding: Padding,
  readings: Readings,
  is_framed: Bool,
) {
  mine = in_format(each(Format.all), padded_page(padding, readings.map(pair => pair.0), is_framed))
  other = in_format(each(Format.all), padded_page(padding, readings.map(pair => pair.1), is_framed))
  salvaged = Index.of(7, [entry_of(mine)])
  save_page(salvaged, mine)

  // In the same log, in a log that changes, in another log, and in the records file.
  (as_repeat, as_reread, as_rerun, as_stored) = (
    (Index.of(7, [entry_of(mine), entry_of(other)]) succeeds),
    (save_page(salvaged, other) succeeds),
    (save_page(Index.of(7, [entry_of(other)]), other) succeeds),
    (payloads_from(other) succeeds),
  )

  expect [as_repeat, as_reread, as_rerun, as_stored] == [mine == other; 4]
}

type PageNumber = Int where 0 <= it <= 3
type Version = same | other_flight | other_format | other_payload
type Remains = List<(PageNumber, Version, Fate)> where it.size <= 4

fn records_file_of(remains: Remains) -> List<u8> {
  remains.flat_map(((number, version, fate)) => {
    written = match version {
      :same => recorded(7, number)
      :other_flight => recorded(6, number)
      :other_format => in_format(:flg1, recorded(7, number))
      :other_payload => altered(7, number)
    }

    left_in_log(fate, written, recorded(5, number))
  })
}

fn intact_pages_in(contents: [u8]) -> List<List<u8>> {
  var pages = List<List<u8>>()
  for at in 0..contents.size {
    bytes = contents.slice(at, at + 2048) else break
    if page.decode(bytes) is not none { pages.push(bytes) }
  }

  pages
}

// Saves flight 7's pages, which are in order, over records that have no index.
fn expect_no_page_lost(before: [u8], pages: [List<u8>]) {
  io.make_folders("store")
  io.save("store/records.pages", before)
  (entries, after) = (pages.map(bytes => entry_of(bytes)), pages.join([]))
  salvaged = Index.of(7, entries)
  is_saved = (save("store", salvaged, places_in("log", salvaged), entry => {
    pages[entries.find(entry) else panic("it's indexed")]
  }) succeeds)

  expect is_saved == intact_pages_in(before).all(bytes => after.contains(bytes))
  expect io.read("store/records.pages") == if is_saved { after[..] } else { before }
  expect io.list_names("store").size == if is_saved { 3 } else { 1 }
}

test "records with no index are replaced just if no intact page is lost" (remains: Remains) {
  expect_no_page_lost(records_file_of(remains), [recorded(7, 0), recorded(7, 2)])
}

// A salvage that's killed just before its index leaves such a page, though no copy had it.
test "a page across two others is only lost if they're no longer side by side" {
  (first, last) = straddled_pages(each(6, 7))
  expect intact_pages_in(first + last).size == 3
  pages = each<List<List<u8>>>(
    [first, last],
    [first, last, page_of(7, 3, [(0, "after")])],
    [first, page_of(7, 1, [(0, "between")]), last],
  )

  expect_no_page_lost(first + last, pages)
}

test "records with no index that can't be read aren't replaced" {
  save_pages(7, [0])
  io.remove("store/time.index")
  Fs.denied = ["store/records.pages"]
  expect save_pages(7, [0]) fails io.Error { reason: :denied, .. }
  expect io.list_names("store") == ["records.pages", "source.places"]
}
