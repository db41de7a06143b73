// Where the copies of the log held each page.
import bytes { Bytes }
import xxh
import ./index { Entry, Index }
import ./printable

// Where a copy held the page that begins with record `first_sequence`. The copies are numbered from
// 0, in the order that they were named.
pub data Place { first_sequence: u32, copy_number: Size, offset: Int }

// All the places of a flight's pages, by page, then by copy and then by offset.
pub type Places {
  pub readonly names: List<List<u8>>,  // Each copy's name, as it was typed.
  pub readonly all: List<Place>,
}
  claim every place in @all { place.copy_number < @names.size }
  claim every i in 1..@all.size { not is_before(@all[i], @all[i - 1]) }

pub Places is Bytes { is_saved = true }

fn is_before(a: Place, b: Place) -> Bool {
  if a.first_sequence != b.first_sequence { return a.first_sequence < b.first_sequence }
  if a.copy_number != b.copy_number { return a.copy_number < b.copy_number }
  a.offset < b.offset
}

pub fn Places.new(names: [List<u8>], take found: List<Place>) -> Places {
  proved require every place in found { place.copy_number < names.size }
  claim result.names == names and is_permutation(result.all, old found)

  found.sort_by(place => (place.first_sequence, place.copy_number, place.offset))
  Places { names, all: found }
}

// Returns the places of an entry's page, in order.
pub fn Places.of(self, entry: Entry) -> [Place] {
  claim every place: Place {
    result.has(place) == (@all.has(place) and place.first_sequence == entry.first_sequence)
  }

  claim every i in 1..result.size { not is_before(result[i], result[i - 1]) }

  start = @all.partition_point(place => place.first_sequence < entry.first_sequence)
  end = @all.partition_point(place => place.first_sequence <= entry.first_sequence)
  @all[start..end]
}

pub fn Places.describe(self, place: Place) -> Text {
  "{printable.text(@names[place.copy_number])} at byte {place.offset}"
}

// How many of the flight's distinct pages a copy has, and how many of those no other copy has.
pub data Share { pages: Int = 0, in_no_other: Int = 0 }

// Returns each copy's share, in the order named.
pub fn Places.shares(self) -> List<Share> {
  var shares = List.filled(@names.size, Share {})
  for of_page in @all.chunks_by(place => place.first_sequence) {
    holders = of_page.chunks_by(place => place.copy_number).map(held => held[0].copy_number)
    for holder in holders { shares[holder].pages += 1 }
    if holders is [only] { shares[only].in_no_other += 1 }
  }

  shares
}

// Returns the contents of the places' file. It ends with the digest of the index that they belong
// to, and then a checksum.
pub fn Places.encode(self, salvaged: Index) -> List<u8> {
  var contents = bytes.encode(self)
  contents.put_le64(salvaged.digest())
  contents.put_le64(xxh.xxh64(contents))
  contents
}

// What a store has of its places.
pub type SavedPlaces = intact(Places) | absent | damaged

// Another index's places count as none. They're left when a salvage is killed before it writes its
// index, and the folder then has an index from an older release.
pub fn Places.decode(contents: [u8], salvaged: Index) -> SavedPlaces {
  if contents.size < 16 { return :damaged }
  (digest_at, checksum_at) = (contents.size - 16, contents.size - 8)
  if contents.le64(checksum_at) != xxh.xxh64(contents[..checksum_at]) { return :damaged }
  if contents.le64(digest_at) != salvaged.digest() { return :absent }
  :intact(bytes.try_decode<Places>(contents[..digest_at]) else return :damaged)
}

pub proof fn saved_places_read_back(places: Places, salvaged: Index) {
  claim Places.decode(places.encode(salvaged), salvaged) == :intact(places)
}
