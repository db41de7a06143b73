// Where the copies of the log held each page.
import ./index { Entry }

// Where a copy held the page that begins with record `first_sequence`. The copies are numbered from
// 0, in the order that they were named.
pub data Place { first_sequence: u32, copy_number: Size, offset: Int }

// All the places of a flight's pages, by page, then by copy and then by offset.
pub type Places { pub readonly all: List<Place> }
  claim every i in 1..@all.size { not is_before(@all[i], @all[i - 1]) }

spec fn is_before(a: Place, b: Place) -> Bool {
  if a.first_sequence != b.first_sequence { return a.first_sequence < b.first_sequence }
  if a.copy_number != b.copy_number { return a.copy_number < b.copy_number }
  a.offset < b.offset
}

pub fn Places.new(take found: List<Place>) -> Places {
  claim is_permutation(result.all, old found)

  found.sort_by(place => (place.first_sequence, place.copy_number, place.offset))
  Places { all: found }
}

// Returns the places of an entry's page, in order.
pub fn Places.of(self, entry: Entry) -> [Place] {
  claim every place: Place {
    result.has(place) == (@all.has(place) and place.first_sequence == entry.first_sequence)
  }

  claim every i in 1..result.size { not is_before(result[i], result[i - 1]) }

  start = @all.partition_point(place => place.first_sequence < entry.first_sequence)
  end = @all.partition_point(place => place.first_sequence <= entry.first_sequence)
  @all[start..end]
}
