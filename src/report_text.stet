// The words of a salvage's report.
import ./gaps { Gaps }
import ./index { Index }
import ./page { Flight }
import ./places { Places }
import ./printable
import ./source { Survey }

// How every report of the flight begins. `report_file` knows an earlier report by these words, so
// if they changed, the reports that are already saved could no longer be replaced.
pub fn heading(flight: Flight) -> Text { "flight {flight}: salvaged " }

pub fn of(found: Survey, salvaged: Index, places: Places, old_pages: Int) -> Text {
  claim if old_pages > 0 { result.contains(" in the old format") }

  records = salvaged.record_count().with_noun("record", "records")
  var text = "{heading(salvaged.flight)}{records} from {pages(salvaged.entries.size)}\n"
  if places.names.size > 1 { text += copy_lines(places) }
  for flight in found.other_flights.keys().sorted() {
    text += "left out: {pages(found.other_flights[flight])} of flight {flight}\n"
  }

  repeats = found.entries.size - salvaged.entries.size
  if repeats > 0 {
    text += "left out: {repeats.with_noun("repeated page", "repeated pages")}\n"
  }

  if found.unreadable_bytes > 0 {
    text += "left out: {found.unreadable_bytes.with_noun("byte", "bytes")} torn or blank\n"
  }

  if old_pages > 0 {
    text += "warning: {pages(old_pages)} in the old format, whose checksum can miss a torn write\n"
  }

  text + recorder_warnings(places) + Gaps.of(salvaged).listing()
}

fn copy_lines(places: Places) -> Text {
  var text = ""
  for number, share in places.shares() {
    name = printable.text(places.names[number])
    text += "copy {name}: {pages(share.pages)}, "
    text += "{share.in_no_other.with_commas()} in no other copy\n"
  }

  text
}

// Another drone may have a flight with the same number. A shared page is the only sign that two
// copies are from one recorder.
fn recorder_warnings(places: Places) -> Text {
  shares = places.shares()
  if shares.count(share => share.pages > 0) < 2 { return "" }

  var text = ""
  for number, share in shares {
    if share.pages > 0 and share.in_no_other == share.pages {
      name = printable.text(places.names[number])
      text += "warning: {name} shares no page of this flight with another copy, "
      text += "so check that it is from the same recorder\n"
    }
  }

  text
}

fn pages(count: Int) -> Text { count.with_noun("page", "pages") }
