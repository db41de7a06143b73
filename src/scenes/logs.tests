// Logs that the tests of several subjects use, and what the commands print for them.
import codec
import server/scenarios { CommandResult, run_command }
import ../recorder { erased, page_of, recorded, torn }

// Flight 7 wrapped around the log's end. Pages 0, 2, 4 and 6 of it never made it whole.
pub fn damaged_log() -> List<u8> {
  concat([
    torn(recorded(7, 4), recorded(6, 4), 15),
    recorded(7, 5),
    recorded(6, 6, is_last: true),
    erased(),
    recorded(7, 1),
    recorded(6, 2),
    recorded(7, 3),
    recorded(7, 3),
  ])
}

pub const damaged_gaps = """
  missing: records 0 to 1, between 0 ms and 10 ms
  missing: records 4 to 5, between 20 ms and 30 ms
  missing: records 8 to 9, between 40 ms and 50 ms
  ending unconfirmed: any records from 12 on, from 60 ms

  """

// These two pages are the whole of a flight.
pub fn climb_page() -> List<u8> { page_of(7, 0, [(0, "takeoff"), (20, "climb 425")]) }

pub fn landing_page() -> List<u8> {
  page_of(7, 2, [(40, "descend"), (60, "landed 175")], is_last: true)
}

// These two begin a flight.
pub fn takeoff_page() -> List<u8> { page_of(7, 0, [(0, "armed"), (40, "climb 92")]) }
pub fn cruise_page() -> List<u8> { page_of(7, 2, [(50, "cruise 319")]) }

// Gives each page's checksum, for tests that compare it with one that another program worked out.
pub fn checksums(pages: [List<u8>]) -> List<Text> { pages.map(bytes => codec.hex(bytes[2040..])) }

// What `sample` prints for its usual seed, and for seed 4.
pub const sample_made = CommandResult {
  stdout: "flight 7 crashed, and 1,376 of its records are intact\n",
}

// The report on the usual sample.
pub const sample_report = """
  flight 7: salvaged 1,376 records from 43 pages
  left out: 16 pages of flight 6
  left out: 2 repeated pages
  left out: 6,821 bytes torn or blank
  missing: records 128 to 159, between 2540 ms and 3200 ms
  missing: records 672 to 703, between 13420 ms and 14080 ms
  missing: records 1120 to 1151, between 22380 ms and 23040 ms
  missing: records 1280 to 1343, between 25580 ms and 26880 ms
  ending unconfirmed: any records from 1536 on, from 30700 ms

  """

// Writes a.log and b.log, which are two copies of one log.
pub fn make_two_samples() {
  expect run_command("sample --out a.log") == sample_made
  expect run_command("sample --out b.log --seed 4") == sample_made
}

// The report on those two, in the order named.
pub fn two_samples_report(first: Str, second: Str) -> Text {
  """
    flight 7: salvaged 1,504 records from 47 pages
    copy {first}: 43 pages, 4 in no other copy
    copy {second}: 43 pages, 4 in no other copy
    left out: 35 pages of flight 6
    left out: 41 repeated pages
    left out: 10,786 bytes torn or blank
    missing: records 128 to 159, between 2540 ms and 3200 ms
    ending unconfirmed: any records from 1536 on, from 30700 ms

    """
}
