# flightlog

Salvages one flight's records from a damaged flight log into a new store with an index by time. It
leaves out torn pages and other flights' leftovers, and lists every gap.

    stet build -o tmp/flightlog
    cd tmp
    ./flightlog sample --out crash.log                        # makes up a damaged log
    ./flightlog salvage crash.log --flight 7 --into flight7
    ./flightlog find flight7 --from 2500 --to 2700
    ./flightlog gaps flight7

`find` prints each record's sequence number, its time in milliseconds since the flight began, and
its payload. Any gap that touches those times goes to standard error:

    125 2500 flight=7 record=125 altitude=12m
    126 2520 flight=7 record=126 altitude=12m
    127 2540 flight=7 record=127 altitude=12m
    missing: records 128 to 159, between 2540 ms and 3200 ms

Unless the page with which the recorder closed the flight survived, the last gap is the ending:

    ending unconfirmed: any records from 1536 on, from 30700 ms

If a salvage is interrupted, run it again. The exit code is 0 for success, even with gaps, 1 for a
failure and 2 for a wrong command line. A log of 2 GB took about 2 seconds and 100 MB of memory.

The log's format is described in src/page.stet, and the store's in src/store.stet.

## How sure is it?
**Proved**
- No bytes can crash the page decoder, and it accepts no page whose checksum is wrong.
- The index has each page that was found for the flight, once and in order, and no other. Building
  it is refused exactly when two of those pages contradict each other.
- Each sequence number is either in the index or in exactly one gap, unless it comes after the
  flight's closing page. Without that page, the ending is always a gap.
- A lookup picks exactly the pages of the index that span any of the times asked for.
- The index is only written after the records have been saved durably, and records are only written
  if the store had no index or the same one.
- A salvage writes files only through the store's save, and only after finding that the log isn't
  inside the store's folder.

**Checked on every run**
- Each page is checked for its checksum, its flight and its entry in the index as it goes into the
  store, and again as it's read back. A torn page has about one chance in 2^64 of passing. The
  checksum is no defense against forgery.
- The runtime refuses any write outside the paths given as `--into` and `--out`.

**Only tested**
- Finding every intact page in the log, reading the records in a page, the times of a gap and all
  that's printed. These are compared with a model, on generated mixes of damage.
- That a kill, a power cut or a failing disk leaves a whole store or one with no index, and that a
  rerun then gives the same files, byte for byte. This is simulated at the file operations, and
  tried with real kills on a log of 200 MB.
- Two commands at once, a log that changes during a salvage, and links that lead to the log.
