# flightlog

After a drone crashes, a copy of its flight log may have pages that are missing or torn, which means
only partly written. The recorder reuses its space, so pages of earlier flights are mixed in too.

flightlog salvages the flight that you name into a *store*, which is a folder of its records with an
index by time. It leaves out torn pages and other flights' pages, lists every gap, and never changes
the log.

## Salvaging a flight
These commands build the program, make up a damaged log, and salvage its flight 7 into the folder
flight7. The later examples go on from here.

    $ stet build -o tmp/flightlog
    $ cd tmp
    $ ./flightlog sample --out a.log
    flight 7 crashed, and 1,376 of its records are intact
    $ ./flightlog salvage a.log --flight 7 --into flight7
    flight 7: salvaged 1,376 records from 43 pages
    left out: 16 pages of flight 6
    left out: 2 repeated pages
    left out: 6,821 bytes torn or blank
    missing: records 128 to 159, between 2540 ms and 3200 ms
    missing: records 672 to 703, between 13420 ms and 14080 ms
    missing: records 1120 to 1151, between 22380 ms and 23040 ms
    missing: records 1280 to 1343, between 25580 ms and 26880 ms
    ending unconfirmed: any records from 1536 on, from 30700 ms

The report ends with the gaps. The ending counts as one unless the page with which the recorder
closed the flight survived.

If a salvage is interrupted, run it again, and it starts over. The exit code is 0 for success, even
with gaps, 1 for a failure and 2 for a wrong command line. A log of 2 GB took about 3 seconds and
120 MB of memory, and two such copies took about 4 seconds and 200 MB.

**One failed read of any copy stops the salvage.** So copy a failing card to a file first, with a
tool that goes on past bad sectors, and salvage that file.

## Looking up records
`find` prints each record's sequence number, its time in milliseconds since the flight began, and
its payload. The period includes both `--from` and `--to`, and you can leave either out. Any gap
that touches the period goes to standard error.

    $ ./flightlog find flight7 --from 2500 --to 2700
    125 2500 flight=7 record=125 altitude=12m
    126 2520 flight=7 record=126 altitude=12m
    127 2540 flight=7 record=127 altitude=12m
    missing: records 128 to 159, between 2540 ms and 3200 ms

A backslash, and any byte that isn't printable ASCII, is printed as `\xNN`. If the reader stops
early, as `head` does, `find` still writes all of the period's gaps, and exits with 141.

`./flightlog gaps flight7` lists all the gaps again. It reads every record first, and if any are
lost or damaged, it fails just as `find` with no period does, and lists no gaps.

## Using several copies
A failing card loses different pages each time it's read, so name all the copies that you have.

    $ ./flightlog sample --out b.log --seed 4
    flight 7 crashed, and 1,376 of its records are intact
    $ ./flightlog salvage a.log b.log --flight 7 --into both
    flight 7: salvaged 1,504 records from 47 pages
    copy a.log: 43 pages, 4 in no other copy
    copy b.log: 43 pages, 4 in no other copy
    left out: 35 pages of flight 6
    left out: 41 repeated pages
    left out: 10,786 bytes torn or blank
    missing: records 128 to 159, between 2540 ms and 3200 ms
    ending unconfirmed: any records from 1536 on, from 30700 ms

Each "copy" line counts the flight's distinct pages in that copy. The "left out" lines total all the
copies, and every find of a page after its first is a repeat. Two names that lead to one file, by
any spelling or link, are refused before anything is written. Separate files with equal bytes are
two copies.

`trace` prints each page that has a record in the period, with every *place* where a copy held it,
by the order named and then by offset. It needs only the store, and treats gaps, damage and a reader
that stops as `find` does. Here and in the report, a copy's name is as it was typed, and is escaped
like a payload.

    $ ./flightlog trace both --from 4900 --to 5200
    records 224 to 255: a.log at byte 78876, b.log at byte 79872
    records 256 to 287: a.log at byte 80924

Copies that give just the pages of a finished store are the same salvage, whatever their names,
number or order. Such a rerun mends the records and reports on its own copies, but the store keeps
the places that it has. More, fewer or other pages take a new folder.

**Another drone may have a flight with the same number.** If you name a copy of its log, and no two
pages contradict each other, its records are salvaged as your flight's. So if several copies have
pages of the flight, each one that shares none of them gets a line just before the gaps:

    warning: b.log shares no page of this flight with another copy, so check that it is from the same recorder

That's only a hint. Two copies from the other drone that share a page get no such line, and a copy
from the right one may have no page in common with the rest.

## Saving the report
`--report FILE` also saves the report, byte for byte as it's printed. This command prints the report
above once more, and saves it.

    $ ./flightlog salvage a.log b.log --flight 7 --into both --report report.txt

It's saved once the store is finished, and before it's printed, so `| head` doesn't cut it short.
FILE may be in the store's folder, even a new one, but no other folder is made for it. A salvage
that's refused, or fails before then, leaves FILE as it was. One that's killed leaves it as it was
or with the whole report.

An existing FILE is only replaced if it's empty, or is a report of the same flight. For flight 7,
that's text that begins with `flight 7: salvaged `. A copy that you named and the store's own files
are never replaced, by the report or by the hidden draft that's first written beside it. Any other
file with the draft's name may be removed. If the report can't be saved, the salvage names FILE,
prints no report and exits with 1. The store is finished by then, so run it again with another FILE.

Salvages that save to one FILE take turns, and a killed one's draft is removed by the next.

**On a disk with no locks, such as some network shares, they may not take turns.** A salvage there
leaves any draft alone and saves its report anyway. FILE is never partly written, but if two
salvages save to it at once, it may end up with either one's report, even if their flights differ.
Each kill may leave a hidden file that ends in `.saving~`, which you can delete when no salvage is
running. The store's own disk must have locks.

## Pages in the old format
A log or a flight may mix pages of the new format, `FLG2`, and of the old one, `FLG1`. They're
described in src/page.stet, and the store's format is in src/store.stet.

**An old page can be torn and still pass.** If its payloads hold their own CRC-64 and its middle
wasn't written, it's salvaged with another flight's records in it, and nothing can tell. So if any
old pages went into the store, `salvage` counts them just before the gaps, and still exits with 0:

    warning: 2 pages in the old format, whose checksum can miss a torn write

Repeats and other flights' pages aren't counted, and the other commands don't repeat the warning.

## Mending a store
Run the same salvage again to mend damaged records, or places that are damaged or missing. A store
from an earlier release has no places, and a rerun adds them. If the index is damaged, salvage into
a new folder.

A store that has lost its index, time.index, answers no lookups. A salvage into its folder is
refused, and changes nothing, if records.pages can't be read, or has an intact page of any flight
that the new store wouldn't have. That file is itself a log, so salvage it into a new folder, along
with any copies that you still have. This command does that, and prints a report as usual.

    $ ./flightlog salvage flight7/records.pages --flight 7 --into rescued

## What is proved, and what is only tested
**These rules are proved,** provided that no other program changes a file while it's in use.
- A page is accepted exactly when it keeps its format and has that format's checksum.
- The index lists each page of the flight that's intact in any copy, once and in order, and no
  other, and the salvage finds just those pages' places. A flight is never salvaged if two of its
  pages contradict each other.
- Each record up to the flight's closing page is in the index or in exactly one gap. Without that
  page, the ending is a gap. `gaps` only answers once it has found every stored page intact.
- A lookup gives only the period's records, from intact pages of the flight, once each and in order.
  If the store is undamaged it gives them all, unless reading or printing fails.
- The index is only written once the records and places are safely on the disk. No salvage replaces
  a different one, takes an unreadable index for a missing one, or loses an intact page of records
  that have no index. Lookups change no file.
- A report is only saved for a finished salvage. It only replaces an empty file or one that begins
  as that flight's report does, and FILE is never a copy that you named. No one wait for a turn is
  over 5 seconds unless locks were just found to work.
- If an old page went into the store, the report says "in the old format".

**Some rules are checked on every run.** Each page is compared with its checksum, its flight and its
entry in the index as it's stored, and again as it's read back. The proofs about stored pages and
lookups rest on that check. `trace` checks its places too, and the runtime refuses any write outside
`--into`, `--report` and `--out`.

**These rules are only tested,** with examples, with models on generated logs, and with simulated
and real kills.
- The commands act on the options and the folder that you give, print the right records, places,
  gaps and messages, and refuse no good log. The counts of what was left out only have examples.
- The last step stores just the checked pages, and hands on just the checked records to be printed.
- Torn pages, damaged places and two names for one file are noticed.
- A kill, a power cut or a failing disk leaves a whole store or one with no index, and a rerun gives
  the same files. The proofs trust Stet's library to save a file whole or not at all, and say
  nothing else of a crash.
- FILE gets the whole report, or is left as it was, and is never a store's index or places. Its
  draft is found, a lock is tried on that draft, and a save with no locks finishes. The test with no
  locks needs `strace`, and is skipped without it.
- Two commands at once, a log that changes during a salvage, and links do no harm.

**These risks remain.**
- A torn page has about one chance in 2^64 of passing its checksum, apart from the old format's
  weakness above. Two different pages have the same chance of passing for one. Neither check is a
  defense against forgery.
- A flight is known only by its number, which a recorder never uses twice. If it did, the two
  flights could be mixed with no warning.
- On a disk with no journal, such as a FAT or exFAT card, a power cut during a save can lose both
  the old file and the new one.

`stet prove --list-claims` prints all of the claims, and `stet test --scripts` runs the tests.
NOTES.md has the finer rules.
