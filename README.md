# flightlog

Salvages one flight's records from one or more copies of a damaged flight log into a new store with
an index by time. It leaves out torn pages and other flights' leftovers, lists every gap, and traces
each record to its source.

    stet build -o tmp/flightlog
    cd tmp
    ./flightlog sample --out crash.log                        # makes up a damaged log
    ./flightlog salvage crash.log --flight 7 --into flight7
    ./flightlog find flight7 --from 2500 --to 2700
    ./flightlog gaps flight7

`find` prints each record's sequence number, its time in milliseconds since the flight began, and
its payload. Any gap that touches those times goes to standard error:

    125 2500 flight=7 record=125 altitude=12m
    126 2520 flight=7 record=126 altitude=12m
    127 2540 flight=7 record=127 altitude=12m
    missing: records 128 to 159, between 2540 ms and 3200 ms

Unless the page with which the recorder closed the flight survived, the last gap is the ending:

    ending unconfirmed: any records from 1536 on, from 30700 ms

If the reader of the records stops early, as `head` does, `find` stops printing them, still writes
all of the period's gaps, and exits with 141.

`gaps` reads all of the records before it answers. If any are lost or damaged, it fails just as
`find` with no period does, and lists no gaps.

**One failed read of any copy stops the salvage.** So copy a failing card to a file first, with a
tool that goes on past bad sectors, and salvage that file.

If a salvage is interrupted, run it again. The exit code is 0 for success, even with gaps, 1 for a
failure and 2 for a wrong command line. A log of 2 GB took about 3 seconds and 120 MB of memory,
and two such copies took about 4 seconds and 200 MB.

A log or a flight may mix pages of the new format, `FLG2`, and of the old one, `FLG1`. They're
described in src/page.stet, and the store's format in src/store.stet.

**An old page can be torn and still pass.** If its payloads hold their own CRC-64 and its middle
wasn't written, it's salvaged with another flight's records in it, and nothing can tell. So if any
old pages went into the store, `salvage` counts them just before the gaps, and still exits with 0:

    warning: 2 pages in the old format, whose checksum can miss a torn write

Repeats and other flights' pages aren't counted, and the other commands don't repeat the warning.

## A store that has lost its index
Without time.index, a store answers no lookups. A salvage into its folder is refused, and changes
nothing, if records.pages can't be read, or has an intact page of any flight that the new store
wouldn't have. That file is itself a log, so salvage it into a new folder, along with any copies
that you still have:

    ./flightlog salvage flight7/records.pages --flight 7 --into rescued

## Several copies
A failing card loses different pages each time it's read, so name all the copies that you have:

    ./flightlog sample --out a.log
    ./flightlog sample --out b.log --seed 4
    ./flightlog salvage a.log b.log --flight 7 --into both
    ./flightlog trace both --from 4900 --to 5200

With more than one copy, the report counts the flight's distinct pages in each. Its "left out" lines
total all the copies, and every find of a page after its first is a repeat.

    copy a.log: 43 pages, 4 in no other copy

Two names that lead to one file, by any spelling or link, are refused before anything is written.
Separate files with equal bytes are two copies.

`trace` prints each page that has a record in the period, with the page's whole range and every
place that held it, by the order named and then by offset. A name is as it was typed, and is escaped
like a payload. It needs only the store, and treats gaps, damage and a reader that stops as `find`
does.

    records 224 to 255: a.log at byte 78876, b.log at byte 79872
    records 256 to 287: a.log at byte 80924

Copies that give just the pages of a finished store are the same salvage, whatever their names,
number or order. Such a rerun mends the records and reports on its own copies, but the store keeps
the places that it has. More, fewer or other pages take a new folder. A store from an earlier
release has no places, and a rerun adds them.

**Another drone may have a flight with the same number.** If you name a copy of its log, and no two
pages contradict each other, its records are salvaged as your flight's. So if several copies have
pages of the flight, each one that shares none of them gets a line just before the gaps:

    warning: b.log shares no page of this flight with another copy, so check that it is from the same recorder

That's only a hint. Two copies from the other drone that share a page get no such line, and a copy
from the right one may have no page in common with the rest.

## Saving the report
`--report FILE` also saves the salvage's report, byte for byte as it's printed:

    ./flightlog salvage a.log b.log --flight 7 --into both --report report.txt

It's saved once the store is finished, and before it's printed, so `| head` doesn't cut it short.
FILE may be in the store's folder, even a new one, but no other folder is made for it. A salvage
that's refused, or fails before then, leaves FILE as it was. One that's killed leaves it as it was
or with the whole report.

An existing FILE is only replaced if it's empty, or is a report of the same flight. For flight 7,
that's text that begins with `flight 7: salvaged `. A copy that you named and the store's own files
are never replaced, by the report or by the hidden draft that's first written beside it. If the
report can't be saved, the salvage names FILE, prints no report and exits with 1. The store is
finished by then, so just run it again with another FILE.

Salvages that save to one FILE take turns, and a killed one's draft is removed by the next.

**On a disk with no locks, such as some network shares, they may not take turns.** Nothing there can
tell a killed salvage's draft from a running one's, so a salvage leaves it and saves its report
anyway. FILE is never partly written, but if two salvages save to it at once, it may end up with
either one's report, even if their flights differ. Each kill may leave a hidden file that ends in
`.saving~`, which you can delete when no salvage is running. The store's own disk must have locks.

## How sure is it?
**Proved**

Finding the pages, provided that no copy changes while it's read:
- A page is accepted exactly when it keeps either format and has that format's checksum. Its records
  are read as the format says, and no bytes can crash the reading of a page.
- The saved index lists every page of the flight that's intact in any copy, at whatever offset, once
  and in order, and no other. It describes each page correctly, and doesn't depend on the order in
  which they were found.
- A salvage finds every place where a copy has one of those pages, and no other. Looking up a page's
  places gives just its own, in order.
- A flight is never salvaged if two of its pages contradict each other. It's only refused for that
  reason if both pages are really in the copies, however many copies there are.

The gaps:
- Each sequence number is either in the index or in exactly one gap, unless it comes after the
  flight's closing page. Without that page, the ending is always a gap.
- A gap's times are those of the records on either side, and a lost beginning starts at 0. If a
  record may have been lost in some period, it's in one of that period's gaps.
- `gaps` only lists them, or succeeds, once it has read every page of the index from the store, and
  found it intact.

The store:
- The store is given just the pages that its index lists, in order. The index is only written once
  they and the places are safely on the disk, and a salvage only succeeds once the index is too. An
  undamaged index and places read back as they were written.
- A finished store keeps its own places if they're intact. Any other store gets the ones that were
  found. Places that can't be read are never taken for missing.
- Records are only written if the store has no index, or one for the same pages. An index that's
  damaged or can't be read is never taken for missing.
- Where there's no index, records.pages is only replaced by one that has all of its intact pages, of
  any flight and at any offset, unless another program changes it meanwhile. One that can't be read
  is never taken for missing.
- However the store's records are damaged, a lookup gives only records of the period, from intact
  pages of the flight that match the index, once each and in order. If they're undamaged, it gives
  all of the period's, unless reading or printing fails. A missing records file counts as damaged.
- `find`, `trace` and `gaps` change no file. A salvage only writes to save the store and the report,
  and only after finding that no copy is inside the store's folder.

The report:
- If any old page went into the store, the report has the words "in the old format".
- A report is only saved after its salvage has finished. With `--report`, a salvage only prints its
  report, or succeeds, once FILE is safely on the disk. That FILE then holds the whole report is
  only tested.
- FILE is only replaced if it's empty or begins as that flight's report does, and never if it's a
  copy that you named or has an intact page of any flight, unless it changes between being checked
  and being saved. That it's never an index or places, this store's or another's, is only tested.
- Each copy that you named is first compared with FILE's hidden draft. Finding that draft is only
  tested. A file that has the draft's name, and that you didn't name, may still be removed.
- No one wait for a turn at FILE is over 5 seconds unless locks were just found to work, and a
  salvage only saves out of turn if a lock has just failed. That it tries the lock on the draft, and
  that a rerun with no locks stops waiting and finishes, are only tested.

**Where the proofs stop**
- They don't cover reading your options or printing the answers. So it's only tested that a salvage
  acts on `--report`, that `find` and `trace` print the records, places and gaps of the period that
  you asked for, and that a refusal names the right two pages.
- They don't say that a good log is salvaged. That it isn't refused by mistake is only tested.
- A torn page is known by its checksum, and has about one chance in 2^64 of passing. The old format
  has the exception above.
- A flight is known by its number. A recorder never uses one twice. If it did, the two flights
  could be mixed with no warning. Another drone's flight can be mixed in too, as described above.
- Pages are told apart by a 64-bit digest, so two have about one chance in 2^64 of passing for the
  same one. Neither the checksum nor the digest is a defense against forgery.
- The last step, which writes a checked page to the store or hands on a record to be printed, is
  only tested. So is the rule that nothing else gets written or handed on there.
- They trust Stet's library to save a file whole or not at all, and say nothing else of a crash. On
  a disk with no journal, such as a FAT or exFAT card, a power cut can lose both the old file and
  the new one.

**Checked on every run**
- Each page is checked for its checksum, its flight and its entry in the index as it goes into the
  store, and again as it's read back. What's proved about the pages that go in and the records that
  come out rests on this check, which is proved to pass just the pages that match the entry.
- `trace` checks the places against their checksum, and that they were saved for the store's pages,
  before it prints any.
- The runtime refuses any write outside the paths given as `--into`, `--report` and `--out`.

**Only tested**
- That the commands open the folder that you name, and all that's printed. The records, gaps and
  warning are compared with models, on generated mixes of damage. Those have both formats, full
  pages, pages of 1 to 337 records, empty payloads, ties, and the highest times and sequence
  numbers. The counts of what was left out only have examples.
- Which pages `trace` picks and how it prints their places, that no place is listed twice, and the
  report's lines on each copy. They're compared with a model, on up to four generated copies.
- That damaged places are noticed, for each bit of a small file and each length that it's cut to.
- That `gaps` fails on just the stores where `find` does, with generated harm to each file.
- That two names for one file are refused, on generated mixes of spellings and links.
- That `find` and `trace` still write the gaps when their reader has stopped.
- That a new page is refused whichever of its four sectors were lost, with payloads that carry a
  CRC-32, a CRC-64, an XXH64 or no checksum.
- That a kill, a power cut or a failing disk leaves a whole store or one with no index, with all of
  its places or none, and that a rerun then gives the same files, byte for byte. This is simulated
  at the file operations, and tried with real kills on a log of 200 MB. That test fails unless kills
  land while the records are being written, between the records and the index, and during a rerun
  over a finished store.
- That a kill, a power cut or a failing disk leaves the report's FILE as it was or whole. This is
  simulated at the file operations.
- Saving the report with no locks: real kills at each step, many kills in a row, two flights at
  once, and a copy that has the name of a later draft. That script is skipped without `strace`.
- Two commands at once, a log that changes during a salvage, and links that lead to the log or to
  the store's files.
