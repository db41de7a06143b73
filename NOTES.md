# Notes

## Rules that must always hold
1. No copy of the log is ever modified, and none that a salvage was given is ever removed.
2. No record of another flight or of a torn page enters the result, however well it fits a hole.
   In the new format, that holds whichever sectors were lost and whatever checksums the payloads
   carry. In the old one, a page is taken to be whole if its CRC-64 is right.
3. Every record on a page of my flight that's intact in any copy, in either format, is salvaged,
   once, and a lookup by its time finds it. The records and gaps don't depend on the copies' order.
4. Every gap is listed: each record is either in the store or in exactly one gap, and the ending is
   a gap unless the flight's own last page was salvaged.
5. Whenever the salvage is killed, the index never points to a record that isn't there, and the
   store has all of its places or none.
6. Running it again gives the same store and `--report` file as a salvage that was never
   interrupted, with nothing removed by hand, whether or not the report's disk has locks.
7. A finished salvage is never replaced by a different one. Copies that give just its pages are the
   same salvage, whatever their names, number or order, and the store keeps the places that it has.
8. A salvage that took in any page in the old format says so.
9. `trace` gives every place where the copies held that very page, and no other. Damaged places are
   never printed.
10. Whenever the salvage is killed, the `--report` file is as it was or holds the whole report.
11. A report is only saved for a salvage that finished, and a salvage with `--report` that exits
    with 0 has saved it.
12. A report only replaces a file that's empty or is a report of the same flight. On a disk with no
    locks, that's as of its check, so it may replace a report that another salvage has just saved.
13. A records.pages is never replaced by one that lacks an intact page that it had, of any flight
    and at any offset, except to mend that same finished salvage.
14. When `gaps` exits with 0, every record that's in no listed gap can be read from the store.

## Other rules
These are the ones that neither SPEC.md nor README.md gives.

### Pages and copies
- Pages may be in any order and at any byte offset. Each copy is searched alone, so no page is
  pieced together from two.
- A page is judged only by the checksum that its own first four bytes call for, even if `FLG1` is
  what a torn new write left there. One with a right checksum that breaks the format, as by having
  anything but zeros after its records, is treated as torn.
- Only identical pages are repeats, so two that differ only in their format contradict each other.
  A contradiction, within a copy or between two, refuses the whole flight, since any of its pages
  might then be a leftover. The message names one such pair, each page with its first place, lower
  record first and then by place.
- Any flight in the log can be named. One with no intact page in any copy is a failure and makes no
  store, since its number may be a typo. The message names the flights that the copies do have.
- A copy that can't be read at any offset, such as a pipe, or that's inside the store's folder, is
  named with exit code 1, and nothing is written. A named pipe is only refused once something opens
  it to write. All the copies are open at once, so the system's limit on open files applies.
- The same name twice is a wrong command line. Of different names for one file, the message gives
  the first pair that's complete, reading from the left.
- `sample` writes only the new format, and never overwrites a file.

### The store
- Its folder is made if it's missing, and a second salvage into it waits for the first. Its three
  files can't be symbolic links, and other files in it are left alone.
- A page that lies across two neighbors in the new records.pages counts as kept, though it isn't
  indexed. Otherwise a killed salvage could refuse its own records, against rule 6.
- A source.places counts as missing if there's no index, or it was written for other pages. A rerun
  replaces missing or damaged places with those of its own copies, which may not be the ones that
  the store was first made from. If the places are there and can't be read, the rerun fails.
- A store from a release before digests knows its pages by their checksums alone, until the salvage
  is run again. Such a release calls a newer store's index damaged, and one from before `FLG2` calls
  its new pages damaged.

### Lookups
- A gap includes the times of the records on either side, and a lost beginning starts at 0.
- Damaged records fail the lookup that meets them, possibly after some lines were printed. A missing
  records.pages counts as damaged, but one that can't be opened is reported with its own reason.
  Damaged places fail `trace` before it prints anything, and don't affect `find` or `gaps`.
- `find` and `trace` write the gaps after their other lines, and exit with 1 if they can't. If the
  reader stopped early, they exit with 141 either way, since the gaps may be going to the same pipe.
  A lookup that fails on damage or on a full disk lists no gaps.

### The report's file
- It can't be a pipe or a device, a file that can't be read or isn't text (it has a byte below 9),
  or any link to a named copy or a file of the store. If it's a symbolic link, the file that it
  leads to is replaced, but a link in the store's folder can't lead out of it.
- Its hidden draft has a name such as `.r.txt.0a93ef64a38202b3.saving~`, and the save is refused if
  that's a named copy, even by a hard link. A salvage's turn is a lock on the draft. If that lock
  fails, other than by being taken, the disk counts as having no locks, and the save uses the first
  free name of the form `.r.txt.0a93ef64a38202b3-2.saving~`. A named copy with such a name is kept,
  and doesn't stop it.
- A leftover draft that this user can't read blocks the report, with exit code 1 and the draft's
  name, even on a disk with no locks. A folder, a link or a pipe with the draft's name may block it
  too. Where there are locks, so does a file that can't be removed.
