# Notes

## Rules that must always hold
1. No copy of the log is ever modified, and none that a salvage was given is ever removed.
2. No record of another flight or of a torn page enters the result, however well it fits a hole.
   In the new format, that holds whichever sectors were lost and whatever checksums the payloads
   carry. In the old one, a page is taken to be whole if its CRC-64 is right.
3. Every record on a page of my flight that's intact in any copy, in either format, is salvaged,
   once, and a lookup by its time finds it. The records and gaps don't depend on the copies' order.
4. Every gap is listed: each record is either in the store or in exactly one gap, and the ending is
   a gap unless the flight's own last page was salvaged.
5. Whenever the salvage is killed, the index never points to a record that isn't there, and the
   store has all of its places or none.
6. Running it again gives the same store and `--report` file as a salvage that was never
   interrupted, with nothing removed by hand, whether or not the report's disk has locks.
7. A finished salvage is never replaced by a different one. Copies that give just its pages are the
   same salvage, whatever their names, number or order, and the store keeps the places that it has.
8. A salvage that took in any page in the old format says so.
9. `trace` gives every place where the copies held that very page, and no other. Damaged places are
   never printed.
10. Whenever the salvage is killed, the `--report` file is as it was or holds the whole report.
11. A report is only saved for a salvage that finished, and a salvage with `--report` that exits
    with 0 has saved it.
12. A report only replaces a file that's empty or is a report of the same flight. On a disk with no
    locks, that's as of its check, so it may replace a report that another salvage has just saved.
13. A records.pages is never replaced by one that lacks an intact page that it had, of any flight
    and at any offset, except to mend that same finished salvage.
14. When `gaps` exits with 0, every record that's in no listed gap can be read from the store.

## Other rules
- The recorder never uses a flight number twice, so a flight is known by its number alone.
- If two intact pages of the named flight contradict each other, within a copy or between two, the
  whole flight is refused, since any of its pages might then be a leftover. The message names one
  such pair, each page with its first place, lower record first and then by place.
- Each copy is searched alone, so no page is pieced together from two.
- The same name twice is a wrong command line. Of different names for one file, the message gives
  the first pair that's complete, reading from the left.
- If any copy can't be read, or is inside the store's folder, the salvage names it, exits with 1 and
  writes nothing.
- All the copies are open at once, so there can't be more than the system's limit on open files.
- The report escapes a copy's name as a place does.
- The report is saved once the store is finished, and before it's printed. If it can't be, the
  salvage names the file, prints no report and exits with 1, and the store stays finished.
- The report can't be saved over a copy that was named or a file of the store, by any name or link,
  over a file that isn't text (it has a byte below 9) or can't be read, or to a pipe or a device.
- The report is first written to a hidden file beside it, such as `.r.txt.0a93ef64a38202b3.saving~`.
  It's refused if that's a named copy, even by a hard link. Any other file with that name is taken
  for a killed salvage's draft, and is removed if the disk has locks.
- If the report's file is a symbolic link, the file that it leads to is replaced. A link in the
  store's folder can't lead out of it.
- Where the disk has locks, salvages that save to the same file at once take turns, so it ends up
  with the whole report of one, and one of another flight is refused. The turn is a lock on the
  report's hidden file.
- A disk counts as having no locks if a lock on that file fails, other than by being taken. The file
  is then left alone, and the report is written to the first free name of the form
  `.r.txt.0a93ef64a38202b3-2.saving~`. A named copy with such a name is kept, and doesn't stop it.
- A leftover draft that this user can't read blocks the report, with exit code 1 and the draft's
  name, even on a disk with no locks. A folder, a link or a pipe with the draft's name may block it
  too. Where there are locks, so does a file that can't be removed.
- An interrupted salvage starts over, and until one finishes the store answers no lookups.
- A flight with no intact page in any copy is a failure and makes no store, since its number may be
  a typo. The message names the flights that the copies do have.
- Any flight in the log can be named, and not only the latest.
- Pages may be in any order and at any byte offset. Identical copies of a page count once. Two
  that differ only in their format aren't identical, so they contradict each other.
- A page is judged only by the checksum that its own first four bytes call for. What begins with
  `FLG1` is an old page, even if it's what a torn new write left of one, and the warning is enough.
- A page with a right checksum that breaks the format is treated as torn. That includes one with
  anything but zeros after its records.
- A copy has to be a file that can be read at any offset, so a pipe is refused. A named pipe is
  only refused once something opens it to write.
- The store's folder is made if it's missing. Its three files can't be symbolic links, and other
  files in it are left alone. Without an index, a source.places that's there is overwritten.
- A page that lies across two neighbors in the new records.pages counts as kept, though it isn't
  indexed. Otherwise a killed salvage could refuse its own records, against rule 6.
- A second salvage into the same folder waits for the first.
- Damage to a store fails the lookup that meets it, possibly after some records were printed. The
  same salvage mends damaged records. A missing records.pages counts as damaged, but one that's
  there and can't be opened is reported with its own reason. A damaged index takes a new folder,
  because nothing then says whose salvage would be overwritten.
- `trace` reads the records as `find` does, so damaged records fail it too. Damage anywhere in the
  places fails it before it prints anything, and doesn't affect `find` or `gaps`.
- A store from a release before places has none, and so does one whose source.places is missing or
  was written for other pages. A rerun gives such a store the places of the rerun's own copies, and
  replaces damaged places in the same way, though they may not be the copies that the store was
  first made from. If the places are there and can't be read, the rerun fails.
- A store from a release before digests still works, and knows its pages by their checksums alone
  until the salvage is run again. Such a release calls a newer store's index damaged.
- A release from before `FLG2` calls a store's new pages damaged.
- `--from` and `--to` are both included. A gap includes the times of the records on either side.
- `find` and `trace` write the gaps after their other lines, and exit with 1 if they can't. If the
  reader stopped early, they exit with 141 whether or not they could write them, since they may be
  going to the same pipe. A lookup that fails on damage or on a full disk lists no gaps.
- `find` prints a backslash, and any byte that isn't printable ASCII, as `\xNN`.
- `sample` writes only the new format, and never overwrites a file.
