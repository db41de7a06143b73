# Notes

## Open questions about the spec
- **Does a new write over an old page count as a torn new page?** If it loses both its first and its
  last sector, what's left begins with `FLG1` and is judged by the CRC-64. With payloads that hold
  their own CRC-64, it can pass as the earlier flight's page. It never enters the later flight's
  salvage. A salvage of the earlier flight takes it in, and warns as for any old page.

## Rules that must always hold
1. My copy of the log is never modified.
2. No record of another flight or of a torn page enters the result, however well it fits a hole.
   In the new format, that holds whichever sectors were lost and whatever checksums the payloads
   carry. In the old one, a page is taken to be whole if its CRC-64 is right.
3. Every record on an intact page of my flight, in either format, is salvaged, once, and a lookup by
   its time finds it.
4. Every gap is listed: each record is either in the store or in exactly one gap, and the ending is
   a gap unless the flight's own last page was salvaged.
5. Whenever the salvage is killed, the index never points to a record that isn't there.
6. Running it again gives the same result as a salvage that was never interrupted.
7. A finished salvage is never replaced by a different one.
8. A salvage that took in any page in the old format says so.

## Other rules
- The recorder never uses a flight number twice, so a flight is known by its number alone.
- If two intact pages of the named flight contradict each other, the whole flight is refused, since
  any of its pages might then be a leftover.
- An interrupted salvage starts over, and until one finishes the store answers no lookups.
- A flight with no intact page is a failure and makes no store, since its number may be a typo. The
  message names the flights that the log does have.
- Any flight in the log can be named, and not only the latest.
- Pages may be in any order and at any byte offset. Identical copies of a page count once. Two
  that differ only in their format aren't identical, so they contradict each other.
- A page is judged only by the checksum that its own first four bytes call for.
- A page with a right checksum that breaks the format is treated as torn. That includes one with
  anything but zeros after its records.
- The log has to be a file that can be read at any offset, so a pipe is refused. A named pipe is
  only refused once something opens it to write.
- The store's folder is made if it's missing. It can't contain the log, its two files can't be
  symbolic links, and other files in it are left alone. Without an index, a records.pages that's
  already there is overwritten.
- A second salvage into the same folder waits for the first.
- Damage to a store fails the lookup that meets it, possibly after some records were printed. The
  same salvage mends damaged records. A missing records.pages counts as damaged, but one that's
  there and can't be opened is reported with its own reason. A damaged index takes a new folder,
  because nothing then says whose salvage would be overwritten.
- A store from a release before digests still works, and knows its pages by their checksums alone
  until the salvage is run again. Such a release calls a newer store's index damaged.
- A release from before `FLG2` calls a store's new pages damaged.
- `--from` and `--to` are both included. A gap includes the times of the records on either side.
- `find` writes its gaps after its records, and exits with 1 if it can't. If the reader of the
  records stopped early, it exits with 141 whether or not it could write them, since they may be
  going to the same pipe. A lookup that fails on damage or on a full disk lists no gaps.
- `find` prints a backslash, and any byte that isn't printable ASCII, as `\xNN`.
- `sample` writes only the new format, and never overwrites a file.
