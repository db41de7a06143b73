# Reviews

## 2027-01-06, at 5a0d801
**No bug found.** Tried on the built program:
- 1,500 generated sets of one to four copies, against a model with its own page writer. The report,
  its saved file, `find`, `trace` and `gaps` all matched. They had both formats, torn, cut and
  repeated pages, pages across the 1 MiB mark, payloads that hold page headers, tied and highest
  times and numbers, and odd names.
- 338 real kills and 338 I/O errors, each at a different system call of a salvage with `--report`,
  into a new store and over a finished one. FILE was always as it was or whole, and only new beside
  a finished store. Each rerun gave the same files, and left no others.
- FILE as a copy, a store's file, another store's, a folder, redirected output and a 255-byte name,
  and reached through links, `..` and folders that the salvage makes.
- A copy replaced or cut short during a salvage, each of the store's files cut short, four salvages
  at once, a store inside a store, and a store's records as the log.
- Two copies of 2 GB (6 s), 900 copies, and one page repeated 100,000 times (each under a second).

### For the owner to decide
README.md or NOTES.md allows each of these, but each could hurt a user. All were seen. Worst first:
1. **Another drone's records can enter with no warning.** Two copies have flight 7's record 0, and
   two from another drone have its flight 7's closing record 1. A salvage of all four joins them,
   says "no gaps" and exits with 0. Should it warn when the copies form groups that share no page?
2. **A torn old page can bring in an earlier flight's record.** An `FLG1` page of flight 7, whose
   payloads end in their own CRC-64, has flight 6's second sector. The salvage gives its warning on
   the old format, and `find` then prints flight 6's record with none. Should lookups warn too?
3. **That torn page also blocks a good copy.** Name both, and the whole flight is refused as a
   contradiction. The only way on is to leave out a copy, and so any pages that it alone has. Should
   the disputed records be a gap instead?
4. **`--report` can destroy a file that isn't this salvage's report,** and exit with 0. Flight 6's
   report replaced flight 7's. An unnamed copy of an erased card, 100,000 bytes of 0xFF, passed for
   text and was replaced too, though it held no page. Should only a report of the same flight be?
5. **A rerun's report can disagree with `trace`.** Salvage a.log and b.log with `--report`. Then
   salvage c.log, which is the two joined, with the same store and FILE. The account of what a.log
   and b.log gave is gone, while `trace` names only them. Should the report say that the store kept
   its earlier places?
6. **One file named twice looks like two copies that agree.** With `a.log ./a.log`, each has "43
   pages, 0 in no other copy", and neither can get the warning of another recorder. Should that be
   refused, as the same name twice is?
