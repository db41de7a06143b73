# Reviews
The owner has decided all ten questions below. Cases 4, 6, 8, 9 and 10 are fixed, and cases 1, 2, 3,
5 and 7 are settled as the program behaved.

## 2027-01-06, at 5a0d801
**No bug found.** Tried on the built program:
- 1,500 generated sets of one to four copies, against a model with its own page writer. The report,
  its saved file, `find`, `trace` and `gaps` all matched. They had both formats, torn, cut and
  repeated pages, pages across the 1 MiB mark, payloads that hold page headers, tied and highest
  times and numbers, and odd names.
- 338 real kills and 338 I/O errors, each at a different system call of a salvage with `--report`,
  into a new store and over a finished one. FILE was always as it was or whole, and only new beside
  a finished store. Each rerun gave the same files, and left no others.
- FILE as a copy, a store's file, another store's, a folder, redirected output and a 255-byte name,
  and reached through links, `..` and folders that the salvage makes.
- A copy replaced or cut short during a salvage, each of the store's files cut short, four salvages
  at once, a store inside a store, and a store's records as the log.
- Two copies of 2 GB (6 s), 900 copies, and one page repeated 100,000 times (each under a second).

### For the owner to decide
README.md or NOTES.md allows each of these, but each could hurt a user. All were seen. Worst first:
1. **Another drone's records can enter with no warning.** Two copies have flight 7's record 0, and
   two from another drone have its flight 7's closing record 1. A salvage of all four joins them,
   says "no gaps" and exits with 0. Should it warn when the copies form groups that share no page?
2. **A torn old page can bring in an earlier flight's record.** An `FLG1` page of flight 7, whose
   payloads end in their own CRC-64, has flight 6's second sector. The salvage gives its warning on
   the old format, and `find` then prints flight 6's record with none. Should lookups warn too?
3. **That torn page also blocks a good copy.** Name both, and the whole flight is refused as a
   contradiction. The only way on is to leave out a copy, and so any pages that it alone has. Should
   the disputed records be a gap instead?
4. **`--report` can destroy a file that isn't this salvage's report,** and exit with 0. Flight 6's
   report replaced flight 7's. An unnamed copy of an erased card, 100,000 bytes of 0xFF, passed for
   text and was replaced too, though it held no page. Should only a report of the same flight be?
5. **A rerun's report can disagree with `trace`.** Salvage a.log and b.log with `--report`. Then
   salvage c.log, which is the two joined, with the same store and FILE. The account of what a.log
   and b.log gave is gone, while `trace` names only them. Should the report say that the store kept
   its earlier places?
6. **One file named twice looks like two copies that agree.** With `a.log ./a.log`, each has "43
   pages, 0 in no other copy", and neither can get the warning of another recorder. Should that be
   refused, as the same name twice is?

## 2027-01-06, at 8d2526b
**No bug found on input that a real user would have.** Case 10 below does break rule 1 of NOTES.md,
but only for a contrived name. Tried on the built program, where the review above didn't look:
- Stores made by builds of three earlier releases (0faf5da, 5bc54e7 and ab99d6f). Each answered, and
  a rerun gave the same files as a new store, also after 105 real kills during such reruns.
- All 27 mixes of three stores' files, and a bit flipped in each of a store's 6,291 bytes. No wrong
  record or place was printed, and a rerun mended each mix.
- `find` and `trace` for every period of 142 small flights with tied times and lost pages. All
  12,922 periods matched a model, with their gaps.
- The largest sample, 12 GB with 132 million records: `salvage` took 28 s and 600 MB, and `find`
  printed them all in 34 s. Also 100 MB of payloads like `FLG1=0 FLG2=1` (2 s), and 5,000 flights.
- Repeated and reordered options, odd numbers, names that differ only in a byte that isn't UTF-8,
  paths of 3,000 bytes, and a copy given as /dev/fd/5.
- Closed, full and non-blocking output, a limit on a file's size, a disk that refuses locks or syncs,
  and a store that's rerun and then replaced during a `find`. Each worked, or exited with 1.

### For the owner to decide
These follow on from the six above. All were seen. Most likely to hurt first:

7. **One failed read stops the whole salvage.** With an I/O error on the fourth read of an 8 MB
   copy, and a good copy named too, it says only "the system reported an error", with the copy's
   name and no offset. NOTES.md allows it, but a card with a bad sector then can't be salvaged
   directly. Should the unreadable part be left out and reported, as a torn page is?
8. **A store that has lost its index is overwritten with no warning.** Salvage flight 7, delete
   time.index, and salvage flight 6 into that folder. It exits with 0, and flight 7's records.pages
   is gone, though it was whole and could have been salvaged again. NOTES.md allows it. Should
   another flight's pages there be refused?
9. **`gaps` doesn't notice lost records.** Salvage a whole flight and delete records.pages. `gaps`
   still says "no gaps" and exits with 0, since it reads only the index. Someone who checks a store
   that way might then discard the card. Should it fail, as `find` does?
10. **A copy with the name of the report's hidden file is deleted.** Name a copy
    `.r.txt.0a93ef64a38202b3.saving~`, which is where `--report r.txt` first writes, and salvage it
    with that option. It exits with 0, and the copy is gone. Nobody would choose that name by
    accident, but README.md calls it proved that a report never replaces a named copy. Should such
    a name be refused, or the exception stated?
