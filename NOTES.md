# Notes

## Open questions about the spec
- **Can the recorder use a flight number twice?** The format says that it can't. If two intact pages
  of the named flight contradict each other, that promise was broken and nothing tells which is the
  leftover, so the salvage is refused. A leftover with the same number that contradicts nothing
  would be taken for the flight's own.
- **Does running it again have to resume?** It was taken to mean only that the result is the same.
  An interrupted salvage starts over, and until one finishes the store answers no lookups.

## Rules that must always hold
1. My copy of the log is never modified.
2. No record of another flight or of a torn page enters the result, however well it fits a hole.
3. Every record on an intact page of my flight is salvaged, once, and a lookup by its time finds it.
4. Every gap is listed: each record is either in the store or in exactly one gap, and the ending is
   a gap unless the flight's own last page was salvaged.
5. Whenever the salvage is killed, the index never points to a record that isn't there.
6. Running it again gives the same result as a salvage that was never interrupted.
7. A finished salvage is never replaced by a different one.
