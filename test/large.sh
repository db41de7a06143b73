#!/bin/sh
# Salvages a log of 200 MB, checks every record, gap and place, and kills the real process as it
# works.
set -eu

intact=$("$PROGRAM" sample --out log --pages 100000 | cut -d ' ' -f 5 | tr -d ,)
log_sum=$(cksum < log)
"$PROGRAM" salvage log --flight 7 --into whole > report
"$PROGRAM" gaps whole > gaps
"$PROGRAM" find whole > records 2> /dev/null
test "$(wc -l < records)" -eq "$intact"

# Each record is flight 7's own, and the records and the gaps together count up without a break.
awk '
  BEGIN { expected = 0 }
  FILENAME == "gaps" && $1 == "missing:" { after_hole[$3] = $5 + 1; holes++; next }
  FILENAME == "gaps" { ending = $6; next }
  expected in after_hole { expected = after_hole[expected]; holes-- }
  $1 != expected || $2 != 20 * $1 || $3 != "flight=7" || $4 != "record=" $1 { wrong = 1; exit }
  { expected++ }
  END { if (wrong || holes != 0 || ending != expected) { print "wrong at " expected; exit 1 } }
' gaps records

# After any kill, an index has all of its records and places, and a rerun gives the same files.
check_after_kill() {
  if [ -e store/time.index ]; then
    cmp store/time.index whole/time.index
    cmp store/records.pages whole/records.pages
    cmp store/source.places whole/source.places
  else
    code=0
    "$PROGRAM" find store > found 2> errors || code=$?
    test "$code" -eq 1
    test ! -s found
    grep -q 'no finished salvage' errors
  fi

  "$PROGRAM" salvage log --flight 7 --into store > rerun
  cmp rerun report
  diff -r store whole
}

for delay in 0.01 0.05 0.1 0.13 0.16 0.2 0.25 0.4; do
  rm -rf store
  timeout -s KILL "$delay" "$PROGRAM" salvage log --flight 7 --into store > /dev/null || true
  check_after_kill
done

# Those kills may all miss the writes, so the next ones wait for a stage. A file is written under a
# hidden name, and then renamed. These tests start no process, so that they're quick enough.
is_writing_records() {
  for draft in store/.records.pages*; do
    if [ -s "$draft" ]; then return 0; fi
  done
  return 1
}

has_records_but_no_index() { [ -e store/records.pages ] && [ ! -e store/time.index ]; }

# Kills a salvage at the stage that $1 tests for, starting from a copy of the folder $2. A kill only
# counts if the dead process left the store at that stage.
kill_when() {
  for _ in $(seq 40); do
    rm -rf store printed
    cp -R "$2" store
    "$PROGRAM" salvage log --flight 7 --into store > printed 2>&1 &
    polls=0
    until "$1" || [ -s printed ] || [ "$polls" -gt 5000000 ]; do polls=$((polls + 1)); done
    kill -KILL $! 2> /dev/null || true
    status=0
    wait $! 2> /dev/null || status=$?

    landed=false
    if [ "$status" -eq 137 ] && "$1"; then landed=true; fi
    if [ -e "$2/time.index" ]; then test -e store/time.index; fi
    check_after_kill
    if "$landed"; then return; fi
  done

  echo "no kill landed when $1, starting from $2"
  exit 1
}

mkdir empty
kill_when is_writing_records empty
kill_when has_records_but_no_index empty
kill_when is_writing_records whole

# With a second copy, each page has the places that the two copies' own salvages give it.
"$PROGRAM" sample --out other --pages 100000 --seed 2 > /dev/null
"$PROGRAM" salvage log other --flight 7 --into both > report
"$PROGRAM" salvage other --flight 7 --into alone > /dev/null
"$PROGRAM" trace both > traced 2> /dev/null
for store in whole alone; do "$PROGRAM" trace "$store" 2> /dev/null; done > apart
sort -s -n -k 2,2 apart | awk '
  $2 == page { sub(/^[^:]*: /, ", "); printf "%s", $0; next }
  { printf "%s%s", separator, $0; page = $2; separator = "\n" }
  END { print "" }
' page=-1 | cmp - traced

# The last place of the last page has that page.
set -- $(tail -1 traced | sed 's/.*[:,] //')
tail -c 2048 both/records.pages | cmp -n 2048 - "$1" 0 "$4"

test "$(cksum < log)" = "$log_sum"
