#!/bin/sh
# Salvages a log of 200 MB, checks every record and gap, and kills the real process as it works.
set -eu

intact=$("$PROGRAM" sample --out log --pages 100000 | cut -d ' ' -f 5 | tr -d ,)
log_sum=$(cksum < log)
"$PROGRAM" salvage log --flight 7 --into whole > report
"$PROGRAM" gaps whole > gaps
"$PROGRAM" find whole > records 2> /dev/null
test "$(wc -l < records)" -eq "$intact"

# Each record is flight 7's own, and the records and the gaps together count up without a break.
awk '
  BEGIN { expected = 0 }
  FILENAME == "gaps" && $1 == "missing:" { after_hole[$3] = $5 + 1; holes++; next }
  FILENAME == "gaps" { ending = $6; next }
  expected in after_hole { expected = after_hole[expected]; holes-- }
  $1 != expected || $2 != 20 * $1 || $3 != "flight=7" || $4 != "record=" $1 { wrong = 1; exit }
  { expected++ }
  END { if (wrong || holes != 0 || ending != expected) { print "wrong at " expected; exit 1 } }
' gaps records

for delay in 0.01 0.05 0.1 0.13 0.16 0.2 0.25 0.4; do
  rm -rf store
  timeout -s KILL "$delay" "$PROGRAM" salvage log --flight 7 --into store > /dev/null || true
  if [ -e store/time.index ]; then cmp store/records.pages whole/records.pages; fi

  "$PROGRAM" salvage log --flight 7 --into store | cmp - report
  diff -r store whole
done

test "$(cksum < log)" = "$log_sum"
