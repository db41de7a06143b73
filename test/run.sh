#!/bin/sh
# Tests the output and exit codes of the built program, $PROGRAM. It runs in an empty folder.
set -eu

# Runs a command, saves what it prints in the files out and err, and checks its exit code.
expect_exit() {
  expected_code=$1
  shift
  code=0
  "$@" > out 2> err || code=$?
  if [ "$code" != "$expected_code" ]; then
    echo "$*: expected exit code $expected_code, but got $code: $(cat err)"
    exit 1
  fi
}

expect_text() {
  grep -qF -- "$2" "$1" || { echo "expected '$2' in $1, but got: $(cat "$1")"; exit 1; }
}

printf 'not a log' > log
expect_exit 1 "$PROGRAM" salvage log --flight 3 --into store
expect_text err 'no intact page'
test ! -e store

expect_exit 2 "$PROGRAM" salvage log

expect_exit 0 "$PROGRAM" --help
expect_text out usage

expect_exit 0 "$PROGRAM" sample --out crash.log
cp crash.log original
expect_exit 0 "$PROGRAM" salvage crash.log --flight 7 --into flight7
expect_text out 'ending unconfirmed'
expect_exit 0 "$PROGRAM" find flight7 --from 2500 --to 2500
expect_text out '125 2500 flight=7 record=125 '

# A lookup that can't warn of its gaps fails, and one that has none doesn't need to.
expect_exit 1 sh -c '"$PROGRAM" find flight7 --from 2500 --to 2700 2> /dev/full'
expect_exit 0 sh -c '"$PROGRAM" find flight7 --from 2500 --to 2500 2> /dev/full'

# A lookup whose reader stops early still warns of all the period's gaps.
expect_exit 0 "$PROGRAM" sample --out long.log --pages 10000
expect_exit 0 "$PROGRAM" salvage long.log --flight 7 --into long
expect_exit 0 "$PROGRAM" find long --from 2500
expect_text err 'ending unconfirmed'
{ "$PROGRAM" find long --from 2500 2> cut_gaps || echo $? > cut_code; } | head -5 > cut_records
head -5 out | cmp - cut_records
cmp err cut_gaps
test "$(cat cut_code)" -eq 141

# The exit code is the same if the gaps go to that reader too.
rm cut_code
{ "$PROGRAM" find long 2>&1 || echo $? > cut_code; } | head -5 > /dev/null
test "$(cat cut_code)" -eq 141

# The gaps come after the records, and any other loss of records is a failure.
"$PROGRAM" find long --from 2500 > both 2>&1
cat out err | cmp - both
expect_exit 1 sh -c '"$PROGRAM" find long > /dev/full'
expect_text err 'the disk is full'

# A trace treats its reader and its gaps in the same way.
expect_exit 0 "$PROGRAM" trace long
rm cut_code
{ "$PROGRAM" trace long 2> cut_gaps || echo $? > cut_code; } | head -5 > cut_pages
head -5 out | cmp - cut_pages
cmp err cut_gaps
test "$(cat cut_code)" -eq 141
expect_exit 1 sh -c '"$PROGRAM" trace long 2> /dev/full'

# A copy's name is kept as it was typed, whatever bytes it has.
odd_name=$(printf './a b\\\n\377')
cp crash.log "$odd_name"
expect_exit 0 "$PROGRAM" salvage "$odd_name" crash.log --flight 7 --into odd
expect_text out 'copy ./a b\x5c\x0a\xff: 43 pages, 0 in no other copy'
expect_exit 0 "$PROGRAM" trace odd --from 2500 --to 2500
expect_text out 'records 96 to 127: ./a b\x5c\x0a\xff at byte 72686, crash.log at byte 72686'

# A pipe is refused before anything is written, even if no page is needed from it.
for names in '/dev/stdin crash.log' 'crash.log /dev/stdin'; do
  expect_exit 1 sh -c 'cat crash.log | "$PROGRAM" salvage $0 --flight 7 --into piped' "$names"
  expect_text err '/dev/stdin (a pipe'
  test ! -e piped
done

# No link leads a write to the log.
mkdir hard soft inner
ln crash.log hard/records.pages
expect_exit 1 "$PROGRAM" salvage crash.log --flight 7 --into hard
expect_text err 'the folder holds pages that this salvage would lose'

cat flight7/records.pages flight7/records.pages > twice.log
ln -f twice.log hard/records.pages
expect_exit 0 "$PROGRAM" salvage twice.log --flight 7 --into unlinked
expect_exit 0 "$PROGRAM" salvage twice.log --flight 7 --into hard
diff -r unlinked hard
cat flight7/records.pages flight7/records.pages | cmp - twice.log

ln -s ../crash.log soft/records.pages
expect_exit 1 "$PROGRAM" salvage crash.log --flight 7 --into soft

ln -s crash.log alias
expect_exit 1 "$PROGRAM" salvage crash.log --flight 7 --into alias
cmp crash.log original

cp original inner/records.pages
ln -s inner/records.pages outer.log
expect_exit 1 "$PROGRAM" salvage outer.log --flight 7 --into inner
expect_text err "inside the store's folder"
cmp inner/records.pages original

# The report is saved as it's printed, in the store's new folder or through a link.
ln -s linked.txt link.txt
for name in report.txt filed/report.txt link.txt; do
  rm -rf filed
  expect_exit 0 "$PROGRAM" salvage crash.log --flight 7 --into filed --report "$name"
  cmp out "$name"
done
cmp out linked.txt

# No link leads the report to the log or to the store's files, even before those exist. It makes no
# folder, and isn't written to anything but a file.
ln crash.log twin
ln -s filed/time.index index_alias
mkfifo fifo
for name in alias twin index_alias nowhere/report.txt fifo /dev/null /dev/stdout; do
  rm -rf filed
  expect_exit 1 "$PROGRAM" salvage crash.log --flight 7 --into filed --report "$name"
  expect_text err "$name"
  test ! -s out
  cmp crash.log original
  diff -r flight7 filed
done
test ! -e nowhere

# Nor does any link lead the report's hidden draft to a copy.
mkdir papers
draft=papers/.r.txt.0a93ef64a38202b3.saving~
cp original "$draft"
ln -s "$draft" soft.log
ln "$draft" hard.log
ln -s papers/r.txt paper
ln -s "$PWD/paper" paper_alias
for copy in "$draft" soft.log hard.log; do
  for name in papers/r.txt paper paper_alias; do
    expect_exit 1 "$PROGRAM" salvage "$copy" --flight 7 --into filed --report "$name"
    expect_text err "\"$name\": the report can't be saved there: its hidden draft"
    test ! -s out
    cmp "$draft" original
  done
done

# No link makes one file pass for two copies.
ln -f crash.log "$odd_name"
for name in "$PWD/crash.log" alias twin /dev/stdin; do
  expect_exit 1 "$PROGRAM" salvage "$odd_name" original "$name" --flight 7 --into same < crash.log
  expect_text err './a b\x5c\x0a\xff'" and $name are the same file"
  test ! -e same
done

# The slowest kind of log, where a page seems to begin every four bytes.
for magic in FLG1 FLG2; do
  yes "$magic" | tr -d '\n' | head -c 4000000 | cat - original > noisy.log
  expect_exit 0 "$PROGRAM" salvage noisy.log --flight 7 --into "$magic"
  diff -r -x source.places flight7 "$magic"
  expect_exit 0 "$PROGRAM" trace "$magic" --from 2500 --to 2500
  test "$(cat out)" = 'records 96 to 127: noisy.log at byte 4072686'
done
