#!/bin/sh
# Kills real salvages whose report is on a disk with no locks, which the simulated disk can't be.
# That disk is the folder "share", where strace fails the locks. They still work for the store.
set -eu

if ! strace -o /dev/null true; then
  echo "this needs strace, and the right to trace a child" > "$SKIP_FILE"
  exit 0
fi

share=$(pwd -P)/share
report=$share/r.txt
stem=$share/.r.txt.0a93ef64a38202b3
draft=$stem.saving~
no_locks=--inject=fcntl,flock:error=ENOLCK

fail() { echo "$case: $1: $(cat err)"; exit 1; }

# Salvages a.log, and passes these options to strace, which sees only the calls on the share.
# Drafts that find the first name taken are numbered.
salvage() {
  for number in $(seq 2 30); do set -- -P "$stem-$number.saving~" "$@"; done
  timeout -s KILL 5 strace -o calls -P "$share" -P "$report" -P "$draft" "$@" \
    "$PROGRAM" salvage a.log --flight 7 --into s --report "$report" > out 2> err
}

expect_exit() {
  expected_code=$1
  shift
  code=0
  "$@" || code=$?
  [ "$code" = "$expected_code" ] || fail "expected exit code $expected_code, but got $code"
}

kill_at_sync() { expect_exit 137 salvage "$@" --inject=fsync:signal=KILL:when=1; }

expect_saved() {
  expect_exit 0 salvage "$@"
  cmp out whole.txt && cmp "$report" whole.txt && diff -r s whole && [ ! -s err ] \
    || fail "it isn't what an uninterrupted salvage gives"
}

"$PROGRAM" sample --out a.log > /dev/null
"$PROGRAM" salvage a.log --flight 7 --into whole > whole.txt

case="a rerun after a kill at the draft's sync"
mkdir share
kill_at_sync $no_locks
[ -s "$draft" ] && [ ! -e "$report" ] && grep -q ENOLCK calls || fail "the kill left no draft"
expect_saved $no_locks

case="a rerun after many kills"
for _ in $(seq 20); do kill_at_sync $no_locks; done
expect_saved $no_locks

# Kills a salvage at each call that it makes on the share, which starts as a copy of the folder $1.
kill_at_each_call() {
  rm -rf share && cp -R "$1" share
  expect_saved $no_locks

  # The calls that are left out change nothing, so a kill at the next one leaves the same files.
  grep -Ev '^(\+\+\+|fcntl|flock|close|[a-z]*stat[a-z]*)' calls \
    | awk -F '(' '{ print $1 ":signal=KILL:when=" ++count[$1] }' > kills
  grep -q rename kills || fail "no kill would land at the rename"

  for kill in $(cat kills); do
    case="$kill, starting from $1"
    rm -rf s share && cp -R "$1" share
    expect_exit 137 salvage $no_locks "--inject=$kill"
    grep -q 'killed by SIGKILL' calls || fail "it hung"
    if [ -e "$report" ] || [ -e "$1/r.txt" ]; then
      cmp -s "$report" whole.txt || cmp "$report" "$1/r.txt" || fail "the report is partly written"
    fi

    expect_saved $no_locks
  done
}

mkdir empty reported drafted
echo 'flight 7: salvaged 1 record from 1 page' > reported/r.txt
cp reported/r.txt drafted
printf 'flight 7: salv' > "drafted/${draft##*/}"
for start in empty reported drafted; do kill_at_each_call "$start"; done
