#!/bin/sh
# Kills real salvages whose report is on a disk with no locks, which the simulated disk can't be.
# That disk is the folder "share", where strace fails the locks. They still work for the store.
set -eu

if ! strace -o /dev/null true; then
  echo "this needs strace, and the right to trace a child" > "$SKIP_FILE"
  exit 0
fi

share=$(pwd -P)/share
report=$share/r.txt
draft=$share/.r.txt.0a93ef64a38202b3.saving~
no_locks=--inject=fcntl,flock:error=ENOLCK

fail() { echo "$case: $1: $(cat err)"; exit 1; }

# Salvages a.log, and passes these options to strace, which sees only the calls on the share.
salvage() {
  timeout -s KILL 5 strace -o calls -P "$share" -P "$report" -P "$draft" "$@" \
    "$PROGRAM" salvage a.log --flight 7 --into s --report "$report" > out 2> err
}

expect_exit() {
  expected_code=$1
  shift
  code=0
  "$@" || code=$?
  [ "$code" = "$expected_code" ] || fail "expected exit code $expected_code, but got $code"
}

kill_at_sync() { expect_exit 137 salvage "$@" --inject=fsync:signal=KILL:when=1; }

expect_saved() {
  expect_exit 0 salvage "$@"
  cmp out whole.txt && cmp "$report" whole.txt && diff -r s whole && [ ! -s err ] \
    || fail "it isn't what an uninterrupted salvage gives"
}

"$PROGRAM" sample --out a.log > /dev/null
"$PROGRAM" salvage a.log --flight 7 --into whole > whole.txt

case="a rerun after a kill at the draft's sync"
mkdir share
kill_at_sync $no_locks
[ -s "$draft" ] && [ ! -e "$report" ] && grep -q ENOLCK calls || fail "the kill left no draft"
expect_saved $no_locks
