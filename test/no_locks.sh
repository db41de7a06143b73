#!/bin/sh
# Kills real salvages whose report is on a disk with no locks, which the simulated disk can't be.
# That disk is the folder "share", where strace fails the locks. They still work for the store.
set -eu

if ! strace -o /dev/null true; then
  echo "this needs strace, and the right to trace a child" > "$SKIP_FILE"
  exit 0
fi

share=$(pwd -P)/share
report=$share/r.txt
stem=$share/.r.txt.0a93ef64a38202b3
draft=$stem.saving~
no_locks=--inject=fcntl,flock:error=ENOLCK

exec 3>&1
fail() { echo "$case: $1: $(cat err)" >&3; exit 1; }

# Salvages a.log, and passes these options to strace, which sees only the calls on the share.
# Drafts that find the first name taken are numbered.
salvage() {
  for number in $(seq 2 30); do set -- -P "$stem-$number.saving~" "$@"; done
  timeout -s KILL 5 strace -o calls -P "$share" -P "$report" -P "$draft" "$@" \
    "$PROGRAM" salvage a.log --flight 7 --into s --report "$report" > out 2> err
}

expect_exit() {
  expected_code=$1
  shift
  code=0
  "$@" || code=$?
  [ "$code" = "$expected_code" ] || fail "expected exit code $expected_code, but got $code"
}

kill_at_sync() { expect_exit 137 salvage "$@" --inject=fsync:signal=KILL:when=1; }

expect_saved() {
  expect_exit 0 salvage "$@"
  cmp out whole.txt && cmp "$report" whole.txt && diff -r s whole && [ ! -s err ] \
    || fail "it isn't what an uninterrupted salvage gives"
}

"$PROGRAM" sample --out a.log > /dev/null
"$PROGRAM" salvage a.log --flight 7 --into whole > whole.txt

case="a rerun after a kill at the draft's sync"
mkdir share
kill_at_sync $no_locks
[ -s "$draft" ] && [ ! -e "$report" ] && grep -q ENOLCK calls || fail "the kill left no draft"
expect_saved $no_locks

case="a rerun after many kills"
for _ in $(seq 20); do kill_at_sync $no_locks; done
expect_saved $no_locks

# Kills a salvage at each call that it makes on the share, which starts as a copy of the folder $1.
kill_at_each_call() {
  rm -rf share && cp -R "$1" share
  expect_saved $no_locks

  # The calls that are left out change nothing, so a kill at the next one leaves the same files.
  grep -Ev '^(\+\+\+|fcntl|flock|close|[a-z]*stat[a-z]*)' calls \
    | awk -F '(' '{ print $1 ":signal=KILL:when=" ++count[$1] }' > kills
  grep -q rename kills || fail "no kill would land at the rename"

  for kill in $(cat kills); do
    case="$kill, starting from $1"
    rm -rf s share && cp -R "$1" share
    expect_exit 137 salvage $no_locks "--inject=$kill"
    grep -q 'killed by SIGKILL' calls || fail "it hung"
    if [ -e "$report" ] || [ -e "$1/r.txt" ]; then
      cmp -s "$report" whole.txt || cmp "$report" "$1/r.txt" || fail "the report is partly written"
    fi

    expect_saved $no_locks
  done
}

mkdir empty reported drafted
echo 'flight 7: salvaged 1 record from 1 page' > reported/r.txt
cp reported/r.txt drafted
printf 'flight 7: salv' > "drafted/${draft##*/}"
for start in empty reported drafted; do kill_at_each_call "$start"; done

start_drafted() { case=$1 && rm -rf share && cp -R drafted share; }

start_drafted "locks that fail in other ways"
for error in ENOSYS EOPNOTSUPP EINVAL EIO; do expect_saved --inject=fcntl:error=$error; done

# This option hides the draft from the first look of a salvage whose report is new.
rm -rf share && mkdir share
expect_saved
late=--inject=openat2:error=ENOENT:when=$(grep ^openat2 calls | grep -nm 1 'saving~' | cut -d: -f1)

start_drafted "a draft that appears just after the salvage has looked for one"
rm "$report"
expect_exit 0 salvage $no_locks "$late"
grep -q 'saving~.*ENOENT.*INJECTED' calls && cmp out whole.txt && cmp "$report" whole.txt \
  || fail "it didn't save its report"

start_drafted "the same draft where the locks work"
expect_saved
[ "$(ls -A share)" = r.txt ] || fail "the draft wasn't removed"

case="a file that's busy for good, as one that's mounted by itself is"
rm "$report"
expect_exit 1 salvage $no_locks --inject=/^rename:error=EBUSY

start_drafted "another flight's report"
echo 'flight 6: salvaged 1 record from 1 page' | tee other.txt > "$report"
expect_exit 1 salvage $no_locks
grep -q 'neither empty nor a report' err && cmp "$report" other.txt || fail "it wasn't kept"

start_drafted "a copy with the draft's name"
cp a.log "$draft"
expect_exit 1 strace -o calls -P "$draft" $no_locks \
  "$PROGRAM" salvage "$draft" --flight 7 --into s --report "$report" > out 2> err
grep -q 'hidden draft' err && cmp "$draft" a.log || fail "it wasn't kept"

# The locks may come back during a save, which can then remove what it takes for an old draft.
numbered=$stem-2.saving~
for unlockable in "$numbered" "$draft"; do
  start_drafted "a copy with a numbered draft's name, and no locks on $unlockable"
  cp a.log "$numbered"
  expect_exit 0 strace -o calls -P "$draft" -P "$unlockable" $no_locks \
    "$PROGRAM" salvage "$numbered" --flight 7 --into s --report "$report" > out 2> err
  cmp "$numbered" a.log && cmp "$report" whole.txt || fail "the copy or the report is lost"
done

# Each is held up as it syncs its draft, so that they overlap. One that comes late may be refused.
case="two flights' salvages at once"
"$PROGRAM" salvage a.log --flight 6 --into whole6 > whole6.txt
for start in empty drafted; do
  rm -rf share && cp -R "$start" share && rm -f "$report"
  for flight in 6 7; do
    timeout -s KILL 10 strace -o /dev/null -P "$draft" -P "$numbered" -P "$stem-3.saving~" \
      $no_locks --inject=fsync:delay_enter=500000 \
      "$PROGRAM" salvage a.log --flight $flight --into at_once$flight --report "$report" \
      > out$flight 2> err$flight &
  done

  wait
  for flight in 6 7; do
    cp err$flight err
    [ -s out$flight ] || grep -q 'neither empty nor a report' err || fail "one didn't finish"
  done

  { cmp -s "$report" whole.txt && cmp -s "$report" out7; } \
    || { cmp -s "$report" whole6.txt && cmp -s "$report" out6; } \
    || fail "the file isn't the whole report of one that finished"
done

# Flight 6 holds its turn for longer than a salvage waits before it looks again.
case="a running salvage's draft that appears just after the look, where the locks work"
rm -rf share && mkdir share
timeout -s KILL 10 strace -o /dev/null -P "$draft" --inject=fsync:delay_enter=2000000 \
  "$PROGRAM" salvage a.log --flight 6 --into whole6 --report "$report" > /dev/null &
timeout 10 sh -c 'until [ -s "$0" ] || [ -e "$1" ]; do sleep 0.01; done' "$draft" "$report"
expect_exit 1 salvage "$late"
wait $!
grep -q 'neither empty nor a report' err && cmp "$report" whole6.txt || fail "it took no turn"
