#!/bin/sh
# Checks that the built program, $PROGRAM, copes with real pipes and leaves nothing behind.
set -eu

fail() { echo "$1"; cat out; exit 1; }

# Runs the program, saves what it prints in the file out, and checks its exit code.
expect_exit() {
  expected_code=$1
  shift
  code=0
  timeout 100 "$PROGRAM" "$@" > out 2>&1 || code=$?
  [ "$code" = "$expected_code" ] || fail "$*: expected exit code $expected_code, but got $code"
}

expect_text() { grep -qF -- "$1" out || fail "expected '$1'"; }

# Waits up to 20 seconds for a command to succeed.
await() {
  for _ in $(seq 200); do
    if "$@"; then return; fi
    sleep 0.1
  done
  fail "it never became true that: $*"
}

is_gone() { ! grep -qs '^State:.[^Z]' "/proc/$(cat "$1")/status"; }

mkdir spools
export TMPDIR="$PWD/spools"
seq -f '%030.0f' 1000000 > in  # This is several times what a queue keeps in memory.

# The new version reads nothing until the old one has read and written everything.
last='until [ -e done ]; do sleep 0.1; done; tee new.in'
expect_exit 0 --old 'cat; touch done' --new "$last" in
expect_text '1,000,000  matched'
cmp in new.in
[ -z "$(ls -A spools)" ] || fail "temporary files were left behind"

# The same, with the new version ahead and the input from a pipe.
rm done
cat in | expect_exit 0 --old "${last%new.in}old.in" --new 'cat; touch done'
expect_text '1,000,000  matched'
cmp in old.in

rm done
(TMPDIR="$PWD/missing"; expect_exit 2 --old 'cat; touch done' --new "$last" in)
expect_text "can't use a temporary file"

# One version stops reading early, and the other floods its standard error.
expect_exit 1 --old 'head -n 3' --new 'cat in >&2; cat' in
expect_text '999,997  only in new'

# Input that can't be read is never passed off as input that ended.
expect_exit 2 --old 'cat && touch finished' --new cat spools
[ ! -e finished ] || fail "a version saw its input end"

expect_exit 3 --old 'setsid sleep 60 & echo $! > left.pid' --new true /dev/null
expect_text 'still running'
is_gone left.pid || fail "a process was left behind"

# An allowed code doesn't excuse that, and any other code is reported as itself.
leaves='setsid sleep 60 > /dev/null 2>&1 & echo $! > left.pid; exit 4'
expect_exit 3 --old "$leaves" --new 'exit 4' --allow-exit 4 /dev/null
expect_text 'still running'
is_gone left.pid || fail "a process was left behind after an allowed code"
expect_exit 3 --old "$leaves" --new true /dev/null
expect_text 'old: 0 records, exited with 4'

# A version that runs out of time is killed with all that it started, even if that ignores SIGTERM.
expect_exit 3 --old true --new 'trap "" TERM; setsid sleep 60 & echo $! > late.pid; wait' \
  --timeout 2s /dev/null
expect_text 'ran out of time'
is_gone late.pid || fail "a process outlived the timeout"

# So is a version that's still running when the comparison has to give up.
(TMPDIR="$PWD/missing"
  expect_exit 2 --old 'until [ -s idle.pid ]; do sleep 0.1; done; cat' \
    --new 'setsid sleep 60 & echo $! > idle.pid; wait' in)
is_gone idle.pid || fail "a process outlived a failure"

for signal in TERM HUP KILL; do
  rm -f child.pid
  "$PROGRAM" --old 'sleep 60 & echo $! > child.pid; wait' --new cat /dev/null > out 2>&1 &
  await test -s child.pid
  kill -s "$signal" $!
  if wait $!; then fail "it exited with 0 after SIG$signal"; fi
  await is_gone child.pid
done

[ -z "$(ls -A spools)" ] || fail "temporary files were left behind"
