#!/bin/sh
# Checks that the built program, $PROGRAM, copes with real pipes and leaves nothing behind.
. "$(dirname "$0")/common.sh"

# Waits up to 20 seconds for a command to succeed.
await() {
  for _ in $(seq 200); do
    if "$@"; then return; fi
    sleep 0.1
  done
  fail "it never became true that: $*"
}

mkdir spools
export TMPDIR="$PWD/spools"
seq -f '%030.0f' 1000000 > in  # This is several times what a queue keeps in memory.

# The new version reads nothing until the old one has read and written everything.
last='until [ -e done ]; do sleep 0.1; done; tee new.in'
compare 0 'cat; touch done' "$last" in
expect_text '1,000,000  matched'
cmp in new.in
[ -z "$(ls -A spools)" ] || fail "temporary files were left behind"

# The same, with the new version ahead and the input from a pipe.
rm done
cat in | compare 0 "${last%new.in}old.in" 'cat; touch done'
expect_text '1,000,000  matched'
cmp in old.in

rm done
(TMPDIR="$PWD/missing"; compare 2 'cat; touch done' "$last" in)
expect_error "can't use a temporary file"

# One version stops reading early, and the other floods its standard error.
compare 1 'head -n 3' 'cat in >&2; cat' in
expect_text '999,997  only in new'

# Input that can't be read is never passed off as input that ended.
compare 2 'cat && touch finished' cat spools
[ ! -e finished ] || fail "a version saw its input end"

compare 3 'setsid sleep 60 & echo $! > left.pid' true /dev/null
expect_text 'still running'
is_gone left.pid || fail "a process was left behind"

# An allowed code doesn't excuse that, and any other code is reported as itself.
leaves='setsid sleep 60 > /dev/null 2>&1 & echo $! > left.pid; exit 4'
compare 3 "$leaves" 'exit 4' --allow-exit 4 /dev/null
expect_text 'still running'
is_gone left.pid || fail "a process was left behind after an allowed code"
compare 3 "$leaves" true /dev/null
expect_text 'old: 0 records, exited with 4'

# A version that runs out of time is killed with all that it started, even if that ignores SIGTERM.
compare 3 true 'trap "" TERM; setsid sleep 60 & echo $! > late.pid; wait' --timeout 2s /dev/null
expect_text 'ran out of time'
is_gone late.pid || fail "a process outlived the timeout"

# So is a version that's still running when the comparison has to give up.
(TMPDIR="$PWD/missing"
  compare 2 'until [ -s idle.pid ]; do sleep 0.1; done; cat' \
    'setsid sleep 60 & echo $! > idle.pid; wait' in)
is_gone idle.pid || fail "a process outlived a failure"

for signal in TERM HUP KILL; do
  rm -f child.pid
  start 'sleep 60 & echo $! > child.pid; wait' cat /dev/null
  await test -s child.pid
  kill -s "$signal" "$pid"
  finish
  [ "$code" != 0 ] || fail "it exited with 0 after SIG$signal"
  await is_gone child.pid
done

[ -z "$(ls -A spools)" ] || fail "temporary files were left behind"
