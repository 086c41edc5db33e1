#!/bin/sh
# Checks how the built program, $PROGRAM, treats processes that outlive their version's shell.
set -eu

fail() { echo "$1"; cat out; exit 1; }

expect_text() { grep -qF -- "$1" out || fail "$new: expected '$1'"; }

# Takes the exit code to expect, the two commands and any options.
compare() {
  expected_code=$1 old=$2 new=$3
  shift 3
  code=0
  timeout 100 "$PROGRAM" --old "$old" --new "$new" "$@" < /dev/null > out 2>&1 || code=$?
  [ "$code" = "$expected_code" ] || fail "$new: expected exit code $expected_code, but got $code"
}

compare 1 'seq -f %.0f,ann,Oslo,2.5 500000' 'seq -f %.0f,ann,Oslo,2.50 500000 > >(sort -n)' \
  -f csv --no-header --examples 0
cat > expected <<'END'
DIFFERENT

old: 500,000 records, exited with 0
new: 500,000 records, exited with 0

        0  matched
  500,000  changed
        0  only in old
        0  only in new

Changed records, by kind
  500,000 records: 4 number written differently
END
cmp -s expected out || fail "a version that writes through sort lost records"

# Each version below has to end in the same way, with the same records, whether the comparison
# keeps up, is busy for seconds with one window of long records, or isn't running at all.
awk 'BEGIN { for (r = 0; r < 1000; r++) {
  for (c = 0; c < 1500; c++) printf "%d ", rand() * 5000; print "" } }' > rows
rev rows > other

expect_ending() {
  expected_code=$1 new=$2 ending=$3
  compare "$expected_code" 'cat rows' "$new" --examples 0
  expect_text "new: 1,000 records, $ending"

  compare "$((expected_code == 0 ? 1 : 3))" 'cat other' "$new" --examples 0 --lookahead 1200
  expect_text "new: 1,000 records, $ending"
}

expect_ending 0 'cat rows > >(tac | tac)' 'exited with 0'
expect_ending 0 'exec > >(tee log); cat rows' 'exited with 0'
expect_ending 0 '(sleep 0.2; cat rows; cat rows >&2) &' 'exited with 0'
left='exited while a process that it started was still running'
expect_ending 3 'cat rows; sleep 30 &' "$left"
expect_ending 3 'cat rows > >(tac | tac); sleep 2 &' "$left"

# A helper may be waiting for its input too.
new='cat <&0 &'
cat rows | "$PROGRAM" --old 'cat other' --new "$new" --examples 0 --lookahead 1200 > out || :
expect_text 'new: 1,000 records, exited with 0'

new='echo > ready; until [ -e stopped ]; do sleep 0.01; done; cat rows &'
"$PROGRAM" --old 'cat rows' --new "$new" /dev/null > out &
until [ -e ready ]; do sleep 0.01; done
kill -STOP $!
touch stopped
sleep 1.5
kill -CONT $!
wait $! || fail "a helper was killed while nothing was reading its output"

# A leftover that has finished writing keeps all of its records, and one that never does is killed.
compare 3 true 'seq -f %0999.0f 20000 > long; cat long & sleep 30 &' --examples 0
expect_text "new: 20,000 records, $left"
compare 3 true 'yes & echo $! > left.pid'
expect_text "$left"
! grep -qs '^State:.[^Z]' "/proc/$(cat left.pid)/status" || fail "yes was left running"

# With no room for its output, a leftover is still abnormal, and a healthy helper gives no verdict.
export TMPDIR="$PWD/missing"
compare 3 true 'yes &'
compare 2 'cat other' 'cat rows rows rows rows &' --lookahead 1200
expect_text "can't use a temporary file"
