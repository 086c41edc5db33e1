#!/bin/sh
# Checks how the built program, $PROGRAM, treats lingering processes, which are those that outlive
# their version's shell.
. "$(dirname "$0")/common.sh"

compare 1 'seq -f %.0f,ann,Oslo,2.5 500000' 'seq -f %.0f,ann,Oslo,2.50 500000 > >(sort -n)' \
  -f csv --no-header --examples 0
expect_report <<'END'
DIFFERENT

old: 500,000 records, exited with 0
new: 500,000 records, exited with 0

        0  matched
  500,000  changed
        0  only in old
        0  only in new

Changed records, by kind
  500,000 records: 4 number written differently
END

# Each version below has to end in the same way, with the same records, whether the comparison
# keeps up, is busy for seconds with one window of long records, or isn't running at all.
awk 'BEGIN { for (r = 0; r < 1000; r++) {
  for (c = 0; c < 1500; c++) printf "%d ", rand() * 5000; print "" } }' > rows
rev rows > other

# Takes the exit code to expect when the outputs match, the new version, and how it has to end.
expect_ending() {
  compare "$1" 'cat rows' "$2" --examples 0
  expect_text "new: 1,000 records, $3"

  compare "$(($1 == 0 ? 1 : 3))" 'cat other' "$2" --examples 0 --lookahead 1200
  expect_text "new: 1,000 records, $3"
}

expect_ending 0 'cat rows > >(tac | tac)' 'exited with 0'
expect_ending 0 'exec > >(tee log); cat rows' 'exited with 0'
expect_ending 0 '(sleep 0.2; cat rows; cat rows >&2) &' 'exited with 0'
left='exited while a process that it started was still running'
expect_ending 3 'cat rows; sleep 30 &' "$left"
expect_ending 3 'cat rows > >(tac | tac); sleep 2 &' "$left"

# A lingering process may be waiting for its input too.
cat rows | compare 1 'cat other' 'cat <&0 &' --examples 0 --lookahead 1200
expect_text 'new: 1,000 records, exited with 0'

# It isn't killed while nothing is reading its output.
start 'cat rows' 'echo > ready; until [ -e stopped ]; do sleep 0.01; done; cat rows &' /dev/null
until [ -e ready ]; do sleep 0.01; done
kill -STOP "$pid"
touch stopped
sleep 1.5
kill -CONT "$pid"
finish
expect_code 0

# One that has finished writing keeps all of its records, and one that never does is killed.
compare 3 true 'seq -f %0999.0f 20000 > long; cat long & sleep 30 &' --examples 0
expect_text "new: 20,000 records, $left"
compare 3 true 'yes & echo $! > left.pid'
expect_text "$left"
is_gone left.pid || fail "yes was left running"

# With no room for its output, one that never ends is still abnormal, and a healthy one gives no
# verdict.
export TMPDIR="$PWD/missing"
compare 3 true 'yes &'
compare 2 'cat other' 'cat rows rows rows rows &' --lookahead 1200
expect_error "can't use a temporary file"
