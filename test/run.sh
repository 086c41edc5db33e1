#!/bin/sh
# Runs the built program, $PROGRAM, on real processes. It starts in an empty folder.
set -eu

# Runs the program, saves what it prints in the files out and err, and checks its exit code.
expect_exit() {
  expected_code=$1
  shift
  code=0
  "$PROGRAM" "$@" > out 2> err || code=$?
  if [ "$code" != "$expected_code" ]; then
    echo "$*: expected exit code $expected_code, but got $code: $(cat out err)"
    exit 1
  fi
}

expect_text() {
  grep -qF -- "$2" "$1" || { echo "expected '$2' in $1, but got: $(cat "$1")"; exit 1; }
}

seq 100000 > in

expect_exit 0 --old 'tee old.in' --new 'tee new.in' in
cmp in old.in
cmp in new.in

cat in | expect_exit 1 --old cat --new 'sed 500d'
expect_text out '99,999  matched'
expect_text out 'line 500: 500'

# Each of these writes the right output, and then ends badly.
expect_exit 3 --old cat --new 'cat; kill -KILL $$' in
expect_text out 'was killed by SIGKILL'
expect_exit 3 --old '(cat; exit 7) | cat' --new cat in
expect_text out 'exited with 7'
expect_exit 3 --old cat --new 'cat; sleep 60' --timeout 2s in
expect_text out 'new: 100,000 records, ran out of time'

# These end normally, though one stops reading early and a step of the other fails.
expect_exit 0 --old 'head -n 1' --new 'false; sed -n 1p' in
expect_exit 3 --old 'head -n 1' --new 'false && sed -n 1p' in

# grep exits with 1 when it keeps nothing.
expect_exit 0 --old 'grep ERROR' --new 'grep -F ERROR' --allow-exit 1 in
expect_exit 1 --old 'grep ERROR' --new 'sed -n /ERROR/p' --allow-exit 1 in
expect_text out 'The exit codes differ'
