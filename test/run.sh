#!/bin/sh
# Runs the built program, $PROGRAM, on real processes. It starts in an empty folder.
set -eu

# Runs the program, saves what it prints in the files out and err, and checks its exit code.
expect_exit() {
  expected_code=$1
  shift
  code=0
  "$PROGRAM" "$@" > out 2> err || code=$?
  if [ "$code" != "$expected_code" ]; then
    echo "$*: expected exit code $expected_code, but got $code: $(cat out err)"
    exit 1
  fi
}

expect_text() {
  grep -qF -- "$2" "$1" || { echo "expected '$2' in $1, but got: $(cat "$1")"; exit 1; }
}

seq 100000 > in

expect_exit 0 --old 'tee old.in' --new 'tee new.in' in
cmp in old.in
cmp in new.in

cat in | expect_exit 1 --old cat --new 'sed 500d'
expect_text out '99,999  matched'
expect_text out 'line 500: 500'

# Each of these writes the right output, and then ends badly.
expect_exit 3 --old cat --new 'cat; kill -KILL $$' in
expect_text out 'was killed by SIGKILL'
expect_exit 3 --old '(cat; exit 7) | cat' --new cat in
expect_text out 'exited with 7'
expect_exit 3 --old cat --new 'cat; sleep 60' --timeout 2s in
expect_text out 'new: 100,000 records, ran out of time'

# These end normally, though one stops reading early and a step of the other fails.
expect_exit 0 --old 'head -n 1' --new 'false; sed -n 1p' in
expect_exit 3 --old 'head -n 1' --new 'false && sed -n 1p' in

# grep exits with 1 when it keeps nothing.
expect_exit 0 --old 'grep ERROR' --new 'grep -F ERROR' --allow-exit 1 in
expect_exit 1 --old 'grep ERROR' --new 'sed -n /ERROR/p' --allow-exit 1 in
expect_text out 'The exit codes differ'

# Runs the command as both versions, with 1 and 4 allowed.
expect_ending() {
  expect_exit "$1" --old "$3" --new "$3" --allow-exit 1 --allow-exit 4 in
  grep -qx "old: .*, $2" out || { echo "$3: expected '$2', but got: $(cat out)"; exit 1; }
}

# An allowed code doesn't hide the failure of an earlier step in its pipeline.
expect_ending 3 'exited with 7' '(exit 7) | grep ERROR'
expect_ending 3 'exited with 7' '(exit 7) | (exit 4) | grep ERROR | cat && echo done # a comment'
expect_ending 3 'exited with 7' 'set -eux; (exit 7) | grep ERROR'
expect_ending 3 'exited with 137' 'sh -c "kill -KILL \$\$" | grep ERROR'
expect_ending 3 'exited with 127' 'mistyped | grep ERROR'
expect_text out 'mistyped'

# Any other pipeline keeps the ending that bash gives it.
expect_ending 0 'exited with 0' 'cat | cat'
expect_ending 0 'exited with 4' '(cat; exit 4) | cat'
expect_ending 0 'exited with 1' '(cat; exit 4) | grep ERROR'
expect_ending 0 'exited with 4' '(exit 7) | cat; exit 4'
expect_ending 0 'exited with 0' '! (exit 7) | grep ERROR'
expect_ending 0 'exited with 1' 'set +o pipefail; (exit 7) | grep ERROR'
expect_ending 3 'exited with 5' '(exit 7) | (exit 5)'
expect_ending 3 'was killed by SIGTERM' 'cat | grep ERROR; kill $$'
