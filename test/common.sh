# What the scripts in this folder share. Each starts in an empty folder, with the built program's
# path in $PROGRAM. This file isn't a test, so it has no #! line.
set -eu
exec < /dev/null

# How many seconds `run` and `compare` allow.
time_limit=100

# The latest run's report is in the file out, and its standard error in the file err.
fail() { echo "$1"; cat out err; exit 1; }

# Takes the two commands and any options, and sets `code` to the exit code.
run() {
  old=$1 new=$2
  shift 2
  latest="--old '$old' --new '$new' $*"
  code=0
  timeout -s KILL "$time_limit" "$PROGRAM" --old "$old" --new "$new" "$@" > out 2> err || code=$?
}

# Like `run`, but takes the exit code to expect first.
compare() {
  expected_code=$1
  shift
  run "$@"
  expect_code "$expected_code"
}

# Like `run`, but in the background and with no time limit. It sets `pid`.
start() {
  old=$1 new=$2
  shift 2
  latest="--old '$old' --new '$new' $*"
  "$PROGRAM" --old "$old" --new "$new" "$@" > out 2> err &
  pid=$!
}

# Waits for the run that `start` began, and sets `code`.
finish() {
  code=0
  wait "$pid" 2> /dev/null || code=$?
}

expect_code() { [ "$code" = "$1" ] || fail "$latest: expected exit code $1, but got $code"; }

expect_text() { grep -qF -- "$1" out || fail "$latest: expected '$1'"; }

# Takes a pattern for a whole line of the report.
expect_line() { grep -qx -- "$1" out || fail "$latest: expected the line '$1'"; }

expect_error() { grep -qF -- "$1" err || fail "$latest: expected the error '$1'"; }

# Reads the whole report to expect from standard input.
expect_report() { cmp -s - out && [ ! -s err ] || fail "$latest: expected another report"; }

# Takes a file that holds a process id.
is_gone() { ! grep -qs '^State:.[^Z]' "/proc/$(cat "$1")/status"; }
