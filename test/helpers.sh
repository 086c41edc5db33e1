#!/bin/sh
# Checks how the built program, $PROGRAM, treats processes that outlive their version's shell.
set -eu

fail() { echo "$1"; cat out; exit 1; }

expect_text() { grep -qF -- "$1" out || fail "$new: expected '$1'"; }

# Takes the exit code to expect, the two commands and any options.
compare() {
  expected_code=$1 old=$2 new=$3
  shift 3
  code=0
  timeout 100 "$PROGRAM" --old "$old" --new "$new" "$@" < /dev/null > out 2>&1 || code=$?
  [ "$code" = "$expected_code" ] || fail "$new: expected exit code $expected_code, but got $code"
}

compare 1 'seq -f %.0f,ann,Oslo,2.5 500000' 'seq -f %.0f,ann,Oslo,2.50 500000 > >(sort -n)' \
  -f csv --no-header --examples 0
cat > expected <<'END'
DIFFERENT

old: 500,000 records, exited with 0
new: 500,000 records, exited with 0

        0  matched
  500,000  changed
        0  only in old
        0  only in new

Changed records, by kind
  500,000 records: 4 number written differently
END
cmp -s expected out || fail "a version that writes through sort lost records"
