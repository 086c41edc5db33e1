#!/bin/bash
# Checks that the built program, $PROGRAM, doesn't let an allowed code hide a crash in a pipeline.
set -eu

printf '#!/bin/sh\ncat; exit 9\n' > bad
printf '#!/bin/sh\ncat; exit 4\n' > clean
chmod +x bad clean
printf 'b\na\n' > in

fail() { echo "$1"; cat out err; exit 1; }

# Takes the two commands, and allows 1 and 4.
compare() {
  code=0
  "$PROGRAM" --allow-exit 1 --allow-exit 4 --old "$1" --new "$2" in > out 2> err || code=$?
}

# Takes the two commands, and the code to expect for each.
expect_report() {
  compare "$1" "$2"
  local headline='INCONCLUSIVE: a version ended abnormally' expected_code=3
  if [ "$4" = 4 ]; then headline=EQUIVALENT expected_code=0; fi
  printf '%s\n' "$headline" '' "old: 2 records, exited with $3" "new: 2 records, exited with $4" '' \
    '  2  matched' '  0  changed' '  0  only in old' '  0  only in new' > expected
  [ "$code" = "$expected_code" ] && cmp -s expected out || fail "$2: expected codes $3 and $4"
}

expect_report './clean | sort' '{ ./bad | ./clean; } | sort' 4 9
expect_report 'f() { ./bad | ./clean; }; f' './bad | ./clean; rc=$?; rm -f scratch; exit $rc' 9 9
expect_report '(cat | ./clean) | sort' "{ awk '{ print }' | ./clean; } | sort" 4 4
