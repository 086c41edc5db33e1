#!/bin/sh
# Runs the built program, $PROGRAM, on real processes.
. "$(dirname "$0")/common.sh"

seq 100000 > in

compare 0 'tee old.in' 'tee new.in' in
cmp in old.in
cmp in new.in

cat in | compare 1 cat 'sed 500d'
expect_text '99,999  matched'
expect_text 'line 500: 500'

# Each of these writes the right output, and then ends badly.
compare 3 cat 'cat; kill -KILL $$' in
expect_text 'was killed by SIGKILL'
compare 3 cat 'cat; sleep 60' --timeout 2s in
expect_text 'new: 100,000 records, ran out of time'

# The report says how each version ended, and still counts its records.
printf 'a\nb\n' > short
compare 3 cat 'cat; sleep 30' --timeout 2s < short
expect_report <<'END'
INCONCLUSIVE: a version ended abnormally

old: 2 records, exited with 0
new: 2 records, ran out of time

  2  matched
  0  changed
  0  only in old
  0  only in new
END

compare 3 'cat; echo out of memory >&2; kill -KILL $$' 'cat; sleep 30 &' < short
expect_report <<'END'
INCONCLUSIVE: a version ended abnormally

old: 2 records, was killed by SIGKILL
  | out of memory
new: 2 records, exited while a process that it started was still running

  2  matched
  0  changed
  0  only in old
  0  only in new
END

# These end normally, though one stops reading early and a step of the other fails.
compare 0 'head -n 1' 'false; sed -n 1p' in
compare 3 'head -n 1' 'false && sed -n 1p' in

# grep exits with 1 when it keeps nothing.
compare 0 'grep ERROR' 'grep -F ERROR' --allow-exit 1 in
compare 1 'grep ERROR' 'sed -n /ERROR/p' --allow-exit 1 in
expect_text 'The exit codes differ'
