#!/bin/sh
# Runs the built program, $PROGRAM, with --any-order on more rows than it keeps in memory.
. "$(dirname "$0")/common.sh"

rows=${ROWS:-300000}
max_kilobytes=150000  # Holding all of 300,000 rows would take more than this.

expect_count() { tr -d , < out | grep -q -- " $1\$" || fail "expected '$1'"; }

# Like `compare`, but on CSV in any order, and with a limit on memory.
compare_rows() {
  expected_code=$1
  shift
  start "$@" --any-order -f csv /dev/null
  peak=0
  while now=$(awk '/^VmHWM/ { print $2 }' "/proc/$pid/status" 2> /dev/null) && [ -n "$now" ]; do
    peak=$now
    sleep 0.1
  done
  finish
  expect_code "$expected_code"
  [ "$peak" -lt "$max_kilobytes" ] || fail "$latest: it took $peak kB"
}

cat > rows.awk <<'END'
BEGIN {
  print "id,name,email,country,joined,price,note"
  for (i = 1; i <= rows; i++) {
    id = reversed ? rows + 1 - i : i
    printf "%d,ann lee,u%d@example.org,nz,2026-01-%02d,%d.%02d,ok\n",
      id, id, id % 28 + 1, id % 1000, cents
  }
}
END
forward="awk -f rows.awk -v rows=$rows"
reversed="$forward -v reversed=1"
changed="$reversed -v cents=1"
mkdir spools
export TMPDIR="$PWD/spools"

compare_rows 0 "$forward" "$reversed"
expect_count "$rows  matched"

compare_rows 1 "$forward" "$changed" -k id
expect_count "$rows records: price increased"
expect_text "old line 2, new line $((rows + 1))"
expect_text "old line 4, new line $((rows - 1))"

# Every row has the same key.
compare_rows 1 "$forward" "$changed" -k country
expect_count "$((2 * rows)) records couldn't be paired since their key repeats."
expect_text 'line 4: 3,ann'
expect_text "line 4: $((rows - 2)),ann"

# The rows are all the very same, and then all alike but for what's ignored.
same='awk "BEGIN { while (n++ < ARGV[1]) print \"a,b,c,d,e,f,g\" }"'
compare_rows 1 "$same $((rows + 2))" "$same $((rows + 1))"
expect_count "$rows  matched"
expect_text "line $((rows + 2)): a,b"
compare_rows 1 "$forward -v rows=$((rows + 1))" "$changed" -t '*=ignore'
expect_count "$rows  matched ($rows within tolerance)"
expect_text "line $((rows + 2)): $((rows + 1)),ann"

(TMPDIR="$PWD/missing"; compare_rows 2 "$forward" "$reversed")
expect_error "can't use a temporary file"

# The pairing only begins when both versions have ended, and a signal still stops it.
start "echo \$\$ > old.pid; $forward" "echo \$\$ > new.pid; $changed" \
  --any-order -f csv -k id /dev/null
for version in old new; do
  until [ -s $version.pid ] && [ ! -e "/proc/$(cat $version.pid)" ]; do sleep 0.01; done
done
sleep 0.1
kill "$pid"
finish
[ "$code" = 143 ] && [ ! -s out ] || fail "it ended with $code after SIGTERM"
[ "$(cat err)" = 'oldnew: interrupted' ] || fail "after SIGTERM it said: $(cat err)"

[ -z "$(ls -A spools)" ] || fail "temporary files were left behind"
