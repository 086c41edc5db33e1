#!/bin/sh
# Runs the built program, $PROGRAM, on half a million rows with differences that were planted.
. "$(dirname "$0")/common.sh"

awk 'BEGIN {
  print "id,name,country,price" > "old.csv"
  print "id,name,country,price" > "new.csv"
  for (id = 1; id <= 500000; id++) {
    price = id * 7919 % 1000
    printf "%d,ann lee,nz,%d.00\n", id, price > "old.csv"
    if (id % 1000 == 0 || (id > 200000 && id <= 215000)) continue
    name = id % 10 == 1 ? "Ann Lee" : "ann lee"
    printf "%d,%s,nz,%d.01\n", id, name, price > "new.csv"
    if (id % 5000 == 500) printf "extra%d,bo,de,1\n", id > "new.csv"
  }
}'

compare 1 'cat old.csv' 'cat new.csv' -f csv -t price=0.01 /dev/null
for expected in '436,015  matched' '48,500  changed' '15,485  only in old' ' 97  only in new' \
  '48,500 records: name changed case'; do
  expect_text "$expected"
done

# Two values alternate for longer than any window, and one version lacks the first line.
{ yes 'on
off' | head -n 500000; echo end; } > lines

expect_one_extra() {
  compare 1 "$2" "$3" lines
  for expected in '500,000  matched' "Only in $1: 1 record" 'line 1: on'; do
    expect_text "$expected"
  done
}

expect_one_extra old cat 'sed 1d'
expect_one_extra new 'sed 1d' cat

# Each of the rest takes about a second.
time_limit=30

# The new version forgot its line feeds.
seq -f 'word%.0f' 400000 > words
compare 1 cat 'tr "\n" " "' --lookahead 200000 words
expect_text '399,999  only in old'

# Every item of a long array changed, and the report stays short.
compare 1 'echo "[$(seq -s, 0 99999)]"' 'echo "[$(seq -s, 100000)]"' -f jsonl /dev/null
[ "$(wc -c < out)" -lt 1000 ] || fail "one array gave $(wc -c < out) bytes of report"
expect_line '      and 99,997 more changes'

# Every item of a long array was emptied, and each had a member of its own.
compare 1 'echo "{\"id\":1,\"v\":[$(seq -s, -f "{\"m%.0f\":1}" 100000)]}"' \
  'echo "{\"id\":1,\"v\":[$(yes {} | head -n 100000 | paste -sd,)]}"' \
  -f jsonl --kinds 0 -k id /dev/null
expect_text '1  changed'
