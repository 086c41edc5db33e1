#!/bin/sh
# Runs the built program, $PROGRAM, on half a million rows with differences that were planted.
set -eu

awk 'BEGIN {
  print "id,name,country,price" > "old.csv"
  print "id,name,country,price" > "new.csv"
  for (id = 1; id <= 500000; id++) {
    price = id * 7919 % 1000
    printf "%d,ann lee,nz,%d.00\n", id, price > "old.csv"
    if (id % 1000 == 0 || (id > 200000 && id <= 215000)) continue
    name = id % 10 == 1 ? "Ann Lee" : "ann lee"
    printf "%d,%s,nz,%d.01\n", id, name, price > "new.csv"
    if (id % 5000 == 500) printf "extra%d,bo,de,1\n", id > "new.csv"
  }
}'

code=0
"$PROGRAM" --old 'cat old.csv' --new 'cat new.csv' -f csv -t price=0.01 /dev/null > out || code=$?
[ "$code" = 1 ]
for expected in '436,015  matched' '48,500  changed' '15,485  only in old' ' 97  only in new' \
  '48,500 records: name changed case'; do
  grep -qF -- "$expected" out || { echo "expected '$expected' in: $(cat out)"; exit 1; }
done

# Two values alternate for longer than any window, and one version lacks the first line.
{ yes 'on
off' | head -n 500000; echo end; } > lines

expect_one_extra() {
  code=0
  "$PROGRAM" --old "$2" --new "$3" lines > out || code=$?
  [ "$code" = 1 ]
  for expected in '500,000  matched' "Only in $1: 1 record" 'line 1: on'; do
    grep -qF -- "$expected" out || { echo "expected '$expected' in: $(cat out)"; exit 1; }
  done
}

expect_one_extra old cat 'sed 1d'
expect_one_extra new 'sed 1d' cat

# The new version forgot its line feeds. This takes about a second.
seq -f 'word%.0f' 400000 > words
code=0
timeout -s KILL 30 "$PROGRAM" --old cat --new 'tr "\n" " "' --lookahead 200000 words > out \
  || code=$?
[ "$code" = 1 ] || { echo "one long line against many short ones ended with $code"; exit 1; }
grep -qF '399,999  only in old' out

# Every item of a long array changed, and the report stays short.
code=0
"$PROGRAM" --old 'echo "[$(seq -s, 0 99999)]"' --new 'echo "[$(seq -s, 100000)]"' -f jsonl \
  /dev/null > out || code=$?
[ "$code" = 1 ]
[ "$(wc -c < out)" -lt 1000 ] || { echo "one array gave $(wc -c < out) bytes of report"; exit 1; }
grep -qxF '      and 99,997 more changes' out

# Every item of a long array was emptied, and each had a member of its own. This takes a second.
code=0
timeout -s KILL 30 "$PROGRAM" -f jsonl --kinds 0 -k id /dev/null \
  --old 'echo "{\"id\":1,\"v\":[$(seq -s, -f "{\"m%.0f\":1}" 100000)]}"' \
  --new 'echo "{\"id\":1,\"v\":[$(yes {} | head -n 100000 | paste -sd,)]}"' > out || code=$?
[ "$code" = 1 ] || { echo "a long array of emptied objects ended with $code"; exit 1; }
grep -qF '1  changed' out
