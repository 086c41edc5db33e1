# Reviews

## 2027-01-06, at 03817a4
I read the code and ran the built program on: about 50 shapes of command line under `--allow-exit`,
and its edge values; odd CSV, TSV, JSON and numbers; 500 random outputs with known counts, and 400
against a model of `--any-order`; gaps at the edge of the lookahead, heavy filtering, and repetitive
or drifting values; a 100 MB line and three million records; and versions that lag, stop, time out,
leave processes or empty the input file. I found three bugs.

The cases below use two executable `#!/bin/sh` scripts. `segv` is `cat; kill -SEGV $$`, and `clean`
is `cat; exit 4`.

### Bugs, worst first
**1. An allowed code hides a crash inside braces or a loop, and the run is EQUIVALENT.**

```sh
printf 'id\n2\n1\n' | oldnew --allow-exit 4 --old './clean | sort' --new '{ ./segv | ./clean; } | sort'
```

- Right: INCONCLUSIVE with exit code 3, as it is without the braces. SPEC.md never lets an abnormal
  end be equivalent, and README.md counts a failure "anywhere in its pipeline". It excepts scripts,
  functions, parentheses and EXIT traps, and this line has none of those.
- Seen: EQUIVALENT with exit code 0, and `new: 3 records, exited with 4`.
- Against `--old ./clean`, each of these is EQUIVALENT too:
  - `cat | { read -r h && echo "$h" && ./segv | ./clean; }`
  - `while read -r l; do echo "$l" | ./segv | ./clean; done`
  - `for i in 1; do ./segv | ./clean; done | cat`
  - `eval "./segv | ./clean"`

**2. Under a numeric tolerance, two missing records make matching records count as changed.**

```sh
printf '%s\n' 20.059 20.017 20.221 20.258 20.237 20.218 20.180 20.137 > old.txt
printf '%s\n'        20.02  20.22  20.26  20.24  20.22  20.18         > new.txt
oldnew /dev/null -t line=0.01 --old 'cat old.txt' --new 'cat new.txt'
```

- Right: 6 matched and 2 only in old. The new version drops the first and last readings and rounds
  the rest, so each is within tolerance, in order. SPEC.md says that a missing record doesn't make
  later matching records count as changed. README.md and NOTES.md excuse repetitive data, but no old
  value repeats here. With either omission alone, the counts are right.
- Seen: 4 matched, 1 changed (`"20.221" -> "20.26"`, "line increased"), 3 only in old and 1 only in
  new, with no warning. So the report shows a change that the rewrite never made.
- It's common. I took 300 random walks of 200 readings, with steps of about 0.02, rounded them, and
  dropped two readings 100 apart. 64 of them had false changes. A walk of 50,000 that lacked every
  thousandth reading gave 37 changed, 79 only in old and 29 only in new, for 0, 50 and 0.
- The eight readings fail alike as CSV beside a constant column, and are right beside a unique id.

**3. CSV with CR LF minds a missing last line feed.**

```sh
printf 'a,b\r\n1,2\r\n' | oldnew -f csv --old cat --new 'printf %s "$(cat)"'
```

- Right: EQUIVALENT, as in the other three formats. NOTES.md says "No format minds a missing last
  line feed".
- Seen: DIFFERENT, with the very same `line 2: 1,2\r` as only in old and as only in new.

### For the owner to decide
- **The documented gap in `--allow-exit` also passes a crash.** With `--allow-exit 4 --old ./clean`,
  `(./segv | ./clean)` is EQUIVALENT, and so is `./segv | ./clean; rc=$?; rm -f scratch; exit $rc`.
  The report gives no warning. Is that acceptable?
- **An allowed code skips the steps after `&&`,** which is how README.md says to join them. With
  `--allow-exit 4`, `./clean > t1 && sort t1` against `./clean > t2 && sed s/1/9/ t2` is EQUIVALENT,
  with 0 records on each side. That's how bash works, but nothing was compared. Should a run with no
  records get a warning?
- **A crash that bash drops is never seen,** even without `--allow-exit`. Against `cat`, both
  `cat <(./segv)` and `./segv <&0 & wait` are EQUIVALENT.
- **The best effort in repetitive data can be far off, with no warning.** Of 100,000 lines of `0`
  with 1% of `1`, dropping a random 1% gave 19 changed and 748 only in new, where both should be 0.
  In 2,000 CSV rows with no unique column, dropping 450 in a row and adding a 0 to each price gave
  422 only in new.
- **Ignoring an object's only member doesn't excuse its removal.** With `-t meta.at=ignore`,
  `{"id":1,"meta":{"at":1}}` against `{"id":1,"meta":{}}` is changed. NOTES.md says this only of arrays.

## 2027-01-07, at af1c93f
The code is the same as in the review above. Its three bugs are all still there, and its first is
still the worst, since it passes a crash as EQUIVALENT.

I read the code and ran the built program on: 4,000 small tables with planted omissions and changes;
1,500 pieces of source text with lines left out; 90,000 rows with many gaps of up to 19,990; 6,000
scraps of odd CSV and TSV; odd JSON and option values; tables of up to 1,000 columns; signals, closed
streams, daemons and a missing `$TMPDIR`; versions that write through a helper while the comparison
is busy; and the program inside itself. I found four more bugs.

### Bugs, worst first
**1. A busy comparison gets a healthy version killed, and the records that it lost count as missing.**

```sh
python3 -c 'import random
random.seed(1)
for _ in range(43000): print(*random.choices("12345", k=20), sep=",")' > survey.csv
oldnew survey.csv -f csv --no-header --old cat --new 'exec > >(tee log); sed "s/$/.0/"'
```

- Right: DIFFERENT with 43,000 changed, as it is with `sed "s/$/.0/" | tee log`. SPEC.md counts every
  output record. NOTES.md gives a version's processes one second after its shell, but `tee` is only
  waiting for `oldnew` to read. The same new version ends normally if the old one's output matches.
- Seen, in six runs of six: INCONCLUSIVE with exit code 3, 869 only in old, and `new: 42,131 records,
  exited while a process that it started was still running`. With 42,000 or 44,000 rows it's right,
  so the size that shows it may depend on the machine.
- A helper that holds more shows it more easily. On `seq 500000 | sed 's/$/,ann,Oslo,2.5/'` as CSV
  with no header, try `--old 'sort -n' --new 'sed "s/$/0/" > >(sort -n)'`. Alone, the new version
  takes 0.2 s. Three runs gave it 285,965, 283,429 and 264,314 records, of its 500,000.

**2. Rounding the numbers of a wide table takes gigabytes of memory.**

```sh
awk 'BEGIN { for (r = 1; r <= 10000; r++) { printf "%d", r
  for (c = 0; c < 300; c++) printf ",%.6f", rand(); print "" } }' > wide.csv
oldnew wide.csv -f csv --no-header -k 1 --any-order --old cat \
  --new 'awk -F, -v OFS=, "{ for (i = 2; i <= NF; i++) \$i = sprintf(\"%.4f\", \$i) } 1"'
```

- Right: about the same memory for any number of rows. Of `--any-order`, README.md says "Memory doesn't
  grow with their size", and gives 50 MB for ten million rows that all changed.
- Seen: 133 MB for 1,000 rows, and 1.3 GB for these 10,000, which are a file of 27 MB. It levels off
  there. With 1,000 columns, a file of 90 MB took 4.2 GB. It takes as much without `--any-order`. The
  counts are right.

**3. An example of a long value can show only a difference that was excused, and cut off the real one.**

```sh
printf 'a  %0120d  total=100\n' 0 | oldnew -t line=space --old cat --new 'tr -s " " | sed s/=100/=900/'
```

- Right: an example that shows `total=100` and `total=900`, which is why the record counts as changed.
- Seen: `line: "a  000..." -> "a 000..."`, cut at 100 bytes. All that differs there is spacing, so it
  looks as if the tolerance was ignored, or the change were harmless. `case` does the same.

**4. Some invisible characters aren't spelled out.**

```sh
printf 'a\xef\xb8\x8fb\n' | oldnew --old cat --new "sed 's/\xef\xb8\x8f//'"
```

- Right: `"a\u{fe0f}b" -> "ab"`. NOTES.md says that the report spells out invisible characters, and it
  does so for U+200B and U+200D. U+FE0F follows many emoji, so a cleaning script may well strip it.
- Seen: the character is printed raw, so the example reads `"ab" -> "ab"`. So are U+034F and U+3164.

### For the owner to decide
The five points above are still open. Here are three more.

- **Two versions that use the same scratch file can be called EQUIVALENT though they differ.** They
  run at once in one folder, and a rewrite is likely to keep the old file's name. On `seq 1000`,
  `cat > t && sort t` against `sed s/1/9/ > t && sort t` was EQUIVALENT in 16 runs of 40. README.md
  doesn't warn of it. Is a warning enough?
- **`sort | head -3` ends abnormally once the input is large.** Against itself, it's EQUIVALENT on 10
  lines, and INCONCLUSIVE on 100,000, where `sort` gets SIGPIPE and the code is 141. `--allow-exit`
  stops at 125. Should that count as a normal end?
- **Two records that swap places can count as changed,** without a key. The lines `a b c d e` against
  `e b c d a` give 2 changed, and so do CSV rows that share a value. NOTES.md allows such pairs, but
  also says that a record that moved counts once on each side. Which rule should win?

## 2027-01-07, at c62e14b
The code is still that of 03817a4. The first review's first bug still reproduces, and is still the
worst. I didn't retry the other six, and didn't go through what README.md calls proved.

I read the code and ran the built program on: rewrites that change every record, or remove or double
repeated ones; 1,500 outputs with gaps at small lookaheads; filters that keep a few rows; records of
thousands of values; input from a FIFO, a link, a terminal, a half-read file and a slow pipe; what a
version inherits; orphans, `nohup` and SIGKILL; limits on files; and odd names and arguments. I found
five more bugs. None of them gives EQUIVALENT for versions that differ.

### Bugs, worst first
**1. A rewrite that raises every price is reported to drop records, add others and lower prices.**

```sh
printf '%s\n' 12.40 31.50 70.16 | oldnew --old cat --new 'awk "{ printf \"%.2f\n\", \$1 * 1.25 }"'
```

- Right: 3 changed, all "line increased". Both versions write one line for each line of input, in
  order. README.md excuses a wrong alignment in repetitive data or under a numeric tolerance, and
  this has neither. With `lines`, no `--key` can help.
- Seen: 2 changed, 1 only in old and 1 only in new, with no warning. One kind is "line decreased",
  with the example `"31.50" -> "15.50"`, which the rewrite never did.
- It's the usual result. Of 1,000 distinct random prices, 282 were only in old, 282 only in new and
  274 "decreased", again with no warning. With 20 prices, 58 runs of 60 had one-sided records.
- A unique id beside the price makes it rare, and `--key` then cures it. Without the key, 100,000
  such CSV rows gave 5 only in old and 5 only in new.

**2. When a version keeps only a few rows, they're paired with strangers and there's no warning.**

```sh
python3 -c 'import random
random.seed(1); print("id,city,amount")
for i in range(100000): print(i, random.choice(["Oslo","Rome","Lima"]), random.randrange(100000), sep=",")' > sales.csv
oldnew sales.csv -f csv --old cat --new 'sed 2,99991d'
```

- Right: 10 matched and 99,990 only in old, as with `--lookahead 100000`, or else the warning to raise
  `--lookahead`. NOTES.md allows wrong pairs after so long a gap, but says that "the report warns when
  it had little to go by". It does warn if the last 20 rows are kept.
- Seen: 0 matched and 10 changed, with examples such as `id: "3" -> "99990"`, and no warning. So a
  filter that's too strict looks like one that also corrupts ids and amounts.
- With 4 random rows kept of 100,000, 22 runs of 40 missed a match, and 20 of those had no warning.

**3. A CSV column with an empty name can't be given a rule.**

```sh
printf '%s\n' ,name 0,ann 1,bo 2,cy 3,di |
  oldnew -f csv -t =ignore --old cat --new 'printf "%s\n" ,name 0,bo 1,cy 2,di'
```

- Right: 3 matched and 1 only in old. That's how pandas and R write their row numbers by default, and
  a row number that shifts after a missing record has to be ignored. NOTES.md only excepts names with
  `=` in them, and `--key ''` does name this column.
- Seen: exit code 2, and `--tolerance takes NAME=VALUE`. `-t 1=ignore` names no field. With no rule,
  the one missing record gives 3 changed, such as `"ann" -> "bo"`. The only way that I found is
  `*=ignore`, with a rule for every other column.

**4. A JSON array or object that was emptied is reported as added.**

```sh
echo '{"id":1,"tags":["a"]}' | oldnew -f jsonl --old cat --new 'sed s/\"a\"//'
```

- Right: a kind that says that `tags` was emptied, or lost an item. Both records have `tags`.
- Seen: the kind is `tags added, tags[] removed`, the example says `tags: (absent) -> []`, and the list
  by field counts `tags added`. Likewise `"addr":{"city":"Oslo"}` against `"addr":null` is `addr added`,
  with `addr: (absent) -> null`.

**5. The report can't tell apart two columns whose long names differ only at the end.**

```sh
q='How satisfied were you with each of the following parts of your most recent stay at one of our hotels?'
printf '%s\n' "id,$q [Room],$q [Food]" 1,4,4 2,4,4 |
  oldnew -f csv --old cat --new 'sed "2s/4,4/5,4/; 3s/4,4/4,5/"'
```

- Right: one kind that names `[Room]` and one that names `[Food]`, since SPEC.md groups differences by
  which fields changed. A survey's export names the columns of a grid of questions in this way.
- Seen: two kinds that read the same, `How satisfied ... one of our hotel... increased`. The examples
  cut the name at the same place, so nothing says which column changed.

### For the owner to decide
The eight points above are still open. Here are five more.

- **A numeric tolerance on `*` passes lost leading zeros.** With `-t '*=0.01'`, the postal code `01234`
  against `1234` is EQUIVALENT. That's a common fault in a cleaning script. Should README.md warn of it?
- **With `--key`, one unchanged record that moved can hide the changes to those that it passed.** Take
  the rows `1,` `2,10` `3,20` `4,30` `5,40`, add 1 to each price, and put the row with no price last.
  With `-k id` that gives 1 matched, 0 changed, 4 only in old and 4 only in new. NOTES.md suggests 4
  changed and 1 on each side.
- **A byte-order mark on every JSON line is EQUIVALENT to none,** though many parsers refuse it. In CSV,
  only the first is skipped. Is that what NOTES.md means?
- **A version that asks for a password on the terminal can't be compared.** `read -r pw < /dev/tty && cat`
  "had to be stopped", and the only reason given is a library's advice to "use group: :inherit".
  README.md doesn't say that a version can't use the terminal.
- **Long records that differ are far slower than README.md's 10,000 a second.** 2,000 lines of 2,000
  shuffled ids, or 31 MB, took 34 s. 2,000 rescaled JSON vectors of 1,536 numbers, or 38 MB, took 20 s
  and 1.2 GB, against 3 s and 43 MB with `--any-order -k id`.
