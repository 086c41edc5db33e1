# Reviews

## 2027-01-06, at 03817a4
I read the code and ran the built program on: about 50 shapes of command line under `--allow-exit`,
and its edge values; odd CSV, TSV, JSON and numbers; 500 random outputs with known counts, and 400
against a model of `--any-order`; gaps at the edge of the lookahead, heavy filtering, and repetitive
or drifting values; a 100 MB line and three million records; and versions that lag, stop, time out,
leave processes or empty the input file. I found three bugs.

The cases below use two executable `#!/bin/sh` scripts. `segv` is `cat; kill -SEGV $$`, and `clean`
is `cat; exit 4`.

### Bugs, worst first
**1. An allowed code hides a crash inside braces or a loop, and the run is EQUIVALENT.**

```sh
printf 'id\n2\n1\n' | oldnew --allow-exit 4 --old './clean | sort' --new '{ ./segv | ./clean; } | sort'
```

- Right: INCONCLUSIVE with exit code 3, as it is without the braces. SPEC.md never lets an abnormal
  end be equivalent, and README.md counts a failure "anywhere in its pipeline". It excepts scripts,
  functions, parentheses and EXIT traps, and this line has none of those.
- Seen: EQUIVALENT with exit code 0, and `new: 3 records, exited with 4`.
- Against `--old ./clean`, each of these is EQUIVALENT too:
  - `cat | { read -r h && echo "$h" && ./segv | ./clean; }`
  - `while read -r l; do echo "$l" | ./segv | ./clean; done`
  - `for i in 1; do ./segv | ./clean; done | cat`
  - `eval "./segv | ./clean"`

**2. Under a numeric tolerance, two missing records make matching records count as changed.**

```sh
printf '%s\n' 20.059 20.017 20.221 20.258 20.237 20.218 20.180 20.137 > old.txt
printf '%s\n'        20.02  20.22  20.26  20.24  20.22  20.18         > new.txt
oldnew /dev/null -t line=0.01 --old 'cat old.txt' --new 'cat new.txt'
```

- Right: 6 matched and 2 only in old. The new version drops the first and last readings and rounds
  the rest, so each is within tolerance, in order. SPEC.md says that a missing record doesn't make
  later matching records count as changed. README.md and NOTES.md excuse repetitive data, but no old
  value repeats here. With either omission alone, the counts are right.
- Seen: 4 matched, 1 changed (`"20.221" -> "20.26"`, "line increased"), 3 only in old and 1 only in
  new, with no warning. So the report shows a change that the rewrite never made.
- It's common. I took 300 random walks of 200 readings, with steps of about 0.02, rounded them, and
  dropped two readings 100 apart. 64 of them had false changes. A walk of 50,000 that lacked every
  thousandth reading gave 37 changed, 79 only in old and 29 only in new, for 0, 50 and 0.
- The eight readings fail alike as CSV beside a constant column, and are right beside a unique id.

**3. CSV with CR LF minds a missing last line feed.**

```sh
printf 'a,b\r\n1,2\r\n' | oldnew -f csv --old cat --new 'printf %s "$(cat)"'
```

- Right: EQUIVALENT, as in the other three formats. NOTES.md says "No format minds a missing last
  line feed".
- Seen: DIFFERENT, with the very same `line 2: 1,2\r` as only in old and as only in new.

### For the owner to decide
- **The documented gap in `--allow-exit` also passes a crash.** With `--allow-exit 4 --old ./clean`,
  `(./segv | ./clean)` is EQUIVALENT, and so is `./segv | ./clean; rc=$?; rm -f scratch; exit $rc`.
  The report gives no warning. Is that acceptable?
- **An allowed code skips the steps after `&&`,** which is how README.md says to join them. With
  `--allow-exit 4`, `./clean > t1 && sort t1` against `./clean > t2 && sed s/1/9/ t2` is EQUIVALENT,
  with 0 records on each side. That's how bash works, but nothing was compared. Should a run with no
  records get a warning?
- **A crash that bash drops is never seen,** even without `--allow-exit`. Against `cat`, both
  `cat <(./segv)` and `./segv <&0 & wait` are EQUIVALENT.
- **The best effort in repetitive data can be far off, with no warning.** Of 100,000 lines of `0`
  with 1% of `1`, dropping a random 1% gave 19 changed and 748 only in new, where both should be 0.
  In 2,000 CSV rows with no unique column, dropping 450 in a row and adding a 0 to each price gave
  422 only in new.
- **Ignoring an object's only member doesn't excuse its removal.** With `-t meta.at=ignore`,
  `{"id":1,"meta":{"at":1}}` against `{"id":1,"meta":{}}` is changed. NOTES.md says this only of arrays.
