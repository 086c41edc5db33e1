# oldnew

Before you replace a data-cleaning script, see how the rewrite behaves on real input. `oldnew`
streams the same input to both versions, compares their output as it arrives, finds its place again
after added or missing records, and groups the differences into a few kinds. It runs on Linux, and
needs bash.

Build it with `stet build -o tmp/oldnew`, and put that on your PATH.

```sh
printf '%s\n' id,name,price 1,ann,2.50 2,bo,3.10 3,Cy,4.00 4,di,9.99 5,Ed,1.00 > people.csv
oldnew people.csv --format csv --tolerance price=0.01 \
  --old 'cat' \
  --new 'sed -E "/^2,/d; 2,6s/,[a-z]/\U&/; s/4.00/4.01/; s/1.00/1.50/"'
```
```text
DIFFERENT

old: 5 records, exited with 0
new: 4 records, exited with 0

  1  matched (1 within tolerance)
  3  changed
  1  only in old
  0  only in new

Changed records, by kind
  2 records: name changed case
    old line 2, new line 2
      name: "ann" -> "Ann"
    old line 5, new line 4
      name: "di" -> "Di"
  1 record: price increased
    old line 6, new line 5
      price: "1.00" -> "1.50"

Only in old: 1 record
  line 3: 2,bo,3.10
```

The input is a file or standard input. Each command is a bash line that reads standard input and
writes records to standard output. Join a command's steps with `&&`, so that a failure in any of them
counts: as in bash, `crash; cleanup` ends normally.

| Option | |
|-|-|
| `-f`, `--format` | `lines` (the default, with one field called `line`), `csv`, `tsv` or `jsonl`. JSON fields have names such as `address.city` and `items[].price` |
| `--no-header` | CSV or TSV output has no header, so its fields are `1`, `2` and so on |
| `-t`, `--tolerance FIELD=RULE` | `0.01` (absolute), `0.5%` (of the old value), `case`, `space`, `ignore` or `exact`. The rule is what follows the last `=`, so a name may be empty or have `=` in it. Repeat it to combine rules. `*` covers the fields that no name covers |
| `-k`, `--key FIELD` | Only pair records that agree on this field, and on all that's below it. It can be repeated. Without it, records are paired by how alike they are |
| `--any-order` | Pair records however far apart they are, as below |
| `--allow-exit CODE` | Take this exit code, from 0 to 125, to be as good as 0, as below. It can be repeated |
| `--lookahead N` | The longest run of added or missing records to see across (20,000) |
| `--timeout 10m` | Stop a version that's still running after this long by the clock. A slow comparison counts toward the timeout, since a version may wait for its output to be read, and so does slow input |
| `--kinds N`, `--examples N` | How many kinds to list (10), and how many examples of each (3) |

| Exit code | |
|-|-|
| 0 | Equivalent |
| 1 | Different, in their records, their headers or their exit codes |
| 2 | They couldn't be compared: a bad option, unreadable input, no room for a temporary file, or a line that `--allow-exit` can't check. Or a named field was never seen, as below |
| 3 | A version ended abnormally: a nonzero exit that isn't allowed, anywhere in its pipeline, a signal, the timeout, or a process left running |

In JSON, a name covers its own field and every field below it. So `meta` covers `meta.at`, `meta[]`,
`meta[].x` and `meta["b.c"]`, but not `meta2`. A field takes the rules of the nearest name that covers
it, and those alone. In the other formats, the columns `a` and `a.b` are unrelated.

A rule or a key for a field that no record has gets a warning. It may be misspelled, which would leave
the real field to `*`. So if there's a rule for `*` too, a run that would be equivalent is headed
`INCONCLUSIVE: a named field was never seen` when any pair matched only within tolerance, or `*` hid
a difference between the headers.

If one version runs far ahead, the backlog of input and output goes to nameless files in `$TMPDIR`.
Memory depends on `--lookahead` and on the largest record, and not on the input's size, except that
an unclosed CSV quote holds all that follows it, up to the next quote. Two million CSV rows of seven
fields took 3 s and 13 MB when they all matched, and 16 s and 200 MB when they all changed. Outputs
that have nothing to do with each other are slower, at about 10,000 records a second.

A version's processes get one second to end after its shell has, and are then killed. Meanwhile their
output is read as it comes, into `$TMPDIR` if need be, and the time that they wait for that doesn't
count. So a helper such as `> >(sort)` isn't hurried by a slow comparison. A leftover such as `yes &`
can take a few gigabytes there before it's killed.

## Exit codes that you expect
Some commands exit with a nonzero code though their work is done, as `grep` does with 1 when it keeps
nothing. `--allow-exit 1` makes that a normal end for both versions, and 0 always is one. The report
gives the real code, and doesn't show the standard error of a version that ended normally.

The rewrite has to keep the code. If both versions ended normally but with different codes, the run
is DIFFERENT even if every record matches, and the report says:

```text
The exit codes differ
  old: 4
  new: 0
```

With `--allow-exit 1`, `crash | grep x` still ends abnormally, with the code of `crash`. That holds
whenever a version ends with an allowed code other than 0, and a pipeline anywhere on its command
line gave that code over an earlier step's failure: in braces, parentheses, a loop, a function or
`eval`, or before `rc=$?; exit $rc`. There are three limits:

- A pipeline inside a script, or inside `bash -c`, isn't seen.
- Nor is a step whose code bash drops, as in `cat <(crash)`, `crash & wait` or `crash; cleanup`.
- A crash that itself exits with an allowed code is taken as normal.

The check uses bash's traps, so a loop of bash's own commands takes about 15 microseconds longer for
each. A line that they can't check is refused with exit code 2, as it ends:

- It sets a DEBUG, ERR or RETURN trap, removes an EXIT trap, or has `set +E` or `set +T`.
- It ends with an allowed code other than 0, no hidden failure was found, and a pipeline that's
  tested, as by `&&`, `||` or `if`, may have been the last thing in an `eval` or in some kinds of
  subshell. Examples are `eval 'a | b' && c`, `for ...; do a | b && c; done | d` and
  `( (a) | (b) && c )`. Put such a pipeline in a function, or such a loop in braces.
- It ends in that way, and may have taken a pipeline's code from `wait`, as in `a | b & wait $!`.

## Outputs in any order
If a version writes its records in another order, as one that works in parallel may, add
`--any-order`. Records are then paired one for one, and each step takes what the earlier ones left:

1. Records with the very same fields and values match.
2. Records that differ only as `ignore`, `case` and `space` allow match within tolerance.
3. If a key has exactly one record left in each version, those two are a pair, matched or changed. A
   record with no key field takes no part, so without `--key`, nothing counts as changed.
4. All the rest are only in old or only in new.

Steps 1 and 2 take each version's earliest records. A numeric tolerance only applies in step 3, so
it's refused without `--key`. `--lookahead` has no effect, and the order of columns still matters.

**If a key repeats,** so that it has records left in both versions and more than one in either,
they're all one-sided, and a warning counts them. With a numeric tolerance, that can give DIFFERENT
where another pairing would match. Add a further `--key` that tells those records apart.

Both outputs are sorted in nameless files in `$TMPDIR`, and are paired once both versions have
ended. Memory doesn't grow with their size, but the files do, so `$TMPDIR` should be on a disk. For
CSV, allow about seven times the size of both outputs together, and more for very short values, long
column names, or `ignore`, `case` and `space`. Two million rows of seven fields, reversed and all
changed, took 20 s, 50 MB and 1.8 GB of files. Ten million took 90 s, 50 MB and 9 GB of files.

## What's proved
The proofs begin with the records that reach the comparison, and end with the counts and the exit
code. They hold for any lookahead and any order of arrival. Two records *match* if, ignored fields
aside, they have the same fields, and each new value is within its field's tolerance of the old one.
An *allowed* code is 0, or one that the command line gives to `--allow-exit`. What's said of exit
code 0 doesn't apply to `--help`.

A version's exit code is the one that bash gives for its whole command line. That a step's crash
shows in that code isn't proved, and isn't always so. Bash drops the code of a step in `<(...)` or in
the background, and finding a crash behind an allowed code is only tested.

That all of a version's output reaches the comparison isn't proved either. If a process is killed
while it's still writing, the run is inconclusive, and its counts leave out what was lost.

Telling whether two headers agree is only tested, and so is splitting each `FIELD=RULE` in two.

Without `--any-order`:

- **Every record is counted once.** The two outputs can be lined up, in order, to give exactly the
  counts: each matched pair does match, each changed pair doesn't, and the rest are on one side
  only. Each changed pair is counted in one kind or among the other kinds.
- **A single missing record doesn't disturb the rest.** If one version lacks one record, and nothing
  else differs, that record is counted on one side only and all the rest are matched. With any second
  difference, even another missing record far away, the alignment is only tested, and records that
  have a match may be counted as changed or on one side only.
- **Exit code 0 means that the outputs match record for record,** under the tolerances on the
  command line, that the headers agree, and that both versions are recorded as having exited with
  the same allowed code. Whenever all that is so, the verdict is "equivalent", unless a named field
  was never seen and `*` may have excused it.
- The comparison only ever waits for a version whose output hasn't ended.

With `--any-order`, the proofs can't see through the sorting. That the records which come out of it
are the very ones that went in is only tested.

- **The counts add up to the number of records that each version gave.** Each matched pair does
  match, each changed pair doesn't, and each changed pair is counted in one kind or among the other
  kinds.
- **Exit code 0 means that every record that came out has a matching partner of its own,** under the
  tolerances on the command line, that the headers agree, and that both versions are recorded as
  having exited with the same allowed code. That a record's partner is found, if it has one, is only
  tested.

Either way:

- A version is recorded as having ended normally only if the system reported that code, all of the
  output was read, and no failure was found behind the code. Passing each exit on to the comparison,
  as that of the right version, is only tested.
- **Two versions that ended differently are never called equivalent,** and neither are two that
  ended abnormally in the same way. Whether such a run then exits with 1 or with 3 is only tested.
- **If a named field was never seen, `*` passes no changed record.** With a rule for `*`, and a rule
  or key for a field that no record has, exit code 0 means that each pair has the very same fields
  and values. Telling whether `*` hid a difference between the headers is only tested.
- **A field gets the rules of the nearest name that covers it, and no others.** `*` only covers
  fields that no rule's or key's name covers, and a field is part of a key if any key covers it.
  Giving each field its name, and telling whether one name covers another, are only tested.
- **A tolerance accepts what's within it, and nothing else.** Unless the field is ignored, the values
  have the same type, and either they're equal once `case` and `space` are applied, or they're
  numbers within a declared limit, by exact arithmetic. Reading a number from its text, folding case
  and finding whitespace are only tested.
- **An example shows or counts each change.** The changes that it shows and the number that it
  leaves out add up to all that it was given. That it's given all of its record's changes, which ones
  it shows, and printing them, are only tested.

The proofs are about runs that finish. That a run ends, and doesn't panic, isn't proved. They assume
the claims of Stet's libraries, and that reading a number and applying `case` and `space` return.

## What's checked at run time
- The search for an alignment only proposes pairs. If they were out of order or out of range, the
  program would panic, and give no verdict.
- With `--any-order`, there's no verdict if the sorting gives back fewer records than it was given.

## What's only tested
- Splitting each output into records and fields, passing them all to the comparison, and printing
  the report with its examples, its names for the kinds and its count of matches "within tolerance".
- Finding the place again after long gaps, scattered omissions and changes to every record. This is
  a best effort: it may miss the best alignment in repetitive data, or among close numbers that
  have a numeric tolerance.
- With `--any-order`: the four steps, the count of repeated keys and the order of the examples,
  against a plain model; that shuffling changes no count; and memory, which slow/any_order.sh tries
  on ten million rows.
- With `--allow-exit`: that it changes no count, kind or example, and that an allowed code doesn't
  hide the failure of an earlier step in a pipeline, on some 650 shapes of command line.
- That timing doesn't change the counts, beyond the cases that are proved above.
- That only records with the same key are paired, and which options are refused.
- On real processes: that both get the same input, that either can finish before the other reads
  anything, that a busy comparison doesn't change how one ends, that a signal gives no verdict, and that no process or file is left behind.

NOTES.md has the finer rules.
