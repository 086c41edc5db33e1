# oldnew

Before you replace a data-cleaning script, `oldnew` shows you how the rewrite behaves on real input.
It gives the same input to both versions, compares their output as it arrives, finds its place again
after added or missing records, and groups the differences into a few kinds. It runs on Linux, and
needs bash.

## Compare two versions
Build the program in this folder, and put it on your PATH:

```sh
stet build -o tmp/oldnew
export PATH="$PWD/tmp:$PATH"
```

In this example the old version copies a table as it is. The new one drops a row, capitalizes the
names and changes two prices, one of them by only a cent.

```sh
printf '%s\n' id,name,price 1,ann,2.50 2,bo,3.10 3,Cy,4.00 4,di,9.99 5,Ed,1.00 > people.csv
oldnew people.csv --format csv --tolerance price=0.01 \
  --old 'cat' \
  --new 'sed -E "/^2,/d; 2,6s/,[a-z]/\U&/; s/4.00/4.01/; s/1.00/1.50/"'
```
```text
DIFFERENT

old: 5 records, exited with 0
new: 4 records, exited with 0

  1  matched (1 within tolerance)
  3  changed
  1  only in old
  0  only in new

Changed records, by kind
  2 records: name changed case
    old line 2, new line 2
      name: "ann" -> "Ann"
    old line 5, new line 4
      name: "di" -> "Di"
  1 record: price increased
    old line 6, new line 5
      price: "1.00" -> "1.50"

Only in old: 1 record
  line 3: 2,bo,3.10
```

The first line is the verdict. Each record is then counted as matched, as changed, or as found in
only one version. The change from 4.00 to 4.01 is within the tolerance, so that record matches.

The input is a file or standard input. Each version is a bash command line that reads standard input
and writes records to standard output. Join its steps with `&&`, so that a failure in any of them
counts. Read the [limits](#limits) before you rely on a verdict.

| Exit code | What it means |
|-|-|
| 0 | The versions are equivalent. |
| 1 | They differ in their records, their headers or their exit codes. |
| 2 | They couldn't be compared, because of a bad option, unreadable input, no room for a temporary file, or a line that `--allow-exit` can't check. This is also the code if `*` may have excused a misspelled field. |
| 3 | A version ended abnormally. A step of its pipeline exited with a nonzero code that isn't allowed, or it was killed by a signal, ran out of time or left a process running. |

## Options
| Option | What it does |
|-|-|
| `-f`, `--format NAME` | The output is `lines` (the default), `csv`, `tsv` or `jsonl`. |
| `--no-header` | CSV or TSV output has no header, so its fields are `1`, `2` and so on. |
| `-t`, `--tolerance FIELD=RULE` | Differences in this field are excused as far as the rule allows. It can be repeated. |
| `-k`, `--key FIELD` | Records are only paired if they agree on this field. It can be repeated. Without it, records are paired by how alike they are. |
| `--any-order` | Records are paired however far apart they are. |
| `--allow-exit CODE` | This exit code, from 0 to 125, is as good as 0. It can be repeated. |
| `--lookahead N` | This is the longest run of added or missing records to see across. The default is 20,000. |
| `--timeout 10m` | A version that's still running after this long is stopped. |
| `--kinds N`, `--examples N` | The report lists this many kinds of change (10), with this many examples of each (3). |

### Tolerances and keys
A rule is a number such as `0.01`, a share of the old value such as `0.5%`, or one of the words
`case`, `space`, `ignore` and `exact`. Repeat the option to combine rules. The name `*` covers the
fields that no other name covers. The rule is what follows the last `=`, so a name may be empty or
have `=` in it.

With `lines`, each record has one field, called `line`. JSON fields have names such as
`address.city` and `items[].price`, and a rule or a key covers its own field and every field below
it. So `meta` covers `meta.at`, `meta[]`, `meta[].x` and `meta["b.c"]`, but not `meta2`. A field takes
the rules of the nearest name that covers it, and those alone. In the other formats, the columns `a`
and `a.b` are unrelated.

A rule or a key for a field that no record has gets a warning. It may be misspelled, which would leave
the real field to `*`. So if there's a rule for `*` too, a run that would be equivalent is headed
`INCONCLUSIVE: a named field was never seen` when any pair matched only within tolerance, or `*` hid
a difference between the headers.

### Outputs in any order
If a version writes its records in another order, as one that works in parallel may, add
`--any-order`. Records are then paired one for one, once both versions have ended, and each step
takes what the earlier ones left:

1. Records with the very same fields and values match.
2. Records that differ only as `ignore`, `case` and `space` allow match within tolerance.
3. If a key has exactly one record left in each version, those two are a pair, matched or changed. A
   record with no key field takes no part, so without `--key`, nothing counts as changed.
4. All the rest are only in old or only in new.

Steps 1 and 2 take each version's earliest records. A numeric tolerance only applies in step 3, so
it's refused without `--key`. `--lookahead` has no effect, and the order of columns still matters.

### Exit codes that you expect
Some commands exit with a nonzero code though their work is done, as `grep` does with 1 when it keeps
nothing. `--allow-exit 1` makes that a normal end for both versions, and 0 always is one. The report
gives the real code, and doesn't show the standard error of a version that ended normally.

The rewrite has to keep the code. If both versions ended normally but with different codes, the run
is DIFFERENT even if every record matches, and the report says that the exit codes differ.

With `--allow-exit 1`, `crash | grep x` still ends abnormally, with the code of `crash`. Within the
limits below, that holds for a pipeline anywhere on the command line: in braces, parentheses, a loop,
a function or `eval`, or before `rc=$?; exit $rc`.

## Limits
**A run can be EQUIVALENT when it shouldn't be.**

- Both versions run at once in one folder, so a shared scratch file can give a false EQUIVALENT. Give
  each version its own.
- A numeric tolerance compares numbers by value, so it passes `01234` against `1234`.
- A crash isn't seen if bash drops its code, as in `crash; cleanup`, `cat <(crash)` or
  `crash & wait`.
- An allowed code skips the steps after `&&`, so a run can be EQUIVALENT on no records.
- A crash that itself exits with an allowed code is taken as normal.
- An allowed code can hide a crash in a pipeline that's inside a script, or inside `bash -c`.
- It can also hide a crash if `ulimit -n` is below 220, or if the line redirects descriptor 219,
  which the check of pipelines uses.

**A healthy version can be inconclusive, or be refused.**

- `sort | head -3` ends with 141 on large input, since `head` closes the pipe while `sort` is still
  writing. That's an abnormal end, and `--allow-exit` doesn't go so high.
- `--timeout` goes by the clock. Slow input counts toward it, and so does a slow comparison, since a
  version may wait for its output to be read.
- A process that lingers after its version's shell has ended gets one second, and is then killed. The
  time that it waits for its output to be read doesn't count, so `> >(sort)` isn't hurried by a slow
  comparison. If it's killed while it's still writing, the counts may leave out some of its output.
- Under a nonzero `--allow-exit`, a line with `|` in it is checked by bash's traps. If they can't
  check it, it's refused with exit code 2 as it ends. That happens in three cases:
  - It sets a DEBUG, ERR or RETURN trap, removes an EXIT trap, or has `set +E` or `set +T`.
  - It ends with an allowed code other than 0, no hidden failure was found, and a pipeline that's
    tested, as by `&&`, `||` or `if`, may have been the last thing in an `eval` or in some kinds of
    subshell. Examples are `eval 'a | b' && c`, `for ...; do a | b && c; done | d` and
    `( (a) | (b) && c )`. Put such a pipeline in a function, or such a loop in braces.
  - It ends in that way, and may have taken a pipeline's code from `wait`, as in `a | b & wait $!`.

**Records can be paired wrongly.**

- Without a key, records can be paired wrongly with no warning, as when every line is one changed
  number.
- With more than one difference, the alignment is a best effort. In repetitive data, or among close
  numbers that have a numeric tolerance, records that have a match may be counted as changed or on
  one side only.
- With `--any-order`, a key may repeat, so that it has records left in both versions and more than
  one in either. They're then all one-sided, and a warning counts them. With a numeric tolerance, that
  can give DIFFERENT where another pairing would match. Add a further `--key` that tells them apart.

**Large runs take time, memory and disk.**

- Two million CSV rows of seven fields took 3 s and 13 MB when they all matched, and 16 s and 200 MB
  when they all changed. Outputs that have nothing to do with each other are slower, at about 10,000
  records a second.
- Memory depends on `--lookahead`, the largest record and the kinds of change, and not on the input's
  size. But an unclosed CSV quote holds all that follows it, up to the next quote.
- Many kinds of change in a wide table take much memory, with `--any-order` too. 10,000 rows of 300
  rounded numbers took 1.3 GB.
- If one version runs far ahead, the backlog of input and output goes to nameless files in `$TMPDIR`.
  A lingering process such as `yes &` can take a few gigabytes there before it's killed.
- `--any-order` sorts both outputs in such files, so `$TMPDIR` should be on a disk. For CSV, allow
  about seven times the size of both outputs together, and more for very short values, long column
  names, or `ignore`, `case` and `space`. Two million rows of seven fields, reversed and all changed,
  took 20 s, 50 MB and 1.8 GB of files. Ten million took 90 s, 50 MB and 9 GB of files.
- On a line that the traps check, each of bash's own commands takes about 15 microseconds longer.

## What's proved
A proof is checked by the compiler, and covers every input, where a test tries only some. These proofs
begin with the records that reach the comparison, and end with the counts and the exit code. They hold
for any lookahead and any order of arrival. Where one leaves a step to the tests, it says so.

Two records *match* if, ignored fields aside, they have the same fields, and each new value is within
its field's tolerance of the old one. An *allowed* code is 0, or one that the command line gives to
`--allow-exit`. A version's exit code is the one that bash gives for its whole command line. What's
said of exit code 0 doesn't apply to `--help`.

These are proved without `--any-order`:

- **Every record is counted once.** The two outputs can be lined up, in order, to give exactly the
  counts: each matched pair does match, each changed pair doesn't, and the rest are on one side
  only. Each changed pair is counted in one kind or among the other kinds.
- **A single missing record doesn't disturb the rest.** If one version lacks one record, and nothing
  else differs, that record is counted on one side only and all the rest are matched. With any second
  difference, even another missing record far away, the alignment is only tested.
- **Exit code 0 means that the outputs match record for record,** under the tolerances on the
  command line, that the headers agree, and that both versions are recorded as having exited with
  the same allowed code. Whenever all that is so, the verdict is "equivalent", unless a named field
  was never seen and `*` may have excused it.
- The comparison only ever waits for a version whose output hasn't ended.

With `--any-order`, the proofs can't see through the sorting. That the records which come out of it
are the very ones that went in is only tested. These are proved:

- **The counts add up to the number of records that each version gave.** Each matched pair does
  match, each changed pair doesn't, and each changed pair is counted in one kind or among the other
  kinds.
- **Exit code 0 means that every record that came out has a matching partner of its own,** under the
  tolerances on the command line, that the headers agree, and that both versions are recorded as
  having exited with the same allowed code. That a record's partner is found, if it has one, is only
  tested.

These are proved either way:

- A version is recorded as having ended normally only if the system reported that code, all of the
  output was read, and no failure was found behind the code. Passing each exit on to the comparison,
  as that of the right version, is only tested.
- **Two versions that ended differently are never called equivalent,** and neither are two that
  ended abnormally in the same way. Whether such a run then exits with 1 or with 3 is only tested.
- **If a named field was never seen, `*` passes no changed record.** With a rule for `*`, and a rule
  or key for a field that no record has, exit code 0 means that each pair has the very same fields
  and values. Telling whether `*` hid a difference between the headers is only tested.
- **A field gets the rules of the nearest name that covers it, and no others.** `*` only covers
  fields that no rule's or key's name covers, and a field is part of a key if any key covers it.
  Giving each field its name, and telling whether one name covers another, are only tested.
- **A tolerance accepts what's within it, and nothing else.** Unless the field is ignored, the values
  have the same type, and either they're equal once `case` and `space` are applied, or they're
  numbers within a declared limit, by exact arithmetic. Reading a number from its text, folding case
  and finding whitespace are only tested.
- **An example shows or counts each change.** The changes that it shows and the number that it
  leaves out add up to all that it was given. That it's given all of its record's changes, which ones
  it shows, and printing them, are only tested.

The proofs are about runs that finish. That a run ends, and doesn't panic, isn't proved. They assume
the claims of Stet's libraries, and that reading a number and applying `case` and `space` return.

## What's checked at run time
- The search for an alignment only proposes pairs. If they were out of order or out of range, the
  program would panic, and give no verdict.
- With `--any-order`, there's no verdict if the sorting gives back fewer records than it was given.

## What's only tested
Besides the steps that are named above, these have tests and no proof:

- Each `FIELD=RULE` is split in two, and bad options are refused.
- Each output is split into records and fields, and they all reach the comparison.
- Headers that differ are told apart, and only records with the same key are paired.
- The comparison finds its place again after long gaps, scattered omissions and changes to every
  record. Timing doesn't change the counts.
- The report is printed with the right examples, names for the kinds and count of matches "within
  tolerance".
- With `--any-order`, the four steps, the count of repeated keys and the order of the examples agree
  with a plain model, and shuffling changes no count. Memory stays level up to ten million rows.
- Within the limits above, a step's crash shows in its version's exit code. `--allow-exit` doesn't
  hide one, on some 650 shapes of command line, and it changes no count, kind or example.
- Real processes both get the same input, and either can finish before the other reads anything. A
  busy comparison doesn't change how one ends, a signal gives no verdict, and no process or file is
  left behind.

## Working on it
NOTES.md has the rules that must always hold, and the finer ones that this page leaves out. Check a
change with `stet prove --thorough` and `stet test --thorough --scripts`.

In src/, supervisor.stet runs the two versions on one thread, and runner.stet compares their output on
another. comparison.stet pairs records in order, and pool.stet in any order. verdict.stet decides the
answer, and report.stet writes it.

Each module's tests are beside it. The tests in src/scenes/ run the whole program on a simulated
machine, and the scripts in test/ run it on real processes. slow/any_order.sh tries ten million rows,
and has to be run by hand.
