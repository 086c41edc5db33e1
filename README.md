# oldnew

Before you replace a data-cleaning script, see how the rewrite behaves on real input. `oldnew`
streams the same input to both versions, compares their output as it arrives, finds its place again
after added or missing records, and groups the differences into a few kinds. It runs on Linux, and
needs bash.

Build it with `stet build -o tmp/oldnew`, and put that on your PATH.

```sh
printf '%s\n' id,name,price 1,ann,2.50 2,bo,3.10 3,Cy,4.00 4,di,9.99 5,Ed,1.00 > people.csv
oldnew people.csv --format csv --tolerance price=0.01 \
  --old 'cat' \
  --new 'sed -E "/^2,/d; 2,6s/,[a-z]/\U&/; s/4.00/4.01/; s/1.00/1.50/"'
```
```text
DIFFERENT

old: 5 records, exited with 0
new: 4 records, exited with 0

  1  matched (1 within tolerance)
  3  changed
  1  only in old
  0  only in new

Changed records, by kind
  2 records: name changed case
    old line 2, new line 2
      name: "ann" -> "Ann"
    old line 5, new line 4
      name: "di" -> "Di"
  1 record: price increased
    old line 6, new line 5
      price: "1.00" -> "1.50"

Only in old: 1 record
  line 3: 2,bo,3.10
```

The input is a file or standard input. Each command is a bash line that reads standard input and
writes records to standard output.

| Option | |
|-|-|
| `-f`, `--format` | `lines` (the default, with one field called `line`), `csv`, `tsv` or `jsonl`. JSON fields have names such as `address.city` and `items[].price` |
| `--no-header` | CSV or TSV output has no header, so its fields are `1`, `2` and so on |
| `-t`, `--tolerance FIELD=RULE` | `0.01` (absolute), `0.5%` (of the old value), `case`, `space`, `ignore` or `exact`. Repeat it to combine rules. The field `*` covers those with no rule of their own |
| `-k`, `--key FIELD` | Only pair records that agree on this field. It can be repeated. Without it, records are paired by how alike they are |
| `--lookahead N` | The longest run of added or missing records to see across (20,000) |
| `--timeout 10m` | Stop a version that's still running after this long |
| `--kinds N`, `--examples N` | How many kinds to list (10), and how many examples of each (3) |

| Exit code | |
|-|-|
| 0 | Equivalent |
| 1 | Different |
| 2 | They couldn't be compared: a bad option, unreadable input, or no room for a temporary file |
| 3 | A version ended abnormally: a nonzero exit anywhere in its pipeline, a signal, the timeout, or a process left running |

If one version runs far ahead, the backlog of input and output goes to nameless files in `$TMPDIR`.
Memory depends on `--lookahead` and not on the input's size. Two million CSV rows of seven fields
took 3 s and 13 MB when they all matched, and 16 s and 200 MB when they all changed. Outputs that
have nothing to do with each other are slower, at about 10,000 records a second.

## What's proved
- Each record that reaches the comparison is counted once, as matched, changed or on one side only,
  and each changed pair is counted in one kind or among the other kinds. Splitting the output into
  records, and printing the counts, are only tested.
- A comparison gives exit code 0 only if both versions are recorded as having exited with 0, and no
  record was counted as changed or on one side only. An exit is recorded as 0 only if the system
  reported 0 and all of the output was read.
- Comparing two records overlooks no field: if it finds no change, each field is ignored, or is in
  both with values that its tolerance accepts. With no tolerance, only equal values are accepted.
- If the records in sight are the same but for one that's missing at the front, that step of the
  alignment sets one record aside and pairs none. That the rest of the run then matches is tested.

## What's only tested
- Finding the place again after long gaps, scattered omissions and changes to every record. This is
  a best effort: in very repetitive data, several alignments can be equally right.
- That timing doesn't change the counts, the arithmetic of tolerances, and the names of the kinds.
- On real processes: that both get the same input, that one can finish before the other reads
  anything, and that no process or file is left behind.

NOTES.md has the finer rules.
