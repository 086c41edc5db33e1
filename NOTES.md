# Notes

## Rules that must always hold
1. Every output record is counted once: as matched, as changed, or as found on one side only. Output
   that a kill cut off needn't all be counted, and such a run is inconclusive.
2. One missing record doesn't make later matching records count as changed.
3. The versions are only called equivalent if both ended normally, with the same exit code, and
   nothing differs. With `--any-order`, each record then has a matching partner of its own.
4. A difference is excused only by the rules of the nearest name that covers its field, or by `*` if
   no name does, and only within those rules. If a named field was never seen, nothing that `*`
   excused leads to exit code 0.
5. Both versions get all of the same input, and neither has to wait for the other.
6. Timing decides nothing. The same two outputs give the same counts, and how busy the comparison is
   never decides whether a version ended normally, `--timeout` aside.
7. When the comparison ends, nothing that it started is still running, and no file is left behind.
8. An example's shown and left-out changes add up to all the changes in its record, and it never
   calls a field absent from a record that has it.
9. With `--any-order`, shuffling the records of either output changes neither the four counts, nor
   the number within tolerance, nor the exit code. If no key repeats within a version, two records
   with the same key are paired.
10. `--allow-exit` never changes a count, a kind or an example. Within README.md's limits, it never
    hides an earlier step's failure in a pipeline on the command line.

## Other rules
### How a version ends
- Exiting with an allowed code before the input has ended, as `head` does, is normal.
- If a version leaves a process running, the report gives that as the reason if its code is allowed,
  and otherwise gives the code.
- If a lingering process was still writing when it was killed, as `yes &` is, its version's output is
  taken to end about 8 MB after its shell did, or wherever the comparison had got to by then.
- A version's standard error isn't compared, and the end of it is shown if it ended abnormally.
- If an allowed code hid a failure, the version gets the code of the last step that failed, in the
  latest such pipeline. One allowed code can't hide it behind another, as in `{ a | b; } | c`.
- A pipeline under `set +o pipefail` isn't checked. One in a sourced file is only checked if the
  command line itself has a `|`.
- On a line that the traps check, bash quotes their `eval` in a syntax error on the first line. If a
  signal kills the line's last command, the report gives bash's code for it, such as 137, and not the
  signal's name.
- Whether a pipeline may be tested is judged partly from the line's words, so a few lines are refused
  that hide nothing. A refusal prints no report, whatever the other version did.
- SIGINT, SIGTERM and SIGHUP kill both versions, and no report is printed.

### Records and fields
- How a record is spelled isn't compared in CSV, TSV or JSON: quoting, escapes, the order of JSON
  members, and LF against CR LF. With `lines`, a CR is part of the line. A missing last line feed
  only matters in CSV that then ends in a bare CR. CSV and JSON skip a byte-order mark. In TSV, one
  makes the headers differ, but isn't part of the column's name.
- A header isn't a record. But headers that differ, even in order, make the versions different.
  Ignored columns are left out of that. A cell beyond the header is named by its number.
- A blank line is a record. So is one that doesn't fit the format, whose only field is `(unparsed)`.
  That includes JSON that repeats a name, has half a surrogate pair, nests over 100 deep, escapes
  one of the private characters U+10FE00 to U+10FEFF, or has paths that add up to over 1 MiB plus
  256 times its length.
- A CSV quote that isn't properly closed spoils only its own line. But a malformed CSV header is an
  `(unparsed)` record, and so is every row after it. With `--no-header`, such rows are split as usual.
- JSON arrays are compared by position. A member whose name is empty or has one of `.[("` is written
  in brackets, as in `a["b.c"]`, and a line that isn't an object or an array has the field `(value)`.
  `(value)` and `(unparsed)` have nothing below them.

### Tolerances and keys
- `1.0` and `1` differ, unless the field has a numeric tolerance, which may be `0`. Only `ignore`
  excuses a change of JSON type, or a field that's absent on one side.
- A numeric tolerance includes its edge. With an absolute and a relative one, either will do. A
  number of over 5,000 digits, or with an exponent beyond 5,000, is compared as text.
- `space` ignores whitespace at the ends, and how much there is between words. `exact` cancels the
  earlier rules for its field, and a later absolute or relative limit replaces the earlier one.
- `tags[]=ignore` still reports an array that became empty. `tags=ignore` doesn't.
- A record has a named field if it has any field that the name covers.
- If any field is a key or has a rule of its own, `*` doesn't cover `(unparsed)`, since such a record
  may hold that field. A column that's named `(unparsed)` takes the same rules as a malformed row, but
  the two differ in type, so they only match if that name is ignored.
- A key, or a field below one, may have `case` or `space`, and stays part of the key. Ignoring it or
  giving it a numeric tolerance is refused. A key takes no rule from `*`, or from a name above it.
- As a key's own value, `1` pairs with `"1"`, and is a change of type. Below a key, types and array
  positions have to agree too.
- `--any-order` with no key refuses a numeric tolerance even on `*`, or on a field that's also ignored.
  One that a later `exact` cancelled doesn't count.

### Pairing in order
- A record that moved counts once as only in old and once as only in new, but two records that
  swapped places can count as changed.
- Without a key, two records can be a changed pair if some field shares a word, or each has only one
  field. Where a missing record and a changed one explain things equally well, it's taken as missing.
- Where two values alternate, one missing record can be explained from either side. It's decided
  where the pattern ends, however far off that is. If neither side fits there, old has the extra one.
- If records average over 1 KiB, the lookahead shrinks to about N KiB of them, but not below 32.
  Each field counts for at least 16 bytes, so it also shrinks for tables of over about 50 columns.
- After a gap longer than the lookahead, records may be paired wrongly. The report may warn that it
  had little to go by, but such a gap doesn't always get that warning.

### The report
- Only the first 10,000 kinds are kept apart, and later ones count among the "other kinds". The list
  by field has the same limit. With `--any-order`, the first are those with the earliest old lines.
- The warning about repeated keys doesn't count a record that has no key field.
- Where one version has a JSON array or object with contents and the other has any other value, it's
  shown as `[...]` or `{...}`. It's "emptied" if it became `[]`, `{}`, `null` or `""`, "filled in" for
  the reverse, and otherwise "changed type". A whole line counts too, as `(value)`. An array against
  an object, both with contents, only gets the changes below it.
- For each part of its kind, such as `v[] increased`, an example shows the first three changes. They
  go by field name and then position. One last line counts all the rest, as in `and 2 more changes`.
- An example shows 100 bytes of a longer value, from 50 before the first difference that `case` and
  `space` don't excuse. That place is found in each value by itself.
- The report spells out most invisible characters with a backslash, and doubles a real backslash.
  U+FE0F is among those that it doesn't spell out.
