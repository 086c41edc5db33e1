// Why one pass over two sorted records finds a change exactly when they don't match.
part of changes

// Whether the records match from these fields on.
spec fn rest_agrees(was: Record, i: Int, now: Record, j: Int, tolerances: Tolerances) -> Bool {
  opaque

  0 <= i <= was.fields.size
    and 0 <= j <= now.fields.size
    and all_agree(
      compared(was.fields[i..], tolerances),
      compared(now.fields[j..], tolerances),
      tolerances,
    )
}

proof fn first_compared(fields: [Field], at: Int, tolerances: Tolerances) {
  require 0 <= at < fields.size

  claim compared(fields[at..], tolerances)
    == if tolerances.for_field(fields[at].name).is_ignored {
      compared(fields[at + 1..], tolerances)
    } else {
      [fields[at]] + compared(fields[at + 1..], tolerances)
    }
}

proof fn none_comes_before(record: Record, at: Int, tolerances: Tolerances) {
  require 0 <= at < record.fields.size

  claim every field in compared(record.fields[at..], tolerances) {
    not field.comes_before(record.fields[at])
  }
}

proof fn one_step(was: Record, i: Int, now: Record, j: Int, tolerances: Tolerances) {
  require 0 <= i <= was.fields.size, 0 <= j <= now.fields.size

  claim if i < was.fields.size
      and (j == now.fields.size or was.fields[i].comes_before(now.fields[j])) {
    rest_agrees(was, i, now, j, tolerances)
      == (tolerances.for_field(was.fields[i].name).is_ignored
        and rest_agrees(was, i + 1, now, j, tolerances))
  }

  claim if j < now.fields.size
      and (i == was.fields.size or now.fields[j].comes_before(was.fields[i])) {
    rest_agrees(was, i, now, j, tolerances)
      == (tolerances.for_field(now.fields[j].name).is_ignored
        and rest_agrees(was, i, now, j + 1, tolerances))
  }

  claim if i < was.fields.size
      and j < now.fields.size
      and was.fields[i].name == now.fields[j].name
      and was.fields[i].indexes == now.fields[j].indexes {
    rest_agrees(was, i, now, j, tolerances)
      == (agree(was.fields[i], now.fields[j], tolerances)
        and rest_agrees(was, i + 1, now, j + 1, tolerances))
  }

  if i < was.fields.size {
    first_compared(was.fields, i, tolerances)
    none_comes_before(was, i, tolerances)
  }

  if j < now.fields.size { none_comes_before(now, j, tolerances) }
}
