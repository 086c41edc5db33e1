import ./samples { declared, record }

fn tally_of(pairs: [(Str, Str)], max_kinds: Size = 10) -> Tally {
  var tally = Tally.new(max_examples: 2, max_kinds: max_kinds)
  for index, (old_text, new_text) in pairs {
    was = record(old_text, index + 1)
    now = record(new_text, index + 1)
    tally.add_pair(was, now, changes.between(was, now, declared(["t=1"])))
  }

  tally
}

test "records are grouped by which fields changed and how" {
  tally = tally_of([
    ("a=1;b=x", "a=2;b=x"),
    ("a=1;b=x", "a=2;b=X"),
    ("a=5;b=y", "a=9;b=y"),
    ("a=1;a=1", "a=2;a=3"),
    ("a=1;t=1", "a=1;t=2"),
    ("a=1", "a=1"),
  ])
  expect tally.counts == Counts { matched: 2, changed: 4 } and tally.tolerated == 1
  expect tally.kinds.map((kind, group) => (kind.size, group.count)) == [(1, 3), (2, 1)]
  expect tally.kinds.values()[0].examples.map(example => example.old_line) == [1, 3]
  expect tally.by_field.values() == [4, 1]
}

test "a kind that there's no room for is still counted" {
  tally = tally_of([("a=1", "a=2"), ("b=1", "b=2"), ("a=3", "a=4")], max_kinds: 1)
  expect tally.counts.changed == 3 and tally.ungrouped == 1 and tally.kinds.values()[0].count == 2
}

test "only the first records on one side are kept as examples" {
  var tally = Tally.new(max_examples: 1)
  for text in ["a", "b"] { tally.add_one_sided(:new_version, record(text)) }
  expect tally.counts == Counts { new_only: 2 } and tally.new_only_examples == [record("a")]
}
