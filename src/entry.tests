import ./changes
import ./samples { declared, json_record }
import ./sketch { Sketch }

test "an entry gives back its record" (line: Int, text: Text, fields: List<Field>) {
  record = Record.new(line, text, fields)
  expect Entry(record, declared([each("*=exact", "*=case", "*=space", "*=ignore")])).record()
    == record
}

const values: List<Text> = [
  "1",
  "1.0",
  `"1"`,
  "null",
  `"null"`,
  `""`,
  `"a b"`,
  `"A B"`,
  `" a  b"`,
  "[]",
  "[1]",
  `["1"]`,
  `["a","b"]`,
  `["ab",""]`,
  "[[1],[2]]",
  "[[1,2]]",
  `{"a":"x"}`,
  `{"a":"X"}`,
  `{"b":"x"}`,
  `{"a":"x","b":"x"}`,
]

fn record_with(value: Str) -> Record { json_record("\{\"k\":{value},\"v\":0}") }

test "records have the same essence exactly if they match" {
  rule: (Text, Text) = (each("k", "k[]", "k.a"), each("exact", "case", "space", "ignore"))
  tolerances = Tolerances.of([rule], [], :paths)
  records = values.map(value => record_with(value))
  for was in records {
    for now in records {
      expect (Entry(was, tolerances).essence == Entry(now, tolerances).essence)
        == changes.is_match(was, now, tolerances)
    }
  }
}

// These records all have "v" in common, so only their keys can keep two sketches apart.
test "keys agree as they do when the order matters" {
  rule: (Text, Text) = (each("k", "k.a"), each("exact", "case", "space"))
  tolerances = Tolerances.of([rule], [each("k", "k[]", "k[][]", "k.a")], :paths)
  records = values.map(value => record_with(value))
  for was in records {
    for now in records {
      expect (Entry(was, tolerances).key == Entry(now, tolerances).key)
        == (Sketch(was, tolerances).gain(Sketch(now, tolerances)) > 0)
    }
  }
}
