import ./records { ValueType }
import ./samples { Digit, declared, record }

fn shown(was: Str, now: Str, rules: [Str] = []) -> Text {
  between(record(was), record(now), declared(rules))
    .map(found => "{found.field} {found.how().name}")
    .join(", ")
}

test "each way of changing has its name" {
  cases = [
    ("a", "", "emptied"),
    ("", "a", "filled"),
    ("9", "10", "increased"),
    ("-1", "-2", "decreased"),
    ("007", "7.0", "number_format"),
    ("a b", " ab", "spacing"),
    ("École", "éCOLE", "letter_case"),
    ("Mr Bo", "Bo", "shortened"),
    ("Bo", "Bob", "extended"),
    ("Bo", "Al", "replaced"),
  ]
  for (was, now, how) in cases { expect shown("x={was}", "x={now}") == "x {how}" }
}

test "a number that becomes a string changed type" {
  was = Value { text: "1", value_type: :number }
  expect Change { field: "x", indexes: [], was, now: Value { text: "1" } }.how() == :retyped
}

// A value of each sort that JSON has, with how it changes into each of them, in this order.
const json_changes: List<(Text, ValueType, Text)> = [
  ("null", :null, "- retyped filled filled filled"),
  ("", :text, "retyped - filled filled filled"),
  ("[]", :empty_container, "emptied emptied - filled retyped"),
  ("[...]", :full_container, "emptied emptied emptied - retyped"),
  ("0", :number, "emptied emptied retyped retyped -"),
]

test "a JSON value is emptied, filled in or retyped, according to what it was and what it is" {
  (old_text, old_type, expected) = each(json_changes)
  was = Value { text: old_text, value_type: old_type }
  found = json_changes.map(((text, value_type, _)) => {
    now = Value { text, value_type }
    if was == now { "-" } else { Change { field: "x", indexes: [], was, now }.how().name }
  })

  expect found.join(" ") == expected
}

test "fields are found by name, and tolerances apply to their own field" {
  expect shown("a=1;b=2", "b=2;a=1") == ""
  expect shown("a=1;b=2;d=4", "b=2;c=3;d=5") == "a removed, c added, d increased"
  expect shown("a=1;b=1;c=1", "a=2;b=2;d=1", ["a=1", "c=ignore", "d=1"]) == "b increased, d added"
}

type Name = a | b | c

fn record_of(values: Map<Name, Digit>) -> Record {
  Record.new(1, "", values.map((name, n) => Field {
    name: name.name,
    value: Value { text: "{n}" },
  }))
}

test "it finds the fields that a lookup by name finds" (
  was: Map<Name, Digit>,
  now: Map<Name, Digit>,
) {
  var expected = List<Text>()
  if was.get(:a) != now.get(:a) { expected.push("a") }
  if was.get(:b) is some(x) and now.get(:b) is some(y) {
    if (x - y).abs() > 1 { expected.push("b") }
  } else if was.has(:b) or now.has(:b) {
    expected.push("b")
  }

  found = between(record_of(was), record_of(now), declared(["b=1", "c=ignore"]))
  expect found.map(each => each.field) == expected
}
