fn accepts(rules: [Str], was: Str, now: Str) -> Bool {
  var tolerances = Tolerances.none_declared()
  for rule in rules { tolerances.declare("x", rule) }
  tolerances.for_field("x").accepts(Value { text: was }, Value { text: now })
}

test "each rule excuses its own kind of difference, and no other" {
  changes = [
    ("Straße", "STRASSE"),
    ("a  b ", "a b"),
    ("0.1", "0.11"),
    ("200", "198"),
    ("a b", "ab"),
  ]
  expected = [("case", 0), ("space", 1), ("0.01", 2), ("1%", 3)]
  for (rule, excused) in expected {
    for index, (was, now) in changes { expect accepts([rule], was, now) == (index == excused) }
  }

  expect changes.all(((was, now)) => accepts(["ignore"], was, now) and not accepts([], was, now))
}

test "rules for one field add up" {
  expect accepts(["case", "space"], " Ann", "ANN")
  expect accepts(["space", "0"], " 1.50", "1.5") and not accepts(["0"], " 1.50", "1.5")
  expect accepts(["1", "1%"], "0", "1") and accepts(["1", "1%"], "1000", "1010")
  expect not accepts(["1", "1%"], "1000", "1011")
}

test "a number's tolerance doesn't excuse what isn't a number" {
  expect not accepts(["1000"], "0", each("", "NaN", "n/a"))
}

test "* covers only the fields that have no rule of their own" {
  var tolerances = Tolerances.none_declared()
  for (field, rule) in [("id", "exact"), ("*", "1"), ("name", "case")] {
    tolerances.declare(field, rule)
  }

  for field in ["id", "name", "price"] {
    expect tolerances.for_field(field).accepts(Value { text: "1" }, Value { text: "2" })
      == (field == "price")
  }
}

test "a rule that makes no sense is refused" {
  expect accepts([each("", "-1", "%", "1%%", "roughly")], "", "") fails UnknownRule { .. }
}
