fn accepts(rules: [Str], was: Str, now: Str) -> Bool {
  tolerances = Tolerances.of(rules.map(rule => (copy "x", copy rule)), [], :flat)
  tolerances.for_field("x").accepts(Value { text: was }, Value { text: now })
}

test "each rule excuses its own kind of difference, and no other" {
  changes = [
    ("Straße", "STRASSE"),
    ("a  b ", "a b"),
    ("0.1", "0.11"),
    ("200", "198"),
    ("a b", "ab"),
  ]
  expected = [("case", 0), ("space", 1), ("0.01", 2), ("1%", 3)]
  for (rule, excused) in expected {
    for index, (was, now) in changes { expect accepts([rule], was, now) == (index == excused) }
  }

  expect changes.all(((was, now)) => accepts(["ignore"], was, now) and not accepts([], was, now))
}

test "rules for one field add up" {
  expect accepts(["case", "space"], " Ann", "ANN")
  expect accepts(["space", "0"], " 1.50", "1.5") and not accepts(["0"], " 1.50", "1.5")
  expect accepts(["1", "1%"], "0", "1") and accepts(["1", "1%"], "1000", "1010")
  expect not accepts(["1", "1%"], "1000", "1011")
}

test "a later limit replaces an earlier one of its kind, and exact cancels all before it" {
  expect not accepts(["5", "1"], "0", "2") and accepts(["1", "5"], "0", "2")
  expect not accepts(["ignore", "case", "exact"], "a", "A") and accepts(["exact", "case"], "a", "A")
}

test "a number's tolerance doesn't excuse what isn't a number" {
  expect not accepts(["1000"], "0", each("", "NaN", "n/a"))
}

// Each piece is given with what it is once case is left out. A gap is whitespace.
table Piece  | text: Str  | folded: Str | is_gap: Bool {
  lower      | "s"        | "s"         | false
  upper      | "S"        | "s"         | false
  sharp      | "ß"        | "ss"        | false
  accented   | "Š"        | "š"         | false
  hyphen     | "-"        | "-"         | false
  zero_width | "\u{200b}" | "\u{200b}"  | false
  space      | " "        | " "         | true
  tab        | "\t"       | "\t"        | true
  no_break   | "\u{a0}"   | "\u{a0}"    | true
}

fn essence(pieces: [Piece], ignores_case: Bool, ignores_spacing: Bool) -> Text {
  var text = "", is_after_gap = false
  for piece in pieces {
    if ignores_spacing and piece.is_gap {
      is_after_gap = not text.is_empty()
      continue
    }

    if is_after_gap { text.add(" ") }
    text.add(if ignores_case { piece.folded } else { piece.text })
    is_after_gap = false
  }

  text
}

test "case and space leave out what they name, and nothing else" (pieces: List<Piece>) {
  tolerance = Tolerance { ignores_case: each(true, false), ignores_spacing: each(true, false) }
  expect tolerance.normalize(pieces.map(piece => piece.text).join(""))
    == essence(pieces, tolerance.ignores_case, tolerance.ignores_spacing)
}

test "* covers only the fields that have no rule of their own" {
  tolerances = Tolerances.of([("id", "exact"), ("*", "1"), ("name", "case")], [], :flat)
  for field in ["id", "name", "price"] {
    expect tolerances.for_field(field).accepts(Value { text: "1" }, Value { text: "2" })
      == (field == "price")
  }
}

test "a rule that makes no sense is refused" {
  expect accepts([each("", "-1", "%", "1%%", "roughly")], "", "") fails UnknownRule { .. }
}

// If each dot cost a lookup of all that's before it, this would run far over a test's time limit.
test "the rules for a huge name are quickly found" {
  tolerances = Tolerances.of([("a", "ignore")], [], :paths)
  expect tolerances.for_field("a[\"{".".repeat(4_000_000)}\"]").is_ignored
}
