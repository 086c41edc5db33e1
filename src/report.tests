import ./samples { declared, json_record }
import ./verdict { outcome, outcome_of }

test "the commonest kinds come first, and the rest are summed up" {
  olds: List<Text> = [
    "id=1;n=a;p=1", "id=2;n=b;p=1", "id=3;n=c;p=1", "id=4;n=d;p=1", "id=5;p=1", "id=6;n=f",
  ]
  news: List<Text> = ["id=1;n=A;p=3", "id=2;n=B;p=1", "id=3;n=C;p=1", "id=4;p=1", "id=5;p=2"]
  expect text_of(outcome(olds, news, ["p=1"]), 2) == """
    DIFFERENT

    old: 6 records, exited with 0
    new: 5 records, exited with 0

      1  matched (1 within tolerance)
      4  changed
      1  only in old
      0  only in new

    Changed records, by kind
      2 records: n changed case
        old line 2, new line 2
          n: "b" -> "B"
      1 record: n changed case, p increased
        old line 1, new line 1
          n: "a" -> "A"
          p: "1" -> "3"
      1 record of other kinds

    Changed records, by field
      3  n changed case
      1  p increased
      and others

    Only in old: 1 record
      line 6: id=6;n=f

    """
}

test "a tolerance for a field that never appears gets a warning" {
  text = text_of(outcome(["a=1"], ["a=1;b=1"], ["a=1", "b=ignore", "typo=1", "*=case"]), 1)
  expect text.count("Warning") == 1 and text.contains(`no record has the field "typo"`)
}

test "an example shows the difference, even if it's invisible or deep in a long value" {
  expect escaped("é \t\u{a0}\u{1b}" + system.decode_file_name([0xe9])) == `é \t\u{a0}\u{1b}\xe9`
  padding = "é".repeat(500)
  text = text_of(outcome(["{padding}old{padding}"], ["{padding}new{padding}"]), 1)
  expect text.contains("éoldé") and text.contains("énewé") and text.size < 600
}

test "an example tells a tab from a backslash and a t" {
  expect text_of(outcome(["a\tb"], [`a\tb`]), 1).contains(`line: "a\tb" -> "a\\tb"`)
}

test "two different values are never shown alike" {
  pieces = ["", `\`, "\t", "t", "\n", "n", "\u{a0}", `u{a0}`, "\u{10fee9}", "xe9"]
  var shown = Map<Text, Text>()
  for first in pieces {
    for second in pieces {
      for third in pieces {
        text = "{first}{second}{third}"
        expect shown.get_or_insert(value_text(Value { text }, 0), text) == text
      }
    }
  }
}

fn plain_text(change: Change) -> Text { change_text(change, declared([])) }

// Each step down into a JSON value, with the text around what's below it, and how it's shown.
table Step  | opening: Str | closing: Str | shown: Str {
  item      | "[0, "       | "]"          | "[1]"
  plain     | `{"a": `     | "}"          | ".a"
  brackets  | `{"b[]": `   | "}"          | `["b[]"]`
  quote     | `{"\"[]": `  | "}"          | `["\\"[]"]`
  backslash | `{"[]\\": `  | "}"          | `["[]\\\\"]`
}

test "an example names the very place that changed" (steps: List<Step>) {
  path = [Step.item] + steps.first_items(8)
  opening = path.map(step => step.opening).join("")
  closing = path.reversed().map(step => step.closing).join("")
  was = json_record("{opening}1{closing}")
  now = json_record("{opening}2{closing}")
  expect changes.between(was, now, declared([])).map(plain_text)
    == [path.map(step => step.shown).join("") + ": 1 -> 2"]
}

// What becomes of an item that was 5.
table Edit | text: Str {
  kept     | "5"
  raised   | "6"
  lowered  | "4"
}

fn arrays_record(lists: [List<Edit>], value: fn(Edit) -> Text) -> Record {
  members = List.filled_by(lists.size, at => "\"v{at}\":[{lists[at].map(value).join(",")}]")
  json_record("\{\"id\":1,{members.join(",")}}")
}

test "an example shows three changes of each part, in order, and counts all the rest" (
  lists: [List<Edit>; 2],
) {
  var expected = List<Text>(), left_out = 0
  for number, edits in lists {
    for at, made in edits {
      if made is :kept { continue }
      if edits[..at].count(earlier => earlier == made) < 3 {
        expected.push("v{number}[{at}]: 5 -> {made.text}")
      } else {
        left_out += 1
      }
    }
  }

  if left_out == 1 { expected.push("and 1 more change") }
  if left_out > 1 { expected.push("and {left_out.with_commas()} more changes") }
  (was, now) = (arrays_record(lists, _ => "5"), arrays_record(lists, made => made.text))
  text = text_of(outcome_of([was], [now]), 1)
  expect text.lines().filter_map(line => line.strip_prefix("      ")).join("\n")
    == expected.join("\n")
}

table Leaf     | json: Str | is_blank: Bool {
  null         | "null"    | true
  blank        | `""`      | true
  empty_array  | "[]"      | true
  empty_object | `{}`      | true
  word         | `"[...]"` | false
  zero         | "0"       | false
}

// The members are named so that one's name begins another's, or looks like a path.
table Member | json: Str | shown: Str {
  plain      | `"a"`     | ".a"
  longer     | `"a-"`    | ".a-"
  dotted     | `"a.a"`   | `["a.a"]`
  brackets   | `"[]"`    | `["[]"]`
}

type Tree = leaf(Leaf) | array(Tree, Tree?) | object(Member, Tree, Tree?)

// Its children, each with the text before it in the JSON, and the step that leads to it.
fn Tree.children(self) -> List<(Text, Text, Tree)> {
  match self {
    :leaf(_) => []
    :array(first, none) => [("", "[0]", first)]
    :array(first, some(second)) => [("", "[0]", first), ("", "[1]", second)]
    :object(name, first, none) => [("{name.json}:", name.shown, first)]
    :object(name, first, some(second)) => [
      ("{name.json}:", name.shown, first),
      (`"b":`, ".b", second),
    ]
  }
}

fn Tree.json(self) -> Text {
  inside = @children().map(((name, _, child)) => name + child.json()).join(",")
  match self {
    :leaf(leaf) => leaf.json
    :array(_, _) => "[{inside}]"
    :object(_, _, _) => "\{{inside}}"
  }
}

fn Tree.add_places(self, path: Str, edit places: Map<Text, Tree>) {
  places[if path.is_empty() { "(value)" } else { path.trim_prefix(".") }] = self
  for (_, step, child) in @children() { child.add_places("{path}{step}", edit places) }
}

fn shown_tree(tree: Tree?) -> Text {
  match tree {
    none => "(absent)"
    some(:leaf(leaf)) => leaf.json
    some(:array(_, _)) => "[...]"
    some(:object(_, _, _)) => `{...}`
  }
}

// This goes by the JSON itself, where the program only has the fields that it was flattened into.
test "each change shows what the two records have at that place" (was: Tree, now: Tree) {
  var olds = Map<Text, Tree>(), news = Map<Text, Tree>()
  was.add_places("", edit olds)
  now.add_places("", edit news)
  var expected = List<Text>(), expected_kinds = Map<Text, Text>()
  for place in Set.of(olds.keys() + news.keys()) {
    (a, b) = (olds.get(place), news.get(place))
    if a == b or not (a is some(:leaf(_)) or b is some(:leaf(_))) { continue }
    text = "{place}: {shown_tree(a)} -> {shown_tree(b)}"
    expected.push(text)
    if a is some(:array(_, _) | :object(_, _, _)) and b is some(:leaf(leaf)) {
      expected_kinds[text] = if leaf.is_blank { "emptied" } else { "changed type" }
    } else if b is some(:array(_, _) | :object(_, _, _)) and a is some(:leaf(leaf)) {
      expected_kinds[text] = if leaf.is_blank { "filled in" } else { "changed type" }
    }
  }

  found =
    changes.between(json_record(was.json()), json_record(now.json()), Tolerances.of([], [], :paths))
  expect found.map(plain_text).sorted() == expected.sorted()
  for change in found {
    if expected_kinds.get(plain_text(change)) is some(label) { expect change.how().label == label }
  }
}

// Two spellings that one rule takes for the same, and that may differ in size.
table Respelling | rule: Str | was: Str     | now: Str {
  same           | "case"    | "é-"         | "é-"
  capital        | "case"    | "a"          | "A"
  sharp          | "case"    | "ß"          | "SS"
  kelvin         | "case"    | "k"          | "\u{212a}"
  wider          | "space"   | "b c"        | "b     c"
  no_break       | "space"   | "b\u{a0}\tc" | "b c"
}

test "a long value is shown from 50 bytes before the first difference that isn't excused" (
  drawn: List<Respelling>,
) {
  rules: List<Text> = each(["case"], ["space"], ["case", "space"])
  pieces = drawn.filter(piece => rules.has(piece.rule))
  (indent, filler) =
    (if rules.has("space") { " ".repeat(each(0, 200)) } else { "" }, "0".repeat(50))
  was = "{indent}{pieces.map(piece => piece.was).join("")}{filler}"
  now = "{pieces.map(piece => piece.now).join("")}{filler}"
  rest = "z".repeat(49)
  text = text_of(
    outcome(
      ["{was}1{rest}z"],
      ["{now}9{rest}z"],
      rules.map(rule => "line={rule}").map(rule => rule[..]),
    ),
    1,
  )
  lead = (if was.size > 50 { "..." } else { "" }, if now.size > 50 { "..." } else { "" })
  expect text.contains("line: \"{lead.0}{filler}1{rest}...\" -> \"{lead.1}{filler}9{rest}...\"\n")
}

test "a rule that excuses nothing in a long value doesn't move the cut" {
  (was, now) = each(("é", "è"), ("a b", "ab"), ("a", "a b"), ("a b", "a c"))
  start = "é".repeat(100)
  (olds, news) = (start + was, start + now)
  rules = each(["line=case"], ["line=space"])
  expect text_of(outcome([olds], [news], rules), 1) == text_of(outcome([olds], [news]), 1)
}

test "a word that was added after a long gap is shown" {
  text = text_of(outcome(["a"], ["a{" ".repeat(200)}word"], ["line=space"]), 1)
  expect text.contains("word\"")
}
