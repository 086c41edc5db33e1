// JSON output: which fields a rule or a key covers, and how changes are shown.
import exec { Script }
import server/scenarios { CommandResult, run_command }
import ../main { both, count_of, prints, prints_lines, with_versions }

with scenarios

// Each step down into a JSON value, with the text around what's below it, and how it's named.
table Step  | opening: Str | closing: Str | spelling: Str {
  item      | "["          | "]"          | "[]"
  plain     | `{"a":`      | "}"          | ".a"
  longer    | `{"a2":`     | "}"          | ".a2"
  dotted    | `{"a.a":`    | "}"          | `["a.a"]`
  quote     | `{"\"[]":`   | "}"          | `["\"[]"]`
  backslash | `{"a\\":`    | "}"          | `.a\`
}

table Rule | text: Str | excuses_case: Bool | excuses_number: Bool {
  exact    | "exact"   | false              | false
  case     | "case"    | true               | false
  numeric  | "1"       | false              | true
  ignore   | "ignore"  | true               | true
}

type Depth = Int where 1 <= it <= 3

// A name for the first `depth` steps to a field, unless `detour` replaces the last of them. With no
// rule, it's a key.
data Mention { depth: Depth, detour: Step?, rule: Rule? }

fn Mention.path(self, field: [Step]) -> List<Step> {
  field[..@depth - 1] + [@detour else field[@depth - 1]]
}

fn Mention.option(self, field: [Step]) -> Text {
  name: Text = @path(field).map(step => step.spelling).join("").trim_prefix(".")
  if @rule is some(rule) { "-t '{name}={rule.text}'" } else { "-k '{name}'" }
}

fn leads_to(path: [Step], end: [Step]) -> Bool { end.first_items(path.size) == path }

fn prints_at(field: [Step], value: Str) -> Script {
  opening = field.map(step => step.opening).join("")
  prints(opening + value + field.reversed().map(step => step.closing).join(""))
}

test "a JSON tolerance covers its own path, and no change of type" {
  was = prints(`{"items": [{"price": 1}, {"price": 2}], "price": 3, "note": null}`)
  now = prints(`{"items": [{"price": 1.5}, {"price": "2"}], "price": 3.5}`)
  with_versions(was, now, () => {
    expect run_command("{both} -f jsonl -t items[].price=1").stdout.contains("""
        1 record: items[].price changed type, note removed, price increased
          old line 1, new line 1
            items[1].price: 2 -> "2"
            note: null -> (absent)
            price: 3 -> 3.5

      """)
  })
}

test "a rule for a JSON array covers its items" {
  was = prints_lines([`{"id":1,"tags":[],"at":"x"}`, `{"id":2,"tags":["a"],"at":"x"}`])
  now = prints_lines([`{"id":1,"tags":[],"at":"y"}`, `{"id":2,"tags":["b"],"at":"y"}`])
  with_versions(was, now, () => {
    result = run_command("{both} -f jsonl -k id -t *=ignore -t tags=exact")
    expect result.exit_code == 1 and result.stdout.ends_with("""
        1  matched (1 within tolerance)
        1  changed
        0  only in old
        0  only in new

      Changed records, by kind
        1 record: tags[] replaced
          old line 2, new line 2
            tags[0]: "a" -> "b"

      """)
  })
}

test "a rule for a JSON object gives way to a nearer one" {
  was = prints_lines([
    `{"id":1,"meta":{"at":"x","cost":{"net":1.00}},"meta2":"p"}`,
    `{"id":2,"meta":{"at":"x","cost":{"net":2.00}},"meta2":"p"}`,
    `{"id":3,"meta":{"at":"x","cost":{"net":3.00}},"meta2":"p"}`,
  ])
  now = prints_lines([
    `{"id":1,"meta":{"at":"y","cost":{"net":1.01}},"meta2":"p"}`,
    `{"id":2,"meta":{"at":"y","cost":{"net":2.50}},"meta2":"p"}`,
    `{"id":3,"meta":{"at":"y","cost":{"net":3.00}},"meta2":"q"}`,
  ])
  with_versions(was, now, () => {
    result = run_command("{both} -f jsonl -t meta.cost=0.01 -t meta=ignore")
    expect result.exit_code == 1 and result.stdout.ends_with("""
        1  matched (1 within tolerance)
        2  changed
        0  only in old
        0  only in new

      Changed records, by kind
        1 record: meta.cost.net increased
          old line 2, new line 2
            meta.cost.net: 2.00 -> 2.50
        1 record: meta2 replaced
          old line 3, new line 3
            meta2: "p" -> "q"

      """)
  })
}

test "an array that became empty is excused by its own name, and not by that of its items" {
  with_versions(prints(`{"id":1,"tags":["a"]}`), prints(`{"id":1,"tags":[]}`), () => {
    result = run_command("{both} -f jsonl -t tags[]=ignore")
    expect result.exit_code == 1 and result.stdout.contains("  1 record: tags emptied\n")
    expect run_command("{both} -f jsonl -t tags=ignore").exit_code == 0
  })
}

test "a rule for the empty name excuses nothing in JSON, and gets the warning" {
  with_versions(prints_lines([`{"id":1,"n":5}`]), prints_lines([`{"id":1,"n":6}`]), () => {
    expect run_command("{both} -f jsonl -t =ignore") == CommandResult {
      exit_code: 1,
      stdout: """
        DIFFERENT

        old: 1 record, exited with 0
        new: 1 record, exited with 0

          0  matched
          1  changed
          0  only in old
          0  only in new

        Warning: no record has the field "".

        Changed records, by kind
          1 record: n increased
            old line 1, new line 1
              n: 5 -> 6

        """,
    }
  })
}

// This goes by the steps to a field, where the program only has the text of its name.
test "a JSON field is judged by the nearest name that covers it" (
  field: [Step; 3],
  drawn: List<Mention>,
  wildcard: Rule?,
  is_number: Bool,
) {
  mentions = drawn.first_items(4)
  keys = mentions.filter(each => each.rule is none).map(each => each.path(field))
  var loosened = List<List<Step>>()
  for mention in mentions {
    if mention.rule is some(:ignore | :numeric) { loosened.push(mention.path(field)) }
    if mention.rule is some(:exact) { loosened.retain(path => path != mention.path(field)) }
  }

  is_refused = loosened.any(path => keys.any(key => leads_to(key, path)))
  covering = mentions.filter(each => leads_to(each.path(field), field))
  nearest = covering.filter(each => covering.all(other => other.depth <= each.depth))
  var is_excused = false
  for rule in if nearest.is_empty() { [wildcard] } else { nearest.map(each => each.rule) } {
    given = rule else continue
    is_excused = given != :exact
      and (is_excused or if is_number { given.excuses_number } else { given.excuses_case })
  }

  var options = mentions.map(each => each.option(field))
  if wildcard is some(rule) { options.push("-t *={rule.text}") }
  (was, now) = if is_number { ("1", "2") } else { (`"x"`, `"X"`) }
  with_versions(prints_at(field, was), prints_at(field, now), () => {
    result = run_command("{both} -f jsonl {options.join(" ")}")
    is_any_unseen = covering.size < mentions.size
    if is_refused {
      expect result.exit_code == 2 and result.stderr.starts_with("oldnew: --key")
      return
    }

    expect result.stdout.contains("Warning: no record has") == is_any_unseen
    if is_excused {
      expect result.exit_code == if is_any_unseen and wildcard is not none { 2 } else { 0 }
    } else {
      expect result.exit_code == 1
      expect count_of("only in old", result.stdout) == Int(keys.any(key => leads_to(key, field)))
    }
  })
}

test "a key covers what's below it, and takes no rule from above" {
  was = prints_lines([
    `{"m":{"at":"x","id":{"n":1}},"v":"a"}`,
    `{"m":{"at":"x","id":{"n":2}},"v":"b"}`,
  ])
  now = prints_lines([
    `{"m":{"at":"y","id":{"n":1}},"v":"a"}`,
    `{"m":{"at":"y","id":{"n":3}},"v":"b"}`,
  ])
  with_versions(was, now, () => {
    result = run_command("{both} -f jsonl -t m=ignore -k m.id")
    expect result.exit_code == 1 and result.stdout.ends_with("""
        1  matched (1 within tolerance)
        0  changed
        1  only in old
        1  only in new

      Only in old: 1 record
        line 2: \{"m":\{"at":"x","id":\{"n":2}},"v":"b"}

      Only in new: 1 record
        line 2: \{"m":\{"at":"y","id":\{"n":3}},"v":"b"}

      """)
    refusal = run_command("{both} -f jsonl -k m -t m.at=ignore")
    expect refusal.exit_code == 2 and refusal.stdout == ""
    expect refusal.stderr.starts_with("oldnew: --key m:") and refusal.stderr.contains("m.at")
    expect run_command("{both} -f jsonl -k m -t m.at=ignore -t m.at=exact").exit_code == 1
  })
}

test "records are paired only if they agree on all that's below a key" {
  values = [
    "[[1],[2]]",
    "[[1,2]]",
    "[[2,1]]",
    `[[1,"2"]]`,
    "[]",
    `{"a":1}`,
    `{"b":1}`,
    `{"a":1,"b":1}`,
  ]
  (was, now) = (each(values), each(values))
  with_versions(
    prints("\{\"m\":{was},\"v\":\"a x\"}"),
    prints("\{\"m\":{now},\"v\":\"a y\"}"),
    () => {
      expect count_of("changed", run_command("{both} -f jsonl -k m").stdout) == Int(was == now)
    },
  )
}

test "a field below a key may have its own case rule, and stays part of the key" {
  (name, paired) = each(("ANN", 1), ("Bo", 0))
  was = prints(`{"m":{"n":1,"who":"Ann"},"v":1}`)
  with_versions(was, prints("\{\"m\":\{\"n\":1,\"who\":\"{name}\"},\"v\":2}"), () => {
    expect count_of("changed", run_command("{both} -f jsonl -k m -t m.who=case").stdout) == paired
  })
}

test "a key's own value pairs records by its text, and a change of type is reported" {
  with_versions(prints(`{"id":1}`), prints(`{"id":"1"}`), () => {
    expect run_command("{both} -f jsonl -k id").stdout.contains("1 record: id changed type")
  })
}

test "an example gives the position in an array whose name has brackets" {
  with_versions(prints(`{"ids[]": [1, 2]}`), prints(`{"ids[]": [1, 3]}`), () => {
    expect run_command("{both} -f jsonl").stdout.contains(`["ids[]"][1]: 2 -> 3`)
  })
}

test "an example shows the first three changes for each part of its kind" {
  was = prints(`{"id":1,"v":[1,2,3,4,5,6],"who":"ann"}`)
  with_versions(was, prints(`{"id":1,"v":[2,3,4,5,6,1],"who":"Ann"}`), () => {
    result = run_command("{both} -f jsonl")
    expect result.exit_code == 1 and result.stdout.ends_with("""
        1 record: v[] increased, v[] decreased, who changed case
          old line 1, new line 1
            v[0]: 1 -> 2
            v[1]: 2 -> 3
            v[2]: 3 -> 4
            v[5]: 6 -> 1
            who: "ann" -> "Ann"
            and 2 more changes

      Changed records, by field
        1  v[] increased
        1  v[] decreased
        1  who changed case

      """)
  })
}

test "an array or object with contents in just one version was emptied, filled in or retyped" {
  was = prints_lines([`{"id":1,"tags":["a"]}`, `{"id":2,"addr":null}`, `{"id":3,"v":[7]}`])
  now = prints_lines([`{"id":1,"tags":[]}`, `{"id":2,"addr":{"city":"Oslo"}}`, `{"id":3,"v":7}`])
  with_versions(was, now, () => {
    expect run_command("{both} -f jsonl -k id {each("", "--any-order")}") == CommandResult {
      exit_code: 1,
      stdout: """
        DIFFERENT

        old: 3 records, exited with 0
        new: 3 records, exited with 0

          0  matched
          3  changed
          0  only in old
          0  only in new

        Changed records, by kind
          1 record: tags emptied, tags[] removed
            old line 1, new line 1
              tags: [...] -> []
              tags[0]: "a" -> (absent)
          1 record: addr filled in, addr.city added
            old line 2, new line 2
              addr: null -> \{...}
              addr.city: (absent) -> "Oslo"
          1 record: v changed type, v[] removed
            old line 3, new line 3
              v: [...] -> 7
              v[0]: 7 -> (absent)

        Changed records, by field
          1  tags emptied
          1  tags[] removed
          1  addr filled in
          1  addr.city added
          1  v changed type
          1  v[] removed

        """,
    }
  })
}

test "a whole line can be emptied" {
  was = prints("[7]\n")
  with_versions(was, prints("[]\n"), () => {
    expect run_command("{both} -f jsonl") == CommandResult {
      exit_code: 1,
      stdout: """
        DIFFERENT

        old: 1 record, exited with 0
        new: 1 record, exited with 0

          0  matched
          1  changed
          0  only in old
          0  only in new

        Changed records, by kind
          1 record: (value) emptied, [] removed
            old line 1, new line 1
              (value): [...] -> []
              [0]: 7 -> (absent)

        Changed records, by field
          1  (value) emptied
          1  [] removed

        """,
    }
  })
}
