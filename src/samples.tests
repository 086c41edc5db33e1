// Builds records and tolerances for the tests.
import ./json_fields
import ./records { Field, Record, Value }
import ./tolerances { Tolerances }

// With so few values, generated records are often equal.
pub type Digit = Int where 0 <= it <= 2

// Reads a text such as "id=1;name=Ann". One with no "=" is a plain line.
pub fn record(text: Str, line: Int = 1) -> Record {
  if not text.contains("=") { return Record.whole(line, text, "line") }
  fields = text.split(';').map(part => {
    (name, value) = part.cut('=')
    Field { name, value: Value { text: value else "" } }
  })

  Record.new(line, text, fields)
}

// Reads each text as `record` does, and numbers the lines from 1.
pub fn numbered(texts: [Text]) -> List<Record> {
  List.filled_by(texts.size, at => record(texts[at], at + 1))
}

pub fn json_record(text: Str) -> Record {
  Record.new(1, text, json_fields.fields_of(text) else panic("a test's JSON is valid"))
}

// Reads rules such as "price=0.01".
pub fn declared(rules: [Str]) -> Tolerances {
  var pairs = List<(Text, Text)>()
  for rule in rules {
    (field, some(limit)) = rule.cut('=') else panic("a rule has an =")
    pairs.push((field, limit))
  }

  Tolerances.of(pairs, [], :flat) catch _ { panic("a test's rules are valid") }
}
