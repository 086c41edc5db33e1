// Flattens a JSON value into fields with names such as "address.city" and "items[].price".
import json
import ./names { Quoting }
import ./records { Field, Record, Value, lone_value, unparsed }

// Each field has its whole path, so a long name above many values would take quadratic memory.
const spare_name_bytes = 1 << 20
const name_bytes_per_byte = 256

type NamesTooLong {}

// Returns none unless the text is JSON that can be read with nothing lost. The parser refuses a
// repeated name, but it would read every half of a surrogate pair as the same character.
pub fn fields_of(text: Str) -> List<Field>? {
  if json.has_lone_surrogate(text) or may_escape_raw_byte(text) { return none }
  document = json.parse_with(text, json.Options {}) catch _ { return none }
  var fields = List<Field>(), room = spare_name_bytes + name_bytes_per_byte * text.size
  add_fields(edit fields, edit room, document.root(), "", []) catch _ { return none }
  fields
}

// The decoder keeps a byte that isn't UTF-8 as one of these private characters, so an escape of one
// would be read as the same value.
fn may_escape_raw_byte(text: Str) -> Bool {
  (text.contains(`\ud`) or text.contains(`\uD`)) and text.lower_ascii().contains(`\udbff\ude`)
}

// The parser's limit on nesting bounds this recursion.
fn add_fields(
  edit fields: List<Field>,
  edit room: Int,
  node: json.Node,
  name: Str,
  indexes: [Int],
) {
  room -= name.size
  if room < 0 { fail NamesTooLong {} }
  size_before = fields.size
  value = match node.value() {
    :text(text) => Value { text }
    :number(text) => Value { text, value_type: :number }
    :bool(truth) => Value { text: "{truth}", value_type: :boolean }
    :null => Value { text: "null", value_type: :null }
    :list(items) => {
      var index = 0
      for item in items {
        add_fields(edit fields, edit room, item, "{name}[]", indexes + [index])
        index += 1
      }

      if fields.size > size_before { return }
      Value { text: "[]", value_type: :empty_container }
    }
    :object(members) => {
      for member in members {
        add_fields(edit fields, edit room, member.value, member_name(name, member.name), indexes)
      }

      if fields.size > size_before { return }
      Value { text: `{}`, value_type: :empty_container }
    }
    :missing | :raw => panic("every value was parsed")
  }

  fields.push(Field {
    name: if name.is_empty() { lone_value } else { name },
    value,
    indexes: copy indexes,
  })
}

const special_in_names = ascii_set(".[(\"")

// A name that could be mistaken for a path is quoted, so that no two places share a name.
fn member_name(parent: Str, name: Str) -> Text {
  if name.is_empty() or name.find_in(special_in_names) is not none {
    return "{parent}[{json.quote(name)}]"
  }

  if parent.is_empty() { name } else { "{parent}.{name}" }
}

// Puts a field's positions into its name, as in "items[2].price".
pub fn place_of(name: Str, indexes: [Int]) -> Text {
  var place = "", used = 0, previous = ' ', quoting = Quoting()
  for c in name.chars {
    if previous == '[' and c == ']' and not quoting.is_quoted and used < indexes.size {
      place.add_int(indexes[used])
      used += 1
    }

    quoting.pass(c)
    previous = c
    place.push_char(c)
  }

  place
}

// Finds the arrays and objects with this name that have contents, by their positions. `depth` is
// how many arrays the name is inside.
pub fn containers_named(name: Str, depth: Size, record: Record) -> Map<List<Int>, Value> {
  var found = Map<List<Int>, Value>()
  path = if name == lone_value { "" } else { name }
  for start in if path.is_empty() { [""] } else { ["{path}.", "{path}["] } {
    first = record.fields.partition_point(field => field.name < start)
    for field in record.fields[first..] {
      if not field.name.starts_with(start) { break }
      if field.name == lone_value or field.name == unparsed { continue }
      text = if field.name[path.size..].starts_with("[]") { "[...]" } else { `{...}` }
      _ = found.get_or_insert_by(copy field.indexes[..depth], () => Value {
        text,
        value_type: :full_container,
      })
    }
  }

  found
}
