// A record in a form that sorts next to the records that it can be paired with.
import bytes { Bytes }
import ./records { Field, Record, Value, ValueType }
import ./tolerances { Tolerances }

// The first three parts are encoded lists of fields, and not hashes, so no two can collide. Entries
// are ordered part by part.
pub type Entry {
  pub readonly key: List<u8>,       // empty if it has no key field
  pub readonly essence: List<u8>,   // its fields, once ignore, case and space are applied
  pub readonly spelling: List<u8>,  // its fields as they were, or empty if that's the same
  pub readonly line: Int,
  text: Text,
}

pub Entry is Ordered, Bytes

pub fn Entry.new(record: Record, tolerances: Tolerances) -> Entry {
  var key = List<Field>(), essence = List<Field>()
  for field in record.fields {
    tolerance = tolerances.for_field(field.name)
    if tolerance.is_ignored { continue }
    value = Value { ..field.value, text: tolerance.normalize(field.value.text) }
    match tolerances.key_part(field.name, tolerance) {
      :nothing => {}
      :text => key.push(Field { name: field.name, value: Value { text: value.text } })
      :text_and_shape => key.push(Field { ..field, value })
    }

    essence.push(Field { ..field, value })
  }

  Entry {
    key: if key.is_empty() { [] } else { encode(key) },
    essence: encode(essence),
    spelling: if essence == record.fields { [] } else { encode(record.fields) },
    line: record.line,
    text: record.text,
  }
}

pub fn Entry.record(take self) -> Record {
  encoded = if @spelling.is_empty() { @essence[..] } else { @spelling[..] }
  fields = decode(encoded)
  Record.new(@line, take @text, fields)
}

pub fn Entry.has_fields_of(self, other: Entry) -> Bool {
  @essence == other.essence and @spelling == other.spelling
}

// Puts it in a form that sorts by its line.
pub fn Entry.by_line(take self) -> (Int, Entry) { (@line, self) }

// A tuple takes much less room than a `Field`, whose parts would each be written with a name.
fn encode(fields: [Field]) -> List<u8> {
  bytes.encode(fields.map(field => {
    (field.name[..], field.indexes, field.value.text[..], Int(field.value.value_type))
  }))
}

fn decode(encoded: [u8]) -> List<Field> {
  parts = bytes.try_decode<List<(Str, List<Int>, Str, Int)>>(encoded) else panic("it was encoded")
  parts.map(((name, indexes, text, value_type)) => {
    Field { name, indexes, value: Value { text, value_type: ValueType.all[value_type] } }
  })
}
