// A record in a form that sorts next to the records that it can be paired with.
import bytes { Bytes }
import ./records { Field, Record, Value }
import ./tolerances { Tolerances }

// The first three parts are encoded lists of fields, and not hashes, so no two can collide. Entries
// are ordered part by part.
pub type Entry {
  pub readonly key: List<u8>,       // empty if it has no key field
  pub readonly essence: List<u8>,   // its fields, once ignore, case and space are applied
  pub readonly spelling: List<u8>,  // its fields as they were, or empty if that's the same
  pub readonly line: Int,
  text: Text,
}

pub Entry is Ordered, Bytes

pub fn Entry.new(record: Record, tolerances: Tolerances) -> Entry {
  var key = List<Field>(), essence = List<Field>()
  for field in record.fields {
    tolerance = tolerances.for_field(field.name)
    if tolerance.is_ignored { continue }
    value = Value { ..field.value, text: tolerance.normalize(field.value.text) }
    if tolerances.is_below_key(field.name) {
      key.push(Field { ..field, value })
    } else if tolerance.is_key {
      // A key's own field goes by its text alone.
      key.push(Field { name: field.name, value: Value { text: value.text } })
    }

    essence.push(Field { ..field, value })
  }

  Entry {
    key: if key.is_empty() { [] } else { bytes.encode(key) },
    essence: bytes.encode(essence),
    spelling: if essence == record.fields { [] } else { bytes.encode(record.fields) },
    line: record.line,
    text: record.text,
  }
}

pub fn Entry.record(take self) -> Record {
  encoded = if @spelling.is_empty() { @essence[..] } else { @spelling[..] }
  fields = bytes.try_decode<List<Field>>(encoded) else panic("they were encoded")
  Record.new(@line, take @text, fields)
}

pub fn Entry.has_fields_of(self, other: Entry) -> Bool {
  @essence == other.essence and @spelling == other.spelling
}

// Puts it in a form that sorts by its line.
pub fn Entry.by_line(take self) -> (Int, Entry) { (@line, self) }
