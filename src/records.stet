// What both versions' outputs are turned into, whatever their format.

// Only JSON has numbers, booleans and the like. In the other formats a value is text, though in
// CSV, as in JSON, it may be `malformed`.
pub type ValueType =
  | text
  | number
  | boolean
  | null
  | empty_container
  | full_container  // Only a change has one, since a record has its contents as fields.
  | malformed       // A record that doesn't fit the format, which no column's value can equal.

pub data Value { text: Text, value_type: ValueType = :text }

// Fields are compared, grouped and given tolerances by `name`, such as "items[].price". Inside a
// JSON array, `indexes` says which item this is.
pub data Field { name: Text, value: Value, indexes: List<Int> = [] }

// The only field of a record that doesn't fit the format.
pub const unparsed = "(unparsed)"

// The only field of a JSON line that has no members or items.
pub const lone_value = "(value)"

pub type Record {
  pub readonly line: Int,            // where it begins in its version's output, counted from 1
  pub readonly text: Text,           // as it was written, without its last line feed
  pub readonly fields: List<Field>,  // sorted, so that two records can be compared in one pass
}
  claim every i in 0..@fields.size, j in i..@fields.size { not @fields[j].comes_before(@fields[i]) }

pub fn Field.comes_before(self, other: Field) -> Bool {
  if @name == other.name { @indexes < other.indexes } else { @name < other.name }
}

// The sort is stable, so columns that share a name are compared in their order.
pub fn Record.new(line: Int, take text: Text, take fields: List<Field>) -> Record {
  fields.sort_with((a, b) => a.comes_before(b))
  Record { line, text, fields }
}

// A record that isn't divided into fields.
pub fn Record.whole(line: Int, text: Str, field_name: Str) -> Record {
  Record.new(line, text, [Field { name: field_name, value: Value { text } }])
}
