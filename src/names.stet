// Which fields a name on the command line covers.
import ./records { Record, lone_value, unparsed }

// Only JSON's fields are named by paths, as in "items[].price".
pub type Naming = flat | paths

// A name covers its own field, and every field below it.
pub fn Naming.covers(self, name: Str, field: Str) -> Bool {
  name == field or @is_above(name, field)
}

pub fn Naming.is_above(self, name: Str, field: Str) -> Bool {
  self is :paths
    and name.size < field.size
    and begins_step(field[name.size])
    and field.bytes[..name.size] == name.bytes
    and may_have_fields_below(name)
}

// A record has a named field if it has any field that the name covers.
pub fn Naming.is_in(self, name: Str, record: Record) -> Bool {
  record.fields.any(field => @covers(name, field.name))
}

pub fn begins_step(byte: u8) -> Bool { byte is '.' | '[' }

// Follows a path from its start, to tell which characters are in a quoted name such as `["b.c"]`.
pub type Quoting { pub readonly is_quoted: Bool = false, is_escaped: Bool = false }

pub fn Quoting.new() -> Quoting { Quoting {} }

pub fn Quoting.pass(edit self, c: Char) {
  if c == '"' and not @is_escaped { @is_quoted = not @is_quoted }
  @is_escaped = c == '\\' and @is_quoted and not @is_escaped
}

// A name that ends inside quotes, such as `a["b`, has only part of a member's name.
fn may_have_fields_below(name: Str) -> Bool {
  claim never panics

  var quoting = Quoting()
  for byte in name.bytes { quoting.pass(Char(byte)) }
  not (quoting.is_quoted or name.is_empty() or name == lone_value or name == unparsed)
}
