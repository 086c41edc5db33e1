// Turns one version's output into records, wherever its chunks happen to end. Nothing is rejected
// or skipped: what doesn't fit the format becomes a record with one field, and is compared as text.
import csv
import streams
import system
import ./json_fields
import ./names { Naming }
import ./records { Field, Record, Value, unparsed }

pub type Format = lines | csv | tsv | jsonl

pub fn Format.naming(self) -> Naming {
  if self is :jsonl { :paths } else { :flat }
}

pub data Layout { format: Format = :lines, has_header: Bool = true }

// An unclosed quote can hold back any number of rows, so they're handed over a few at a time.
const max_batch = 1024

const byte_order_mark = "\u{feff}"

pub type Decoder {
  layout: Layout,
  unread: List<u8> = [],
  lines: streams.LineReader,
  rows: csv.LineReader,
  pub readonly has_ended: Bool = false,
  pub readonly header: List<Text>? = none,
}

pub fn Decoder.new(layout: Layout) -> Decoder {
  var rows = csv.line_reader(',')
  rows.max_row_bytes = system.no_limit
  rows.reread_after_error = true  // A stray quote then spoils only its own line.
  Decoder { layout, lines: streams.LineReader.new(system.no_limit), rows }
}

pub fn Decoder.add(edit self, take chunk: List<u8>) { @unread.append(chunk) }

pub fn Decoder.end(edit self) { @has_ended = true }

// Returns some of the records that are complete, and is only empty if there are none.
pub fn Decoder.next_records(edit self) -> List<Record> {
  var found = List<Record>()
  while found.size < max_batch {
    next = if @rows.reread_next() is some(step) {
      @read_csv(step)
    } else if @next_line() {
      // This conversion is one to one, so bytes that aren't UTF-8 are still compared exactly.
      @read_line(system.decode_file_name(@lines.line_with_ending()))
    } else if @has_ended and @rows.is_mid_row() {
      @read_csv(@rows.end())
    } else {
      break
    }

    if next is some(record) { found.push(record) }
  }

  found
}

fn Decoder.next_line(edit self) -> Bool {
  @lines.next_from_buffer(edit @unread, @has_ended) catch _ { panic("lines have no limit") }
}

fn Decoder.read_line(edit self, line: Str) -> Record? {
  (number, text) = (@lines.number, line.trim_suffix("\n"))
  match @layout.format {
    :lines => Record.whole(number, text, "line")
    :jsonl => match json_fields.fields_of(text) {
      some(fields) => Record.new(number, text, fields)
      none => malformed(number, text)
    }
    :tsv => @read_row(number, text, text.trim_suffix("\r").split('\t').map(cell => copy cell))
    :csv => @read_csv(@rows.add_line(line))
  }
}

fn Decoder.read_csv(edit self, step: csv.LineResult) -> Record? {
  match step {
    :row => @read_row(@rows.line, @row_text(), @rows.row)
    :invalid(_) => malformed(@rows.line, @row_text())
    // The CSV reader passes over a blank line, which is a row with one empty cell.
    :need_input => if @is_row_blank() { @read_row(@rows.line, @row_text(), [""]) } else { none }
  }
}

// As in any other record, the line ending and a byte-order mark aren't compared.
fn malformed(line: Int, text: Str) -> Record {
  content = if line == 1 { text.trim_prefix(byte_order_mark) } else { text }
  value = Value { text: content.trim_suffix("\r"), value_type: :malformed }
  Record.new(line, text, [Field { name: unparsed, value }])
}

fn Decoder.row_text(self) -> Text { @rows.raw_lines().utf8_lossy().trim_suffix("\n") }

fn Decoder.is_row_blank(self) -> Bool {
  raw = @rows.raw_lines()
  content = raw.strip_prefix(byte_order_mark) else raw
  content == "" or content == "\n" or content == "\r\n"
}

fn Decoder.read_row(edit self, line: Int, take text: Text, take cells: List<Text>) -> Record? {
  if @layout.has_header and line == 1 {
    @header = cells
    return none
  }

  // After a malformed header, there's no telling which tolerance is meant for which cell.
  if @layout.has_header and @header is none { return malformed(line, text) }

  var fields = List<Field>()
  for cell in take cells {
    fields.push(Field { name: @column_name(fields.size), value: Value { text: cell } })
  }

  Record.new(line, text, fields)
}

// A column that the header doesn't name goes by its number.
fn Decoder.column_name(self, index: Size) -> Text {
  if @header is some(names) and index < names.size {
    names[index].trim_prefix(byte_order_mark)
  } else {
    "{index + 1}"
  }
}
