// Turns one version's output into records, wherever its chunks happen to end. Nothing is rejected
// or skipped: what doesn't fit the format becomes a record with one field, and is compared as text.
import csv
import streams
import system
import ./json_fields
import ./records { Field, Record, Value, unparsed }

pub type Format = lines | csv | tsv | jsonl

pub data Layout { format: Format = :lines, has_header: Bool = true }

pub type Decoder {
  layout: Layout,
  lines: streams.LineReader,
  rows: csv.LineReader,
  first_line: Int = 1,  // of the current record, since a CSV row may take several
  pub readonly header: List<Text>? = none,
}

pub fn Decoder.new(layout: Layout) -> Decoder {
  var rows = csv.line_reader(',')
  rows.max_row_bytes = system.no_limit
  Decoder { layout, lines: streams.LineReader.new(system.no_limit), rows }
}

// Returns the records that this chunk completes.
pub fn Decoder.add(edit self, take chunk: List<u8>) -> List<Record> { @read_lines(chunk, false) }

// Returns the last record, if the output ended in the middle of it.
pub fn Decoder.end(edit self) -> List<Record> {
  var found = @read_lines([], true)
  if @rows.end() is :invalid(_) { found.push(Record.whole(@first_line, @row_text(), unparsed)) }
  found
}

fn Decoder.read_lines(edit self, take chunk: List<u8>, is_last: Bool) -> List<Record> {
  var found = List<Record>()
  while @lines.next_from_buffer(edit chunk, is_last) catch _ { panic("lines have no limit") } {
    if not @rows.is_mid_row() { @first_line = @lines.number }

    // This conversion is one to one, so bytes that aren't UTF-8 are still compared exactly.
    line = system.decode_file_name(@lines.line_with_ending())
    if @read_line(line) is some(record) { found.push(record) }
  }

  found
}

fn Decoder.read_line(edit self, line: Str) -> Record? {
  text = line.trim_suffix("\n")
  match @layout.format {
    :lines => Record.whole(@first_line, text, "line")
    :jsonl => match json_fields.fields_of(text) {
      some(fields) => Record.new(@first_line, text, fields)
      none => Record.whole(@first_line, text, unparsed)
    }
    :tsv => @read_row(text, text.trim_suffix("\r").split('\t').map(cell => copy cell))
    :csv => match @rows.add_line(line) {
      :row => @read_row(@row_text(), @rows.row)
      :invalid(_) => Record.whole(@first_line, @row_text(), unparsed)
      // The CSV reader passes over a blank line, which is a row with one empty cell.
      :need_input => if @rows.is_mid_row() { none } else { @read_row(text, [""]) }
    }
  }
}

fn Decoder.row_text(self) -> Text { @rows.raw_lines().utf8_lossy().trim_suffix("\n") }

fn Decoder.read_row(edit self, take text: Text, take cells: List<Text>) -> Record? {
  if @layout.has_header and @first_line == 1 {
    @header = cells
    return none
  }

  var fields = List<Field>()
  for cell in take cells {
    fields.push(Field { name: @column_name(fields.size), value: Value { text: cell } })
  }

  Record.new(@first_line, text, fields)
}

// A column that the header doesn't name goes by its number.
fn Decoder.column_name(self, index: Size) -> Text {
  if @header is some(names) and index < names.size { names[index] } else { "{index + 1}" }
}
