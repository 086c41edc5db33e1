fn decode(format: Format, chunks: [[u8]], has_header: Bool = true) -> List<Record> {
  var decoder = Decoder.new(Layout { format, has_header }), found = List<Record>()
  for chunk in chunks {
    decoder.add(chunk)
    drain(edit decoder, edit found)
  }

  decoder.end()
  drain(edit decoder, edit found)
  found
}

fn drain(edit decoder: Decoder, edit found: List<Record>) {
  loop {
    batch = decoder.next_records()
    if batch.is_empty() { return }
    found.append(batch)
  }
}

// Shows each record as its line number and its fields.
fn shown(format: Format, output: [u8], has_header: Bool = true) -> List<Text> {
  decode(format, [output], has_header).map(record => {
    "{record.line}: " + record.fields.map(field => "{field.name}={field.value.text}").join(" ")
  })
}

fn is_same(format: Format, was: [u8], now: [u8]) -> Bool {
  decode(format, [was], false).map(record => record.fields)
    == decode(format, [now], false).map(record => record.fields)
}

fn Record.has_field(self, name: Str) -> Bool { @fields.any(field => field.name == name) }

test "each line is a record, even a blank or an unfinished one" {
  expect shown(:lines, "a\n\nb\r\nc") == ["1: line=a", "2: line=", "3: line=b\r", "4: line=c"]
  expect shown(:lines, "") == []
}

test "cells are named by the header, or else by their number" {
  expect shown(:csv, "b,a\r\n1,\"2,3\"\r\n4\r\n5,6,7\r\n")
    == ["2: a=2,3 b=1", "3: b=4", "4: 3=7 a=6 b=5"]
  expect shown(:csv, "x,y\n", has_header: false) == ["1: 1=x 2=y"]
  expect shown(:tsv, "b\ta\r\n\"1\t2\r\n") == ["2: a=2 b=\"1"]
  expect shown(:csv, "a,a\n2,1\n") == ["2: a=2 a=1"]
}

test "a CSV row may take several lines, or be blank" {
  expect shown(:csv, "a\n\"x\n\ny\"\n\nz\n") == ["2: a=x\n\ny", "5: a=", "6: a=z"]
}

test "a malformed CSV row is still a record" {
  expect shown(:csv, "a,b\n5\" nail,1\nx,2\n\"cut,\nshort")
    == ["2: (unparsed)=5\" nail,1", "3: a=x b=2", "4: (unparsed)=\"cut,", "5: a=short"]
}

test "a line that isn't JSON is still a record" {
  expect shown(:jsonl, `{"b": 1, "a": "x"}` + "\r\noops\n\n")
    == ["1: a=x b=1", "2: (unparsed)=oops", "3: (unparsed)="]
}

test "bytes that aren't UTF-8 stay distinct" {
  found = decode(each(Format.all), [[0xe9, '\n', 0xe8, '\n']], has_header: false)
  expect found.size == 2 and found[0].fields != found[1].fields
}

test "a byte that isn't UTF-8 differs from the character that stands for it" {
  raw: List<u8> = ['"', 0xe9, '"']
  expect not is_same(
    each(Format.all),
    raw,
    each("\"\u{10fee9}\"", `"\udbff\udee9"`, `"\uDBFF\uDEE9"`),
  )
}

test "each format overlooks its own differences of spelling, and no others" {
  format = each(Format.all)
  expect is_same(format, "1", "1\n")
  expect is_same(format, "1\r\n", "1\n") == (format is not :lines)
  expect is_same(format, "\u{feff}1\n", "1\n") == (format is :csv | :jsonl)
  expect is_same(format, `"1"`, "1") == (format is :csv)
  expect is_same(format, `"\ud83d\ude00"`, `"😀"`) == (format is :jsonl)
  expect not is_same(format, each("1\n\n", "1\u{0}\n", "1\n1\n", "1.0\n", ""), "1\n")
}

table Piece | bytes: Str {
  letter    | "é"
  comma     | ","
  tab       | "\t"
  quote     | "\""
  line_feed | "\n"
  cr        | "\r"
}

test "the records hold all of the output, however it's cut" (format: Format, pieces: List<Piece>) {
  output = pieces.map(piece => piece.bytes).join("") + "\n"
  found = decode(format, [output], has_header: false)
  expect found.map(record => record.text + "\n").join("") == output
  expect decode(format, output.bytes.chunks(1).list(), has_header: false) == found
}

table Row   | text: Str      | is_valid: Bool {
  plain     | "a,b"          | true
  blank     | ""             | true
  quoted    | `"a""b",c`     | true
  two_lines | "\"a\n\nb\",c" | true
  unclosed  | `a,"b`         | false
  bare      | `5" a,b`       | false
  trailing  | `"a"b,c`       | false
}

test "a malformed CSV row has no effect on the rows after it" (bad: Row, later: List<Row>) {
  rows = [bad] + later.filter(row => row.is_valid)
  found = decode(:csv, [rows.map(row => "{row.text}\n").join("")], has_header: false)
  expect found.map(record => record.text) == rows.map(row => copy row.text)

  var line = 1
  for at, row in rows {
    expect found[at].line == line and found[at].has_field(unparsed) == not row.is_valid
    line += 1 + row.text.count("\n")
  }
}

test "rows that were held back by an unclosed quote all come out, a batch at a time" {
  output = each("", "\"\n") + "1\n".repeat(3 * max_batch)
  var decoder = Decoder.new(Layout { format: :csv, has_header: false })
  decoder.add(output.bytes)
  decoder.end()
  expect decoder.next_records().size == max_batch
  expect decode(:csv, [output], has_header: false).size == output.count("\n")
}

table Column | text: Str {
  plain      | "size"
  empty      | ""
  inches     | `size 5"`
  unclosed   | `"size`
  trailing   | `"size" cm`
  broken     | "si\rze"
}

test "a cell never goes by any name but its column's" (others: List<Column>, position: u8) {
  (format, separator) = each((Format.csv, ","), (:tsv, "\t"))
  at = Int(position) % (others.size + 1)
  var header = others.map(column => copy column.text), row = others.map(_ => copy "other")
  header.insert(at, "id")
  row.insert(at, "wanted")
  output = "{each("", "\u{feff}")}{header.join(separator)}\n{row.join(separator)}\n"
  record = try decode(format, [output]).last()

  // Two stray quotes can make one cell of all that's between them.
  if format is :csv and others.count(column => column.text.contains(`"`)) > 1 { return }
  expect record.has_field(unparsed)
    or record.fields.has(Field { name: "id", value: Value { text: "wanted" } })
}

test "a blank line in JSON and a malformed CSV row are the same with either line ending" {
  expect is_same(:jsonl, "1\r\n\r\n", "1\n\n")
  expect is_same(:csv, "5\" nail,1\r\n", "5\" nail,1\n")
}

test "line endings and a byte-order mark make no difference to any record" (rows: List<Row>) {
  format = each(Format.csv, :tsv, :jsonl)
  lines = rows.filter(row => row is not :two_lines).map(row => row.text) + ["1"]
  mark = if format is :tsv { "" } else { each("", "\u{feff}") }
  expect is_same(format, mark + lines.join("\r\n"), lines.join("\n"))
}
