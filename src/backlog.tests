import ./records { Field, Value }
import ./samples { numbered }

type Bulk = small | medium | large
type Batch = Int where 1 <= it <= 40

const records_by_bulk = [
  Record.whole(1, "", "line"),
  Record.whole(1, "x".repeat(1024), "line"),
  Record.whole(1, "x".repeat(3000), "line"),
]

// How many of these records a window holds, if they're all that's left of an output.
fn plain_window_size(records: [Record], lookahead: Lookahead) -> Int {
  var size = 0, bytes = 0
  while size < min(records.size, 2 * lookahead) and (size < 64 or bytes < 2 * lookahead * 1024) {
    bytes += max(records[size].text.size, 16)  // The one field of a line counts for 16.
    size += 1
  }

  size
}

// The alignment only sees windows, so this is why timing can't change the counts.
test "a window is the same however early it's given" (runs: List<(Bulk, Batch)>, batch: Batch) {
  lookahead = each(3, 40)
  var all = List<Record>(), queue = Backlog(), passed = 0
  for (bulk, count) in runs.first_items(8) { all.grow_by(count, records_by_bulk[Int(bulk)]) }
  while passed < all.size {
    if queue.window(lookahead) is some(window) {
      size = window.records.size
      expect size == plain_window_size(all[passed..], lookahead)
      expect window.is_last == (passed + size == all.size)
      for _ in 0..size.ceil_div(2) { queue.drop_first() }
      passed += size.ceil_div(2)
    } else if queue.received < all.size {
      queue.add(all[queue.received..].first_items(batch))
    } else {
      expect not queue.has_ended
      queue.end()
    }
  }
}

test "a window holds fewer records if they're large" {
  var queue = Backlog()
  queue.add(numbered(List.filled(150, "x".repeat(2048))))
  expect queue.window(100)?.records.size == 100
}

fn row_of(columns: Size, name_size: Size) -> Record {
  fields = List.filled(columns, Field { name: "n".repeat(name_size), value: Value { text: "0" } })
  Record.new(1, "0,".repeat(columns), fields)
}

test "a window holds fewer records if they have many fields" {
  var queue = Backlog()
  queue.add(List.filled(201, row_of(300, 20)))
  expect (try queue.window(100)).records.size < 100
}

type Columns = Int where 1 <= it <= 400

test "a window's memory goes by the lookahead, whatever the records' shape" (
  columns: Columns,
  name_size: u8,
) {
  row = row_of(columns, name_size)
  var queue = Backlog()
  queue.add(List.filled(201, row))
  held = (try queue.window(100)).records.size
  row_bytes = columns * (100 + Int(name_size))
  expect held == min_window_size or (held - 1) * row_bytes <= 200 * 8192

  // Ordinary tables get all of the lookahead.
  if columns <= 50 and name_size <= 30 { expect held == 200 }
}
