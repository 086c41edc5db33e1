import server/scenarios

with scenarios

fn sorter_of(items: [Text], memory_limit: Size) -> Sorter<Text> {
  var sorter = Sorter<Text>.new(memory_limit)
  for item in items {
    sorter.push(item)
    expect sorter.items.sum(each => each.size) <= memory_limit
  }

  sorter
}

fn expect_in_order(take sorted: Sorted<Text>, items: [Text]) {
  for item in items.sorted() {
    expect sorted.first() == item
    expect sorted.pop() == item
  }

  expect sorted.size == 0 and sorted.first() is none
}

test "every item comes back, in order, however little memory there is" (
  items: List<Text>,
  memory_limit: u8,
) {
  scenarios.run(() => 0, autostart: false, () => {
    expect_in_order(sorter_of(items, 4 * Int(memory_limit)).sorted(), items)
  })
}

test "runs of many blocks are merged" {
  items = List.filled_by(10_000, n => "{n * 7919 % 3001}")
  scenarios.run(() => 0, autostart: false, () => {
    sorted = sorter_of(items, 50_000).sorted()
    expect sorted.source is :on_disk(_, cursors) and cursors.size > 2
    expect_in_order(sorted, items)
  })
}

test "fewer runs are merged at once if their items are large" {
  items = List.filled_by(100, n => "{n * 37 % 100}".pad_end(3000))
  scenarios.run(() => 0, autostart: false, () => {
    sorted = sorter_of(items, 10_000).sorted()
    expect sorted.source is :on_disk(_, cursors) and cursors.size <= 3
    expect_in_order(sorted, items)
  })
}

test "a file that was cut short is never taken for all of the items" {
  scenarios.run(() => 0, autostart: false, () => {
    sorter = sorter_of(["b", "a"], 0)
    spilled = sorter.spilled else panic("there was no room")
    spilled.file.resize(each(0, spilled.runs[0].end, spilled.runs[1].end - 1))
    expect sorter.sorted() fails io.Error { reason: :changed, .. }
  })
}
