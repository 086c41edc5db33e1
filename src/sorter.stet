// Sorts more items than fit in memory, by merging sorted runs that are kept in a temporary file.
import bytes { Anywhere, Bytes }
import io
import tasks
import ./spool

pub trait Stored = Bytes<Anywhere>

// About this many runs can be merged at once, since only one block of each is in memory.
const blocks_per_run = 512

pub type Sorter<T> {
  memory_limit: Size,
  items: List<T> = [],  // those that aren't in a run yet
  weight: Int = 0,      // about how much memory they take
  spilled: RunFile? = none,
  pub readonly size: Size = 0,
}

pub fn Sorter.new<T>(memory_limit: Size) -> Sorter<T> { Sorter { memory_limit } }

pub fn Sorter.push<T: Ordered + Owned + Stored>(edit self, take item: T) {
  claim @size == old @size + 1

  @size += 1
  @weight += weight_of(item)
  @items.push(item)
  if @weight > @memory_limit { @spill() }
}

fn weight_of<T: Owned>(item: T) -> Int {
  bytes.memory_size(item) else panic("items are plain data")
}

fn Sorter.spill<T: Ordered + Owned + Stored>(edit self) {
  if @spilled is none { @spilled = RunFile(@memory_limit) }
  edit spilled = @spilled else panic("it was just made")
  var items = last_first(replace(edit @items, []))
  spilled.add_run(() => items.pop())
  @weight = 0
}

fn last_first<T: Ordered>(take items: List<T>) -> List<T> {
  items.sort()
  items.reverse()
  items
}

// The items that haven't been taken yet, least first.
pub type Sorted<T> { source: Source<T>, pub readonly size: Size }

type Source<T> =
  | in_memory(List<T>)  // last first
  | on_disk(io.File, Heap<Cursor<T>>)

pub fn Sorter.sorted<T: Ordered + Owned + Stored>(take self) -> Sorted<T> {
  claim if succeeds { result.size == (old self).size }

  if @spilled is none {
    return Sorted { source: :in_memory(last_first(take @items)), size: @size }
  }

  if not @items.is_empty() { @spill() }
  var spilled = @spilled.take() else panic("there are runs")
  while spilled.groups().size > 1 { spilled = merge_groups<T>(spilled) }
  cursors = open_runs<T>(spilled.file, spilled.runs)
  Sorted { source: :on_disk(take spilled.file, cursors), size: @size }
}

pub fn Sorted.first(self) -> read T? {
  match @source {
    :in_memory(items) => items.last()
    :on_disk(_, cursors) => (try cursors.peek()).block.last()
  }
}

pub fn Sorted.pop<T: Ordered + Owned + Stored>(edit self) -> T {
  require @size > 0
  claim @size == old @size - 1

  @size -= 1
  least = match edit @source {
    :in_memory(items) => items.pop()
    :on_disk(file, cursors) => pop_least(file, edit cursors)
  }

  least else panic("every item that was pushed comes back")
}

// A stretch of the file with items in order. It's a series of blocks, each after its size.
data Run { start: Size, end: Size, heaviest_block: Int }

type RunFile { file: io.File, memory_limit: Size, runs: List<Run> = [] }

fn RunFile.new(memory_limit: Size) -> RunFile {
  RunFile { file: spool.nameless_file(), memory_limit }
}

// `next` gives the run's items in order, and has at least one.
fn RunFile.add_run<T: Owned + Stored>(edit self, next: fn() -> T? fails io.Error) {
  start = @runs.last()?.end else 0
  var run = Run { start, end: start, heaviest_block: 0 }
  loop {
    var block = List<T>(), weight = 0
    while weight <= @memory_limit / blocks_per_run {
      item = next() else break
      weight += weight_of(item)
      block.push(item)
    }

    if block.is_empty() { break }
    block.reverse()
    encoded = bytes.encode(block)
    @file.write_at(run.end, concat([u64(encoded.size).be_bytes(), encoded]))
    run.end += 8 + encoded.size
    run.heaviest_block = max(run.heaviest_block, weight)
  }

  @runs.push(run)
}

// Divides the runs into groups that there's memory to merge. Two can always be merged.
fn RunFile.groups(self) -> List<List<Run>> {
  var groups: List<List<Run>> = [[]], weight = 0
  for run in @runs {
    if groups[groups.size - 1].size >= 2 and weight + run.heaviest_block > @memory_limit {
      groups.push([])
      weight = 0
    }

    groups[groups.size - 1].push(run)
    weight += run.heaviest_block
  }

  groups
}

fn merge_groups<T: Ordered + Owned + Stored>(source: RunFile) -> RunFile {
  var merged = RunFile(source.memory_limit)
  for group in source.groups() {
    var cursors = open_runs<T>(source.file, group)
    merged.add_run(() => pop_least(source.file, edit cursors))
  }

  merged
}

// What's left of a run: the items of one block, last first, and then the file from `at` to `end`.
type Cursor<T> { block: List<T>, at: Size = 0, end: Size = 0 }

fn is_ahead<T: Ordered>(a: Cursor<T>, b: Cursor<T>) -> Bool {
  a.block[a.block.size - 1] < b.block[b.block.size - 1]
}

fn open_runs<T: Ordered + Owned + Stored>(file: io.File, runs: [Run]) -> Heap<Cursor<T>> {
  var cursors = Heap<Cursor<T>>()
  for run in runs {
    cursors.push(read_block<T>(file, run.start, run.end), is_ahead)
  }

  cursors
}

fn pop_least<T: Ordered + Owned + Stored>(file: io.File, edit cursors: Heap<Cursor<T>>) -> T? {
  var cursor = try cursors.pop(is_ahead)
  least = cursor.block.pop()
  if not cursor.block.is_empty() {
    cursors.push(cursor, is_ahead)
  } else if cursor.at < cursor.end {
    cursors.push(read_block<T>(file, cursor.at, cursor.end), is_ahead)
  }

  least
}

fn read_block<T: Owned + Stored>(file: io.File, at: Size, end: Size) -> Cursor<T> {
  // A merge can take minutes, and never waits, so this is where a signal gets to stop it.
  if not tasks.yield_now() { fail file.error(:canceled) }
  header = file.read_exact(at, 8) else fail file.error(:changed)
  size = Int(header.load_be64(0))
  encoded = file.read_exact(at + 8, size) else fail file.error(:changed)
  block = bytes.try_decode<List<T>>(encoded) else fail file.error(:changed)
  Cursor { block, at: at + 8 + size, end }
}
