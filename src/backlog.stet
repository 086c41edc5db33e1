// The records of one version that have arrived, and haven't been counted yet.
import ./align { Window }
import ./outputs { Output }
import ./records { Record }

// The longest run of added or missing records that can be seen across.
pub type Lookahead = Int where 1 <= it <= 1_000_000_000

// A window of large records holds fewer of them, so that they can't take all the memory.
const bytes_per_record = 1024
const min_window_size = 64

// About how much memory a field takes, apart from its name, its positions and its value.
const bytes_per_field = 128

// Short fields take far more memory than their text, so up to 8 bytes of that count as one.
fn weight(record: Record) -> Int {
  overhead = record.fields.sum(field => bytes_per_field + field.name.size + 8 * field.indexes.size)
  max(record.text.size, overhead / 8)
}

pub type Backlog {
  records: List<Record> = [],
  offsets: List<Size> = [],  // the weight of the records that came before each
  next_offset: Size = 0,
  next: Size = 0,  // the records before this one have been counted
  pub readonly received: Int = 0,
  pub readonly has_ended: Bool = false,
  pub readonly history: ProofOnly<List<Record>> = proof_only([]),  // all that have arrived
} where next <= records.size
  claim @offsets.size == @records.size

  // The records that are kept are the latest to arrive.
  claim @received == @history.size and @records.size <= @received
  claim every at, record in @records { record == @history[@received - @records.size + at] }

pub fn Backlog.new() -> Backlog { Backlog {} }

pub fn Backlog.size(self) -> Size { @records.size - @next }

pub spec fn Backlog.output(self) -> Output { Output { records: @history, has_ended: @has_ended } }

// How many records have been dropped from the front.
pub spec fn Backlog.passed(self) -> Int { @received - @size() }

pub fn Backlog.add(edit self, take arrived: List<Record>) {
  claim @history == old @history + old arrived
  claim @passed() == old @passed()

  // Waiting until half of the list is stale keeps the cost of moving the rest low.
  if @next >= @size() {
    stale = @next
    @next = 0
    @records.remove_range(0, stale)
    @offsets.remove_range(0, stale)
  }

  for record in arrived {
    @offsets.push(@next_offset)
    @next_offset += weight(record)
  }

  @received += arrived.size
  @history = proof_only(@history + arrived)
  @records.append(arrived)
}

pub fn Backlog.end(edit self) { @has_ended = true }

pub fn Backlog.first(self) -> read Record {
  require @size() > 0
  claim result == @history[@passed()]

  @records[@next]
}

pub fn Backlog.second(self) -> read Record {
  require @size() > 1
  claim result == @history[@passed() + 1]

  @records[@next + 1]
}

// Whether it's known yet if any record follows the first.
pub fn Backlog.sees_past_first(self) -> Bool { @size() > 1 or @has_ended }

pub fn Backlog.drop_first(edit self) {
  require @size() > 0

  @next += 1
}

pub spec fn Backlog.shows(self, window: Window) -> Bool {
  (if window.is_last {
    @has_ended and window.records.size == @size()
  } else {
    2 <= window.records.size < @size()
  }) and every at, record in window.records { record == @history[@passed() + at] }
}

// Returns none until enough has arrived that more couldn't change the window. That's why timing has
// no effect on the result.
pub fn Backlog.window(self, lookahead: Lookahead) -> Window? {
  claim if result is some(window) { @shows(window) }

  offsets = @offsets[@next..]
  max_bytes = 2 * lookahead * bytes_per_record
  fitting = offsets.partition_point(offset => offset - offsets[0] < max_bytes)
  size = min(max(fitting, min_window_size), 2 * lookahead)
  if @size() > size {
    return Window { records: @records[@next..@next + size], is_last: false }
  }

  if @has_ended { Window { records: @records[@next..], is_last: true } } else { none }
}
