// A queue of bytes that overflows to disk, so that one version can run any distance ahead.
import io

const default_memory_limit = 8 << 20
const chunk_size = 64 << 10

type Segment { file: io.File, size: Size = 0, read_at: Size = 0 }

// The oldest bytes are in `memory`, the next in `draining` and the newest in `filling`. With two
// files, the space of what has been read is given back even if the queue is never empty.
pub type Spool {
  memory_limit: Size,
  memory: Deque<List<u8>> = Deque(),
  memory_bytes: Int = 0,
  draining: Segment? = none,
  filling: Segment? = none,
}

pub fn Spool.new(memory_limit: Size = default_memory_limit) -> Spool { Spool { memory_limit } }

// How many bytes it holds.
pub fn Spool.size(self) -> Int {
  @memory_bytes + (@draining?.size else 0) - (@draining?.read_at else 0) + (@filling?.size else 0)
}

pub fn Spool.is_empty(self) -> Bool { @memory.size == 0 and not @is_on_disk() }

fn Spool.is_on_disk(self) -> Bool { @draining is not none or @filling is not none }

pub fn Spool.push(edit self, take chunk: List<u8>) {
  if chunk.is_empty() { return }
  if not @is_on_disk() and @memory_bytes + chunk.size <= @memory_limit {
    @memory_bytes += chunk.size
    @memory.push_back(chunk)
    return
  }

  if @filling is none { @filling = Segment { file: nameless_file() } }
  edit segment = @filling else panic("it was just made")
  segment.file.write_at(segment.size, chunk)
  segment.size += chunk.size
}

// Returns the oldest bytes, or none if there are none.
pub fn Spool.pop(edit self) -> List<u8>? {
  if @memory.pop_front() is some(chunk) {
    @memory_bytes -= chunk.size
    return chunk
  }

  if @draining is none { @draining = @filling.take() }
  edit segment = @draining else return none
  size = min(chunk_size, segment.size - segment.read_at)
  chunk = segment.file.read_exact(segment.read_at, size) else fail segment.file.error(:changed)
  segment.read_at += size
  if segment.read_at == segment.size { @draining = none }
  chunk
}

// The file is removed before anything is written to it, so no data outlives even a kill.
pub fn nameless_file() -> io.File {
  io.with_temp_folder(folder => io.create_new("{folder}/spool", replacing: none))
}
