// The processes that linger after their version's shell has ended. They get one second, which
// leaves out the time in which they may only have been waiting for this program to read their
// output.
import exec
import io
import unix { Machine }
import ./spool { Spool }

const allowance = 1s

// The longest that a round of the event loop waits. If one takes longer, it was held up.
pub const tick = 20ms

// A process that was killed this soon after it wrote was cut off in the middle of its output.
const max_pause = 200ms

// `yes &` writes gigabytes in its second, which would take minutes to compare. Its output ends at
// an arbitrary point anyway, so that's put at this many bytes after the shell's end.
const kept_bytes = 8 << 20

// Looks out for the end of a shell. `Children` only reports that once all that it started has
// ended.
pub type Lookout { last_look: MonotonicTime }

pub fn Lookout.new() -> Lookout { Lookout { last_look: Clock.monotonic() } }

// It only looks once a tick.
pub fn Lookout.sees_end_of(edit self, shell: exec.ChildId) -> Bool {
  now = Clock.monotonic()
  if now - @last_look < tick { return false }
  @last_look = now
  pid = Exec.pid(shell)
  pid > 0 and Machine.process(pid) is :failed(:missing)
}

// How long a round of the event loop took, and how much of that it was ready to read.
pub data Round { length: Duration, waited: Duration }

pub type Lingering {
  used: Duration = 0s,
  has_written: Bool = false,       // in this round
  last_written_at: Duration = 0s,  // on the same clock as `used`
  stored_bytes: Int = 0,
  storage_failure: io.Error? = none,  // why no more than that could be stored
}

pub fn Lingering.new() -> Lingering { Lingering {} }

// A process that writes, to either of its streams, may have been waiting for that to be read.
pub fn Lingering.note_writing(edit self) { @has_written = true }

// Running out of room isn't a failure yet. If the kill cuts the output off, the rest won't be
// missed.
pub fn Lingering.store(edit self, take chunk: List<u8>, edit output: Spool) {
  @note_writing()
  if @storage_failure is not none { return }
  size = chunk.size
  output.push(chunk) catch e {
    @storage_failure = e
    return
  }

  @stored_bytes += size
}

pub fn Lingering.runs_out(edit self, round: Round) -> Bool {
  if replace(edit @has_written, false) {
    @used += min(round.waited, tick)
    @last_written_at = @used
  } else {
    @used += min(round.length, 2 * tick)
  }

  @used >= allowance
}

// How much of the end of the stored output isn't to be compared. It fails if output was lost for
// lack of room, and not by the kill.
pub fn Lingering.cut_bytes(self) -> Int {
  // A version that ends in time loses nothing.
  claim if succeeds and @used < allowance { result == 0 and @storage_failure is none }

  was_cut_off = @used >= allowance and @used - @last_written_at < max_pause
  if was_cut_off { return max(@stored_bytes - kept_bytes, 0) }
  if @storage_failure is some(cause) { fail cause }
  0
}
