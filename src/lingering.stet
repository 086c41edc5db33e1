// The one second that a version's processes get after its shell has ended. It leaves out the time
// in which they may only have been waiting for this program to read their output.

const allowance = 1s

// The longest that a round of the event loop waits. If one takes longer, it was held up.
pub const tick = 20ms

// A process that was killed this soon after it wrote was cut off in the middle of its output.
const max_pause = 200ms

// `yes &` writes gigabytes in its second, which would take minutes to compare. Its output ends at
// an arbitrary point anyway, so that's put at this many bytes after the shell's end.
const kept_bytes = 8 << 20

pub data Lingering {
  used: Duration = 0s,
  bytes: Int = 0,
  has_new_output: Bool = false,
  last_output_at: Duration = 0s,  // on the same clock as `used`
}

// `size` is how much of it was stored for the comparison.
pub fn Lingering.add_output(edit self, size: Size) {
  @bytes += size
  @has_new_output = true
}

// Takes how long a round of the event loop took, and how much of that it was ready to read.
pub fn Lingering.runs_out(edit self, round: Duration, waited: Duration) -> Bool {
  if replace(edit @has_new_output, false) {
    @used += min(waited, tick)
    @last_output_at = @used
  } else {
    @used += min(round, 2 * tick)
  }

  @used >= allowance
}

pub fn Lingering.was_cut_off(self) -> Bool {
  @used >= allowance and @used - @last_output_at < max_pause
}

// How much of the end of its output isn't to be compared.
pub fn Lingering.cut_bytes(self) -> Int {
  // A version that ends in time loses nothing.
  claim if @used < allowance { result == 0 }

  if @was_cut_off() { max(@bytes - kept_bytes, 0) } else { 0 }
}
