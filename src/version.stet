// One of the two running commands, with a queue on each side of it. Because of the queues, it never
// has to wait for the other version.
import children { Children }
import exec
import io
import unix { Machine }
import ./endings { Ending }
import ./error_stream { ErrorStream }
import ./exit_codes { AllowedCode }
import ./feed { Feed }
import ./handoff { Exit, Handoff }
import ./lingering { Lingering }
import ./pipeline { Watch }
import ./side { Side }
import ./spool { Spool }

pub type Version {
  side: Side,
  pub input: Feed,
  output: Spool,
  output_bytes: Int = 0,       // how much of that is still to be compared
  overflow: io.Error? = none,  // why the rest of it couldn't be stored
  errors: ErrorStream,
  lingering: Lingering? = none,
  last_look: MonotonicTime,  // when `keep_time` last did anything
  ending: Ending? = none,
  pub readonly is_handed_over: Bool = false,  // whether the comparison has been given its exit
}

pub fn Version.start(
  edit running: Children<Side>,
  side: Side,
  command_line: Str,
  allowed: [AllowedCode],
  timeout: Duration,
) -> Version {
  var options = exec.Start {
    input: :pipe,
    output: :pipe,
    error: :pipe,
    // All that it starts is tracked. `keep_time` decides when what outlives it is killed.
    group: :tree(forever),
  }

  watch = Watch.of(command_line, allowed)
  var line: Text = command_line
  if watch is not none {
    (watched_line, traps) = pipeline.with_traps(command_line)
    line = watched_line
    options.env.push(traps)
  }

  // Without pipefail, a crash early in a pipeline would look like a normal end.
  command = exec.any_program("bash", ["-o", "pipefail", "-c", "--", line])
  if not running.add(side, exec.start(command, options), timeout) { panic("each side starts once") }
  Version {
    side,
    input: Feed(side),
    output: Spool(),
    errors: ErrorStream(watch),
    last_look: Clock.monotonic(),
  }
}

pub fn Version.add_output(edit self, take chunk: List<u8>) {
  size = chunk.size
  if @overflow is none {
    _ = @output.push(chunk) catch e {
      // If it's about to be cut off, the rest won't be missed.
      if @lingering is none { fail e }
      @overflow = e
    }
  }

  stored = if @overflow is none { size } else { 0 }
  @output_bytes += stored
  if edit @lingering is some(clock) { clock.add_output(stored) }
}

pub fn Version.add_errors(edit self, chunk: [u8]) {
  if edit @lingering is some(clock) { clock.add_output(0) }
  @errors.add(chunk)
}

// Whether its shell has ended, and it hasn't.
pub fn Version.is_lingering(self) -> Bool { @lingering is not none }

// Call this after each round of the event loop, with how long the round waited for news.
pub fn Version.keep_time(edit self, edit running: Children<Side>, waited: Duration) {
  shell = running.child(@side) else return
  now = Clock.monotonic()
  if edit @lingering is some(clock) {
    if clock.runs_out(now - @last_look, waited) { running.stop(@side) }
    @last_look = now
  } else if now - @last_look >= lingering.tick {
    // The child itself is only seen to end once all that it started has.
    pid = Exec.pid(shell)
    if pid > 0 and Machine.process(pid) is :failed(:missing) { @lingering = Lingering {} }
    @last_look = now
  }
}

pub fn Version.end(edit self, run: exec.RunResult) {
  claim if succeeds {
    every code: Int {
      (@ending == Ending.exited(code)) == endings.is_clean_exit(code, run, @errors.watch)
    }
  }

  @ending = Ending.of(run, @errors.watch)
  clock = @lingering.take() else Lingering {}
  if @overflow is some(cause) and not clock.was_cut_off() { fail cause }
  @output_bytes -= clock.cut_bytes()
  @input.stop()
}

// Gives the comparison the next piece, if there is one and there's room for it.
pub fn Version.hand_over(edit self) -> Bool {
  claim before Handoff.put(_, piece) {
    if piece is :exit(exit) { old @ending == exit.ending }
  }

  if @is_handed_over or not Handoff.has_room(@side) { return false }
  if @output_bytes > 0 {
    chunk = @output.pop() else panic("the queue has at least that many bytes")
    @output_bytes -= chunk.size
    Handoff.put(@side, :chunk(chunk))
  } else {
    ending = @ending else return false
    Handoff.put(@side, :exit(Exit { ending, errors: @errors.last_bytes() }))
    @is_handed_over = true
  }

  true
}
