// One of the two running commands, with a queue on each side of it. Because of the queues, it never
// has to wait for the other version.
import children { Children }
import exec
import io
import streams
import unix { Machine }
import ./endings { Ending }
import ./exit_codes { AllowedCode }
import ./handoff { Exit, Handoff }
import ./lingering { Lingering }
import ./pipeline { Watch }
import ./side { Side }
import ./spool { Spool }

const kept_error_bytes = 1000

pub type Version {
  side: Side,
  input: Spool,
  unsent: List<u8>? = none,  // the chunk that its pipe had no room for
  takes_input: Bool = true,
  output: Spool,
  output_bytes: Int = 0,       // how much of that is still to be compared
  overflow: io.Error? = none,  // why the rest of it couldn't be stored
  errors: streams.Tail,
  watch: Watch?,
  lingering: Lingering? = none,
  last_look: MonotonicTime,  // when `keep_time` last did anything
  ending: Ending? = none,
  pub readonly is_handed_over: Bool = false,  // whether the comparison has been given its exit
}

pub fn Version.start(
  edit running: Children<Side>,
  side: Side,
  command_line: Str,
  allowed: [AllowedCode],
  timeout: Duration,
) -> Version {
  var options = exec.Start {
    input: :pipe,
    output: :pipe,
    error: :pipe,
    // All that it starts is tracked. `keep_time` decides when what outlives it is killed.
    group: :tree(forever),
  }

  watch = Watch.of(command_line, allowed)
  var line: Text = command_line
  if watch is not none {
    (watched_line, traps) = pipeline.with_traps(command_line)
    line = watched_line
    options.env.push(traps)
  }

  // Without pipefail, a crash early in a pipeline would look like a normal end.
  command = exec.any_program("bash", ["-o", "pipefail", "-c", "--", line])
  if not running.add(side, exec.start(command, options), timeout) { panic("each side starts once") }
  Version {
    side,
    input: Spool(),
    output: Spool(),
    errors: streams.Tail.new(kept_error_bytes),
    watch,
    last_look: Clock.monotonic(),
  }
}

pub fn Version.is_out_of_input(self) -> Bool {
  @takes_input and @unsent is none and @input.is_empty()
}

pub fn Version.add_input(edit self, chunk: [u8]) {
  if @takes_input { @input.push(chunk) }
}

// Sends as much as the command has room for, and ends its input once it has had all of it.
pub fn Version.send_input(edit self, edit running: Children<Side>, has_input_ended: Bool) {
  while @takes_input {
    chunk = @unsent.take() else @input.pop() else break
    match running.send(@side, chunk) {
      :queued => {}
      :closed => @stop_input()
      :full => {
        @unsent = chunk
        return
      }
    }
  }

  if @takes_input and has_input_ended {
    running.close(@side)
    @stop_input()
  }
}

fn Version.stop_input(edit self) {
  @takes_input = false
  @unsent = none
  @input = Spool()
}

pub fn Version.add_output(edit self, take chunk: List<u8>) {
  size = chunk.size
  if @overflow is none {
    _ = @output.push(chunk) catch e {
      // If it's about to be cut off, the rest won't be missed.
      if @lingering is none { fail e }
      @overflow = e
    }
  }

  stored = if @overflow is none { size } else { 0 }
  @output_bytes += stored
  if edit @lingering is some(clock) { clock.add_output(stored) }
}

pub fn Version.add_errors(edit self, chunk: [u8]) {
  if edit @lingering is some(clock) { clock.add_output(0) }
  if edit @watch is some(watch) { @errors.add(watch.sift(chunk)) } else { @errors.add(chunk) }
}

// Whether its shell has ended, and it hasn't.
pub fn Version.is_lingering(self) -> Bool { @lingering is not none }

// Call this after each round of the event loop, with how long the round waited for news.
pub fn Version.keep_time(edit self, edit running: Children<Side>, waited: Duration) {
  shell = running.child(@side) else return
  now = Clock.monotonic()
  if edit @lingering is some(clock) {
    if clock.runs_out(now - @last_look, waited) { running.stop(@side) }
    @last_look = now
  } else if now - @last_look >= lingering.tick {
    // The child itself is only seen to end once all that it started has.
    pid = Exec.pid(shell)
    if pid > 0 and Machine.process(pid) is :failed(:missing) { @lingering = Lingering {} }
    @last_look = now
  }
}

pub fn Version.end(edit self, run: exec.RunResult) {
  claim if succeeds {
    every code: Int {
      (@ending == Ending.exited(code))
        == (run.status == :exited(code) and run.complete and not @hides_a_failure(code))
    }
  }

  @ending = ending_of(run)
  if @ending is some(:exited(code)) and @watch is some(watch) {
    if watch.failure_behind(code) is some(failure) { @ending = Ending.hid_failure(failure) }
  }

  clock = @lingering.take() else Lingering {}
  if @overflow is some(cause) and not clock.was_cut_off() { fail cause }
  @output_bytes -= clock.cut_bytes()
  @stop_input()
}

spec fn Version.hides_a_failure(self, code: Int) -> Bool {
  @watch is some(watch) and watch.hidden.has(code)
}

fn ending_of(run: exec.RunResult) -> Ending {
  // Only a clean exit, with all of the output read, can be a normal end.
  claim every code: Int {
    (result == :exited(code)) == (run.status == :exited(code) and run.complete)
  }

  match run.status {
    :exited(code) => if run.complete { :exited(code) } else { :left_processes(code) }
    :killed(signal) => :killed(signal)
    :timed_out => :timed_out
    // It was stopped for lingering, so its shell had already ended.
    :canceled => match run.stop_result {
      some(:exited(code)) => :left_processes(code)
      some(:killed(signal)) => :killed(signal)
      else => :stopped
    }
    :needs_terminal | :too_large => :stopped
    :not_runnable | :failed(_) => :not_started
  }
}

// Gives the comparison the next piece, if there is one and there's room for it.
pub fn Version.hand_over(edit self) -> Bool {
  claim before Handoff.put(_, piece) {
    if piece is :exit(exit) { old @ending == exit.ending }
  }

  if @is_handed_over or not Handoff.has_room(@side) { return false }
  if @output_bytes > 0 {
    chunk = @output.pop() else panic("the queue has at least that many bytes")
    @output_bytes -= chunk.size
    Handoff.put(@side, :chunk(chunk))
  } else {
    ending = @ending else return false
    Handoff.put(@side, :exit(Exit { ending, errors: @errors.bytes() }))
    @is_handed_over = true
  }

  true
}
