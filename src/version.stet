// One of the two running commands, with a queue on each side of it. Because of the queues, it never
// has to wait for the other version, or for the comparison to need its output.
import children { Children }
import exec
import streams
import ./decoder { Decoder, Layout }
import ./pairing { Pairing }
import ./pipeline { Watch }
import ./report { Run }
import ./spool { Spool }
import ./tally { Side }
import ./verdict { AllowedCode, Ending }

const kept_error_bytes = 1000

pub type Version {
  side: Side,
  input: Spool,
  unsent: List<u8>? = none,  // the chunk that its pipe had no room for
  takes_input: Bool = true,
  output: Spool,
  decoder: Decoder,
  errors: streams.Tail,
  watch: Watch?,
  ending: Ending? = none,
}

pub fn Version.start(
  edit running: Children<Side>,
  side: Side,
  command_line: Str,
  allowed: [AllowedCode],
  layout: Layout,
  timeout: Duration,
) -> Version {
  var options = exec.Start {
    input: :pipe,
    output: :pipe,
    error: :pipe,
    // All that it starts is tracked, and is killed if it's still running a second after the end.
    group: :tree(1s),
  }

  watch = Watch.of(command_line, allowed)
  var line: Text = command_line
  if watch is not none {
    (watched_line, traps) = pipeline.with_traps(command_line)
    line = watched_line
    options.env.push(traps)
  }

  // Without pipefail, a crash early in a pipeline would look like a normal end.
  command = exec.any_program("bash", ["-o", "pipefail", "-c", "--", line])
  if not running.add(side, exec.start(command, options), timeout) { panic("each side starts once") }
  Version {
    side,
    input: Spool(),
    output: Spool(),
    decoder: Decoder(layout),
    errors: streams.Tail.new(kept_error_bytes),
    watch,
  }
}

pub fn Version.is_out_of_input(self) -> Bool {
  @takes_input and @unsent is none and @input.is_empty()
}

pub fn Version.add_input(edit self, chunk: [u8]) {
  if @takes_input { @input.push(chunk) }
}

// Sends as much as the command has room for, and ends its input once it has had all of it.
pub fn Version.send_input(edit self, edit running: Children<Side>, has_input_ended: Bool) {
  while @takes_input {
    chunk = @unsent.take() else @input.pop() else break
    match running.send(@side, chunk) {
      :queued => {}
      :closed => @stop_input()
      :full => {
        @unsent = chunk
        return
      }
    }
  }

  if @takes_input and has_input_ended {
    running.close(@side)
    @stop_input()
  }
}

fn Version.stop_input(edit self) {
  @takes_input = false
  @unsent = none
  @input = Spool()
}

pub fn Version.add_output(edit self, take chunk: List<u8>) { @output.push(chunk) }

pub fn Version.add_errors(edit self, chunk: [u8]) {
  if edit @watch is some(watch) { @errors.add(watch.sift(chunk)) } else { @errors.add(chunk) }
}

pub fn Version.end(edit self, run: exec.RunResult) {
  claim if succeeds {
    every code: Int {
      (@ending == Ending.exited(code))
        == (run.status == :exited(code) and run.complete and not @hides_a_failure(code))
    }
  }

  @ending = ending_of(run)
  if @ending is some(:exited(code)) and @watch is some(watch) {
    if watch.failure_behind(code) is some(failure) { @ending = Ending.hid_failure(failure) }
  }

  @stop_input()
}

spec fn Version.hides_a_failure(self, code: Int) -> Bool {
  @watch is some(watch) and watch.hidden.has(code)
}

fn ending_of(run: exec.RunResult) -> Ending {
  // Only a clean exit, with all of the output read, can be a normal end.
  claim every code: Int {
    (result == :exited(code)) == (run.status == :exited(code) and run.complete)
  }

  match run.status {
    :exited(code) => if run.complete { :exited(code) } else { :left_processes(code) }
    :killed(signal) => :killed(signal)
    :timed_out => :timed_out
    :needs_terminal | :too_large | :canceled => :stopped
    :not_runnable | :failed(_) => :not_started
  }
}

// Moves a little output on its way. Returns false if there's none, or it isn't needed yet.
pub fn Version.pass_output(edit self, edit compared: Pairing) -> Bool {
  if not compared.needs(@side) { return false }
  found = @decoder.next_records()
  if not found.is_empty() {
    compared.add(@side, found, is_last: false)
  } else if @decoder.has_ended {
    compared.add(@side, [], is_last: true)
  } else if @output.pop() is some(chunk) {
    @decoder.add(chunk)
  } else if @ending is not none {
    @decoder.end()
  } else {
    return false
  }

  true
}

pub fn Version.run(self) -> Run {
  claim @ending == result.ending

  ending = @ending else panic("the comparison only finishes once both versions have ended")
  Run { ending, header: @decoder.header, errors: @errors.bytes() }
}
