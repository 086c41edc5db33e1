// One of the two running commands, with a queue on each side of it. Because of the queues, it never
// has to wait for the other version.
import children { Children }
import exec
import ./endings { Ending }
import ./error_stream { ErrorStream }
import ./exit_codes { AllowedCode }
import ./feed { Feed }
import ./handoff { Exit, Handoff }
import ./lingering { Lingering, Lookout, Round }
import ./pipeline { Watch }
import ./side { Side }
import ./spool { Spool }

pub type Version { side: Side, pub input: Feed, output: Spool, errors: ErrorStream, stage: Stage }

// A version goes through these in order, though it may end without lingering.
type Stage =
  | running(Lookout)
  | lingering(Lingering)  // Its shell has ended, and something that the shell started hasn't.
  | ended(ending: Ending, cut_bytes: Int)  // That much of the end of its output isn't compared.
  | handed_over  // The comparison has been given its output and its exit.

pub fn Version.start(
  edit running: Children<Side>,
  side: Side,
  command_line: Str,
  allowed: [AllowedCode],
  timeout: Duration,
) -> Version {
  var options = exec.Start {
    input: :pipe,
    output: :pipe,
    error: :pipe,
    // All that it starts is tracked. `keep_time` decides when what outlives it is killed.
    group: :tree(forever),
  }

  watch = Watch.of(command_line, allowed)
  var line: Text = command_line
  if watch is not none {
    (watched_line, traps) = pipeline.with_traps(command_line)
    line = watched_line
    options.env.push(traps)
  }

  // Without pipefail, a crash early in a pipeline would look like a normal end.
  command = exec.any_program("bash", ["-o", "pipefail", "-c", "--", line])
  if not running.add(side, exec.start(command, options), timeout) { panic("each side starts once") }
  Version {
    side,
    input: Feed(side),
    output: Spool(),
    errors: ErrorStream(watch),
    stage: :running(Lookout()),
  }
}

pub fn Version.is_lingering(self) -> Bool { @stage is :lingering(_) }

pub fn Version.is_handed_over(self) -> Bool { @stage is :handed_over }

pub fn Version.add_output(edit self, take chunk: List<u8>) {
  if edit @stage is :lingering(late) {
    late.store(chunk, edit @output)
  } else {
    @output.push(chunk)
  }
}

pub fn Version.add_errors(edit self, chunk: [u8]) {
  if edit @stage is :lingering(late) { late.note_writing() }
  @errors.add(chunk)
}

// Call this after each round of the event loop.
pub fn Version.keep_time(edit self, edit running: Children<Side>, round: Round) {
  shell = running.child(@side) else return
  match edit @stage {
    :running(lookout) => if lookout.sees_end_of(shell) { @stage = :lingering(Lingering()) }
    :lingering(late) => if late.runs_out(round) { running.stop(@side) }
    :ended(_, _) | :handed_over => {}
  }
}

pub fn Version.end(edit self, run: exec.RunResult) {
  claim if succeeds {
    @stage is :ended(ending, _) and every code: Int {
      (ending == :exited(code)) == endings.is_clean_exit(code, run, @errors.watch)
    }
  }

  ending = Ending.of(run, @errors.watch)
  cut_bytes = if @stage is :lingering(late) { late.cut_bytes() } else { 0 }
  @stage = :ended(ending, cut_bytes)
  @input.stop()
}

// Gives the comparison the next piece, if there is one and there's room for it.
pub fn Version.hand_over(edit self) -> Bool {
  claim before Handoff.put(_, piece) {
    if piece is :exit(exit) { old @stage is :ended(ending, _) and ending == exit.ending }
  }

  if @is_handed_over() or not Handoff.has_room(@side) { return false }
  cut_bytes = if @stage is :ended(_, bytes) { bytes } else { 0 }
  if @output.size() > cut_bytes {
    Handoff.put(@side, :chunk(@output.pop() else panic("the queue isn't empty")))
  } else {
    :ended(ending, _) = @stage else return false
    Handoff.put(@side, :exit(Exit { ending, errors: @errors.last_bytes() }))
    @stage = :handed_over
  }

  true
}
