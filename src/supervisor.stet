// The event loop that reads the input, feeds both versions and collects their output. It has a
// thread of its own, so that how a version ends doesn't depend on how busy the comparison is.
import children { Children }
import cores
import io
import tasks
import ./exit_codes { AllowedCode }
import ./handoff { Demand, Handoff, Trouble }
import ./lingering { Round }
import ./pipeline { Unchecked }
import ./side { Side }
import ./version { Version }

pub data Commands {
  old_command: Text,
  new_command: Text,
  timeout: Duration,
  allowed_codes: List<AllowedCode>,
}

pub data Job { commands: Commands, input: io.Reader }

pub locked port Threads = cores.Crew<Job>

const max_queued_bytes = 256 << 10

// Call this inside a `cores.with_threads` whose work is `supervise`.
pub fn start(take commands: Commands, take input: io.Reader) {
  if not Threads.start(Job { commands, input }) { panic("the thread is only used once") }
}

// If it fails, both versions are killed before their input is closed, so that neither takes a part
// of the input for all of it.
pub fn supervise(take job: Job) {
  Commands { old_command, new_command, timeout, allowed_codes } = job.commands
  var running = Children<Side>.new(max_queued_bytes)
  var versions = [
    Version.start(edit running, :old_version, old_command, allowed_codes, timeout),
    Version.start(edit running, :new_version, new_command, allowed_codes, timeout),
  ]
  run_to_end(edit running, edit versions, edit job.input) catch e {
    running.stop_all()
    Handoff.give_up(match e {
      Trouble(trouble) => trouble
      io.Error(cause) => Trouble.no_temporary_file(cause)
    })
  }
}

fn run_to_end(edit running: Children<Side>, edit versions: [Version], edit input: io.Reader) {
  var has_input_ended = false, round_began = Clock.monotonic()
  while not versions.all(each => each.is_handed_over()) {
    if tasks.is_canceled() or Handoff.has_given_up() { fail Trouble.interrupted }

    // A version waits for a slow comparison, but what outlives its shell can't be kept waiting.
    is_urgent = versions.any(each => each.is_lingering())
    demand: Demand? = if is_urgent { Demand.now } else { await_demand() }
    has_handed_over = hand_over(edit versions)
    for edit each in versions { each.input.send(edit running, has_input_ended) }

    began = Clock.monotonic()
    if is_urgent or (demand is not none and not has_handed_over) {
      patience = if demand is some(:now) { lingering.tick } else { 0s }
      match serve(edit running, versions, edit input, patience) {
        :chunk(chunk) => for edit each in versions { each.input.add(chunk) }
        :ended => has_input_ended = true
        :not_yet => {}
      }
    }

    waited = Clock.monotonic() - began
    while running.next() is some(event) { handle(edit versions, event) }
    now = Clock.monotonic()
    round = Round { length: now - replace(edit round_began, now), waited }
    for edit each in versions { each.keep_time(edit running, round) }
    _ = hand_over(edit versions)
  }
}

// Gives up after a tick, since a shell may have ended meanwhile.
fn await_demand() -> Demand? {
  var demand: Demand? = none
  _ = handoff.changed.wait_until(lingering.tick, () => {
    demand = Handoff.demand()
    demand is not none
  })

  demand
}

// Returns whether the comparison got anything.
fn hand_over(edit versions: [Version]) -> Bool {
  var has_given = false
  for edit each in versions {
    if each.hand_over() { has_given = true }
  }

  has_given
}

type Input = chunk(List<u8>) | ended | not_yet

// Serves the versions until there's news of one. The input is read at the pace of the faster one.
fn serve(
  edit running: Children<Side>,
  versions: [Version],
  edit input: io.Reader,
  patience: Duration,
) -> Input {
  if not versions.any(each => each.input.is_starved()) {
    wait(edit running, patience)
    return :not_yet
  }

  tasks.cancel_when_with(
    edit running,
    () => next_input(edit input),
    (edit both) => wait(edit both, patience),
  )
}

fn wait(edit running: Children<Side>, patience: Duration) {
  tasks.limit_waits(patience, () => running.wait())
}

fn next_input(edit input: io.Reader) -> Input {
  chunk = input.next() catch e {
    if e.reason is :canceled { return :not_yet }
    fail Trouble.unreadable_input(e)
  }

  if chunk is some(bytes) { :chunk(bytes) } else { :ended }
}

fn handle(edit versions: [Version], take event: children.Event<Side>) {
  match take event {
    :output(side, chunk) => versions[Int(side)].add_output(chunk)
    :error(side, chunk) => versions[Int(side)].add_errors(chunk)
    :exited(side, result) => versions[Int(side)].end(result) catch Unchecked(cause) {
      fail Trouble.unchecked(side, cause)
    }
    :writable(_) => {}
  }
}
