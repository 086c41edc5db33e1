// The event loop that reads the input, feeds both versions and collects their output. It has a
// thread of its own, so that how a version ends doesn't depend on how busy the comparison is.
import children { Children }
import cores
import io
import tasks
import ./exit_codes { AllowedCode }
import ./handoff { Demand, Handoff, Trouble }
import ./lingering { Round }
import ./pipeline { Unchecked }
import ./side { Side }
import ./version { Version }

pub data Commands {
  old_command: Text,
  new_command: Text,
  timeout: Duration,
  allowed_codes: List<AllowedCode>,
}

pub data Job { commands: Commands, input: io.Reader }

pub locked port Threads = cores.Crew<Job>

const max_queued_bytes = 256 << 10

// Call this inside a `cores.with_threads` whose work is `supervise`.
pub fn start(take commands: Commands, take input: io.Reader) {
  if not Threads.start(Job { commands, input }) { panic("the thread is only used once") }
}

// If it fails, both versions are killed before their input is closed, so that neither takes a part
// of the input for all of it.
pub fn supervise(take job: Job) {
  Commands { old_command, new_command, timeout, allowed_codes } = job.commands
  var running = Children<Side>.new(max_queued_bytes)
  var versions = [
    Version.start(edit running, :old_version, old_command, allowed_codes, timeout),
    Version.start(edit running, :new_version, new_command, allowed_codes, timeout),
  ]
  run_to_end(edit running, edit versions, edit job.input) catch e {
    running.stop_all()
    Handoff.give_up(match e {
      Trouble(trouble) => trouble
      io.Error(cause) => Trouble.no_temporary_file(cause)
    })
  }
}

// Why a round of the event loop would read the versions' output. With no reason it doesn't, and so
// a version that's ahead of the comparison waits.
type Need =
  | nothing     // The comparison is busy, and hasn't asked for more.
  | next_chunk  // It has taken a chunk, and will want another when it's done with that.
  | stalled     // It can't go on without more.
  | lingering   // What outlives its shell only gets a second, so it can't be kept waiting.

// How long a round waits for news of the versions, or none if it leaves them alone. `was_supplied`
// says that the comparison has just been given something that was already queued.
table patience(need: Need, was_supplied: Bool) -> Duration? {
  :lingering  | _     => lingering.tick
  :nothing    | _     => none
  _           | true  => none
  :next_chunk | false => 0s
  :stalled    | false => lingering.tick
}

fn run_to_end(edit running: Children<Side>, edit versions: [Version], edit input: io.Reader) {
  var has_input_ended = false, round_began = Clock.monotonic()
  while not versions.all(each => each.is_handed_over()) {
    if tasks.is_canceled() or Handoff.has_given_up() { fail Trouble.interrupted }
    need = await_need(versions)

    // What's already queued goes first, since it may be all that the comparison needs.
    was_supplied = hand_over(edit versions)
    for edit each in versions { each.input.send(edit running, has_input_ended) }

    wait_began = Clock.monotonic()
    if patience(need, was_supplied) is some(limit) {
      match serve(edit running, versions, edit input, limit) {
        :chunk(chunk) => for edit each in versions { each.input.add(chunk) }
        :ended => has_input_ended = true
        :not_yet => {}
      }
    }

    waited = Clock.monotonic() - wait_began
    while running.next() is some(event) { handle(edit versions, event) }
    now = Clock.monotonic()
    round = Round { length: now - replace(edit round_began, now), waited }
    for edit each in versions { each.keep_time(edit running, round) }

    // What this round read goes on at once, since the next may begin by waiting for a whole tick.
    _ = hand_over(edit versions)
  }
}

// Gives up after a tick, since a shell may have ended meanwhile.
fn await_need(versions: [Version]) -> Need {
  if versions.any(each => each.is_lingering()) { return :lingering }
  var demand: Demand? = none
  _ = handoff.changed.wait_until(lingering.tick, () => {
    demand = Handoff.demand()
    demand is not none
  })

  match demand {
    none => :nothing
    some(:soon) => :next_chunk
    some(:now) => :stalled
  }
}

// Returns whether the comparison got anything.
fn hand_over(edit versions: [Version]) -> Bool {
  var has_given = false
  for edit each in versions {
    if each.hand_over() { has_given = true }
  }

  has_given
}

type Input = chunk(List<u8>) | ended | not_yet

// Serves the versions until there's news of one. The input is read at the pace of the faster one.
fn serve(
  edit running: Children<Side>,
  versions: [Version],
  edit input: io.Reader,
  limit: Duration,
) -> Input {
  if not versions.any(each => each.input.is_starved()) {
    wait(edit running, limit)
    return :not_yet
  }

  tasks.cancel_when_with(
    edit running,
    () => next_input(edit input),
    (edit both) => wait(edit both, limit),
  )
}

fn wait(edit running: Children<Side>, limit: Duration) {
  tasks.limit_waits(limit, () => running.wait())
}

fn next_input(edit input: io.Reader) -> Input {
  chunk = input.next() catch e {
    if e.reason is :canceled { return :not_yet }
    fail Trouble.unreadable_input(e)
  }

  if chunk is some(bytes) { :chunk(bytes) } else { :ended }
}

fn handle(edit versions: [Version], take event: children.Event<Side>) {
  match take event {
    :output(side, chunk) => versions[Int(side)].add_output(chunk)
    :error(side, chunk) => versions[Int(side)].add_errors(chunk)
    :exited(side, result) => versions[Int(side)].end(result) catch Unchecked(cause) {
      fail Trouble.unchecked(side, cause)
    }
    :writable(_) => {}
  }
}
