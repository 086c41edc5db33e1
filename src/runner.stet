// The event loop. It reads the input, feeds both versions and compares their output, all at once.
import children { Children }
import io
import tasks
import ./decoder { Layout }
import ./pairing { Pairing }
import ./pipeline { Unchecked }
import ./report { Outcome }
import ./tally { Side }
import ./verdict { AllowedCode }
import ./version { Version }

pub data Setup {
  old_command: Text,
  new_command: Text,
  layout: Layout,
  timeout: Duration,
  allowed_codes: List<AllowedCode>,
}

pub type Trouble = unreadable_input(io.Error) | unchecked(Side, Unchecked) | interrupted

const max_queued_bytes = 256 << 10

// If it fails, both versions are killed before their input is closed, so that neither takes a part
// of the input for all of it. An `io.Error` is from a temporary file.
pub fn run(setup: Setup, take input: io.Reader, take compared: Pairing) -> Outcome {
  claim if succeeds {
    identical(result.findings.tolerances, (old compared).tolerances())
      and result.findings.is_in_order == (old compared is :in_order(_))
      and result.allowed_codes == setup.allowed_codes
  }

  var running = Children<Side>.new(max_queued_bytes)
  var versions = [
    start(edit running, :old_version, setup),
    start(edit running, :new_version, setup),
  ]
  run_to_end(edit running, edit versions, edit input, edit compared) catch e {
    running.stop_all()
    fail e
  }

  findings = compared.findings() catch io.Error { reason: :canceled, .. } {
    fail Trouble.interrupted
  }

  Outcome {
    old_run: versions[0].run(),
    new_run: versions[1].run(),
    findings,
    allowed_codes: setup.allowed_codes,
  }
}

fn start(edit running: Children<Side>, side: Side, setup: Setup) -> Version {
  line = if side is :old_version { setup.old_command } else { setup.new_command }
  Version.start(edit running, side, line, setup.allowed_codes, setup.layout, setup.timeout)
}

fn run_to_end(
  edit running: Children<Side>,
  edit versions: [Version],
  edit input: io.Reader,
  edit compared: Pairing,
) {
  claim if succeeds { compared.is_finished() }
  claim compared.is_set_up_as(old compared)

  var has_input_ended = false
  while not compared.is_finished() {
    for edit each in versions { each.send_input(edit running, has_input_ended) }

    // The input is read at the pace of the faster version.
    if versions.any(each => each.is_out_of_input()) {
      match read_input(edit input, edit running) {
        :chunk(chunk) => for edit each in versions { each.add_input(chunk) }
        :ended => has_input_ended = true
        :not_yet => {}
      }
    } else {
      running.wait()
    }

    while running.next() is some(event) { handle(edit versions, event) }
    compare_output(edit versions, edit compared)
  }
}

type Input = chunk(List<u8>) | ended | not_yet

// Serves the versions while it waits, and gives up as soon as there's news of one.
fn read_input(edit input: io.Reader, edit running: Children<Side>) -> Input {
  tasks.cancel_when_with(edit running, () => next_input(edit input), (edit both) => both.wait())
}

fn next_input(edit input: io.Reader) -> Input {
  chunk = input.next() catch e {
    if e.reason is :canceled { return :not_yet }
    fail Trouble.unreadable_input(e)
  }

  if chunk is some(bytes) { :chunk(bytes) } else { :ended }
}

fn handle(edit versions: [Version], take event: children.Event<Side>) {
  match take event {
    :output(side, chunk) => versions[Int(side)].add_output(chunk)
    :error(side, chunk) => versions[Int(side)].add_errors(chunk)
    :exited(side, result) => versions[Int(side)].end(result) catch cause {
      fail Trouble.unchecked(side, cause)
    }
    :writable(_) => {}
  }
}

fn compare_output(edit versions: [Version], edit compared: Pairing) {
  loop {
    if not tasks.yield_now() { fail Trouble.interrupted }
    if not (versions[0].pass_output(edit compared) or versions[1].pass_output(edit compared)) {
      return
    }
  }
}
