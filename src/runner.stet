// Compares the two versions' output as it arrives, while another thread runs them.
import io
import tasks
import ./decoder { Decoder, Layout }
import ./handoff { Exit, Handoff, Trouble }
import ./pairing { Pairing }
import ./side { Side }
import ./supervisor { Commands }
import ./verdict { Outcome, Run }

// The comparison's end of one version.
type Reader { side: Side, decoder: Decoder, exit: Exit? = none }

// An `io.Error` is from a temporary file.
pub fn run(
  commands: Commands,
  layout: Layout,
  take input: io.Reader,
  take compared: Pairing,
) -> Outcome {
  claim if succeeds {
    identical(result.findings.tolerances, (old compared).tolerances())
      and result.findings.is_in_order == (old compared is :in_order(_))
      and result.allowed_codes == commands.allowed_codes
  }

  supervisor.start(commands, input)
  var readers = [
    Reader { side: :old_version, decoder: Decoder(layout) },
    Reader { side: :new_version, decoder: Decoder(layout) },
  ]
  compare_to_end(edit readers, edit compared) catch e {
    Handoff.give_up(:interrupted)
    fail e
  }

  findings = compared.findings() catch io.Error { reason: :canceled, .. } {
    fail Trouble.interrupted
  }

  Outcome {
    old_run: readers[0].run(),
    new_run: readers[1].run(),
    findings,
    allowed_codes: commands.allowed_codes,
  }
}

fn compare_to_end(edit readers: [Reader; 2], edit compared: Pairing) {
  claim if succeeds { compared.is_finished() }
  claim compared.is_set_up_as(old compared)

  while not compared.is_finished() {
    if not tasks.yield_now() { fail Trouble.interrupted }
    has_passed_old = readers[0].pass_output(edit compared)
    has_passed_new = readers[1].pass_output(edit compared)
    if not (has_passed_old or has_passed_new) {
      _ = handoff.changed.wait_until(forever, () => Handoff.ask())
    }
  }
}

// Moves a little output on its way. Returns false if there's none, or it isn't needed yet.
fn Reader.pass_output(edit self, edit compared: Pairing) -> Bool {
  if not compared.needs(@side) { return false }
  found = @decoder.next_records()
  if not found.is_empty() {
    compared.add(@side, found, is_last: false)
  } else if @decoder.has_ended {
    compared.add(@side, [], is_last: true)
  } else {
    piece = Handoff.next(@side) else return false
    match take piece {
      :chunk(chunk) => @decoder.add(chunk)
      :exit(exit) => {
        @exit = exit
        @decoder.end()
      }
    }
  }

  true
}

fn Reader.run(self) -> Run {
  claim @exit?.ending == result.ending

  exit = @exit else panic("the comparison only finishes once both versions have ended")
  Run { ending: exit.ending, header: @decoder.header, errors: exit.errors }
}
