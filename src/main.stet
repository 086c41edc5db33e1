// oldnew --old COMMAND --new COMMAND [INPUT]
//
// Reads the command line, runs the comparison, and prints the report.
import cli
import cores
import io
import sockets
import system
import ./backlog { Lookahead }
import ./comparison { Comparison }
import ./decoder { Format, Layout }
import ./exit_codes { AllowedCode }
import ./handoff { Handoff, Slots, Trouble }
import ./pairing { Pairing }
import ./pool { Pool }
import ./report
import ./runner
import ./supervisor { Commands, Job, Threads }
import ./tolerances { InexactKey, Tolerances, UnknownRule }
import ./verdict { Outcome }

// Feeds the same input to two versions of a command, and reports how their outputs differ. Exits
// with 0 if they're equivalent, 1 if they differ, 2 if they couldn't be compared or * may have
// excused a named field that was never seen, and 3 if either one ended abnormally.
data Options {
  input: cli.FileOrDash?,   // what both versions read (default: standard input)
  old_command: Text,        // the old version, as a bash command line
  new_command: Text,        // the new version
  format: Format = :lines,  // how both versions write their records
  no_header: Bool,          // CSV or TSV output has no header, so fields go by number
  any_order: Bool,          // pair records however far apart they are
  key: List<Text>,          // only pair records that agree on this field
  // RULE is 0.01, 0.5%, case, space, ignore or exact; FIELD may be *
  tolerance: List<FieldRule>,
  lookahead: Lookahead = 20_000,  // the longest run of added or missing records to see across
  timeout: Timeout?,              // stop a version that's still running after this long
  allow_exit: List<AllowedCode>,  // an exit code as good as 0; both versions must give the same
  kinds: Size = 10,               // how many kinds of change to list
  examples: Size = 3,             // how many examples to show of each
}

Options is cli.Cli {
  input as "INPUT"
  old_command as "--old COMMAND"
  new_command as "--new COMMAND"
  format as "-f --format"
  key as "-k --key FIELD"
  tolerance as "-t --tolerance FIELD=RULE"
  allow_exit as "--allow-exit CODE"
}

type Timeout = Duration where it > 0s, "has to be more than 0"

type FieldRule = Text where it.contains("="), "takes FIELD=RULE"

// No rule has an = in it, so a name may have any number, or be empty.
fn Options.rules(self) -> List<(Text, Text)> {
  @tolerance.map(given => {
    (field, some(rule)) = given.cut_last('=') else panic("it has an =")
    (copy field, copy rule)
  })
}

fn trouble(message: Str) -> u8 { io.report(2, "oldnew: {system.unquoted_line(message)}") }

fn compare(options: Options) -> u8 {
  claim if result == 0 { Outcome.verdict returned :equivalent }

  // Exit code 0 means that the outputs match, under the tolerances and codes on the command line.
  claim if result == 0 {
    any runner.run returned outcome {
      outcome.shows_equivalence()
        and outcome.allowed_codes == options.allow_exit
        and outcome.findings.is_in_order == not options.any_order
        and outcome.findings.tolerances.are_declared_by(options.rules(), options.key)
        and outcome.findings.tolerances.naming == options.format.naming()
    }
  }

  // If a named field was never seen, nothing that "*" excused leads to exit code 0.
  claim if result == 0 and any rule in options.rules() { rule.0 == "*" } {
    any runner.run returned outcome {
      outcome.needs_no_excuse() or every name: Text {
        if tolerances.is_declared(name, options.rules(), options.key) {
          outcome.findings.has_seen(name)
        }
      }
    }
  }

  declared = Tolerances.of(options.rules(), options.key, options.format.naming()) catch e {
    return match e {
      UnknownRule(bad) =>
        trouble("--tolerance {bad.field}={bad.rule}: use 0.01, 0.5%, case, space, ignore or exact")
      InexactKey(bad) => {
        part: Text = if bad.field == bad.key { "" } else { ", and {bad.field} is part of it" }
        trouble("--key {bad.key}: a key can't be ignored or have a numeric tolerance{part}")
      }
    }
  }

  if options.any_order and options.key.is_empty() and declared.has_numeric() {
    return trouble("--any-order needs a --key to pair records under a numeric tolerance")
  }

  commands = Commands {
    old_command: options.old_command,
    new_command: options.new_command,
    timeout: options.timeout else forever,
    allowed_codes: options.allow_exit,
  }

  input = io.reader_or_stdin(options.input?.path()) catch e { return trouble("{e}") }
  compared: Pairing = if options.any_order {
    :any_order(Pool(declared, options.examples))
  } else {
    :in_order(Comparison(declared, options.lookahead, options.examples))
  }

  layout = Layout { format: options.format, has_header: not options.no_header }
  outcome = runner.run(commands, layout, input, compared) catch e {
    return match e {
      Trouble(:unreadable_input(cause)) => trouble("can't read the input: {cause}")
      Trouble(:unchecked(side, cause)) => {
        option = if side is :old_version { "--old" } else { "--new" }
        trouble("--allow-exit can't check the pipelines of {option}: {cause.reason}")
      }
      Trouble(:interrupted) => trouble("interrupted")
      Trouble(:no_temporary_file(cause)) | io.Error(cause) =>
        trouble("can't use a temporary file: {cause}")
    }
  }

  io.write_stdout(report.text_of(outcome, options.kinds)) catch e {
    return trouble("the report is incomplete: {e}")
  }

  outcome.verdict().exit_code
}

fn main() -> u8 {
  // Apart from --help, exit code 0 only comes from the comparison.
  claim if result == 0 { compare returned 0 or cli.report returned 0 }

  options = cli.read<Options>("oldnew") catch e { return cli.report(e) }
  (exit_code, received) = sockets.until_signal([:int, :term, :hup], 15s, () => {
    with Handoff = Slots(), Threads = cores.Crew<Job>.new(1) {
      cores.with_threads(Threads, () => compare(options), supervisor.supervise)
    }
  })

  if received is some(signal) { Signals.exit_with_signal(signal) }
  exit_code
}
