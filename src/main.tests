// Helpers for the tests in scenes/, which run the real main on a simulated machine, with scripts
// for the two versions. The scripts in test/ use real processes.
import exec { Script }
import tasks
import server/scenarios
import ./samples { Digit }

with scenarios

// The options that name the two scripts of `with_versions`.
pub const both = "--old was --new now"

pub fn with_versions(was: Script, now: Script, scene: fn()) {
  scenarios.run(main, autostart: false, files: [("in", "x\ny\n")], () => {
    Exec.register("bash", was, ["was"])
    Exec.register("bash", now, ["now"])
    scene()
  })
}

pub fn prints(text: Str, code: Int = 0) -> Script {
  Script { steps: [:read_to_end, :stdout(text)], code }
}

pub fn prints_lines(lines: [Str]) -> Script { prints(lines.map(line => "{line}\n").join("")) }

// A line for each digit.
pub fn lines_of(digits: [Digit]) -> Text { digits.map(n => "{n}\n").join("") }

pub type Pause = Int where 0 <= it <= 3

// Writes the text in small pieces, with these pauses between them.
pub fn stutters(text: Str, pauses: [Pause]) -> Script {
  var script = Script {}, rest = text
  for pause in pauses {
    piece = rest.first_bytes(3)
    script.steps.extend([:stdout(piece), :sleep(1s * pause)])
    rest = rest[piece.size..]
  }

  script.steps.extend([:stdout(rest), :read_to_end])
  script
}

// Reads one of the four counts from a report.
pub fn count_of(label: Str, printed: Str) -> Int {
  row = printed.lines().first_where(line => line.ends_with("  {label}")) else panic("it's listed")
  row.trim_suffix(label).trim().to_int() else panic("it has a count")
}
