// How the versions end, with and without --allow-exit.
import exec { Script }
import tasks
import unix
import server/scenarios { CommandResult, run_command, start_command }
import ../decoder { Format }
import ../main { both, lines_of, prints, with_versions }
import ../samples { Digit }

with scenarios

fn cleans(code: Int, message: Str = "1 row set aside") -> Script {
  Script { steps: [:read_to_end, :stdout("ann\nbo\n"), :stderr("{message}\n")], code }
}

// All that follows the verdict and the two endings, but for the paragraph on exit codes.
fn findings_in(printed: Str) -> Text {
  paragraphs = printed.split_text("\n\n").list()
  paragraphs[2..].filter(each => not each.starts_with("The exit codes")).join("\n\n").trim()
}

test "the same output isn't equivalent if a version fails or hangs" {
  (broken, remark) = each(
    (Script { steps: [:stdout("a\n"), :stderr("oops\n")], code: 1 }, "exited with 1\n  | oops\n"),
    (Script { steps: [:stdout("a\n"), :sleep(1h)] }, "ran out of time"),
    (Script { runnable: false }, "couldn't be started"),
  )
  with_versions(broken, prints("a\n"), () => {
    result = run_command("{each(both, "--old now --new was")} --timeout 1m in")
    expect result.exit_code == 3 and result.stdout.starts_with("INCONCLUSIVE")
    expect result.stdout.contains(remark)
  })
}

test "a signal ends the run with no verdict" {
  (signal, code) = each((unix.SignalKind.term, 143), (:int, 130), (:hup, 129))
  with_versions(prints("a\n"), prints("a\n"), () => {
    process = start_command(both)
    _ = tasks.sleep(1s)
    process.signal(signal)
    expect process.wait_for_exit(1m) == code and process.stdout() == ""
  })
}

test "an allowed code is reported, without the version's standard error" {
  with_versions(cleans(4), prints("ann\nbo\n", 4), () => {
    expect run_command("{both} --allow-exit 4") == CommandResult {
      exit_code: 0,
      stdout: """
        EQUIVALENT

        old: 2 records, exited with 4
        new: 2 records, exited with 4

          2  matched
          0  changed
          0  only in old
          0  only in new

        """,
    }
  })
}

test "several codes can be allowed" {
  with_versions(prints("", 1), prints("", 1), () => {
    expect run_command("{both} --allow-exit 1 --allow-exit 125 --allow-exit 0") == CommandResult {
      exit_code: 0,
      stdout: """
        EQUIVALENT

        old: 0 records, exited with 1
        new: 0 records, exited with 1

          0  matched
          0  changed
          0  only in old
          0  only in new

        """,
    }
  })
}

test "the same records with different codes are different" {
  with_versions(cleans(4), prints("ann\nbo\n"), () => {
    expect run_command("{both} --allow-exit 4") == CommandResult {
      exit_code: 1,
      stdout: """
        DIFFERENT

        old: 2 records, exited with 4
        new: 2 records, exited with 0

          2  matched
          0  changed
          0  only in old
          0  only in new

        The exit codes differ
          old: 4
          new: 0

        """,
    }
  })
}

test "a code that isn't among those allowed is abnormal" {
  with_versions(cleans(4), cleans(5, "no room for the log"), () => {
    expect run_command("{both} --allow-exit 4") == CommandResult {
      exit_code: 3,
      stdout: """
        INCONCLUSIVE: a version ended abnormally

        old: 2 records, exited with 4
        new: 2 records, exited with 5
          | no room for the log

          2  matched
          0  changed
          0  only in old
          0  only in new

        """,
    }
  })
}

test "in any order, a code can be allowed too" {
  with_versions(
    prints("id,price\n1,2.50\n2,3.10\n", 4),
    prints("id,price\n2,3.20\n1,2.50\n", 4),
    () => {
      expect run_command("{both} -f csv --any-order -k id --allow-exit 4") == CommandResult {
        exit_code: 1,
        stdout: """
          DIFFERENT

          old: 2 records, exited with 4
          new: 2 records, exited with 4

            1  matched
            1  changed
            0  only in old
            0  only in new

          Changed records, by kind
            1 record: price increased
              old line 3, new line 2
                price: "3.10" -> "3.20"

          """,
      }
    },
  )
}

test "different codes are reported before different headers" {
  with_versions(prints("id,name\n1,ann\n", 4), prints("name,id\nann,1\n", 1), () => {
    expect run_command("{both} -f csv --allow-exit 1 --allow-exit 4") == CommandResult {
      exit_code: 1,
      stdout: """
        DIFFERENT

        old: 1 record, exited with 4
        new: 1 record, exited with 1

          1  matched
          0  changed
          0  only in old
          0  only in new

        The exit codes differ
          old: 4
          new: 1

        The headers differ
          old: "id", "name"
          new: "name", "id"

        """,
    }
  })
}

test "different codes win over an unseen field, and follow its warning" {
  with_versions(prints("id,name\n1,ann\n"), prints("id,name\n1,Ann\n", 4), () => {
    expect run_command("{both} -f csv -t *=case -t nmae=exact --allow-exit 4") == CommandResult {
      exit_code: 1,
      stdout: """
        DIFFERENT

        old: 1 record, exited with 0
        new: 1 record, exited with 4

          1  matched (1 within tolerance)
          0  changed
          0  only in old
          0  only in new

        Warning: no record has the field "nmae".

        The exit codes differ
          old: 0
          new: 4

        """,
    }
  })
}

test "a code that isn't a whole number from 0 to 125 is refused before either version starts" {
  with_versions(prints(""), prints(""), () => {
    code = each("126", "-1", "260", "99999999999999999999", "4.0", "0x4", "1,4", "four", "''", "")
    refusal = run_command("{both} --allow-exit 4 --allow-exit {code}")
    expect refusal.exit_code == 2 and refusal.stdout == ""
    expect refusal.stderr.lines()[0].contains("--allow-exit") and Exec.calls.is_empty()
  })
}

test "allowed codes decide the verdict, and change no count, kind or example" (
  format: Format,
  is_any_order: Bool,
  olds: List<Digit>,
  other: List<Digit>?,
  codes: [Digit; 2],
  allowed: List<Digit>,
) {
  (was, now) = (lines_of(olds), lines_of(other else olds))
  with_versions(prints(was, codes[0]), prints(now, codes[1]), () => {
    options = "-f {format.name} {if is_any_order { "--any-order" } else { "" }}"
    result = run_command("{both} {options} {allowed.map(code => "--allow-exit {code}").join(" ")}")
    Exec.register("bash", prints(was), ["first"])
    Exec.register("bash", prints(now), ["second"])
    with_zeros = run_command("--old first --new second {options}")
    expect findings_in(result.stdout) == findings_in(with_zeros.stdout)
    if codes.any(code => code != 0 and not allowed.has(code)) {
      expect result.exit_code == 3
    } else {
      expect result.exit_code == if codes[0] == codes[1] { with_zeros.exit_code } else { 1 }
    }
  })
}
