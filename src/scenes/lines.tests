// Plain lines of output, and when they arrive.
import server/scenarios { CommandResult, run_command }
import ../decoder { Format }
import ../main { Pause, both, count_of, lines_of, prints, stutters, with_versions }
import ../samples { Digit }

with scenarios

test "both versions get the input, from a file or from standard input" {
  with_versions(prints("a\nb\n"), prints("a\nb\n"), () => {
    result = if each(true, false) { run_command("{both} in") } else { run_command(both, "x\ny\n") }
    expect Exec.stdin_of(0) == "x\ny\n" and Exec.stdin_of(1) == "x\ny\n"
    expect result == CommandResult {
      stdout: """
        EQUIVALENT

        old: 2 records, exited with 0
        new: 2 records, exited with 0

          2  matched
          0  changed
          0  only in old
          0  only in new

        """,
    }
  })
}

test "the report doesn't depend on which version is ahead" (
  old_pauses: List<Pause>,
  new_pauses: List<Pause>,
) {
  was = stutters("a\nb\nc\nd\ne\nf\ng\nh", old_pauses)
  with_versions(was, stutters("a\nc\nD\ne\nf\nx\ng\nh\n", new_pauses), () => {
    expect run_command("{both} --lookahead 2 in").stdout
      .contains("  6  matched\n  1  changed\n  1  only in old\n  1  only in new\n")
  })
}

// The proofs begin with the records that reach the comparison. This covers their way there.
test "every record that's printed is counted, and only the same ones give exit code 0" (
  format: Format,
  olds: List<Digit>,
  other: List<Digit>?,
  pauses: List<Pause>,
) {
  news = other else olds
  was = stutters(lines_of(olds), pauses)
  with_versions(was, stutters(news.map(n => "{n}").join("\n"), pauses.reversed()), () => {
    result = run_command("{both} -f {format.name} --no-header --lookahead 2 in")
    expect result.exit_code == Int(olds != news)
    paired = count_of("matched", result.stdout) + count_of("changed", result.stdout)
    expect paired + count_of("only in old", result.stdout) == olds.size
    expect paired + count_of("only in new", result.stdout) == news.size
  })
}

test "a long example is cut around the difference that its rules don't excuse" {
  (rule, start) = each(("space", "a "), ("case", "A  "))
  zeros = "0".repeat(120)
  with_versions(prints("a  {zeros} total=100\n"), prints("{start}{zeros} total=900\n"), () => {
    expect run_command("{both} -t line={rule}") == CommandResult {
      exit_code: 1,
      stdout: """
        DIFFERENT

        old: 1 record, exited with 0
        new: 1 record, exited with 0

          0  matched
          1  changed
          0  only in old
          0  only in new

        Changed records, by kind
          1 record: line replaced
            old line 1, new line 1
              line: "...{zeros[..43]} total=100" -> "...{zeros[..43]} total=900"

        """,
    }
  })
}

test "a CR is part of its line, and a missing last line feed isn't a difference" {
  was = prints("first\na b\nlast\n")
  with_versions(was, prints("first\na\u{a0}b\r\nlast"), () => {
    expect run_command(both) == CommandResult {
      exit_code: 1,
      stdout: """
        DIFFERENT

        old: 3 records, exited with 0
        new: 3 records, exited with 0

          2  matched
          1  changed
          0  only in old
          0  only in new

        Changed records, by kind
          1 record: line changed spacing
            old line 2, new line 2
              line: "a b" -> "a\\u\{a0}b\\r"

        """,
    }
  })
}
