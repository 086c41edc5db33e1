// These tests run the real main on a simulated machine, with scripts for the two versions. The
// scripts in test/ use real processes.
import exec { Script }
import tasks
import server/scenarios { CommandResult, run_command, start_command }
import ./samples { Digit }

with scenarios

pub const both = "--old was --new now"

pub fn with_versions(was: Script, now: Script, scene: fn()) {
  scenarios.run(main, autostart: false, files: [("in", "x\ny\n")], () => {
    Exec.register("bash", was, ["was"])
    Exec.register("bash", now, ["now"])
    scene()
  })
}

pub fn prints(text: Str, code: Int = 0) -> Script {
  Script { steps: [:read_to_end, :stdout(text)], code }
}

pub fn prints_lines(lines: [Str]) -> Script { prints(lines.map(line => "{line}\n").join("")) }

// A line for each digit.
pub fn lines_of(digits: [Digit]) -> Text { digits.map(n => "{n}\n").join("") }

pub type Pause = Int where 0 <= it <= 3

// Writes the text in small pieces, with these pauses between them.
pub fn stutters(text: Str, pauses: [Pause]) -> Script {
  var script = Script {}, rest = text
  for pause in pauses {
    piece = rest.first_bytes(3)
    script.steps.extend([:stdout(piece), :sleep(1s * pause)])
    rest = rest[piece.size..]
  }

  script.steps.extend([:stdout(rest), :read_to_end])
  script
}

// Reads one of the four counts from a report.
pub fn count_of(label: Str, printed: Str) -> Int {
  row = printed.lines().first_where(line => line.ends_with("  {label}")) else panic("it's listed")
  row.trim_suffix(label).trim().to_int() else panic("it has a count")
}

test "both versions get the input, from a file or from standard input" {
  with_versions(prints("a\nb\n"), prints("a\nb\n"), () => {
    result = if each(true, false) { run_command("{both} in") } else { run_command(both, "x\ny\n") }
    expect Exec.stdin_of(0) == "x\ny\n" and Exec.stdin_of(1) == "x\ny\n"
    expect result == CommandResult {
      stdout: """
        EQUIVALENT

        old: 2 records, exited with 0
        new: 2 records, exited with 0

          2  matched
          0  changed
          0  only in old
          0  only in new

        """,
    }
  })
}

test "tolerances decide between exit codes 0 and 1" {
  with_versions(prints("id,price\n1,2.50\n"), prints("id,price\n1,2.51\n"), () => {
    expect run_command("{both} -f csv -t price=0.01").exit_code == 0
    expect run_command("{both} -f csv -t price=0.009").exit_code == 1
    expect run_command("{both} -f csv -t id=0.01").exit_code == 1
    expect run_command("{both} -f csv --no-header -t 2=0.01").exit_code == 0
  })
}

test "* doesn't excuse a malformed row that may hold a stricter field" {
  // Without a well-formed row, "item" is never seen.
  (rest, code_if_excused) = each(("", 2), ("pin,2\n", 0))
  was = prints("item,stamp\n5\" nail,1\n{rest}")
  with_versions(was, prints("item,stamp\n5\" NAIL,1\n{rest}"), () => {
    loose = "{both} -f csv -t *={each("ignore", "case")}"
    expect run_command("{loose} -t item=exact").exit_code == 1
    expect run_command("{loose} -k item").exit_code == 1
    expect run_command("{loose} -t item=exact -t (unparsed)=case").exit_code == code_if_excused
    expect run_command(loose).exit_code == 0
  })
}

test "a key keeps two similar records from being paired" {
  with_versions(prints("a,b,c\n1,X,0\n1,y,0\n"), prints("a,b,c\n1,x,0\n2,y,0\n"), () => {
    expect run_command("{both} -f csv").stdout.contains("0  matched\n  2  changed\n")
    expect run_command("{both} -f csv -k a -k b").stdout.contains("0  changed\n  2  only in old")
    expect run_command("{both} -f csv -k b -t b=case").stdout.contains("1  matched (1 within")
    expect run_command("{both} -f csv -k a -t *=ignore").stdout.contains("0  changed\n  1  only in")
    expect run_command("{both} -f csv -k a -t a={each("1", "ignore")}").exit_code == 2
  })
}

test "the report doesn't depend on which version is ahead" (
  old_pauses: List<Pause>,
  new_pauses: List<Pause>,
) {
  was = stutters("a\nb\nc\nd\ne\nf\ng\nh", old_pauses)
  with_versions(was, stutters("a\nc\nD\ne\nf\nx\ng\nh\n", new_pauses), () => {
    expect run_command("{both} --lookahead 2 in").stdout
      .contains("  6  matched\n  1  changed\n  1  only in old\n  1  only in new\n")
  })
}

// The proofs begin with the records that reach the comparison. This covers their way there.
test "every record that's printed is counted, and only the same ones give exit code 0" (
  format: Format,
  olds: List<Digit>,
  other: List<Digit>?,
  pauses: List<Pause>,
) {
  news = other else olds
  was = stutters(lines_of(olds), pauses)
  with_versions(was, stutters(news.map(n => "{n}").join("\n"), pauses.reversed()), () => {
    result = run_command("{both} -f {format.name} --no-header --lookahead 2 in")
    expect result.exit_code == Int(olds != news)
    paired = count_of("matched", result.stdout) + count_of("changed", result.stdout)
    expect paired + count_of("only in old", result.stdout) == olds.size
    expect paired + count_of("only in new", result.stdout) == news.size
  })
}

test "mistakes on the command line exit with 2" {
  with_versions(prints(""), prints(""), () => {
    expect run_command("{both} x")
      == CommandResult { exit_code: 2, stderr: "oldnew: \"x\": no such file or folder\n" }
    expect run_command("{both} -t a=1 -t b=roughly").stderr
      .starts_with("oldnew: --tolerance b=roughly:")
    expect run_command("{both} -k a -k b -t b=1").stderr.starts_with("oldnew: --key b:")
    for arguments in [
      "--old was",
      "{both} -t a=-1",
      "{both} -t ignore",
      "{both} -t a=case=",
      "{both} --lookahead 0",
      "{both} --timeout 0s",
    ] {
      expect run_command(arguments).exit_code == 2
    }
  })
}

test "leaving out a row with an unclosed quote is the only difference" {
  rest = each("3,z\n4,w\n", "3,z\n4,\"w,1\"\n")
  with_versions(prints("a,b\n1,x\n2,\"y\n{rest}"), prints("a,b\n1,x\n{rest}"), () => {
    expect run_command("{both} -f csv").stdout
      .contains("  3  matched\n  0  changed\n  1  only in old\n  0  only in new\n")
  })
}

test "* doesn't excuse a stricter column whose name is in an odd header" {
  (format, header, old_row, new_row) =
    each(("csv", "id,size 5\"", "1,a", "7,a"), ("tsv", "\u{feff}id\tsize", "1\ta", "7\ta"))
  with_versions(prints("{header}\n{old_row}\n"), prints("{header}\n{new_row}\n"), () => {
    strict = each("-t id=exact", "-k id")
    expect run_command("{both} -f {format} -t *=ignore {strict}").exit_code == 1
  })
}

test "the help says how to write a tolerance" {
  with_versions(prints(""), prints(""), () => {
    help = run_command("--help").stdout
    line = help.lines().first_where(each => each.contains("--tolerance")) else ""
    expect ["0.5%", "case", "space", "ignore", "exact", "*"].all(word => line.contains(word))
  })
}

test "the help describes every option" {
  with_versions(prints(""), prints(""), () => {
    for line in run_command("--help").stdout.lines() {
      if not line.starts_with("  -") or line.contains("--help") { continue }
      description = line.trim().cut_text("  ").1 else ""
      expect not description.is_blank() and not description.trim().starts_with("(")
    }
  })
}

test "a misspelled name doesn't let * excuse the field that was meant" {
  (price, exit_code, headline, remark) = each(
    (3, 2, "INCONCLUSIVE: a named field was never seen", " (1 within tolerance)"),
    (2, 0, "EQUIVALENT", ""),
  )
  with_versions(prints("id,price\n1,2\n"), prints("id,price\n1,{price}\n"), () => {
    expect run_command("{both} -f csv -t *=ignore -t pirce=exact") == CommandResult {
      exit_code,
      stdout: """
        {headline}

        old: 1 record, exited with 0
        new: 1 record, exited with 0

          1  matched{remark}
          0  changed
          0  only in old
          0  only in new

        Warning: no record has the field "pirce".

        """,
    }
  })
}

test "an unseen field leaves every other run its verdict" {
  (options, exit_code) = each(
    ("-t *=ignore -k di", 2),
    ("-t *=exact -t price=1 -t typo=case", 2),
    ("-t price=1 -t typo=case", 0),
    ("-t *=ignore -t id=exact", 0),
    ("-t *=case -t typo=exact", 1),
  )
  has_failed = each(false, true)
  with_versions(prints("id,price\n1,2\n"), prints("id,price\n1,3\n", Int(has_failed)), () => {
    expect run_command("{both} -f csv {options}").exit_code
      == if has_failed { 3 } else { exit_code }
  })
}

test "a field that only one version has was seen" {
  with_versions(prints("id\n1\n"), prints("id,note\n1,x\n"), () => {
    versions = each(both, "--old now --new was")
    expect run_command("{versions} -f csv -t *=case -t note=ignore").exit_code == 0
  })
}

test "a misspelled name doesn't let * excuse a difference in the headers alone" {
  (was, now) = each(("id,price\n1,2\n", "price,id\n2,1\n"), ("id,price\n", "id\n"))
  with_versions(prints(was), prints(now), () => {
    expect run_command("{both} -f csv -t *=ignore -t id=exact -t price=exact").exit_code == 1
    expect run_command("{both} -f csv -t *=ignore -t id=exact -t pirce=exact").exit_code == 2
    expect run_command("{both} -f csv -t *=ignore -t price=ignore -t typo=exact").exit_code == 0
  })
}

test "a column has nothing below it" {
  with_versions(prints("id,a,a.b\n1,x,5\n"), prints("id,a,a.b\n1,y,6\n"), () => {
    result = run_command("{both} -f csv -t a=ignore")
    expect result.exit_code == 1 and result.stdout.contains("  1 record: a.b increased\n")
    expect run_command("{both} -f csv -k a -t a.b=ignore").exit_code == 1
  })
}

test "a column isn't taken for an object" {
  with_versions(prints("id,a.b\n1,5\n"), prints("id,a\n1,5\n"), () => {
    expect run_command("{both} -f csv").stdout.contains("  1 record: a added, a.b removed\n")
  })
}

test "a column whose name is empty or has = in it can have a rule" {
  was = prints(",name,x=1\n0,ann,yes\n1,bo,no\n2,cy,yes\n3,di,no\n")
  with_versions(was, prints(",name,x=1\n0,bo,NO\n1,cy,YES\n2,di,NO\n"), () => {
    expect run_command("{both} -f csv -t =ignore -t x=1=case") == CommandResult {
      exit_code: 1,
      stdout: """
        DIFFERENT

        old: 4 records, exited with 0
        new: 3 records, exited with 0

          3  matched (3 within tolerance)
          0  changed
          1  only in old
          0  only in new

        Only in old: 1 record
          line 2: 0,ann,yes

        """,
    }
  })
}

test "a malformed row isn't a good one, even under the header (unparsed)" {
  with_versions(prints("(unparsed)\n\"\"\"x\"\n"), prints("(unparsed)\n\"x\n"), () => {
    result = run_command("{both} -f csv {each("", "--any-order", "-t *=case", "-k (unparsed)")}")
    expect result.exit_code == 1 and result.stdout.starts_with("DIFFERENT\n")
  })
}

// Pieces of a name that mean something elsewhere in the program.
table NamePiece | text: Str {
  equals        | "="
  letter        | "a"
  rule          | "case"
  dot           | "."
  brackets      | "[]"
  digit         | "2"
  unparsed      | "(unparsed)"
  lone_value    | "(value)"
}

fn name_of(pieces: [NamePiece]) -> Text { pieces.first_items(3).map(piece => piece.text).join("") }

test "a rule covers the column with its very name, and no other" (
  column: List<NamePiece>,
  other: List<NamePiece>?,
) {
  (name, ruled) = (name_of(column), name_of(other else column))
  with_versions(prints("id,{name}\n1,x\n"), prints("id,{name}\n1,X\n"), () => {
    result = run_command("{both} -f csv -t '{ruled}={each("case", "ignore")}'")
    expect result.exit_code == Int(ruled != name)
    expect result.stdout.contains("Warning: no record has the field \"{ruled}\".")
      == (ruled != name)
  })
}

test "a malformed row never matches the good row that has its text, whatever the header" {
  (name, row) = (each(NamePiece.all).text, each(`"x`, `a"b`, `"a"b`))
  good_row = "\"{row.replace(`"`, `""`)}\""
  with_versions(prints("{name}\n{good_row}\n"), prints("{name}\n{row}\n"), () => {
    expect run_command("{both} -f csv {each("", "--any-order")}").exit_code == 1
  })
}

test "a long example is cut around the difference that its rules don't excuse" {
  (rule, start) = each(("space", "a "), ("case", "A  "))
  zeros = "0".repeat(120)
  with_versions(prints("a  {zeros} total=100\n"), prints("{start}{zeros} total=900\n"), () => {
    expect run_command("{both} -t line={rule}") == CommandResult {
      exit_code: 1,
      stdout: """
        DIFFERENT

        old: 1 record, exited with 0
        new: 1 record, exited with 0

          0  matched
          1  changed
          0  only in old
          0  only in new

        Changed records, by kind
          1 record: line replaced
            old line 1, new line 1
              line: "...{zeros[..43]} total=100" -> "...{zeros[..43]} total=900"

        """,
    }
  })
}
