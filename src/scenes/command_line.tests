// The help, and options that are refused.
import server/scenarios { CommandResult, run_command }
import ../main { both, prints, with_versions }

with scenarios

test "the help says how to write a tolerance" {
  with_versions(prints(""), prints(""), () => {
    help = run_command("--help").stdout
    line = help.lines().first_where(each => each.contains("--tolerance")) else ""
    expect ["0.5%", "case", "space", "ignore", "exact", "*"].all(word => line.contains(word))
  })
}

test "the help describes every option" {
  with_versions(prints(""), prints(""), () => {
    for line in run_command("--help").stdout.lines() {
      if not line.starts_with("  -") or line.contains("--help") { continue }
      description = line.trim().cut_text("  ").1 else ""
      expect not description.is_blank() and not description.trim().starts_with("(")
    }
  })
}

test "mistakes on the command line exit with 2" {
  with_versions(prints(""), prints(""), () => {
    expect run_command("{both} x")
      == CommandResult { exit_code: 2, stderr: "oldnew: \"x\": no such file or folder\n" }
    expect run_command("{both} -t a=1 -t b=roughly").stderr
      .starts_with("oldnew: --tolerance b=roughly:")
    expect run_command("{both} -k a -k b -t b=1").stderr.starts_with("oldnew: --key b:")
    for arguments in [
      "--old was",
      "{both} -t a=-1",
      "{both} -t ignore",
      "{both} -t a=case=",
      "{both} --lookahead 0",
      "{both} --timeout 0s",
    ] {
      expect run_command(arguments).exit_code == 2
    }
  })
}
