// Keeps an allowed exit code from hiding a crash. Bash gives a pipeline the code of the last step
// that didn't exit with 0, so `crash | grep x` exits with grep's 1, as if the work had been done.
import ./verdict { AllowedCode }

// Runs as the shell exits. If its code came from a pipeline, it takes that of the last step whose
// code isn't allowed. It compares `last` with the shell's code, since `exit` leaves an earlier
// pipeline's codes in PIPESTATUS.
const exit_check: List<Text> = [
  `set -- "$?" "${PIPESTATUS[@]}"; last=0 failed=0;`,
  `for step in "${@:2}"; do`,
  `case $step in 0) ;; ALLOWED) last=$step ;; *) last=$step failed=$step ;; esac;`,
  `done;`,
  `if [[ -o pipefail && $last = "$1" && $failed != 0 ]]; then exit "$failed"; fi;`,
]

// A command line that has nothing to hide is left as it is. The check shares the first line, so
// that bash's messages keep their line numbers, and it prints nothing under `set -x`.
pub fn with_exit_check(command_line: Str, allowed: [AllowedCode]) -> Text {
  if allowed.all(code => code == 0) or not command_line.contains("|") { return command_line }
  check = exit_check.join(" ").replace("ALLOWED", allowed.map(code => "{code}").join("|"))
  "trap '\{ {check} } 2> /dev/null' EXIT; {command_line}"
}

expect with_exit_check("a | b", []) == "a | b"
expect with_exit_check("a | b", [0]) == "a | b"
expect with_exit_check("a && b", [1]) == "a && b"
