import ./comparison { Comparison }
import ./records { Record }
import ./report { text_of }
import ./samples { declared, numbered }

const normal = Run { ending: :exited(0) }

pub fn outcome_of(take olds: List<Record>, take news: List<Record>, rules: [Str] = []) -> Outcome {
  var compared = Comparison(declared(rules), 100, 1)
  compared.add(:old_version, olds, true)
  compared.add(:new_version, news, true)
  Outcome { old_run: normal, new_run: normal, findings: Findings.of(compared) }
}

pub fn outcome(olds: [Text], news: [Text], rules: [Str] = []) -> Outcome {
  outcome_of(numbered(olds), numbered(news), rules)
}

test "the same records aren't equivalent after an abnormal end" {
  ending: Ending = each(
    :exited(1),
    :killed(9),
    :timed_out,
    :left_processes(0),
    :hid_failure(9),
    :stopped,
    :not_started,
  )
  var result = outcome(["a"], ["a"])
  expect result.verdict() == :equivalent
  if each(true, false) { result.old_run.ending = ending } else { result.new_run.ending = ending }
  expect result.verdict() == :abnormal and not text_of(result, 1).contains("EQUIVALENT")
}

// Each ending, with how it's reported and whether it's normal if 1 and 4 are allowed.
const sample_endings: List<(Ending, Text, Bool)> = [
  (:exited(0), "exited with 0", true),
  (:exited(1), "exited with 1", true),
  (:exited(4), "exited with 4", true),
  (:exited(5), "exited with 5", false),
  (:hid_failure(9), "exited with 9", false),
  (:killed(1), "was killed by SIGHUP", false),
  (:left_processes(0), "exited while a process that it started was still running", false),
  (:left_processes(4), "exited while a process that it started was still running", false),
  (:left_processes(5), "exited with 5", false),
  (:timed_out, "ran out of time", false),
  (:stopped, "had to be stopped", false),
  (:not_started, "couldn't be started", false),
]

test "an allowed code is as good as 0, and both versions have to give the same one" {
  (old_ending, remark, is_old_normal) = each(sample_endings)
  (new_ending, _, is_new_normal) = each(sample_endings)
  result = Outcome {
    ..outcome(["a"], ["a"]),
    old_run: Run { ending: old_ending, errors: copy "oops".bytes },
    new_run: Run { ending: new_ending },
    allowed_codes: [1, 4],
  }

  are_normal = is_old_normal and is_new_normal
  expect result.verdict().exit_code == if are_normal { Int(old_ending != new_ending) } else { 3 }
  text = text_of(result, 1)
  expect text.contains("old: 1 record, {remark}\n")
  expect text.contains("  | oops\n") == not is_old_normal
  expect text.contains("The exit codes differ") == (are_normal and old_ending != new_ending)
}

test "headers have to agree, apart from ignored columns" {
  var result = outcome([], [], ["stamp=ignore"])
  result.old_run.header = ["a", "b"]
  result.new_run.header = ["a", "stamp", "b"]
  expect result.verdict() == :equivalent
  result.new_run.header = ["b", "a"]
  expect result.verdict() == :different and text_of(result, 1).contains(`new: "b", "a"`)
}
