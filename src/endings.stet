// How a version's run ended.
import exec
import ./exit_codes { AllowedCode, is_allowed }
import ./pipeline { Watch }

pub type Ending =
  | exited(Int)
  | hid_failure(Int)  // It exited with an allowed code, over a step that exited with this one.
  | killed(Int)
  | timed_out
  | left_processes(Int)  // It exited with this code while something that it started still ran.
  | stopped              // It needed a terminal, or this program had to stop it.
  | not_started

pub fn Ending.is_normal(self, allowed: [AllowedCode]) -> Bool {
  claim result == (self is :exited(0) or any code in allowed { self == :exited(code) })

  self is :exited(code) and is_allowed(code, allowed)
}

// The system reported this code, all of the output was read, and no failure was found behind it.
pub spec fn is_clean_exit(code: Int, run: exec.RunResult, watch: Watch?) -> Bool {
  run.status == :exited(code)
    and run.complete
    and not (watch is some(seen) and seen.hidden.has(code))
}

// It fails if there's no telling whether the code hides a failure.
pub fn Ending.of(run: exec.RunResult, watch: Watch?) -> Ending {
  claim if succeeds {
    every code: Int { (result == :exited(code)) == is_clean_exit(code, run, watch) }
  }

  reported = as_reported(run)
  (:exited(code), some(seen)) = (reported, watch) else return reported
  if seen.failure_behind(code) is some(failure) { :hid_failure(failure) } else { reported }
}

fn as_reported(run: exec.RunResult) -> Ending {
  // Only a clean exit, with all of the output read, can be a normal end.
  claim every code: Int {
    (result == :exited(code)) == (run.status == :exited(code) and run.complete)
  }

  match run.status {
    :exited(code) => if run.complete { :exited(code) } else { :left_processes(code) }
    :killed(signal) => :killed(signal)
    :timed_out => :timed_out
    // It was stopped for lingering, so its shell had already ended.
    :canceled => match run.stop_result {
      some(:exited(code)) => :left_processes(code)
      some(:killed(signal)) => :killed(signal)
      else => :stopped
    }
    :needs_terminal | :too_large => :stopped
    :not_runnable | :failed(_) => :not_started
  }
}
