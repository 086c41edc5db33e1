// How a version's run ended.
import ./exit_codes { AllowedCode, is_allowed }

pub type Ending =
  | exited(Int)
  | hid_failure(Int)  // It exited with an allowed code, over a step that exited with this one.
  | killed(Int)
  | timed_out
  | left_processes(Int)  // It exited with this code while something that it started still ran.
  | stopped              // It needed a terminal, or this program had to stop it.
  | not_started

pub fn Ending.is_normal(self, allowed: [AllowedCode]) -> Bool {
  claim result == (self is :exited(0) or any code in allowed { self == :exited(code) })

  self is :exited(code) and is_allowed(code, allowed)
}
