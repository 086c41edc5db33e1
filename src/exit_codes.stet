// The exit codes that --allow-exit makes as good as 0.

// The shell keeps the higher codes for a command that couldn't be run, or that a signal killed.
pub type AllowedCode = Int where 0 <= it <= 125

pub fn is_allowed(code: Int, allowed: [AllowedCode]) -> Bool {
  code == 0 or allowed.any(each => each == code)
}
