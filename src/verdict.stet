// The answer to the user's question, and the exit code that carries it.
import ./tally { Counts }

// How a version's run ended.
pub type Ending =
  | exited(Int)
  | killed(Int)
  | timed_out
  | left_processes  // It exited with 0 while something that it started was still running.
  | stopped         // It needed a terminal, or this program had to stop it.
  | not_started

pub fn Ending.is_normal(self) -> Bool { self is :exited(0) }

pub table Verdict | exit_code: u8 {
  equivalent      | 0
  different       | 1
  unseen_field    | 2
  abnormal        | 3
}

// `is_in_doubt` says that "*" may have excused a field that the user meant to name.
pub fn judge(
  old_ending: Ending,
  new_ending: Ending,
  counts: Counts,
  same_header: Bool,
  is_in_doubt: Bool,
) -> Verdict {
  claim (result is :abnormal) == not (old_ending is :exited(0) and new_ending is :exited(0))

  // A script that only looks at the exit code never takes a broken or different rewrite as good.
  claim (result.exit_code == 0)
    == (old_ending is :exited(0)
      and new_ending is :exited(0)
      and same_header
      and not is_in_doubt
      and counts == Counts { matched: counts.matched })

  if not old_ending.is_normal() or not new_ending.is_normal() { return :abnormal }
  has_differences = counts.changed != 0 or counts.old_only != 0 or counts.new_only != 0
  if has_differences or not same_header { return :different }
  if is_in_doubt { :unseen_field } else { :equivalent }
}
