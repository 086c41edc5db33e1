// The answer to the user's question, and the exit code that carries it.
import ./endings { Ending }
import ./exit_codes { AllowedCode }
import ./tally { Counts }

// Both versions exited with the same code, which is 0 or one that the user allowed.
pub spec fn end_well_alike(old_ending: Ending, new_ending: Ending, allowed: [AllowedCode]) -> Bool {
  old_ending == new_ending
    and (old_ending is :exited(0) or any code in allowed { old_ending == :exited(code) })
}

pub table Verdict | exit_code: u8 {
  equivalent      | 0
  different       | 1
  unseen_field    | 2
  abnormal        | 3
}

// `is_in_doubt` says that "*" may have excused a field that the user meant to name.
pub fn judge(
  old_ending: Ending,
  new_ending: Ending,
  allowed: [AllowedCode],
  counts: Counts,
  same_header: Bool,
  is_in_doubt: Bool,
) -> Verdict {
  claim (result is :abnormal)
    == not (old_ending.is_normal(allowed) and new_ending.is_normal(allowed))

  // A job that acts on a version's exit code would notice the rewrite.
  claim if old_ending != new_ending { result is :different | :abnormal }

  // A script that only looks at the exit code never takes a broken or different rewrite as good.
  claim (result.exit_code == 0)
    == (end_well_alike(old_ending, new_ending, allowed)
      and same_header
      and not is_in_doubt
      and counts == Counts { matched: counts.matched })

  if not old_ending.is_normal(allowed) or not new_ending.is_normal(allowed) { return :abnormal }
  has_differences = counts.changed != 0 or counts.old_only != 0 or counts.new_only != 0
  if has_differences or not same_header or old_ending != new_ending { return :different }
  if is_in_doubt { :unseen_field } else { :equivalent }
}
