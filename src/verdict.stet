// Decides the answer to the user's question, and the exit code that carries it.
import ./endings { Ending }
import ./exit_codes { AllowedCode }
import ./findings { Findings }
import ./outputs
import ./tally { Counts }

pub table Verdict | exit_code: u8 {
  equivalent      | 0
  different       | 1
  unseen_field    | 2
  abnormal        | 3
}

// What's known of a version apart from its records. `errors` is the end of its standard error.
pub data Run { ending: Ending, header: List<Text>? = none, errors: List<u8> = [] }

pub data Outcome {
  old_run: Run,
  new_run: Run,
  findings: Findings,
  allowed_codes: List<AllowedCode> = [],  // the exit codes that are as good as 0
}

// Both versions exited with the same code, which is 0 or one that the user allowed.
pub spec fn end_well_alike(old_ending: Ending, new_ending: Ending, allowed: [AllowedCode]) -> Bool {
  old_ending == new_ending
    and (old_ending is :exited(0) or any code in allowed { old_ending == :exited(code) })
}

// Both versions exited with the same allowed code, and their whole outputs match record for record.
// In any order, that's record for partner, so they must all have been paired.
pub spec fn Outcome.shows_equivalence(self) -> Bool {
  end_well_alike(@old_run.ending, @new_run.ending, @allowed_codes)
    and @has_same_header()
    and outputs.all_match(@findings.olds, @findings.news, @findings.tolerances)
    and (@findings.is_in_order or @findings.has_only_matches())
}

// Outputs that match have the very same fields, and "*" hides no difference between their headers.
pub spec fn Outcome.needs_no_excuse(self) -> Bool {
  outputs.begin_the_same(@findings.olds, @findings.news, @findings.olds.size)
    and @columns_despite_wildcard(@old_run) == @columns_despite_wildcard(@new_run)
}

pub fn Outcome.verdict(self) -> Verdict {
  claim (result is :equivalent | :unseen_field) == @shows_equivalence()
  claim (result is :unseen_field)
    == (@shows_equivalence()
      and @findings.tolerances.has_wildcard
      and @findings.lacks_a_named_field()
      and not @needs_no_excuse())

  judge(
    @old_run.ending,
    @new_run.ending,
    @allowed_codes,
    @findings.tally.counts,
    @has_same_header(),
    @is_in_doubt(),
  )
}

// `is_in_doubt` says that "*" may have excused a field that the user meant to name.
fn judge(
  old_ending: Ending,
  new_ending: Ending,
  allowed: [AllowedCode],
  counts: Counts,
  same_header: Bool,
  is_in_doubt: Bool,
) -> Verdict {
  claim (result is :abnormal)
    == not (old_ending.is_normal(allowed) and new_ending.is_normal(allowed))

  // A job that acts on a version's exit code would notice the rewrite.
  claim if old_ending != new_ending { result is :different | :abnormal }

  // A script that only looks at the exit code never takes a broken or different rewrite as good.
  claim (result.exit_code == 0)
    == (end_well_alike(old_ending, new_ending, allowed)
      and same_header
      and not is_in_doubt
      and counts == Counts { matched: counts.matched })

  if not old_ending.is_normal(allowed) or not new_ending.is_normal(allowed) { return :abnormal }
  has_differences = counts.changed != 0 or counts.old_only != 0 or counts.new_only != 0
  if has_differences or not same_header or old_ending != new_ending { return :different }
  if is_in_doubt { :unseen_field } else { :equivalent }
}

// A name that was never seen may be a misspelling of a field that "*" has excused.
fn Outcome.is_in_doubt(self) -> Bool {
  @findings.tolerances.has_wildcard
    and not @findings.unseen.names.is_empty()
    and (@findings.tally.tolerated > 0
      or @columns_despite_wildcard(@old_run) != @columns_despite_wildcard(@new_run))
}

pub fn Outcome.has_same_header(self) -> Bool {
  @compared_columns(@old_run) == @compared_columns(@new_run)
}

fn Outcome.compared_columns(self, run: Run) -> List<Text> {
  (run.header else []).filter(name => not @findings.tolerances.for_field(name).is_ignored)
}

// Leaves out only the columns that are ignored by name.
fn Outcome.columns_despite_wildcard(self, run: Run) -> List<Text> {
  declared = @findings.tolerances
  named = declared.named_fields()
  (run.header else []).filter(name => not (named.has(name) and declared.for_field(name).is_ignored))
}
