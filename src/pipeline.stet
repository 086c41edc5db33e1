// Keeps an allowed exit code from hiding a crash. Bash gives a pipeline the code of the last step
// that didn't exit with 0, so `crash | grep x` exits with grep's 1, as if the work had been done.
// The traps in pipeline.bash send notes on such pipelines, in among the version's standard error.
import exec
import ./exit_codes { AllowedCode, is_allowed }
import ./line_shape { LineShape }

const traps: Str = embed "pipeline.bash"

// A note is this, some text and a line feed.
const note_start = "\u{0}oldnew "

// What the traps report. A note's text is its name and any process id, or just a pipeline's codes.
type Note =
  // A pipeline has ended, and two or more of its steps failed. These are the codes of all its
  // steps.
  | codes(List<Int>)
  // This subshell has reached its first simple command, and has been given an EXIT trap.
  | began(pid: Text)
  // This subshell has started another before any simple command of its own, so it has no EXIT trap.
  | skipped(pid: Text)
  // This subshell's EXIT trap has run, so its last pipeline was seen.
  | ended(pid: Text)
  // An eval may end with a pipeline that's tested, which no trap would see.
  | tested_eval
  // The line has run `wait`, which gives a pipeline's code and not those of its steps.
  | waited
  // The line was stopped, since it replaces or removes a trap, or has `set +E` or `set +T`.
  | undoes_traps

fn Note.read(text: Str) -> Note {
  match text.cut(' ') {
    ("began", some(pid)) => :began(pid)
    ("skipped", some(pid)) => :skipped(pid)
    ("ended", some(pid)) => :ended(pid)
    ("tested_eval", _) => :tested_eval
    ("waited", _) => :waited
    ("undoes_traps", _) => :undoes_traps
    else => :codes(text.words().filter_map(word => word.to_int()))
  }
}

// Why there's no telling whether an allowed code hid a crash.
pub table Unchecked | reason: Str {
  unseen            | "one that's tested, as by && or if, may be the last in an eval or a subshell"
  background        | "it may have waited for one in the background"
  undoes_traps      | "it traps DEBUG, ERR or RETURN, removes an EXIT trap, or has set +E or +T"
}

pub type Watch {
  allowed: List<AllowedCode>,
  shape: LineShape,
  unread: List<u8> = [],  // what may be the beginning of a note
  // For an allowed code other than 0, the latest failure that a pipeline gave it over.
  pub readonly hidden: Map<Int, Int> = Map(),
  unseen_ends: Set<Text> = Set(),  // the subshells that a tested pipeline may have ended unseen
  has_tested_eval: Bool = false,
  has_waited: Bool = false,
  has_undone_traps: Bool = false,
}

// Returns none if the command line has nothing to hide.
pub fn Watch.of(command_line: Str, allowed: [AllowedCode]) -> Watch? {
  if allowed.all(code => code == 0) or not command_line.contains("|") { return none }
  Watch { allowed: copy allowed, shape: LineShape.of(command_line) }
}

// The traps come in a variable, so that bash's messages keep their line numbers.
pub fn with_traps(command_line: Str) -> (Text, exec.Variable) {
  (
    "eval \"$OLDNEW_TRAPS\"; unset OLDNEW_TRAPS; {command_line}",
    exec.Variable { name: "OLDNEW_TRAPS", value: traps },
  )
}

// Takes the next chunk of standard error, and returns it without the notes.
pub fn Watch.sift(edit self, chunk: [u8]) -> List<u8> {
  bytes = @unread + chunk
  var errors = List<u8>(), rest = bytes[..]
  while rest.cut_bytes(note_start) is (before, some(after))
      and after.cut('\n') is (note, some(later)) {
    errors.extend(before)
    @add_note(Note.read(note.utf8_lossy()))
    rest = later
  }

  last = rest[(rest.find_last(0) else rest.size)..]
  held = if note_start.bytes.starts_with(last.first_items(note_start.size)) { last.size } else { 0 }
  errors.extend(rest[..rest.size - held])
  @unread = copy rest.last_items(held)
  errors
}

fn Watch.add_note(edit self, note: Note) {
  match note {
    :codes(codes) => @add_pipeline(codes.filter(code => code != 0))
    :began(pid) => if @shape.may_test_in_bare_step { @unseen_ends.add(pid) }
    :skipped(pid) => if @shape.may_test_compound_steps { @unseen_ends.add(pid) }
    :ended(pid) => @unseen_ends.swap_remove(pid)
    :tested_eval => @has_tested_eval = true
    :waited => @has_waited = true
    :undoes_traps => @has_undone_traps = true
  }
}

// Takes the codes of its steps, apart from the zeros.
fn Watch.add_pipeline(edit self, codes: [Int]) {
  given = codes.last() else return
  if not is_allowed(given, @allowed) { return }

  // An earlier step's code may itself have hidden a failure, as in `{ crash | grep x; } | clean`.
  for code in reverse codes[..codes.size - 1] {
    failure = if is_allowed(code, @allowed) { @hidden.get(code) else continue } else { code }
    @hidden[given] = failure
    return
  }
}

// Takes the code that the version exited with, and returns that of the step whose failure it hides.
pub fn Watch.failure_behind(self, code: Int) -> Int? {
  // The line was stopped partway, so its code means nothing.
  if @has_undone_traps { fail Unchecked.undoes_traps }
  if @hidden.get(code) is some(failure) { return failure }
  if code == 0 or not is_allowed(code, @allowed) { return none }
  if @has_tested_eval or not @unseen_ends.is_empty() { fail Unchecked.unseen }
  if @has_waited and @shape.may_run_in_background { fail Unchecked.background }
  none
}
