// Writes the result for a person to read. All that came from a version is escaped first.
import printf
import system
import unicode
import unix
import ./changes { Change }
import ./endings { Ending }
import ./exit_codes { AllowedCode, is_allowed }
import ./findings { Findings }
import ./focus
import ./json_fields
import ./records { Record, Value }
import ./tally { FieldChange, Tally }
import ./tolerances { Tolerances }
import ./verdict { Outcome, Run, Verdict }

pub fn text_of(outcome: Outcome, max_listed: Size) -> Text {
  findings = outcome.findings
  totals = findings.tally
  sections = [
    headline(outcome.verdict()),
    run_text("old", outcome.old_run, findings.old_count(), outcome.allowed_codes)
      + run_text("new", outcome.new_run, findings.new_count(), outcome.allowed_codes),
    counts_text(totals),
    unseen_text(findings),
    unpaired_text(findings),
    guess_text(findings),
    exit_codes_text(outcome),
    header_text(outcome),
    kinds_text(totals, findings.tolerances, max_listed),
    fields_text(totals, max_listed),
    one_sided_text("old", totals.counts.old_only, totals.old_only_examples),
    one_sided_text("new", totals.counts.new_only, totals.new_only_examples),
  ]
  sections.filter(section => not section.is_empty()).join("\n")
}

fn headline(answer: Verdict) -> Text {
  match answer {
    :equivalent => "EQUIVALENT\n"
    :different => "DIFFERENT\n"
    :unseen_field => "INCONCLUSIVE: a named field was never seen\n"
    :abnormal => "INCONCLUSIVE: a version ended abnormally\n"
  }
}

fn run_text(name: Str, run: Run, records: Int, allowed: [AllowedCode]) -> Text {
  var text = "{name}: {records.with_noun("record")}, {ending_text(run.ending, allowed)}\n"
  if not run.ending.is_normal(allowed) {
    for line in run.errors.utf8_lossy().lines().last_items(5) {
      text.add("  | {printf.replace_control_chars(line)}\n")
    }
  }

  text
}

fn ending_text(ending: Ending, allowed: [AllowedCode]) -> Text {
  match ending {
    :exited(code) | :hid_failure(code) => "exited with {code}"
    :killed(number) => match unix.SignalKind.of_number(number) {
      some(signal) => "was killed by SIG{signal.name.upper_ascii()}"
      none => "was killed by signal {number}"
    }
    :timed_out => "ran out of time"
    :left_processes(code) if not is_allowed(code, allowed) => "exited with {code}"
    :left_processes(_) => "exited while a process that it started was still running"
    :stopped => "had to be stopped"
    :not_started => "couldn't be started"
  }
}

fn counts_text(totals: Tally) -> Text {
  remark: Text = if totals.tolerated > 0 {
    " ({totals.tolerated.with_commas()} within tolerance)"
  } else {
    ""
  }

  count_table([
    (totals.counts.matched, "matched{remark}"),
    (totals.counts.changed, "changed"),
    (totals.counts.old_only, "only in old"),
    (totals.counts.new_only, "only in new"),
  ])
}

fn count_table(rows: [(Int, Text)]) -> Text {
  width = rows.map(((count, _)) => count.with_commas().size).max() else 0
  rows.map(((count, label)) => "  {count.with_commas().pad_start(width)}  {label}\n").join("")
}

fn unseen_text(findings: Findings) -> Text {
  findings.unseen.names.map(name => "Warning: no record has the field {quoted(name)}.\n").join("")
}

fn unpaired_text(findings: Findings) -> Text {
  if findings.unpaired == 0 { return "" }
  "Warning: {findings.unpaired.with_noun("record")} couldn't be paired, since their key repeats.\n"
}

fn guess_text(findings: Findings) -> Text {
  (old_line, new_line) = findings.first_guess else return ""
  "Warning: from old line {old_line} and new line {new_line}, the outputs had too little in common\n"
    + "to be sure of the alignment. If a long run is missing there, raise --lookahead.\n"
}

fn exit_codes_text(outcome: Outcome) -> Text {
  (:exited(old_code), :exited(new_code)) =
    (outcome.old_run.ending, outcome.new_run.ending) else return ""
  if old_code == new_code or outcome.verdict() is :abnormal { return "" }
  "The exit codes differ\n  old: {old_code}\n  new: {new_code}\n"
}

fn header_text(outcome: Outcome) -> Text {
  if outcome.has_same_header() { return "" }
  "The headers differ\n  old: {columns_text(outcome.old_run)}\n  new: {columns_text(outcome.new_run)}\n"
}

fn columns_text(run: Run) -> Text { (run.header else return "(none)").map(quoted).join(", ") }

fn kinds_text(totals: Tally, declared: Tolerances, max_listed: Size) -> Text {
  if totals.counts.changed == 0 { return "" }
  var text = "Changed records, by kind\n", unlisted = totals.counts.changed
  for entry in totals.kinds.entry_list()
      .sorted_by(each => -each.value.count)
      .first_items(max_listed) {
    unlisted -= entry.value.count
    text.add("  {entry.value.count.with_noun("record")}: {entry.key.map(change_name).join(", ")}\n")
    for example in entry.value.examples {
      text.add("    old line {example.old_line}, new line {example.new_line}\n")
      for change in example.shown { text.add("      {change_text(change, declared)}\n") }
      if example.left_out > 0 {
        text.add("      and {example.left_out.with_noun("more change")}\n")
      }
    }
  }

  if unlisted > 0 {
    text.add("  {unlisted.with_noun("record")} of other kinds\n")
  }

  text
}

// With one field to each kind, this would only repeat the list of kinds.
fn fields_text(totals: Tally, max_listed: Size) -> Text {
  if not totals.kinds.any((kind, _) => kind.size > 1) { return "" }
  ranked = totals.by_field.entry_list().sorted_by(entry => -entry.value)
  rows = ranked.first_items(max_listed).map(entry => (entry.value, change_name(entry.key)))
  rest = if ranked.size > max_listed { "  and others\n" } else { "" }
  "Changed records, by field\n{count_table(rows)}{rest}"
}

fn one_sided_text(name: Str, count: Int, examples: [Record]) -> Text {
  if count == 0 { return "" }
  "Only in {name}: {count.with_noun("record")}\n"
    + examples.map(record => "  line {record.line}: {excerpt(record.text, 0)}\n").join("")
}

fn change_name(part: FieldChange) -> Text { "{excerpt(part.field, 0)} {part.how.label}" }

fn change_text(change: Change, declared: Tolerances) -> Text {
  place = json_fields.place_of(change.field, change.indexes)
  (old_at, new_at) = if change.was is some(was) and change.now is some(now) {
    focus.first_difference(was.text, now.text, declared.for_field(change.field))
  } else {
    (0, 0)
  }

  "{excerpt(place, 0)}: {value_text(change.was, old_at)} -> {value_text(change.now, new_at)}"
}

fn value_text(value: Value?, at: Size) -> Text {
  present = value else return "(absent)"
  shown = excerpt(present.text, at)
  if present.value_type is :text | :malformed { "\"{shown}\"" } else { shown }
}

fn quoted(text: Text) -> Text { "\"{escaped(text)}\"" }

const max_shown_bytes = 100

// Cuts a long text down to the part around one of its bytes.
fn excerpt(text: Str, at: Size) -> Text {
  if text.size <= max_shown_bytes { return escaped(text) }
  rest = text.last_bytes(text.size - max(at - max_shown_bytes / 2, 0))
  part = rest.first_bytes(max_shown_bytes)
  lead = if rest.size < text.size { "..." } else { "" }
  "{lead}{escaped(part)}{if part.size < rest.size { "..." } else { "" }}"
}

// `system.decode_file_name` keeps a byte that isn't UTF-8 as this code point plus the byte.
const raw_byte_base = 0x10fe00

// Spells out what can't be seen, since that's often the very difference.
fn escaped(text: Str) -> Text {
  var out = ""
  for c in text.chars {
    if c == '\\' {
      out.add(`\\`)
    } else if c is '\n' | '\r' | '\t' {
      out.add(if c == '\n' { "\\n" } else if c == '\r' { "\\r" } else { "\\t" })
    } else if 0x80 <= Int(c) - raw_byte_base <= 0xff {
      out.add("\\x{(Int(c) - raw_byte_base).hex(2)}")
    } else if c.is_unsafe_to_print() or not unicode.is_printable(c) {
      out.add("\\u\{{Int(c).hex(1)}}")
    } else {
      out.push_char(c)
    }
  }

  out
}
