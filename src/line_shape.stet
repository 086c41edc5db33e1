// Tells from a command line's words whether it may have a pipeline that bash's traps can't see. It
// doesn't parse the line, and errs toward "may". What the line then does narrows that down.

pub data LineShape {
  may_test_in_bare_step: Bool,
  may_test_compound_steps: Bool,
  may_run_in_background: Bool,
}

pub fn LineShape.of(command_line: Str) -> LineShape {
  words = words_of(command_line)
  LineShape {
    may_test_in_bare_step: may_test_in_bare_step(words),
    may_test_compound_steps: may_test_compound_steps(words),
    may_run_in_background: has_in_order(words, ["|", "&"]),
  }
}

// This takes no notice of quotes, since an eval may run what's in them.
fn words_of(command_line: Str) -> List<Text> {
  var spaced: Text = command_line
  for (mark, word) in marks { spaced = spaced.replace(mark, " {word} ") }
  spaced.split_in(separators).filter(word => not word.is_empty()).map(word => copy word)
}

// Each is replaced in turn by a word that stands for it.
const marks: List<(Text, Text)> = [
  ("&&", "TEST"),
  ("||", "TEST"),
  ("|&", "|"),
  (">&", ""),
  ("<&", ""),
  ("&>", ""),
  ("&", "&"),
  ("|", "|"),
  ("()", "function"),
  ("(", "("),
  ("#", "#"),
]

const separators = ascii_set(" \t\n;)<>'\"`\\")

// Bash runs no EXIT trap for a step that's a bare for, if or case, as in `for ...; done | c`. What
// tests a pipeline in one comes after it, or is in an earlier function.
fn may_test_in_bare_step(words: [Text]) -> Bool {
  has_in_order(words, ["for then case", "|", "done fi esac"])
    and (has_in_order(words, ["for then case", "|", "TEST"])
      or has_in_order(words, ["|", "done fi esac", "then do"])
      or has_in_order(words, ["function", "TEST then do", "function"]))
}

// A subshell that has no simple command of its own, as in `( (a) | (b) && c )`, gets no EXIT trap.
fn may_test_compound_steps(words: [Text]) -> Bool {
  for at in 1..words.size {
    if words[at - 1] == "|" and is_one_of(words[at], "( \{ [[ # for if case while until") {
      return words.any(word => is_one_of(word, "TEST ! if while until"))
    }
  }

  false
}

// Whether it has a word from each of the choices, in their order.
fn has_in_order(words: [Text], choices: [Str]) -> Bool {
  var found = 0
  for word in words {
    if found < choices.size and is_one_of(word, choices[found]) { found += 1 }
  }

  found == choices.size
}

fn is_one_of(word: Str, choice: Str) -> Bool { choice.words().has(word) }
