// Tells from a command line's words whether it may have a pipeline that bash's traps can't see. It
// doesn't parse the line, and errs toward "may". What the line then does narrows that down.

pub data LineShape {
  may_test_in_bare_step: Bool,
  may_test_compound_steps: Bool,
  may_run_in_background: Bool,
}

pub fn LineShape.of(command_line: Str) -> LineShape {
  words = words_of(command_line)
  LineShape {
    may_test_in_bare_step: may_test_in_bare_step(words),
    may_test_compound_steps: may_test_compound_steps(words),
    may_run_in_background: has_in_order(words, [:pipe, :background]),
  }
}

// What a word may be doing in a line. Some words have several roles.
table Role        | words: List<Text> {
  pipe            | ["|"]
  background      | ["&"]
  and_or          | [and_or]
  function        | ["function"]
  // A bare step is a for, an if or a case that has no braces or parentheses around it.
  opens_bare_step | ["for", "then", "case"]
  ends_bare_step  | ["done", "fi", "esac"]
  ends_condition  | ["then", "do"]
  follows_test    | [and_or, "then", "do"]
  makes_test      | [and_or, "!", "if", "while", "until"]
  // A comment may stand between a pipe and a compound command.
  opens_compound  | ["(", "\{", "[[", "#", "for", "if", "case", "while", "until"]
}

// The word that stands for && and ||. If a line has this very word, it's taken for one of them.
const and_or = "TEST"

// This takes no notice of quotes, since an eval may run what's in them.
fn words_of(command_line: Str) -> List<Text> {
  var spaced: Text = command_line
  for (mark, word) in marks { spaced = spaced.replace(mark, " {word} ") }
  spaced.split_in(separators).filter(word => not word.is_empty()).map(word => copy word)
}

// Each is replaced in turn by a word that stands for it.
const marks: List<(Text, Text)> = [
  ("&&", and_or),
  ("||", and_or),
  ("|&", "|"),
  (">&", ""),
  ("<&", ""),
  ("&>", ""),
  ("&", "&"),
  ("|", "|"),
  ("()", "function"),
  ("(", "("),
  ("#", "#"),
]

const separators = ascii_set(" \t\n;)<>'\"`\\")

// Bash runs no EXIT trap for a bare step, as in `for ...; done | c`. What tests a pipeline in one
// comes after it, or is in an earlier function.
fn may_test_in_bare_step(words: [Text]) -> Bool {
  if not has_in_order(words, [:opens_bare_step, :pipe, :ends_bare_step]) { return false }

  // for ...; do a | b && c; done | d
  has_later_and_or = has_in_order(words, [:opens_bare_step, :pipe, :and_or])

  // if for ...; do a | b; done | c; then d; fi
  is_in_condition = has_in_order(words, [:pipe, :ends_bare_step, :ends_condition])

  // g() { f && d; }; f() { for ...; do a | b; done | c; }; g
  has_earlier_caller = has_in_order(words, [:function, :follows_test, :function])
  has_later_and_or or is_in_condition or has_earlier_caller
}

// A subshell that has no simple command of its own, as in `( (a) | (b) && c )`, gets no EXIT trap.
fn may_test_compound_steps(words: [Text]) -> Bool {
  for at in 1..words.size {
    if Role.pipe.fits(words[at - 1]) and Role.opens_compound.fits(words[at]) {
      return words.any(word => Role.makes_test.fits(word))
    }
  }

  false
}

// Whether it has a word for each of the roles, in their order.
fn has_in_order(words: [Text], roles: [Role]) -> Bool {
  var found = 0
  for word in words {
    if found < roles.size and roles[found].fits(word) { found += 1 }
  }

  found == roles.size
}

fn Role.fits(self, word: Str) -> Bool { @words.any(each => each == word) }
