// The differences that the user has declared to be harmless, field by field.
import unicode
import ./numbers { Number }
import ./records { Value, unparsed }

// `rough` is for the search for pairs, where exact arithmetic would be too slow.
pub data Limit { exact: Number, rough: F64 }

// All that was declared for one field. The default excuses nothing.
pub data Tolerance {
  is_key: Bool = false,  // Records are only paired if they agree on such fields.
  is_ignored: Bool = false,
  ignores_case: Bool = false,
  ignores_spacing: Bool = false,
  absolute: Limit? = none,
  percent: Limit? = none,  // of the old value
}

const no_tolerance = Tolerance {}

pub type Tolerances {
  by_field: Map<Text, Tolerance> = Map(),
  for_other_fields: Tolerance = Tolerance {},
  pub readonly has_wildcard: Bool = false,  // whether any rule was given for "*"
}

pub data UnknownRule { field: Text, rule: Text }
pub data InexactKey { field: Text }

// Each of `rules` is a field and a rule for it. The field "*" stands for all those that aren't keys
// and have no rule of their own.
pub fn Tolerances.of(rules: [(Text, Text)], keys: [Text]) -> Tolerances {
  claim if succeeds { result.are_declared_by(rules, keys) }
  claim if succeeds {
    result.has_wildcard == (any rule in rules { rule.0 == "*" }) and every name: Text {
      result.named_fields().has(name) == is_declared(name, rules, keys)
    }
  }

  // A rule for one field never loosens another.
  claim if succeeds {
    every name: Text {
      if every rule in rules { rule.0 != name and rule.0 != "*" } {
        not result.for_field(name).is_lenient()
      }
    }
  }

  var all = Tolerances {
    for_other_fields: Tolerance.of("*", rules),
    has_wildcard: rules.any(((field, _)) => field == "*"),
  }

  for at, (field, _) in rules {
    invariant every name: Text { all.by_field.has(name) == is_named(name, rules[..at]) }
    invariant all.by_field.is_empty() == not names_a_field(rules[..at], [])
    invariant every name, tolerance in all.by_field {
      tolerance.follows(name, rules) and not tolerance.is_key
    }

    if field != "*" { all.by_field[field] = Tolerance.of(field, rules) }
  }

  for at, field in keys {
    invariant all.are_declared_by(rules, keys[..at])
    invariant all.for_other_fields.follows("*", rules) and not all.for_other_fields.is_key
    invariant all.by_field.is_empty() == not names_a_field(rules, keys[..at])
    invariant every name: Text {
      all.by_field.has(name) == (is_named(name, rules) or keys[..at].has(name))
    }

    edit tolerance = all.by_field.get_or_insert(field, Tolerance {})
    if tolerance.is_ignored or tolerance.is_numeric() { fail InexactKey { field } }
    tolerance.is_key = true
  }

  all
}

fn Tolerance.of(name: Str, rules: [(Text, Text)]) -> Tolerance {
  claim if succeeds { result.follows(name, rules) and not result.is_key }

  var tolerance = Tolerance {}
  for at, (field, rule) in rules {
    invariant tolerance.follows(name, rules[..at]) and not tolerance.is_key

    prove rules[..at + 1][..at] == rules[..at]
    if field == name and not tolerance.add(rule) { fail UnknownRule { field, rule } }
  }

  tolerance
}

// Each field has the rules that were declared for it, and no others.
pub spec fn Tolerances.are_declared_by(self, rules: [(Text, Text)], keys: [Text]) -> Bool {
  opaque

  every name: Text {
    @for_field(name).is_key == keys.has(name)
      and if is_named(name, rules) {
        @for_field(name).follows(name, rules)
      } else if keys.has(name) or (name == unparsed and names_a_field(rules, keys)) {
        not @for_field(name).is_lenient()
      } else {
        @for_field(name).follows("*", rules)
      }
  }
}

spec fn is_named(name: Str, rules: [(Text, Text)]) -> Bool {
  name != "*" and any rule in rules { rule.0 == name }
}

// Whether a rule or a key gives this name.
pub spec fn is_declared(name: Str, rules: [(Text, Text)], keys: [Text]) -> Bool {
  is_named(name, rules) or keys.has(name)
}

spec fn names_a_field(rules: [(Text, Text)], keys: [Text]) -> Bool {
  keys.size > 0 or any rule in rules { rule.0 != "*" }
}

spec fn Tolerance.follows(self, name: Str, rules: [(Text, Text)]) -> Bool {
  opaque

  @is_ignored == (in_force(:ignore, name, rules) is not none)
    and @ignores_case == (in_force(:case, name, rules) is not none)
    and @ignores_spacing == (in_force(:space, name, rules) is not none)
    and is_limit(@absolute, in_force(:absolute, name, rules), rules)
    and is_limit(@percent, in_force(:percent, name, rules), rules)
}

spec type RuleKind = exact | ignore | case | space | absolute | percent

spec fn kind_of(rule: Str) -> RuleKind {
  match rule {
    "exact" => :exact
    "ignore" => :ignore
    "case" => :case
    "space" => :space
    else => if rule.last() == '%' { :percent } else { :absolute }
  }
}

// Finds the last rule of this kind for this field, unless an "exact" for the field comes after it.
spec fn in_force(kind: RuleKind, name: Str, rules: [(Text, Text)]) -> Int? {
  claim if result is some(at) { 0 <= at < rules.size and rules[at].0 == name }

  (field, rule) = try rules.last()
  if field == name and kind_of(rule) == :exact { return none }
  if field == name and kind_of(rule) == kind { return rules.size - 1 }
  in_force(kind, name, rules[..rules.size - 1])
}

spec fn is_limit(limit: Limit?, place: Int?, rules: [(Text, Text)]) -> Bool {
  at = place else return limit is none
  limit is some(given) and Number.read(rules[at].1.trim_suffix("%")) == given.exact
}

spec fn Tolerance.is_lenient(self) -> Bool {
  @is_ignored or @ignores_case or @ignores_spacing or @absolute is not none or @percent is not none
}

pub fn Tolerances.named_fields(self) -> List<Text> { @by_field.keys() }

pub fn Tolerances.for_field(self, name: Str) -> read Tolerance {
  if @by_field.get(name) is some(own) { return own }

  // A record that couldn't be split may hold a field that "*" doesn't cover.
  if name == unparsed and not @by_field.is_empty() { no_tolerance } else { @for_other_fields }
}

// Returns false if it's not a rule.
fn Tolerance.add(edit self, rule: Str) -> Bool {
  match rule {
    "exact" => self = Tolerance {}
    "ignore" => @is_ignored = true
    "case" => @ignores_case = true
    "space" => @ignores_spacing = true
    else => {
      limit = read_limit(rule.trim_suffix("%")) else return false
      if rule.ends_with("%") { @percent = limit } else { @absolute = limit }
    }
  }

  true
}

fn read_limit(text: Str) -> Limit? {
  exact = try Number.read(text)
  if exact.is_negative() { none } else { Limit { exact, rough: try text.to_float() } }
}

// About how far a new number may be from this old one.
pub fn Tolerance.rough_margin(self, was: F64) -> F64 {
  max(@absolute?.rough else 0.0, (@percent?.rough else 0.0) / 100.0 * was.abs())
}

pub fn Tolerance.is_numeric(self) -> Bool { @absolute is not none or @percent is not none }

// What it means for a new value to be within this tolerance of the old one.
pub spec fn Tolerance.excuses(self, was: Value, now: Value) -> Bool {
  opaque

  @is_ignored
    or was == now
    or (was.value_type == now.value_type
      and (@normalize(was.text) == @normalize(now.text)
        or @are_numbers_within(@normalize(was.text), @normalize(now.text))))
}

spec fn Tolerance.are_numbers_within(self, old_text: Str, new_text: Str) -> Bool {
  Number.read(old_text) is some(was)
    and Number.read(new_text) is some(now)
    and @allows_distance((now.units() - was.units()).abs(), was.units().abs())
}

spec fn Tolerance.allows_distance(self, distance: Int, old_size: Int) -> Bool {
  (@absolute is some(limit) and distance <= limit.exact.units())
    or (@percent is some(percent)
      and distance * 100 * numbers.units_in_one() <= old_size * percent.exact.units())
}

pub fn Tolerance.accepts(self, was: Value, now: Value) -> Bool {
  claim result == @excuses(was, now)

  // A value that hasn't changed is never a difference.
  claim if was == now { result }

  // With nothing declared, nothing is excused.
  claim if not @is_lenient() { result == (was == now) }

  // A limit on numbers doesn't let a number turn into something else, such as "" or "NaN".
  claim if result and was != now and not (@is_ignored or @ignores_case or @ignores_spacing) {
    Number.read(was.text) is not none and Number.read(now.text) is not none
  }

  // Only ignoring a field excuses a change of type, as from 1 to "1".
  claim if was.value_type != now.value_type { result == @is_ignored }

  if @is_ignored or was == now { return true }
  if was.value_type != now.value_type { return false }
  old_text = @normalize(was.text)
  new_text = @normalize(now.text)
  old_text == new_text or (@is_numeric() and @are_close(old_text, new_text))
}

// Removes whatever this tolerance ignores in a text.
pub fn Tolerance.normalize(self, text: Str) -> Text {
  claim if not @ignores_spacing and not @ignores_case { result == text }
  claim if not @ignores_spacing and @ignores_case { result == unicode.fold_full(text) }
  claim if @ignores_spacing and not @ignores_case { result == single_spaced(text) }
  claim if @ignores_spacing and @ignores_case { result == unicode.fold_full(single_spaced(text)) }

  spaced: Text = if @ignores_spacing { single_spaced(text) } else { text }
  if @ignores_case { unicode.fold_full(spaced) } else { spaced }
}

fn single_spaced(text: Str) -> Text { unicode.words(text).join(" ") }

fn Tolerance.are_close(self, old_text: Str, new_text: Str) -> Bool {
  claim result == @are_numbers_within(old_text, new_text)

  was = Number.read(old_text) else return false
  now = Number.read(new_text) else return false
  @allows(was, now)
}

// Whether the new number is within a declared limit of the old one.
pub fn Tolerance.allows(self, was: Number, now: Number) -> Bool {
  (@absolute is some(limit) and now.is_within(limit.exact, of: was))
    or (@percent is some(percent) and now.is_within_percent(percent.exact, of: was))
}
