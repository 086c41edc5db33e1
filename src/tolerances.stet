// The differences that the user has declared to be harmless, field by field.
import unicode
import ./names { Naming }
import ./numbers { Number }
import ./records { Value, unparsed }

// `rough` is for the search for pairs, where exact arithmetic would be too slow.
pub data Limit { exact: Number, rough: F64 }

// All that was declared for one field. The default excuses nothing.
pub data Tolerance {
  is_key: Bool = false,  // Records are only paired if they agree on such fields.
  is_ignored: Bool = false,
  ignores_case: Bool = false,
  ignores_spacing: Bool = false,
  absolute: Limit? = none,
  percent: Limit? = none,  // of the old value
}

const no_tolerance = Tolerance {}

pub type Tolerances {
  pub readonly naming: Naming,
  keys: List<Text>,
  by_name: Map<Text, Tolerance>,
  max_name_size: Size,
  for_other_fields: Tolerance,
  pub readonly has_wildcard: Bool,  // whether any rule was given for "*"
}
  claim every name, _ in @by_name { name.size <= @max_name_size }

pub data UnknownRule { field: Text, rule: Text }

// `field` is the key itself, or is below it.
pub data InexactKey { key: Text, field: Text }

// Each of `rules` is a name and a rule for the fields that it covers. "*" stands for all the fields
// that no name covers.
pub fn Tolerances.of(rules: [(Text, Text)], keys: [Text], naming: Naming) -> Tolerances {
  claim if succeeds {
    result.naming == naming and result.are_declared_by(rules, keys)
  }

  claim if succeeds {
    result.has_wildcard == any rule in rules { rule.0 == "*" }
  }

  claim if succeeds {
    every name: Text {
      result.named_fields().has(name) == is_declared(name, rules, keys)
    }
  }

  // A rule never loosens a field that its name doesn't cover.
  claim if succeeds {
    every field: Text {
      if every rule in rules { not naming.covers(rule.0, field) and rule.0 != "*" } {
        not result.for_field(field).is_lenient()
      }
    }
  }

  for_other_fields = Tolerance.of("*", rules)
  var by_name = Map<Text, Tolerance>()
  for at, (field, _) in rules {
    invariant every name: Text { by_name.has(name) == is_named(name, rules[..at]) }
    invariant by_name.is_empty() == not names_a_field(rules[..at], [])
    invariant every name, tolerance in by_name { tolerance.belongs_to(name, rules, keys, naming) }

    if field == "*" { continue }
    is_key = keys.any(key => naming.covers(key, field))
    by_name[field] = Tolerance { ..Tolerance.of(field, rules), is_key }
  }

  for at, key in keys {
    invariant every name: Text { by_name.has(name) == is_declared(name, rules, keys[..at]) }
    invariant by_name.is_empty() == not names_a_field(rules, keys[..at])
    invariant every name, tolerance in by_name { tolerance.belongs_to(name, rules, keys, naming) }

    if not by_name.has(key) { by_name[key] = Tolerance { is_key: true } }
    for field, tolerance in by_name {
      if naming.covers(key, field) and (tolerance.is_ignored or tolerance.is_numeric()) {
        fail InexactKey { key, field }
      }
    }
  }

  Tolerances {
    naming,
    keys: copy keys,
    max_name_size: by_name.keys().map(name => name.size).max() else 0,
    by_name,
    for_other_fields,
    has_wildcard: rules.any(((field, _)) => field == "*"),
  }
}

fn Tolerance.of(name: Str, rules: [(Text, Text)]) -> Tolerance {
  claim if succeeds { result.follows(name, rules) and not result.is_key }

  var tolerance = Tolerance {}
  for at, (field, rule) in rules {
    invariant tolerance.follows(name, rules[..at]) and not tolerance.is_key

    prove rules[..at + 1][..at] == rules[..at]
    if field == name and not tolerance.add(rule) { fail UnknownRule { field, rule } }
  }

  tolerance
}

// Each field has the rules of the nearest name that covers it, and no others, or those of "*" if no
// name does. It's part of a key if any key covers it.
pub spec fn Tolerances.are_declared_by(self, rules: [(Text, Text)], keys: [Text]) -> Bool {
  opaque

  every field: Text { @is_right_for(field, rules, keys) }
}

spec fn Tolerances.is_right_for(self, field: Str, rules: [(Text, Text)], keys: [Text]) -> Bool {
  tolerance = @for_field(field)
  tolerance.is_key == (any key in keys { @naming.covers(key, field) })
    and if any name: Text {
      is_declared(name, rules, keys) and @naming.covers(name, field)
    } {
      any name: Text {
        is_nearest(name, field, rules, keys, @naming) and tolerance.has_rules_of(name, rules)
      }
    } else if field == unparsed and names_a_field(rules, keys) {
      not tolerance.is_lenient()
    } else {
      tolerance.follows("*", rules)
    }
}

spec fn is_nearest(
  name: Str,
  field: Str,
  rules: [(Text, Text)],
  keys: [Text],
  naming: Naming,
) -> Bool {
  is_declared(name, rules, keys) and naming.covers(name, field) and every other: Text {
    if is_declared(other, rules, keys) and naming.covers(other, field) { other.size <= name.size }
  }
}

spec fn Tolerance.has_rules_of(self, name: Str, rules: [(Text, Text)]) -> Bool {
  if is_named(name, rules) { @follows(name, rules) } else { not @is_lenient() }
}

spec fn Tolerance.belongs_to(
  self,
  name: Str,
  rules: [(Text, Text)],
  keys: [Text],
  naming: Naming,
) -> Bool {
  @has_rules_of(name, rules) and @is_key == any key in keys { naming.covers(key, name) }
}

spec fn is_named(name: Str, rules: [(Text, Text)]) -> Bool {
  name != "*" and any rule in rules { rule.0 == name }
}

// Whether a rule or a key gives this name.
pub spec fn is_declared(name: Str, rules: [(Text, Text)], keys: [Text]) -> Bool {
  is_named(name, rules) or keys.has(name)
}

spec fn names_a_field(rules: [(Text, Text)], keys: [Text]) -> Bool {
  keys.size > 0 or any rule in rules { rule.0 != "*" }
}

spec fn Tolerance.follows(self, name: Str, rules: [(Text, Text)]) -> Bool {
  opaque

  @is_ignored == (in_force(:ignore, name, rules) is not none)
    and @ignores_case == (in_force(:case, name, rules) is not none)
    and @ignores_spacing == (in_force(:space, name, rules) is not none)
    and is_limit(@absolute, in_force(:absolute, name, rules), rules)
    and is_limit(@percent, in_force(:percent, name, rules), rules)
}

spec type RuleKind = exact | ignore | case | space | absolute | percent

spec fn kind_of(rule: Str) -> RuleKind {
  match rule {
    "exact" => :exact
    "ignore" => :ignore
    "case" => :case
    "space" => :space
    else => if rule.last() == '%' { :percent } else { :absolute }
  }
}

// Finds the last rule of this kind for this field, unless an "exact" for the field comes after it.
spec fn in_force(kind: RuleKind, name: Str, rules: [(Text, Text)]) -> Int? {
  claim if result is some(at) { 0 <= at < rules.size and rules[at].0 == name }

  (field, rule) = try rules.last()
  if field == name and kind_of(rule) == :exact { return none }
  if field == name and kind_of(rule) == kind { return rules.size - 1 }
  in_force(kind, name, rules[..rules.size - 1])
}

spec fn is_limit(limit: Limit?, place: Int?, rules: [(Text, Text)]) -> Bool {
  at = place else return limit is none
  limit is some(given) and Number.read(rules[at].1.trim_suffix("%")) == given.exact
}

spec fn Tolerance.is_lenient(self) -> Bool {
  @is_ignored or @ignores_case or @ignores_spacing or @absolute is not none or @percent is not none
}

pub fn Tolerances.named_fields(self) -> List<Text> { @by_name.keys() }

pub fn Tolerances.has_numeric(self) -> Bool {
  @for_other_fields.is_numeric() or @by_name.any((_, tolerance) => tolerance.is_numeric())
}

pub fn Tolerances.for_field(self, field: Str) -> read Tolerance {
  if @by_name.get(field) is some(own) { return own }
  if @name_above(field) is some(name) { return @by_name[name] }

  // A record that couldn't be split may hold a field that "*" doesn't cover.
  if field == unparsed and not @by_name.is_empty() { no_tolerance } else { @for_other_fields }
}

// Finds the nearest name above this field that has a rule or is a key.
fn Tolerances.name_above(self, field: Str) -> Str? {
  from field
  claim never panics
  claim if result is some(name) { @by_name.has(name) and @naming.is_above(name, field) }
  claim every other, _ in @by_name {
    if @naming.is_above(other, field) { result is some(name) and other.size <= name.size }
  }

  if @naming is :flat { return none }

  // Looking up every start of a huge name would take quadratic time.
  for size in reverse 0..min(field.size, @max_name_size + 1) {
    // No nearer name has been passed over.
    invariant every other, _ in @by_name {
      if @naming.is_above(other, field) { other.size < size }
    }

    if not names.begins_step(field[size]) { continue }
    name = field[..size]
    if @by_name.has(name) and @naming.is_above(name, field) { return name }
  }

  none
}

// What two records have to agree on in one field, once case and space are applied, to be paired.
pub type KeyPart =
  | nothing
  | text            // A key's own field goes by its name and text, so 1 pairs with "1".
  | text_and_shape  // Below a key, its type and its positions in arrays count too.

// `tolerance` is the field's own, which every caller has already looked up.
pub fn Tolerances.key_part(self, field: Str, tolerance: Tolerance) -> KeyPart {
  if not tolerance.is_key { return :nothing }
  if @keys.any(key => @naming.is_above(key, field)) { :text_and_shape } else { :text }
}

// Returns false if it's not a rule.
fn Tolerance.add(edit self, rule: Str) -> Bool {
  match rule {
    "exact" => self = Tolerance {}
    "ignore" => @is_ignored = true
    "case" => @ignores_case = true
    "space" => @ignores_spacing = true
    else => {
      limit = read_limit(rule.trim_suffix("%")) else return false
      if rule.ends_with("%") { @percent = limit } else { @absolute = limit }
    }
  }

  true
}

fn read_limit(text: Str) -> Limit? {
  exact = try Number.read(text)
  if exact.is_negative() { none } else { Limit { exact, rough: try text.to_float() } }
}

// About how far a new number may be from this old one.
pub fn Tolerance.rough_margin(self, was: F64) -> F64 {
  max(@absolute?.rough else 0.0, (@percent?.rough else 0.0) / 100.0 * was.abs())
}

pub fn Tolerance.is_numeric(self) -> Bool { @absolute is not none or @percent is not none }

// What it means for a new value to be within this tolerance of the old one.
pub spec fn Tolerance.excuses(self, was: Value, now: Value) -> Bool {
  opaque

  @is_ignored
    or was == now
    or (was.value_type == now.value_type
      and (@normalize(was.text) == @normalize(now.text)
        or @are_numbers_within(@normalize(was.text), @normalize(now.text))))
}

spec fn Tolerance.are_numbers_within(self, old_text: Str, new_text: Str) -> Bool {
  Number.read(old_text) is some(was)
    and Number.read(new_text) is some(now)
    and @allows_distance((now.units() - was.units()).abs(), was.units().abs())
}

spec fn Tolerance.allows_distance(self, distance: Int, old_size: Int) -> Bool {
  (@absolute is some(limit) and distance <= limit.exact.units())
    or (@percent is some(percent)
      and distance * 100 * numbers.units_in_one() <= old_size * percent.exact.units())
}

pub fn Tolerance.accepts(self, was: Value, now: Value) -> Bool {
  claim result == @excuses(was, now)

  // A value that hasn't changed is never a difference.
  claim if was == now { result }

  // With nothing declared, nothing is excused.
  claim if not @is_lenient() { result == (was == now) }

  // A limit on numbers doesn't let a number turn into something else, such as "" or "NaN".
  claim if result and was != now and not (@is_ignored or @ignores_case or @ignores_spacing) {
    Number.read(was.text) is not none and Number.read(now.text) is not none
  }

  // Only ignoring a field excuses a change of type, as from 1 to "1".
  claim if was.value_type != now.value_type { result == @is_ignored }

  if @is_ignored or was == now { return true }
  if was.value_type != now.value_type { return false }
  old_text = @normalize(was.text)
  new_text = @normalize(now.text)
  old_text == new_text or (@is_numeric() and @are_close(old_text, new_text))
}

// Removes whatever this tolerance ignores in a text.
pub fn Tolerance.normalize(self, text: Str) -> Text {
  claim if not @ignores_spacing and not @ignores_case { result == text }
  claim if not @ignores_spacing and @ignores_case { result == unicode.fold_full(text) }
  claim if @ignores_spacing and not @ignores_case { result == single_spaced(text) }
  claim if @ignores_spacing and @ignores_case { result == unicode.fold_full(single_spaced(text)) }

  spaced: Text = if @ignores_spacing { single_spaced(text) } else { text }
  if @ignores_case { unicode.fold_full(spaced) } else { spaced }
}

fn single_spaced(text: Str) -> Text { unicode.words(text).join(" ") }

fn Tolerance.are_close(self, old_text: Str, new_text: Str) -> Bool {
  claim result == @are_numbers_within(old_text, new_text)

  was = Number.read(old_text) else return false
  now = Number.read(new_text) else return false
  @allows(was, now)
}

// Whether the new number is within a declared limit of the old one.
pub fn Tolerance.allows(self, was: Number, now: Number) -> Bool {
  (@absolute is some(limit) and now.is_within(limit.exact, of: was))
    or (@percent is some(percent) and now.is_within_percent(percent.exact, of: was))
}
