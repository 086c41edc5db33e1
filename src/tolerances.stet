// The differences that the user has declared to be harmless, field by field.
import unicode
import ./numbers { Number }
import ./records { Value }

// `rough` is for the search for pairs, where exact arithmetic would be too slow.
pub data Limit { exact: Number, rough: F64 }

// All that was declared for one field. The default excuses nothing.
pub data Tolerance {
  is_key: Bool = false,  // Records are only paired if they agree on such fields.
  is_ignored: Bool = false,
  ignores_case: Bool = false,
  ignores_spacing: Bool = false,
  absolute: Limit? = none,
  percent: Limit? = none,  // of the old value
}

pub type Tolerances {
  by_field: Map<Text, Tolerance> = Map(),
  for_other_fields: Tolerance = Tolerance {},
}

pub data UnknownRule { rule: Text }
pub data InexactKey {}

// The field "*" stands for all those that have no rule of their own.
pub fn Tolerances.declare(edit self, field: Str, rule: Str) {
  if field == "*" { return @for_other_fields.add(rule) }
  @by_field.get_or_insert(field, Tolerance {}).add(rule)
}

// Call this after `declare`. A key has an entry of its own, so the rules for "*" don't cover it.
pub fn Tolerances.declare_key(edit self, field: Str) {
  edit tolerance = @by_field.get_or_insert(field, Tolerance {})
  if tolerance.is_ignored or tolerance.is_numeric() { fail InexactKey {} }
  tolerance.is_key = true
}

pub fn Tolerances.none_declared() -> Tolerances { Tolerances {} }

pub fn Tolerances.named_fields(self) -> List<Text> { @by_field.keys() }

pub fn Tolerances.for_field(self, name: Str) -> read Tolerance {
  @by_field.get(name) else @for_other_fields
}

fn Tolerance.add(edit self, rule: Str) {
  match rule {
    "exact" => self = Tolerance {}
    "ignore" => @is_ignored = true
    "case" => @ignores_case = true
    "space" => @ignores_spacing = true
    else => {
      limit = read_limit(rule.trim_suffix("%")) else fail UnknownRule { rule }
      if rule.ends_with("%") { @percent = limit } else { @absolute = limit }
    }
  }
}

fn read_limit(text: Str) -> Limit? {
  exact = try Number.read(text)
  if exact.is_negative() { none } else { Limit { exact, rough: try text.to_float() } }
}

// About how far a new number may be from this old one.
pub fn Tolerance.rough_margin(self, was: F64) -> F64 {
  max(@absolute?.rough else 0.0, (@percent?.rough else 0.0) / 100.0 * was.abs())
}

pub fn Tolerance.is_numeric(self) -> Bool { @absolute is not none or @percent is not none }

// What it means for a new value to be within this tolerance of the old one.
pub spec fn Tolerance.excuses(self, was: Value, now: Value) -> Bool {
  opaque

  @is_ignored
    or was == now
    or (was.value_type == now.value_type
      and (@normalize(was.text) == @normalize(now.text)
        or @are_numbers_within(@normalize(was.text), @normalize(now.text))))
}

spec fn Tolerance.are_numbers_within(self, old_text: Str, new_text: Str) -> Bool {
  Number.read(old_text) is some(was)
    and Number.read(new_text) is some(now)
    and @allows_distance((now.units() - was.units()).abs(), was.units().abs())
}

spec fn Tolerance.allows_distance(self, distance: Int, old_size: Int) -> Bool {
  (@absolute is some(limit) and distance <= limit.exact.units())
    or (@percent is some(percent)
      and distance * 100 * numbers.units_in_one() <= old_size * percent.exact.units())
}

pub fn Tolerance.accepts(self, was: Value, now: Value) -> Bool {
  claim result == @excuses(was, now)

  // A value that hasn't changed is never a difference.
  claim if was == now { result }

  // With nothing declared, nothing is excused.
  claim if not (@is_ignored or @ignores_case or @ignores_spacing or @is_numeric()) {
    result == (was == now)
  }

  // A limit on numbers doesn't let a number turn into something else, such as "" or "NaN".
  claim if result and was != now and not (@is_ignored or @ignores_case or @ignores_spacing) {
    Number.read(was.text) is not none and Number.read(now.text) is not none
  }

  // Only ignoring a field excuses a change of type, as from 1 to "1".
  claim if was.value_type != now.value_type { result == @is_ignored }

  if @is_ignored or was == now { return true }
  if was.value_type != now.value_type { return false }
  old_text = @normalize(was.text)
  new_text = @normalize(now.text)
  old_text == new_text or (@is_numeric() and @are_close(old_text, new_text))
}

// Removes whatever this tolerance ignores in a text.
pub fn Tolerance.normalize(self, text: Str) -> Text {
  claim if not @ignores_spacing and not @ignores_case { result == text }
  claim if not @ignores_spacing and @ignores_case { result == unicode.fold_full(text) }
  claim if @ignores_spacing and not @ignores_case { result == single_spaced(text) }
  claim if @ignores_spacing and @ignores_case { result == unicode.fold_full(single_spaced(text)) }

  spaced: Text = if @ignores_spacing { single_spaced(text) } else { text }
  if @ignores_case { unicode.fold_full(spaced) } else { spaced }
}

fn single_spaced(text: Str) -> Text { unicode.words(text).join(" ") }

fn Tolerance.are_close(self, old_text: Str, new_text: Str) -> Bool {
  claim result == @are_numbers_within(old_text, new_text)

  was = Number.read(old_text) else return false
  now = Number.read(new_text) else return false
  (@absolute is some(limit) and now.is_within(limit.exact, of: was))
    or (@percent is some(percent) and now.is_within_percent(percent.exact, of: was))
}
