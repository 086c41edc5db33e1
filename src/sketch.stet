// A summary of a record that's quick to compare with many others. Sketches only suggest which
// records to pair. Whether a pair matches is decided from the records themselves.
import decimal
import splitmix
import unicode
import xxh
import ./numbers { Number }
import ./records { Field, Record }
import ./tolerances { Tolerance, Tolerances }

// A number in a field that has a numeric tolerance. The floats say about what it is, and about how
// far another may be from it.
type Measure { exact: Number, tolerance: read Tolerance, value: F64, margin: F64 }

pub type Sketch {
  exact: u64 = 0,    // a hash of all that a matching record has to share
  key: u64? = none,  // a hash of its key fields, if it has any
  measures: List<Measure> = [],
  field_count: Int = 0,
  pub readonly rough: u64 = 0,          // a hash that a matching record most likely shares
  pub readonly tokens: List<u64> = [],  // hashes of its values and their words, sorted
}

// A changed pair gains less than half of what a match does. So where one missing record or one
// changed record would explain what's in sight equally well, the missing one wins.
pub const match_gain = 2000
const min_changed_gain = 20
const max_changed_gain = 920

const word_bytes = ascii_set_where(c => c is 'a'..='z' | '0'..='9')

pub fn Sketch.new(record: Record, tolerances: Tolerances) -> Sketch {
  from tolerances

  var sketch = Sketch {}
  for field in record.fields {
    tolerance = tolerances.for_field(field.name)
    if tolerance.is_ignored { continue }
    name = xxh.xxh64(field.name)
    text = tolerance.normalize(field.value.text)
    sketch.field_count += 1
    sketch.exact = with_shape(sketch.exact, name, field)
    match tolerances.key_part(field.name, tolerance) {
      :nothing => {}
      :text => sketch.key = with_text(sketch.key, name, text)
      :text_and_shape => sketch.key = with_shape(with_text(sketch.key, name, text), name, field)
    }

    if measure(text, tolerance) is some(number) {
      sketch.add_measure(name, text, number)
    } else {
      sketch.add_text(name, text)
    }
  }

  sketch.rough = combine(sketch.rough, sketch.exact)
  if sketch.key is some(key) { sketch.tokens.push(key) }
  sketch.tokens.sort()
  sketch.tokens.dedup()
  sketch
}

pub fn combine(hash: u64, next: u64) -> u64 { splitmix.mix(hash +% splitmix.increment) ^ next }

// Adds the hash of a field's name and its text to a hash, if there's one yet.
fn with_text(hash: u64?, name: u64, text: Str) -> u64 {
  combine(hash else 0, xxh.xxh64(text, name))
}

// Adds the hash of a field's name, its type and its positions to a hash.
fn with_shape(hash: u64, name: u64, field: Field) -> u64 {
  var combined = combine(hash, name +% u64(Int(field.value.value_type)))
  for index in field.indexes { combined = combine(combined, u64(index)) }
  combined
}

fn measure(text: Str, tolerance: Tolerance) -> Measure? {
  from tolerance

  if not tolerance.is_numeric() { return none }
  exact = try Number.read(text)
  value = text.to_float() else F64.infinity()
  Measure { exact, tolerance, value, margin: tolerance.rough_margin(value) }
}

// The most that the floats may be off by, near the edge of the margin.
fn Measure.rounding(self) -> F64 { 4.0 * F64.epsilon() * (@value.abs() + @margin) + 1e-300 }

// Exact arithmetic is slow, so it's only used where the floats leave a doubt.
fn Measure.is_close(self, now: Measure) -> Bool {
  excess = (@value - now.value).abs() - @margin
  if @rounding() < excess.abs() < F64.infinity() { return excess < 0.0 }
  @exact == now.exact or @tolerance.allows(@exact, now.exact)
}

// Numbers that are close have no hash in common. But on a grid that's coarser than their margin,
// most of them fall in the same cell. A margin that's too fine for floats gets a cell per number.
fn Measure.cell(self, text: Str) -> u64 {
  if @margin > @rounding() {
    step = 8.0 * F64.from_bits(@margin.bits() & 0x7ff0_0000_0000_0000)  // a power of two
    return ((@value / step).round() * step + 0.0).bits()                // Adding 0 turns -0 into 0.
  }

  (digits, exponent) = (decimal.split(text) else panic("it was read as a number")).significant()
  xxh.xxh64(digits, u64.wrap(2 * exponent + Int(@exact.is_negative())))
}

fn Sketch.add_measure(edit self, name: u64, text: Str, take number: Measure) {
  token = combine(name, number.cell(text))
  @tokens.push(token)
  @rough = combine(@rough, token)
  @measures.push(number)
}

// Tokens leave out case, so that a record is still recognized if only that changed.
fn Sketch.add_text(edit self, name: u64, text: Str) {
  @exact = combine(@exact, xxh.xxh64(text))
  folded = if text.is_ascii() { text.lower_ascii() } else { unicode.fold_full(text) }
  @tokens.push(xxh.xxh64(folded, name))
  var start = 0
  for at in 0..=folded.size {
    if at < folded.size and (word_bytes.has(folded[at]) or folded[at] >= 0x80) { continue }
    if 0 < at - start < folded.size { @tokens.push(xxh.xxh64(folded.bytes[start..at], name)) }
    start = at + 1
  }
}

pub fn Sketch.seems_to_match(self, now: Sketch) -> Bool {
  if @exact != now.exact or @measures.size != now.measures.size { return false }
  for at, number in @measures {
    if not number.is_close(now.measures[at]) { return false }
  }

  true
}

// How much it's worth to pair this old record with a new one, or 0 if they're unrelated.
pub fn Sketch.gain(self, now: Sketch) -> Int {
  if @seems_to_match(now) { return match_gain }
  if @key != now.key { return 0 }
  common = count_common(@tokens, now.tokens)

  // A lone value has nothing beside it to be recognized by, so it may become anything.
  if common == 0 {
    return if @field_count == 1 and now.field_count == 1 { min_changed_gain } else { 0 }
  }

  // Squaring the share makes little of what two records have in common by chance.
  share = 2000 * common / (@tokens.size + now.tokens.size)
  min_changed_gain + (max_changed_gain - min_changed_gain) * share * share / 1_000_000
}

// A huge record is tried against many small ones, so its size mustn't add much to the cost.
fn count_common(a: [u64], b: [u64]) -> Int {
  (fewer, more) = if a.size <= b.size { (a, b) } else { (b, a) }
  if more.size > 16 * fewer.size {
    return fewer.count(token => more.get(more.partition_point(other => other < token)) == token)
  }

  var i = 0, j = 0, common = 0
  while i < a.size and j < b.size {
    (x, y) = (a[i], b[j])
    common += Int(x == y)
    i += Int(x <= y)
    j += Int(y <= x)
  }

  common
}
