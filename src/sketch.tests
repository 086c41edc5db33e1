import ./changes
import ./samples { declared, record }

fn gain(was: Str, now: Str, rules: [Str] = []) -> Int {
  tolerances = declared(rules)
  Sketch(record(was), tolerances).gain(Sketch(record(now), tolerances))
}

test "the more two records share, the more their pair gains" {
  was = "id=1;name=Ann Lee"
  gains = ["id=2;name=Bo", "id=2;name=Ann", "id=1;name=Ann", "id=1;name=ANN LEE", was].map(
    now => gain(was, now)
  )
  expect gains[0] == 0 and gains[0] < gains[1] < gains[2] < gains[3] < gains[4] / 2
  expect gain("apple", "pear") > 0
}

table Sample | text: Str {
  one        | "1"
  padded     | " 1.00"
  edge       | "1.01"
  beyond     | "1.011"
  lower      | "é"
  upper      | "É"
  blank      | ""
}

test "a sketch agrees with the records on what matches" {
  rules = [each("x=exact", "x=0.01", "x=1%", "x=case", "x=ignore"), each("y=exact", "x=space")]
  was = "x={each(Sample.all).text}"
  now = "x={each(Sample.all).text}"
  expect (gain(was, now, rules) == match_gain)
    == changes.is_match(record(was), record(now), declared(rules))
}

type Step = Int where -3 <= it <= 3
type Zeros = Int where 0 <= it <= 25

table Scale | text: Str {
  plain     | ""
  cents     | "e-2"
  fraction  | "e-20"
  tiny      | "e-400"
  huge      | "e400"
  too_huge  | "e5001"
}

// Numbers that differ only in their last digit, however many come before it.
fn near_number(zeros: Zeros, step: Step, scale: Scale) -> Text {
  "x=1{"0".repeat(zeros)}{5 + step}{scale.text}"
}

test "a sketch agrees with the records on numbers of any length and size" (
  zeros: Zeros,
  steps: (Step, Step),
  scale: Scale,
) {
  rules = [each("x=0", "x=1", "x=0.01", "x=2e-20", "x=1e-18%", "x=10%")]
  (was, now) = (near_number(zeros, steps.0, scale), near_number(zeros, steps.1, scale))
  expect (gain(was, now, rules) == match_gain)
    == changes.is_match(record(was), record(now), declared(rules))
}

// Otherwise they couldn't be recognized across a long gap.
test "numbers that are far beyond their tolerance of each other have nothing in common" (
  zeros: Zeros,
  scale: Scale,
) {
  (was, now) = (near_number(zeros, -3, scale), near_number(zeros, 3, scale))
  expect gain("{was};a=1", "{now};b=1", ["x=0"]) == 0
}

test "tokens in common are counted, however unlike the lists' sizes" (few: Set<u8>, step: u8) {
  a = few.keys().sorted().first_items(each(2, 256)).map(n => u64(n))
  b = List.filled_by(256, n => u64(n)).filter(n => Int(n) % (Int(step) % 5 + 1) == 0)
  expected = a.count(n => b.has(n))
  expect count_common(a, b) == expected and count_common(b, a) == expected
}

// If each call read all of the long list, this would run far over a test's time limit.
test "a few tokens are quickly found among a great many, on either side" {
  many = List.filled_by(1_000_000, n => u64(n))
  for n in 0..100_000 {
    few = [u64(n), u64(999_999 - n), 1 << 40]
    expect count_common(few, many) == 2 and count_common(many, few) == 2
  }
}
