fn number(text: Str) -> Number { Number.read(text) else panic("that's a number") }

test "the edge of a tolerance is exact" {
  expect number("1.01").is_within(number("0.01"), of: number("1.00"))
  expect not number("1.0100000000000000000001").is_within(number("0.01"), of: number("1"))
  expect not number("9007199254740993").is_within(number("0"), of: number("9007199254740992"))
  expect number("-99").is_within_percent(number("1"), of: number("-1e2"))
  expect not number("100").is_within_percent(number("1"), of: number("99"))
  expect not number("1e-300").is_within_percent(number("50"), of: number("0"))
}

test "only plain decimals are numbers" {
  expect Number.read(each("", "-", "NaN", "inf", "1,000", " 1", "0x10", "1e999999999")) is none
}

test "every way to write a number gives its value" {
  for (text, thousandths) in [
    ("12.5", 12_500),
    ("+0012.500", 12_500),
    ("-.5", -500),
    ("5.", 5000),
    ("1.25E+2", 125_000),
    ("-1.5e-2", -15),
    ("-0", 0),
  ] {
    expect number(text).compare(number("{thousandths}e-3")) == 0
    expect number(text).is_negative() == (thousandths < 0)
  }
}

test "a number may have 5,000 digits and an exponent of 5,000, and no more" {
  expect number("1e5000").compare(number("9".repeat(5000))) == 1
  expect number("1e-5000").compare(number("0")) == 1
  expect Number.read(each("1e5001", "1e-5001")) is none and Number.read("9".repeat(5001)) is none
}

type Places = Int where 0 <= it <= 3

test "it agrees with arithmetic in thousandths" (
  a: i16,
  a_places: Places,
  b: i16,
  b_places: Places,
  limit: u8,
) {
  first = number("{a}e-{a_places}")
  second = number("{b}e-{b_places}")
  whole_a = Int(a) * Int(10).pow(3 - a_places)
  whole_b = Int(b) * Int(10).pow(3 - b_places)
  distance = (whole_a - whole_b).abs()
  expect first.compare(second) == (whole_a - whole_b).sign()
  expect first.is_within(number("{limit}e-1"), of: second) == (distance <= Int(limit) * 100)
  expect first.is_within_percent(number("{limit}"), of: second)
    == (distance * 100 <= Int(limit) * whole_b.abs())
}
