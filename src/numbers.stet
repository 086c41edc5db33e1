// Exact decimal numbers. With floats, 1.01 - 1.00 is over a tolerance of 0.01, and two long ids can
// seem equal.
part proofs/numbers

import big
import decimal

// Its value is digits × 10^exponent.
pub type Number { digits: big.Integer, exponent: Exponent }

// The limit keeps a value such as 1e999999999 from taking all the memory. It's compared as text.
type Exponent = Int where -5000 <= it <= 5000

// The exact value, as a whole number of the smallest unit that a number can have, 10^-5000.
pub spec fn Number.units(self) -> Int { @digits.value() * Int(10).power(@exponent + 5000) }

pub spec fn units_in_one() -> Int { Int(10).power(5000) }

pub fn Number.read(text: Str) -> Number? {
  written = try decimal.split(text)
  digits = try big.Integer.parse_decimal(written.digits())
  Number {
    digits: if written.is_negative { digits.neg() } else { digits },
    exponent: try Exponent.of(written.scale()),
  }
}

pub fn Number.is_negative(self) -> Bool {
  claim result == (@units() < 0)

  @digits.sign() < 0
}

// Returns -1, 0 or 1, as this number is below, equal to or above the other.
pub fn Number.compare(self, other: Number) -> Int {
  claim result == (@units() - other.units()).sign()

  proof order_in_any_unit(@digits.value(), @exponent, other.digits.value(), other.exponent, -5000)
  compare_scaled(@digits, @exponent, other.digits, other.exponent)
}

pub fn Number.is_within(self, limit: Number, of: Number) -> Bool {
  claim result == ((@units() - of.units()).abs() <= limit.units())

  @distance(of).compare(limit) <= 0
}

pub fn Number.is_within_percent(self, percent: Number, of: Number) -> Bool {
  claim result
    == ((@units() - of.units()).abs() * 100 * units_in_one() <= of.units().abs() * percent.units())

  distance = @distance(of)
  proof percent_rescaled(distance, of, percent)
  limit = of.digits.abs().mul(percent.digits)
  compare_scaled(distance.digits, distance.exponent, limit, of.exponent + percent.exponent - 2) <= 0
}

fn Number.distance(self, other: Number) -> Number {
  claim result.units() == (@units() - other.units()).abs()

  exponent = min(@exponent, other.exponent)
  proof rescaled(@digits.value(), @exponent, exponent, -5000)
  proof rescaled(other.digits.value(), other.exponent, exponent, -5000)
  difference =
    shifted(@digits, @exponent - exponent).sub(shifted(other.digits, other.exponent - exponent))
  Number { digits: difference.abs(), exponent }
}

fn compare_scaled(a: big.Integer, a_exponent: Int, b: big.Integer, b_exponent: Int) -> Int {
  claim result == order(a.value(), a_exponent, b.value(), b_exponent, min(a_exponent, b_exponent))

  exponent = min(a_exponent, b_exponent)
  shifted(a, a_exponent - exponent).compare(shifted(b, b_exponent - exponent))
}

fn shifted(digits: big.Integer, places: Size) -> big.Integer {
  claim result.value() == digits.value() * Int(10).power(places)

  proof same_power(places)
  if places == 0 { digits } else { digits.mul(big.Integer.from_int(10).pow(places)) }
}
