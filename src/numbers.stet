// Exact decimal numbers. With floats, 1.01 - 1.00 is over a tolerance of 0.01, and two long ids can
// seem equal.
import big
import decimal

// Its value is digits × 10^exponent.
pub type Number { digits: big.Integer, exponent: Exponent }

// The limit keeps a value such as 1e999999999 from taking all the memory. It's compared as text.
type Exponent = Int where -5000 <= it <= 5000

pub fn Number.read(text: Str) -> Number? {
  written = try decimal.split(text)
  digits = try big.Integer.parse_decimal(written.digits())
  Number {
    digits: if written.is_negative { digits.neg() } else { digits },
    exponent: try Exponent.of(written.scale()),
  }
}

pub fn Number.is_negative(self) -> Bool { @digits.negative }

// Returns -1, 0 or 1, as this number is below, equal to or above the other.
pub fn Number.compare(self, other: Number) -> Int {
  compare_scaled(@digits, @exponent, other.digits, other.exponent)
}

pub fn Number.is_within(self, limit: Number, of: Number) -> Bool {
  @distance(of).compare(limit) <= 0
}

pub fn Number.is_within_percent(self, percent: Number, of: Number) -> Bool {
  distance = @distance(of)
  limit = of.digits.abs().mul(percent.digits)
  compare_scaled(distance.digits, distance.exponent, limit, of.exponent + percent.exponent - 2) <= 0
}

fn Number.distance(self, other: Number) -> Number {
  exponent = min(@exponent, other.exponent)
  difference =
    shifted(@digits, @exponent - exponent).sub(shifted(other.digits, other.exponent - exponent))
  Number { digits: difference.abs(), exponent }
}

fn compare_scaled(a: big.Integer, a_exponent: Int, b: big.Integer, b_exponent: Int) -> Int {
  exponent = min(a_exponent, b_exponent)
  shifted(a, a_exponent - exponent).compare(shifted(b, b_exponent - exponent))
}

fn shifted(digits: big.Integer, places: Size) -> big.Integer {
  if places == 0 { digits } else { digits.mul(big.Integer.from_int(10).pow(places)) }
}
