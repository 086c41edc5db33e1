// The algebra behind the claims of numbers.stet.
part of numbers

// How a × 10^a_exponent compares with b × 10^b_exponent, when both are counted in 10^unit.
spec fn order(a: Int, a_exponent: Int, b: Int, b_exponent: Int, unit: Int) -> Int {
  (a * Int(10).power(a_exponent - unit) - b * Int(10).power(b_exponent - unit)).sign()
}

proof fn same_power(n: Int) { claim big.power(10, n) == Int(10).power(n) }

proof fn rescaled(digits: Int, exponent: Int, unit: Int, smaller: Int) {
  require smaller <= unit <= exponent

  claim digits * Int(10).power(exponent - smaller)
    == digits * Int(10).power(exponent - unit) * Int(10).power(unit - smaller)

  power_of_sum(10, exponent - unit, unit - smaller)
}

proof fn order_in_any_unit(a: Int, a_exponent: Int, b: Int, b_exponent: Int, unit: Int) {
  require unit <= a_exponent, unit <= b_exponent

  claim order(a, a_exponent, b, b_exponent, min(a_exponent, b_exponent))
    == order(a, a_exponent, b, b_exponent, unit)

  rescaled(a, a_exponent, min(a_exponent, b_exponent), unit)
  rescaled(b, b_exponent, min(a_exponent, b_exponent), unit)
}

proof fn percent_rescaled(distance: Number, whole: Number, percent: Number) {
  spec limit = whole.digits.value().abs() * percent.digits.value()
  spec exponent = whole.exponent + percent.exponent - 2
  claim order(
    distance.digits.value(),
    distance.exponent,
    limit,
    exponent,
    min(distance.exponent, exponent),
  ) == (distance.units() * 100 * units_in_one() - whole.units().abs() * percent.units()).sign()

  order_in_any_unit(distance.digits.value(), distance.exponent, limit, exponent, -10_002)
  power_of_sum(10, distance.exponent + 5000, 5002)
  power_of_sum(10, 5000, 2)
  prove Int(10).power(2) == 100
  power_of_sum(10, whole.exponent + 5000, percent.exponent + 5000)
  prove whole.units().abs() == whole.digits.value().abs() * Int(10).power(whole.exponent + 5000)
}
