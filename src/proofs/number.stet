// How arithmetic on digits matches arithmetic on the fractions that they stand for.

part of number

proof fn more_places(number: Number, places: Int) {
  require places >= number.places
  claim over(number.digits.value() * scale(places - number.places), scale(places)) == number.value()

  digits = number.digits.value()
  big.exponents_add(10, places - number.places, number.places)
  ratio.equal_fractions(
    digits * scale(places - number.places),
    scale(places),
    digits,
    scale(number.places),
  )
}

proof fn sign_of_digits(number: Number) {
  claim (number.digits.value() <= 0) == number.value().at_most(whole(0))
  claim (number.digits.value() >= 0) == whole(0).at_most(number.value())

  ratio.order_of_fractions(number.digits.value(), scale(number.places), 0, 1)
}

proof fn negated_digits(number: Number) {
  claim over(-number.digits.value(), scale(number.places)) == number.value().negated()

  ratio.product_of_fractions(number.digits.value(), scale(number.places), -1, 1)
}

proof fn product_of_digits(a: Number, b: Number) {
  claim over(a.digits.value() * b.digits.value(), scale(a.places + b.places))
    == a.value().times(b.value())

  big.exponents_add(10, a.places, b.places)
  ratio.product_of_fractions(a.digits.value(), scale(a.places), b.digits.value(), scale(b.places))
}

proof fn same_places(a: Int, b: Int, places: Int) {
  spec unit = scale(places)
  claim over(a, unit).plus(over(b, unit)) == over(a + b, unit)
  claim over(a, unit).below(over(b, unit)) == (a < b)

  ratio.sum_of_fractions(a, unit, b, unit)
  ratio.equal_fractions(a * unit + b * unit, unit * unit, a + b, unit)
  ratio.order_of_fractions(b, unit, a, unit)
}

proof fn counted_steps(step: Int, count: Int, places: Int) {
  claim is_in_steps(count * step, places, over(step, scale(places)))
  claim whole(count).times(over(step, scale(places))) == over(count * step, scale(places))

  ratio.product_of_fractions(count, 1, step, scale(places))
  ratio.whole_multiple(over(step, scale(places)), count)
}

proof fn whole_steps(digits: Int, step: Int, count: Int, places: Int) {
  spec unit = scale(places)
  spec rounded = over(step, unit).times(whole(count))

  require if step > 0 { 0 <= digits - count * step < step }

  claim rounded.is_multiple_of(over(step, unit))
  claim if whole(0).below(over(step, unit)) {
    rounded.at_most(over(digits, unit)) and over(digits, unit).below(rounded.plus(over(step, unit)))
  }

  counted_steps(step, count, places)
  ratio.order_of_fractions(step, unit, 0, 1)
  same_places(digits, count * step, places)
  same_places(count * step, step, places)
  same_places(digits, count * step + step, places)
}

spec fn is_in_steps(digits: Int, places: Int, step: Ratio) -> Bool {
  over(digits, scale(places)).is_multiple_of(step)
}

proof fn euclid_step(dividend: Int, divisor: Int, quotient: Int, remainder: Int, places: Int) {
  require dividend == quotient * divisor + remainder

  spec unit = scale(places)
  claim every step: Ratio {
    if is_in_steps(divisor, places, step) and is_in_steps(remainder, places, step) {
      is_in_steps(dividend, places, step)
    }
  } by {
    counted_steps(divisor, quotient, places)
    same_places(quotient * divisor, remainder, places)
    ratio.multiples_chain(over(quotient * divisor, unit), over(divisor, unit), step)
    ratio.multiples_add(over(quotient * divisor, unit), over(remainder, unit), step)
  }
}

proof fn euclid_end(common: Int, places: Int) {
  spec step = over(common.abs(), scale(places))
  claim is_in_steps(common, places, step) and is_in_steps(0, places, step)

  counted_steps(common.abs(), if common < 0 { -1 } else { 1 }, places)
  counted_steps(common.abs(), 0, places)
}

proof fn half_a_step(x: Ratio, rounded: Ratio) {
  spec raised = x.plus(over(5, 10))
  claim x.at_most(raised)
  claim rounded.is_multiple_of(whole(1)) == rounded.is_whole()
  claim if x.is_whole() and rounded.is_whole() and rounded.at_most(raised) { rounded.at_most(x) }

  ratio.plus_keeps_order(whole(0), over(5, 10), x)
  ratio.plus_keeps_order(whole(1), over(5, 10), x)
  if x.is_whole() and rounded.is_whole() { ratio.multiples_are_apart(x, rounded, whole(1)) }
}
