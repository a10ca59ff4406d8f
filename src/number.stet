// Exact decimal numbers of any size.
//
// Rewriting only adds and multiplies, so it never has to round one. With floats, a constant that
// was derived from bounds could be rounded down, and cut off a plan that lies on those bounds.

import big { Integer }
import ./ratio { Ratio, over, whole }

part proofs/number

// The value is digits / 10^places. A fraction never ends in a zero, so `==` compares values.
internal type Number { internal readonly digits: Integer, internal readonly places: Size }

internal spec fn Number.value(self) -> Ratio {
  opaque

  over(@digits.value(), scale(@places))
}

spec fn scale(places: Int) -> Int { big.power(10, places) }

// Returns digits / 10^places.
fn Number.new(take digits: Integer, places: Int) -> Number {
  claim result.value() == over(digits.value() * scale(-places), scale(places))

  if places <= 0 {
    return Number { digits: shifted(digits, -places), places: 0 }
  }

  var number = Number { digits, places }
  while number.places > 0 {
    decreases number.places

    tenths = number.digits.div_rem_floor(ten) else panic("ten isn't zero")
    if not tenths.remainder.is_zero() { break }
    proof ratio.equal_fractions(
      number.digits.value(),
      scale(number.places),
      tenths.quotient.value(),
      scale(number.places - 1),
    )
    number = Number { digits: tenths.quotient, places: number.places - 1 }
  }

  number
}

const ten = Integer.from_int(10)

fn shifted(take digits: Integer, zeros: Size) -> Integer {
  claim result.value() == digits.value() * scale(zeros)

  if zeros == 0 { digits } else { digits.mul(ten.pow(zeros)) }
}

internal fn Number.from_int(number: Int) -> Number {
  claim result.value() == whole(number)

  Number(Integer.from_int(number), 0)
}

internal fn Number.power_of_ten(power: i16) -> Number { Number(Integer.from_int(1), -Int(power)) }

internal const zero = Number.from_int(0)
internal const one = Number.from_int(1)
internal const half = Number(Integer.from_int(5), 1)

// Reads a number as Stet prints one, such as 12.50 or 1.5e-7. Returns none for NaN or an infinity.
internal fn Number.parse(text: Str) -> Number? {
  (mantissa, exponent) = text.cut('e')
  (before_point, after_point) = mantissa.cut('.')
  fraction = after_point else ""
  digits = try Integer.parse_decimal(before_point + fraction)

  // A float's exponent has three digits at most.
  power = try i16.of(try (exponent else "0").to_int())
  Number(digits, fraction.size - power)
}

// Returns the decimal that the float prints as, or none if it isn't finite.
internal fn Number.of_float(float: F64) -> Number? { Number.parse("{float}") }

// Returns the nearest float, or none if the number is too large for one.
internal fn Number.to_float(self) -> F64? { @digits.divide_to_float(ten.pow(@places)) }

// Returns the digits that this number has when it's written with more places.
fn Number.digits_at(self, places: Size) -> Integer {
  require places >= @places
  claim over(result.value(), scale(places)) == @value() by { more_places(self, places) }

  shifted(copy @digits, places - @places)
}

internal fn Number.sign(self) -> Int {
  claim (result <= 0) == @value().at_most(whole(0))
  claim (result >= 0) == whole(0).at_most(@value())

  proof sign_of_digits(self)

  @digits.sign()
}

internal fn Number.is_zero(self) -> Bool {
  claim result == (@value() == whole(0))

  @digits.is_zero()
}

internal fn Number.negated(self) -> Number {
  claim result.spelling() == @negated_spelling()
  claim result.value() == @value().negated() by { negated_digits(self) }

  Number { digits: @digits.neg(), places: @places }
}

internal fn Number.abs(self) -> Number {
  claim result.spelling()
      == if @value().below(whole(0)) { @negated_spelling() } else { @spelling() } by {
    sign_of_digits(self)
  }

  claim result.value() == @value().abs() by {
    negated_digits(self)
    ratio.sign_of_negation(@value())
  }

  Number { digits: @digits.abs(), places: @places }
}

internal fn Number.plus(self, other: Number) -> Number {
  claim result.value() == @value().plus(other.value())

  places = max(@places, other.places)
  (left, right) = (@digits_at(places), other.digits_at(places))
  proof same_places(left.value(), right.value(), places)
  Number(left.add(right), places)
}

internal fn Number.distance_to(self, other: Number) -> Number {
  claim result.value() == @value().distance_to(other.value())

  @plus(other.negated()).abs()
}

internal fn Number.times(self, other: Number) -> Number {
  claim result.value() == @value().times(other.value()) by { product_of_digits(self, other) }

  Number(@digits.mul(other.digits), @places + other.places)
}

internal fn Number.is_below(self, other: Number) -> Bool {
  claim result == @value().below(other.value())

  places = max(@places, other.places)
  (left, right) = (@digits_at(places), other.digits_at(places))
  proof same_places(left.value(), right.value(), places)
  left.compare(right) < 0
}

// Returns none for an empty list.
internal fn greatest(numbers: [Number]) -> Number? {
  claim (result is none) == numbers.is_empty()
  claim if result is some(most) {
    numbers.has(most) and every number in numbers { number.value().at_most(most.value()) }
  }

  var most = try numbers.first()
  for number in numbers {
    if most.is_below(number) { most = number }
  }

  most
}

// Returns the greatest multiple of `step` that's at most this number. The step has to be positive.
internal fn Number.round_down(self, step: Number) -> Number {
  claim result.value().is_multiple_of(step.value())
  claim if whole(0).below(step.value()) {
    result.value().at_most(@value()) and @value().below(result.value().plus(step.value()))
  }

  places = max(@places, step.places)
  (dividend, divisor) = (@digits_at(places), step.digits_at(places))
  steps = dividend.div_rem_floor(divisor) else panic("a step is positive")
  proof whole_steps(dividend.value(), divisor.value(), steps.quotient.value(), places)
  step.times(Number(steps.quotient, 0))
}

internal fn Number.floor(self) -> Number {
  claim every n: Ratio {
    if n.is_whole() { n.at_most(result.value()) == n.at_most(@value()) }
  } by {
    if n.is_whole() { ratio.multiples_are_apart(result.value(), n, whole(1)) }
  }

  @round_down(one)
}

internal fn Number.ceiling(self) -> Number {
  claim every n: Ratio {
    if n.is_whole() { result.value().at_most(n) == @value().at_most(n) }
  }

  mirrored = @negated().floor()
  prove every n: Ratio {
    if n.is_whole() { mirrored.value().negated().at_most(n) == @value().at_most(n) }
  } by {
    ratio.whole_is_its_numerator(n)
    ratio.arithmetic_of_wholes(n.numerator, -1)
    ratio.negation_cancels(n)
    ratio.negation_reverses_order(n.negated(), mirrored.value())
  }

  mirrored.negated()
}

// Returns the nearest whole number, or the greater of two.
internal fn Number.round(self) -> Number {
  claim (result.value() == @value()) == @value().is_whole() by {
    half_a_step(@value(), result.value())
  }

  @plus(half).floor()
}

// Returns the greatest number that both are whole multiples of, or zero if both are zero.
// This is Euclid's algorithm, since nothing is proved about `big.Nat.gcd`.
internal fn Number.gcd(self, other: Number) -> Number {
  claim @value().is_multiple_of(result.value()) and other.value().is_multiple_of(result.value())

  places = max(@places, other.places)
  var common = other.digits_at(places), rest = @digits_at(places)
  while common.div_rem_floor(rest) is some(division) {
    decreases rest.value().abs()
    invariant every step: Ratio {
      if is_in_steps(common.value(), places, step) and is_in_steps(rest.value(), places, step) {
        @value().is_multiple_of(step) and other.value().is_multiple_of(step)
      }
    }

    proof euclid_step(
      common.value(),
      rest.value(),
      division.quotient.value(),
      division.remainder.value(),
      places,
    )
    common = replace(edit rest, division.remainder)
  }

  proof euclid_end(common.value(), places)
  Number(common.abs(), places)
}

// A fraction that would begin with more zeros than this is written with an exponent.
const most_leading_zeros = 6

internal spec fn Number.spelling(self) -> [u8] { spelled(@digits.value(), @places) }
internal spec fn Number.negated_spelling(self) -> [u8] { spelled(-@digits.value(), @places) }

// What `text` writes. That it's one word is proved, and that it reads back as the value is tested.
internal spec fn spelled(value: Int, places: Size) -> [u8] {
  opaque

  claim result.size > 0 and result[0] is '0'..='9' | '-'
  claim every byte in result { byte is '0'..='9' | '-' | '.' | 'e' }

  signed = signed_decimal(value)
  if places == 0 { return signed }

  digits = decimal(value.abs())
  if places - digits.size > most_leading_zeros { return signed + ['e', '-'] + decimal(places) }

  padded = digits.pad_start(places + 1, '0')
  point = padded.size - places
  unsigned = padded[..point] + ['.'] + padded[point..]
  if value < 0 { ['-'] + unsigned } else { unsigned }
}

// Every digit is written.
pub Number is Shown {
  fn text(self) -> Text {
    claim result == @spelling()

    if @places == 0 { return @digits.decimal() }

    digits = @digits.magnitude.decimal()
    if @places - digits.size > most_leading_zeros { return "{@digits}e-{@places}" }

    padded = digits.pad_start(@places + 1, '0')
    point = padded.size - @places
    "{if @digits.negative { "-" } else { "" }}{padded[..point]}.{padded[point..]}"
  }
}
