// Exact decimal numbers of any size.
//
// Rewriting only adds and multiplies, so it never has to round one. With floats, a constant that
// was derived from bounds could be rounded down, and cut off a plan that lies on those bounds.

import big { Integer }

// The value is digits / 10^places. A fraction never ends in a zero, so `==` compares values.
internal type Number { digits: Integer, places: Size }

// Returns digits / 10^places.
fn Number.new(take digits: Integer, places: Int) -> Number {
  if places <= 0 {
    return Number { digits: shifted(digits, -places), places: 0 }
  }

  var number = Number { digits, places }
  while number.places > 0 {
    decreases number.places

    tenths = number.digits.div_rem_floor(ten) else panic("ten isn't zero")
    if not tenths.remainder.is_zero() { break }
    number = Number { digits: tenths.quotient, places: number.places - 1 }
  }

  number
}

const ten = Integer.from_int(10)

fn shifted(take digits: Integer, zeros: Size) -> Integer {
  if zeros == 0 { digits } else { digits.mul(ten.pow(zeros)) }
}

internal fn Number.from_int(whole: Int) -> Number { Number(Integer.from_int(whole), 0) }
internal fn Number.power_of_ten(power: i16) -> Number { Number(Integer.from_int(1), -Int(power)) }

internal const zero = Number.from_int(0)
internal const one = Number.from_int(1)

// Reads a number as Stet prints one, such as 12.50 or 1.5e-7. Returns none for NaN or an infinity.
internal fn Number.parse(text: Str) -> Number? {
  (mantissa, exponent) = text.cut('e')
  (whole, after_point) = mantissa.cut('.')
  fraction = after_point else ""
  digits = try Integer.parse_decimal(whole + fraction)

  // A float's exponent has three digits at most.
  power = try i16.of(try (exponent else "0").to_int())
  Number(digits, fraction.size - power)
}

// Returns the nearest float, or none if the number is too large for one.
internal fn Number.to_float(self) -> F64? { @digits.divide_to_float(ten.pow(@places)) }

// Returns the digits that this number has when it's written with more places.
fn Number.digits_at(self, places: Size) -> Integer {
  require places >= @places

  shifted(copy @digits, places - @places)
}

internal fn Number.sign(self) -> Int { @digits.sign() }
internal fn Number.is_zero(self) -> Bool { @digits.is_zero() }
internal fn Number.negated(self) -> Number { Number { digits: @digits.neg(), places: @places } }
internal fn Number.abs(self) -> Number { Number { digits: @digits.abs(), places: @places } }

internal fn Number.plus(self, other: Number) -> Number {
  places = max(@places, other.places)
  Number(@digits_at(places).add(other.digits_at(places)), places)
}

internal fn Number.times(self, other: Number) -> Number {
  Number(@digits.mul(other.digits), @places + other.places)
}

internal fn Number.is_below(self, other: Number) -> Bool {
  places = max(@places, other.places)
  @digits_at(places).compare(other.digits_at(places)) < 0
}

// Returns none for an empty list.
internal fn greatest(numbers: [Number]) -> Number? {
  var most = try numbers.first()
  for number in numbers {
    if most.is_below(number) { most = number }
  }

  most
}

// Returns the greatest multiple of `step` that's at most this number. The step has to be positive.
internal fn Number.round_down(self, step: Number) -> Number {
  places = max(@places, step.places)
  steps = @digits_at(places).div_rem_floor(step.digits_at(places)) else panic("a step is positive")
  step.times(Number(steps.quotient, 0))
}

internal fn Number.round_up(self, step: Number) -> Number { @negated().round_down(step).negated() }

// Returns the greatest number that both are whole multiples of, or zero if both are zero.
internal fn Number.gcd(self, other: Number) -> Number {
  places = max(@places, other.places)
  Number(@digits_at(places).magnitude.gcd(other.digits_at(places).magnitude).to_integer(), places)
}

// A fraction that would begin with more zeros than this is written with an exponent.
const most_leading_zeros = 6

// Every digit is written.
pub Number is Shown {
  fn text(self) -> Text {
    if @places == 0 { return @digits.decimal() }

    digits = @digits.magnitude.decimal()
    if @places - digits.size > most_leading_zeros { return "{@digits}e-{@places}" }

    padded = digits.pad_start(@places + 1, '0')
    point = padded.size - @places
    "{if @digits.negative { "-" } else { "" }}{padded[..point]}.{padded[point..]}"
  }
}
