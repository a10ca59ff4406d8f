// Exact fractions of any size, for the tests' own arithmetic.

import big { Integer }

// It's in lowest terms with a positive denominator, so `==` compares values.
pub type Fraction { numerator: Integer, denominator: Integer }

pub fn Fraction.new(numerator: Int, denominator: Int = 1) -> Fraction {
  require denominator > 0

  reduced(Integer.from_int(numerator), Integer.from_int(denominator))
}

fn reduced(take numerator: Integer, take denominator: Integer) -> Fraction {
  if denominator.to_int() == 1 { return Fraction { numerator, denominator } }

  common = numerator.magnitude.gcd(denominator.magnitude).to_integer()
  Fraction { numerator: quotient(numerator, common), denominator: quotient(denominator, common) }
}

fn quotient(dividend: Integer, divisor: Integer) -> Integer {
  (dividend.div_rem_floor(divisor) else panic("a divisor is 0")).quotient
}

// Reads a number such as -0.25 or 15e-9.
pub fn Fraction.parse(number: Str) -> Fraction {
  (mantissa, exponent) = number.cut_text("e-")
  (whole, after_point) = mantissa.cut('.')
  decimals = after_point else ""
  digits = Integer.parse_decimal(whole + decimals) else panic("{number} isn't a number")
  shift = (exponent else "0").to_int() else panic("{number} has a bad exponent")
  reduced(digits, Integer.from_int(10).pow(decimals.size + shift))
}

pub fn Fraction.sign(self) -> Int { @numerator.sign() }
pub fn Fraction.is_whole(self) -> Bool { @denominator.to_int() == 1 }
pub fn Fraction.negated(self) -> Fraction { Fraction { ..self, numerator: @numerator.neg() } }
pub fn Fraction.abs(self) -> Fraction { Fraction { ..self, numerator: @numerator.abs() } }
pub fn Fraction.minus(self, other: Fraction) -> Fraction { @plus(other.negated()) }

pub fn Fraction.plus(self, other: Fraction) -> Fraction {
  numerator = @numerator.mul(other.denominator).add(other.numerator.mul(@denominator))
  reduced(numerator, @denominator.mul(other.denominator))
}

pub fn Fraction.times(self, other: Fraction) -> Fraction {
  reduced(@numerator.mul(other.numerator), @denominator.mul(other.denominator))
}

// Returns -1, 0 or 1, as this is less than, equal to or greater than the other.
pub fn Fraction.compare(self, other: Fraction) -> Int {
  @numerator.mul(other.denominator).compare(other.numerator.mul(@denominator))
}

pub fn Fraction.to_float(self) -> F64 {
  @numerator.divide_to_float(@denominator) else panic("a fraction is too large for a float")
}

expect Fraction.parse("-0.250") == Fraction(-1, 4)
expect Fraction.parse("15e-9").times(Fraction(200_000_000)) == Fraction(3)
expect Fraction(1, 3).minus(Fraction(1, 2)) == Fraction(-1, 6)
expect Fraction(1, 3).compare(Fraction.parse("0.3333333333333333")) == 1
