// Exact fractions for claims to use, with the laws of their arithmetic. None of this is built.

part proofs/ratio, proofs/algebra

// It's in lowest terms, so `==` compares values.
internal spec type Ratio { internal readonly numerator: Int, denominator: Int }
  claim @denominator > 0 and lowest_terms(@numerator, @denominator) == (@numerator, @denominator)

// This is Euclid's algorithm. Equal fractions have the same quotients, which rebuild the same pair.
spec fn lowest_terms(top: Int, bottom: Int) -> (Int, Int) {
  opaque

  decreases max(bottom, 0)

  if bottom <= 0 { return (1, 0) }
  rest = lowest_terms(bottom, top.floor_mod(bottom))
  (top.floor_div(bottom) * rest.0 + rest.1, rest.0)
}

internal spec fn over(top: Int, bottom: Int) -> Ratio {
  opaque

  require bottom > 0

  proof lowest_terms_are_final(top, bottom)

  Ratio { numerator: lowest_terms(top, bottom).0, denominator: lowest_terms(top, bottom).1 }
}

internal spec fn whole(number: Int) -> Ratio {
  opaque

  over(number, 1)
}

internal spec fn Ratio.plus(self, other: Ratio) -> Ratio {
  opaque

  over(
    @numerator * other.denominator + other.numerator * @denominator,
    @denominator * other.denominator,
  )
}

internal spec fn Ratio.times(self, other: Ratio) -> Ratio {
  opaque

  over(@numerator * other.numerator, @denominator * other.denominator)
}

internal spec fn Ratio.at_most(self, other: Ratio) -> Bool {
  opaque

  @numerator * other.denominator <= other.numerator * @denominator
}

internal spec fn Ratio.is_whole(self) -> Bool {
  opaque

  @denominator == 1
}

internal spec fn Ratio.negated(self) -> Ratio { @times(whole(-1)) }
internal spec fn Ratio.minus(self, other: Ratio) -> Ratio { @plus(other.negated()) }
internal spec fn Ratio.below(self, other: Ratio) -> Bool { not other.at_most(self) }

internal spec fn Ratio.max(self, other: Ratio) -> Ratio {
  if @at_most(other) { other } else { self }
}

internal spec fn Ratio.abs(self) -> Ratio { @max(@negated()) }

internal spec fn Ratio.distance_to(self, other: Ratio) -> Ratio { @minus(other).abs() }

internal spec fn Ratio.is_multiple_of(self, step: Ratio) -> Bool {
  opaque

  any count: Ratio { count.is_whole() and self == count.times(step) }
}
