// The basic laws of fractions. Only these proofs look at numerators and denominators.

part of ratio

proof fn lowest_terms_keep_value(top: Int, bottom: Int) {
  require bottom > 0
  decreases bottom

  spec lowest = lowest_terms(top, bottom)
  claim lowest.1 > 0 and lowest.0 * bottom == top * lowest.1

  remainder = top.floor_mod(bottom)
  if remainder > 0 { lowest_terms_keep_value(bottom, remainder) }
}

proof fn lowest_terms_ignore_factor(top: Int, bottom: Int, factor: Int) {
  require bottom >= 0, factor > 0
  decreases bottom
  claim lowest_terms(top * factor, bottom * factor) == lowest_terms(top, bottom)

  if bottom > 0 {
    division_ignores_factor(top, bottom, factor)
    lowest_terms_ignore_factor(bottom, top.floor_mod(bottom), factor)
  }
}

proof fn division_ignores_factor(top: Int, bottom: Int, factor: Int) {
  require bottom > 0, factor > 0
  claim (top * factor).floor_div(bottom * factor) == top.floor_div(bottom)
  claim (top * factor).floor_mod(bottom * factor) == top.floor_mod(bottom) * factor
}

proof fn equal_fractions_reduce_alike(a: Int, b: Int, c: Int, d: Int) {
  require b > 0, d > 0, a * d == c * b
  claim lowest_terms(a, b) == lowest_terms(c, d)

  lowest_terms_ignore_factor(a, b, d)
  lowest_terms_ignore_factor(c, d, b)
}

proof fn lowest_terms_are_final(top: Int, bottom: Int) {
  require bottom > 0

  spec lowest = lowest_terms(top, bottom)
  claim lowest.1 > 0 and lowest_terms(lowest.0, lowest.1) == lowest

  lowest_terms_keep_value(top, bottom)
  equal_fractions_reduce_alike(lowest.0, lowest.1, top, bottom)
}

proof fn parts_of_fraction(top: Int, bottom: Int) {
  require bottom > 0
  claim over(top, bottom).numerator * bottom == top * over(top, bottom).denominator

  lowest_terms_keep_value(top, bottom)
}

proof fn is_fraction(x: Ratio) { claim x == over(x.numerator, x.denominator) }

internal proof fn equal_fractions(a: Int, b: Int, c: Int, d: Int) {
  require b > 0, d > 0, a * d == c * b
  claim over(a, b) == over(c, d)

  equal_fractions_reduce_alike(a, b, c, d)
}

internal proof fn sum_of_fractions(a: Int, b: Int, c: Int, d: Int) {
  require b > 0, d > 0
  claim over(a, b).plus(over(c, d)) == over(a * d + c * b, b * d)

  (x, y) = (over(a, b), over(c, d))
  top = x.numerator * y.denominator + y.numerator * x.denominator
  equal_fractions(top, x.denominator * y.denominator, a * d + c * b, b * d)
}

internal proof fn product_of_fractions(a: Int, b: Int, c: Int, d: Int) {
  require b > 0, d > 0
  claim over(a, b).times(over(c, d)) == over(a * c, b * d)

  (x, y) = (over(a, b), over(c, d))
  equal_fractions(x.numerator * y.numerator, x.denominator * y.denominator, a * c, b * d)
}

internal proof fn order_of_fractions(a: Int, b: Int, c: Int, d: Int) {
  require b > 0, d > 0
  claim over(a, b).at_most(over(c, d)) == (a * d <= c * b)

  parts_of_fraction(a, b)
}

internal proof fn plus_commutes(x: Ratio, y: Ratio) {
  about x.plus(y)
  claim x.plus(y) == y.plus(x)
}

internal proof fn times_commutes(x: Ratio, y: Ratio) {
  about x.times(y)
  claim x.times(y) == y.times(x)
}

internal proof fn plus_regroups(x: Ratio, y: Ratio, z: Ratio) {
  claim x.plus(y).plus(z) == x.plus(y.plus(z))

  (a, b, c, d, e, f) =
    (x.numerator, x.denominator, y.numerator, y.denominator, z.numerator, z.denominator)
  is_fraction(x)
  sum_of_fractions(a * d + c * b, b * d, e, f)
  sum_of_fractions(a, b, c * f + e * d, d * f)
}

internal proof fn times_regroups(x: Ratio, y: Ratio, z: Ratio) {
  claim x.times(y).times(z) == x.times(y.times(z))

  (a, b, c, d, e, f) =
    (x.numerator, x.denominator, y.numerator, y.denominator, z.numerator, z.denominator)
  is_fraction(x)
  product_of_fractions(a * c, b * d, e, f)
  product_of_fractions(a, b, c * e, d * f)
}

internal proof fn times_distributes(x: Ratio, y: Ratio, z: Ratio) {
  claim x.plus(y).times(z) == x.times(z).plus(y.times(z))

  (a, b, c, d, e, f) =
    (x.numerator, x.denominator, y.numerator, y.denominator, z.numerator, z.denominator)
  is_fraction(z)
  product_of_fractions(a * d + c * b, b * d, e, f)
  sum_of_fractions(a * e, b * f, c * e, d * f)
  equal_fractions(
    (a * d + c * b) * e,
    b * d * f,
    a * e * (d * f) + c * e * (b * f),
    b * f * (d * f),
  )
}

internal proof fn zero_and_one(x: Ratio) {
  claim x.plus(whole(0)) == x and x.times(whole(1)) == x and x.times(whole(0)) == whole(0)

  is_fraction(x)
  sum_of_fractions(x.numerator, x.denominator, 0, 1)
  product_of_fractions(x.numerator, x.denominator, 1, 1)
  product_of_fractions(x.numerator, x.denominator, 0, 1)
  equal_fractions(0, x.denominator, 0, 1)
}

internal proof fn order_is_total(x: Ratio, y: Ratio) {
  about x.at_most(y)
  claim x.at_most(y) or y.at_most(x)
  claim (x.at_most(y) and y.at_most(x)) == (x == y)

  if x.at_most(y) and y.at_most(x) {
    equal_fractions_reduce_alike(x.numerator, x.denominator, y.numerator, y.denominator)
  }
}

internal proof fn order_chains(x: Ratio, y: Ratio, z: Ratio) {
  about x.at_most(y), y.at_most(z)
  claim if x.at_most(y) and y.at_most(z) { x.at_most(z) }
}

internal proof fn plus_keeps_order(x: Ratio, y: Ratio, z: Ratio) {
  claim x.plus(z).at_most(y.plus(z)) == x.at_most(y)

  (a, b, c, d, e, f) =
    (x.numerator, x.denominator, y.numerator, y.denominator, z.numerator, z.denominator)
  order_of_fractions(a * f + e * b, b * f, c * f + e * d, d * f)
}

internal proof fn times_keeps_order(x: Ratio, y: Ratio, z: Ratio) {
  claim if whole(0).below(z) { x.times(z).at_most(y.times(z)) == x.at_most(y) }

  (a, b, c, d, e, f) =
    (x.numerator, x.denominator, y.numerator, y.denominator, z.numerator, z.denominator)
  order_of_fractions(e, f, 0, 1)
  order_of_fractions(a * e, b * f, c * e, d * f)
}

internal proof fn whole_is_whole(n: Int) {
  about whole(n)
  claim whole(n).is_whole() and whole(n).numerator == n
}

internal proof fn whole_is_its_numerator(x: Ratio) {
  claim if x.is_whole() { x == whole(x.numerator) }
}
