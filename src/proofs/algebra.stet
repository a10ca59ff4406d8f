// What follows from the basic laws of fractions.

part of ratio

internal proof fn plus_zero(x: Ratio, y: Ratio) {
  about x.plus(y)
  claim if y == whole(0) { x.plus(y) == x }
  claim if x == whole(0) { x.plus(y) == y }

  zero_and_one(x)
  zero_and_one(y)
}

internal proof fn times_zero_or_one(x: Ratio, y: Ratio) {
  about x.times(y)
  claim if x == whole(0) or y == whole(0) { x.times(y) == whole(0) }
  claim if x == whole(1) { x.times(y) == y }
  claim if y == whole(1) { x.times(y) == x }

  zero_and_one(x)
  zero_and_one(y)
}

internal proof fn order_of_wholes(m: Int, n: Int) {
  about whole(m), whole(n)
  claim whole(m).at_most(whole(n)) == (m <= n)

  order_of_fractions(m, 1, n, 1)
}

internal proof fn arithmetic_of_wholes(m: Int, n: Int) {
  claim whole(m).plus(whole(n)) == whole(m + n) and whole(m).times(whole(n)) == whole(m * n)

  sum_of_fractions(m, 1, n, 1)
  product_of_fractions(m, 1, n, 1)
}

internal proof fn negation_cancels(x: Ratio) {
  claim x.minus(x) == whole(0) and x.negated().negated() == x

  times_distributes(whole(1), whole(-1), x)
  times_regroups(x, whole(-1), whole(-1))
}

internal proof fn sign_of_difference(x: Ratio, y: Ratio) {
  claim x.minus(y).at_most(whole(0)) == x.at_most(y)
  claim whole(0).at_most(x.minus(y)) == y.at_most(x)

  negation_cancels(y)
  plus_keeps_order(x, y, y.negated())
}

internal proof fn negation_reverses_order(x: Ratio, y: Ratio) {
  claim y.negated().at_most(x.negated()) == x.at_most(y)

  negation_cancels(x)
  sign_of_difference(x, y)
  sign_of_difference(y.negated(), x.negated())
}

internal proof fn sign_of_negation(x: Ratio) {
  claim x.negated().at_most(whole(0)) == whole(0).at_most(x)
  claim whole(0).at_most(x.negated()) == x.at_most(whole(0))

  negation_reverses_order(x, whole(0))
}

internal proof fn sign_of_distance(x: Ratio, y: Ratio) {
  claim whole(0).at_most(x.distance_to(y)), (x.distance_to(y) == whole(0)) == (x == y)

  sign_of_difference(x, y)
  sign_of_negation(x.minus(y))
}

internal proof fn sums_keep_order(x: Ratio, y: Ratio, z: Ratio, w: Ratio) {
  claim if x.at_most(z) and y.at_most(w) { x.plus(y).at_most(z.plus(w)) }

  plus_keeps_order(x, z, y)
  plus_keeps_order(y, w, z)
}

internal proof fn order_of_multiples(factor: Ratio, x: Ratio, y: Ratio) {
  claim if x.at_most(y) and whole(0).at_most(factor) { factor.times(x).at_most(factor.times(y)) }
  claim if x.at_most(y) and factor.at_most(whole(0)) { factor.times(y).at_most(factor.times(x)) }

  times_keeps_order(x, y, factor)
  sign_of_negation(factor)
  times_keeps_order(x, y, factor.negated())
  times_regroups(x, factor, whole(-1))
  times_regroups(y, factor, whole(-1))
  negation_reverses_order(y.times(factor), x.times(factor))
}

internal proof fn addends_swap(x: Ratio, y: Ratio, z: Ratio) {
  claim x.plus(y).plus(z) == x.plus(z).plus(y)

  plus_regroups(x, y, z)
}

internal proof fn pairs_regroup(x: Ratio, y: Ratio, z: Ratio, w: Ratio) {
  claim x.plus(y).plus(z.plus(w)) == x.plus(z).plus(y.plus(w))

  addends_swap(x, y, z)
}

// Multiples

internal proof fn whole_multiple(step: Ratio, count: Int) {
  claim whole(count).times(step).is_multiple_of(step)
}

internal proof fn plain_multiples(x: Ratio) {
  claim whole(0).is_multiple_of(x) and x.is_multiple_of(x)
  claim x.is_multiple_of(whole(1)) == x.is_whole()
}

internal proof fn multiples_add(x: Ratio, y: Ratio, step: Ratio) {
  claim if x.is_multiple_of(step) and y.is_multiple_of(step) { x.plus(y).is_multiple_of(step) }

  prove every m: Ratio {
    every n: Ratio {
      if m.is_whole() and n.is_whole() { m.times(step).plus(n.times(step)).is_multiple_of(step) }
    }
  } by {
    arithmetic_of_wholes(m.numerator, n.numerator)
    times_distributes(m, n, step)
  }
}

internal proof fn multiples_chain(x: Ratio, y: Ratio, step: Ratio) {
  claim if x.is_multiple_of(y) and y.is_multiple_of(step) { x.is_multiple_of(step) }

  prove every m: Ratio {
    every n: Ratio {
      if m.is_whole() and n.is_whole() { m.times(n.times(step)).is_multiple_of(step) }
    }
  } by {
    arithmetic_of_wholes(m.numerator, n.numerator)
    times_regroups(m, n, step)
  }
}

internal proof fn multiples_scale(factor: Ratio, x: Ratio, step: Ratio) {
  claim if x.is_multiple_of(step) { factor.times(x).is_multiple_of(factor.times(step)) }

  prove every n: Ratio {
    if n.is_whole() and x == n.times(step) { factor.times(x).is_multiple_of(factor.times(step)) }
  } by {
    times_regroups(n, step, factor)
  }
}

// No multiple of a step lies between one and the next.
internal proof fn multiples_are_apart(x: Ratio, y: Ratio, step: Ratio) {
  require whole(0).below(step), x.is_multiple_of(step), y.is_multiple_of(step)
  claim x.below(y) == x.plus(step).at_most(y)

  prove every m: Ratio {
    every n: Ratio {
      if m.is_whole() and n.is_whole() and x == m.times(step) and y == n.times(step) {
        x.below(y) == x.plus(step).at_most(y)
      }
    }
  } by {
    whole_is_its_numerator(n)
    arithmetic_of_wholes(m.numerator, 1)
    times_distributes(m, whole(1), step)
    times_keeps_order(n, m, step)
    times_keeps_order(m.plus(whole(1)), n, step)
  }
}

internal proof fn signs_of_differences() {
  claim every x: Ratio {
    every y: Ratio {
      x.minus(y).at_most(whole(0)) == x.at_most(y) and whole(0).at_most(x.minus(y)) == y.at_most(x)
    }
  } by {
    sign_of_difference(x, y)
  }
}
