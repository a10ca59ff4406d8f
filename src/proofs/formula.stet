// Which columns a formula depends on, and why a strict comparison's limit can move.

part of formula

internal proof fn fits_more_columns(part: Formula, count: Int, more: Int) {
  about part.fits(count), part.fits(more)
  claim if part.fits(count) and count <= more { part.fits(more) }

  if part is :all_of(inner) | :any_of(inner) {
    prove every each in inner {
      if each.fits(count) and count <= more { each.fits(more) }
    } by {
      fits_more_columns(each, count, more)
    }
  }
}

proof fn limit_moves(constant: Ratio, rounded: Ratio, step: Ratio) {
  require whole(0).below(step), rounded.is_multiple_of(step)
  require rounded.at_most(constant), constant.below(rounded.plus(step))
  claim every terms: Ratio {
    moved = terms.plus(rounded.plus(step))
    if terms.is_multiple_of(step) {
      if terms.plus(constant).below(whole(0)) {
        moved.at_most(whole(0))
      } else {
        step.at_most(moved)
      }
    }
  } by {
    ratio.multiples_add(terms, rounded, step)
    ratio.plain_multiples(step)
    if terms.is_multiple_of(step) {
      ratio.multiples_are_apart(terms.plus(rounded), whole(0), step)
    }

    ratio.plus_regroups(terms, rounded, step)
    ratio.plus_keeps_order(rounded, constant, terms)
    ratio.plus_keeps_order(rounded.plus(step), constant, terms)
    ratio.plus_keeps_order(whole(0), terms.plus(rounded), step)
  }
}

internal proof fn ignores_later_columns(part: Formula, plan: Plan, other: Plan, count: Int) {
  require part.fits(count), plan.agrees_with(other, count)
  claim part.holds(plan, unknown: true) == part.holds(other, unknown: true)

  if part is :at_most_zero(sum) { linear.sum_ignores_later_indexes(sum, plan, other, count) }
  if part is :all_of(inner) | :any_of(inner) {
    prove every each in inner {
      each.holds(plan, unknown: true) == each.holds(other, unknown: true)
    } by {
      ignores_later_columns(each, plan, other, count)
    }
  }
}
