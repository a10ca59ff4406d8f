// How a bound or a step of some terms extends to one more.

part of scope

spec fn value_so_far(sum: Linear, count: Int, plan: Plan) -> Ratio {
  require 0 <= count <= sum.terms.size

  linear.total(sum.terms[..count], plan).plus(sum.constant.value())
}

proof fn bounds_add(sum: Linear, at: Int, total: Ratio, limit: Ratio) {
  require 0 <= at < sum.terms.size

  spec factor = sum.terms[at].coefficient.value()
  spec column = sum.terms[at].index
  spec next = total.plus(factor.times(limit))
  claim every plan: Plan {
    (before, after) = (value_so_far(sum, at, plan), value_so_far(sum, at + 1, plan))
    (low, high) = if whole(0).below(factor) {
      (plan.at(column), limit)
    } else {
      (limit, plan.at(column))
    }

    (if before.at_most(total) and low.at_most(high) { after.at_most(next) })
      and if total.at_most(before) and high.at_most(low) { next.at_most(after) }
  } by {
    term = sum.terms[at].value(plan)
    prove linear.total(sum.terms[..at + 1], plan) == linear.total(sum.terms[..at], plan).plus(term)
    ratio.addends_swap(linear.total(sum.terms[..at], plan), term, sum.constant.value())
    ratio.order_of_multiples(factor, plan.at(column), limit)
    ratio.order_of_multiples(factor, limit, plan.at(column))
    ratio.sums_keep_order(value_so_far(sum, at, plan), term, total, factor.times(limit))
    ratio.sums_keep_order(total, factor.times(limit), value_so_far(sum, at, plan), term)
  }
}

proof fn steps_add(sum: Linear, at: Int, earlier: Ratio, size: Ratio, common: Ratio) {
  require 0 <= at < sum.terms.size

  spec term = sum.terms[at]

  require earlier.is_multiple_of(common),
    term.coefficient.value().times(size).is_multiple_of(common)

  claim every plan: Plan {
    if linear.total(sum.terms[..at], plan).is_multiple_of(earlier)
        and plan.at(term.index).is_multiple_of(size) {
      linear.total(sum.terms[..at + 1], plan).is_multiple_of(common)
    }
  } by {
    before = linear.total(sum.terms[..at], plan)
    ratio.multiples_scale(term.coefficient.value(), plan.at(term.index), size)
    ratio.multiples_chain(term.value(plan), term.coefficient.value().times(size), common)
    ratio.multiples_chain(before, earlier, common)
    ratio.multiples_add(before, term.value(plan), common)
  }
}

proof fn steps_join(sum: Linear, earlier: Ratio, size: Ratio, of_terms: Ratio, common: Ratio) {
  require earlier.is_multiple_of(of_terms), size.is_multiple_of(of_terms)
  require of_terms.is_multiple_of(common), sum.constant.value().is_multiple_of(common)
  claim every x: Ratio {
    if x.is_multiple_of(earlier) { x.is_multiple_of(common) }
  } by {
    ratio.multiples_chain(x, earlier, common)
  }

  claim every plan: Plan {
    if linear.total(sum.terms, plan).is_multiple_of(size) { sum.value(plan).is_multiple_of(common) }
  } by {
    ratio.multiples_add(linear.total(sum.terms, plan), sum.constant.value(), common)
  }

  ratio.multiples_chain(size, of_terms, common)
}

proof fn floor_stands_in(candidates: [Linear], kept: [Linear], floor: Linear, plan: Plan) {
  require candidates.size > 0, floor.value(plan).at_most(greatest_of_sums(candidates, plan))
  require every each in kept { candidates.has(each) }
  require every each in candidates {
    kept.has(each) or each.value(plan).at_most(floor.value(plan))
  }

  claim greatest_of_sums(kept + [floor], plan) == greatest_of_sums(candidates, plan)

  prove every each in kept { each.value(plan).at_most(greatest_of_sums(candidates, plan)) }
}
