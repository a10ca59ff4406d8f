// What happens to a total when its terms are joined, reordered or scaled.

part of linear

internal proof fn total_of_join(first: [Term], second: [Term], plan: Plan) {
  decreases second.size
  claim total(first + second, plan) == total(first, plan).plus(total(second, plan))

  if second.last() is some(last) {
    rest = second[..second.size - 1]
    total_of_join(first, rest, plan)
    ratio.plus_regroups(total(first, plan), total(rest, plan), last.value(plan))
  }
}

proof fn total_without(terms: [Term], at: Int, plan: Plan) {
  require 0 <= at < terms.size
  claim total(terms, plan) == total(terms[..at] + terms[at + 1..], plan).plus(terms[at].value(plan))

  total_of_join(terms[..at + 1], terms[at + 1..], plan)
  ratio.addends_swap(total(terms[..at], plan), terms[at].value(plan), total(terms[at + 1..], plan))
}

internal proof fn total_ignores_order(first: [Term], second: [Term], plan: Plan) {
  require is_permutation(first, second)
  decreases first.size
  claim total(first, plan) == total(second, plan)

  if first.last() is some(last) {
    if second.find(last) is some(at) {
      total_without(second, at, plan)
      total_ignores_order(first[..first.size - 1], second[..at] + second[at + 1..], plan)
    }
  }
}

proof fn like_terms_add(before: [Term], term: Term, after: [Term]) {
  spec last = before.size - 1

  require before.size > 0 and after.size == before.size and after[..last] == before[..last]
  require before[last].index == term.index and after[last].index == term.index
  require after[last].coefficient.value()
    == before[last].coefficient.value().plus(term.coefficient.value())

  claim every plan: Plan {
    total(after, plan) == total(before, plan).plus(term.value(plan))
  } by {
    ratio.times_distributes(
      before[last].coefficient.value(),
      term.coefficient.value(),
      plan.at(term.index),
    )
    ratio.plus_regroups(total(before[..last], plan), before[last].value(plan), term.value(plan))
  }
}

proof fn sums_add(terms: [Term], constant: Number, part: Linear) {
  claim every plan: Plan {
    total(terms + part.terms, plan).plus(constant.value().plus(part.constant.value()))
      == total(terms, plan).plus(constant.value()).plus(part.value(plan))
  } by {
    total_of_join(terms, part.terms, plan)
    ratio.pairs_regroup(
      total(terms, plan),
      total(part.terms, plan),
      constant.value(),
      part.constant.value(),
    )
  }
}

spec fn are_scaled(terms: [Term], scaled: [Term], factor: Ratio) -> Bool {
  scaled.size == terms.size and every at in 0..terms.size {
    scaled[at].index == terms[at].index
      and scaled[at].coefficient.value() == terms[at].coefficient.value().times(factor)
  }
}

proof fn total_scales(terms: [Term], scaled: [Term], factor: Ratio, plan: Plan) {
  require are_scaled(terms, scaled, factor)
  decreases terms.size
  claim total(scaled, plan) == total(terms, plan).times(factor)

  if terms.last() is some(last) {
    rest = terms[..terms.size - 1]
    total_scales(rest, scaled[..rest.size], factor, plan)
    ratio.times_distributes(total(rest, plan), last.value(plan), factor)
    ratio.times_regroups(plan.at(last.index), last.coefficient.value(), factor)
  }
}

proof fn sum_scales(sum: Linear, scaled: [Term], factor: Ratio) {
  require are_scaled(sum.terms, scaled, factor)
  claim every plan: Plan {
    total(scaled, plan).plus(sum.constant.value().times(factor)) == sum.value(plan).times(factor)
  } by {
    total_scales(sum.terms, scaled, factor, plan)
    ratio.times_distributes(total(sum.terms, plan), sum.constant.value(), factor)
  }
}

internal proof fn total_keeps_order(terms: [Term], plan: Plan, other: Plan) {
  require every term in terms { term.value(plan).at_most(term.value(other)) }
  decreases terms.size
  claim total(terms, plan).at_most(total(terms, other))

  if terms.last() is some(last) {
    rest = terms[..terms.size - 1]
    total_keeps_order(rest, plan, other)
    ratio.sums_keep_order(
      total(rest, plan),
      last.value(plan),
      total(rest, other),
      last.value(other),
    )
  }
}

internal proof fn sum_ignores_later_indexes(sum: Linear, plan: Plan, other: Plan, count: Int) {
  require sum.fits(count), plan.agrees_with(other, count)
  claim sum.value(plan) == sum.value(other)

  total_keeps_order(sum.terms, plan, other)
  total_keeps_order(sum.terms, other, plan)
}

internal proof fn greatest_ignores_later_indexes(
  parts: [Linear],
  plan: Plan,
  other: Plan,
  count: Int,
) {
  require all_fit(parts, count), plan.agrees_with(other, count)
  claim greatest_of_sums(parts, plan) == greatest_of_sums(parts, other)

  prove every part in parts { part.value(plan) == part.value(other) } by {
    sum_ignores_later_indexes(part, plan, other, count)
  }
}

proof fn zeros_add_nothing(terms: [Term], padded: [Term], plan: Plan) {
  require is_rising(terms), is_rising(padded), every term in terms { padded.has(term) }
  require every term in padded { term.coefficient.value() == whole(0) or terms.has(term) }
  decreases padded.size
  claim total(padded, plan) == total(terms, plan)

  if padded.last() is some(last) {
    rest = padded[..padded.size - 1]
    if terms.has(last) {
      zeros_add_nothing(terms[..terms.size - 1], rest, plan)
    } else {
      zeros_add_nothing(terms, rest, plan)
    }
  }
}
