// What happens to an expression's value when its terms are joined or scaled.

part of expr

proof fn total_of_join(first: [Multiple], second: [Multiple], count: Int, plan: Plan) {
  require 0 <= count <= second.size
  decreases count

  spec start = total_of_first(first, first.size, plan)
  claim total_of_first(first + second, first.size + count, plan)
    == start.plus(total_of_first(second, count, plan))

  if count > 0 {
    total_of_join(first, second, count - 1, plan)
    last = second[count - 1].quantity.value(plan).times(second[count - 1].coefficient.value())
    ratio.plus_regroups(start, total_of_first(second, count - 1, plan), last)
  }
}

proof fn value_of_join(first: Expr, second: Expr, plan: Plan) {
  spec terms = first.terms + second.terms
  claim total_of_first(terms, terms.size, plan)
      .plus(first.constant.value().plus(second.constant.value()))
    == first.value(plan).plus(second.value(plan))

  total_of_join(first.terms, second.terms, second.terms.size, plan)
  ratio.pairs_regroup(
    total_of_first(first.terms, first.terms.size, plan),
    total_of_first(second.terms, second.terms.size, plan),
    first.constant.value(),
    second.constant.value(),
  )
}

spec fn are_scaled(terms: [Multiple], scaled: [Multiple], factor: Ratio) -> Bool {
  scaled.size == terms.size and every at in 0..terms.size {
    scaled[at].quantity == terms[at].quantity
      and scaled[at].coefficient.value() == terms[at].coefficient.value().times(factor)
  }
}

proof fn total_scales(
  terms: [Multiple],
  scaled: [Multiple],
  factor: Ratio,
  count: Int,
  plan: Plan,
) {
  require are_scaled(terms, scaled, factor), 0 <= count <= terms.size
  decreases count
  claim total_of_first(scaled, count, plan) == total_of_first(terms, count, plan).times(factor)

  if count > 0 {
    total_scales(terms, scaled, factor, count - 1, plan)
    (quantity, coefficient) =
      (terms[count - 1].quantity.value(plan), terms[count - 1].coefficient.value())
    ratio.times_distributes(
      total_of_first(terms, count - 1, plan),
      quantity.times(coefficient),
      factor,
    )
    ratio.times_regroups(quantity, coefficient, factor)
  }
}

proof fn value_scales(source: Expr, scaled: Expr, factor: Ratio, plan: Plan) {
  require are_scaled(source.terms, scaled.terms, factor)
  require scaled.constant.value() == source.constant.value().times(factor)
  claim scaled.value(plan) == source.value(plan).times(factor)

  total_scales(source.terms, scaled.terms, factor, source.terms.size, plan)
  ratio.times_distributes(
    total_of_first(source.terms, source.terms.size, plan),
    source.constant.value(),
    factor,
  )
}

internal proof fn greatest_is_reached(arguments: [Expr], count: Int) {
  require 0 <= count <= arguments.size
  decreases count
  claim every plan: Plan {
    every at in 0..count {
      arguments[at].value(plan).at_most(greatest_of_first(arguments, count, plan))
    }
  }

  claim every plan: Plan {
    count == 0 or any at in 0..count {
      arguments[at].value(plan) == greatest_of_first(arguments, count, plan)
    }
  }

  if count > 0 { greatest_is_reached(arguments, count - 1) }
}
