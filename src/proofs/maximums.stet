// Why a maximum only needs rows on the side where a solver would gain.
//
// Take any values that satisfy the rows, and give each maximum's helper its true value, innermost
// first. Each of those moves is toward a gain or of no consequence, so no row is broken by it.

part of rewrite

// Says that the repaired value is at least as good as the chosen one, wherever the column is used.
spec fn is_no_worse(repaired: Ratio, chosen: Ratio, column: Size, gains: Gains) -> Bool {
  (if gains.has((column, :lower)) { repaired.at_most(chosen) })
    and if gains.has((column, :upper)) { chosen.at_most(repaired) }
}

spec fn eases(repaired: Plan, plan: Plan, gains: Gains, maximums: Map<Size, Maximum>) -> Bool {
  opaque

  every column: Size {
    if maximums.has(column) {
      is_no_worse(repaired.at(column), plan.at(column), column, gains)
    } else {
      repaired.at(column) == plan.at(column)
    }
  }
}

spec fn are_settled_before(maximums: Map<Size, Maximum>, plan: Plan, end: Int) -> Bool {
  opaque

  every column, helper in maximums {
    if column < end { plan.at(column) == greatest_of_sums(helper.arguments, plan) }
  }
}

spec fn Rewriter.is_repair(self, repaired: Plan, plan: Plan) -> Bool {
  @accepts(repaired)
    and are_settled(@scope.maximums, repaired)
    and eases(repaired, plan, @gains, @scope.maximums)
}

// Says that wrong values in the helpers from this column on can be put right, within the start's
// rows.
spec fn Rewriter.can_repair(self, start: Rewriter, from: Int) -> Bool {
  opaque

  every plan: Plan {
    if @accepts(plan) and are_settled_before(start.scope.maximums, plan, from) {
      any repaired: Plan { start.is_repair(repaired, plan) }
    }
  }
}

proof fn facts_of_maximum(scope: Scope, column: Size) {
  require scope.is_valid(), scope.maximums.has(column)

  spec arguments = scope.maximums[column].arguments
  spec all = scope.known.all + scope.helpers
  claim scope.known.all.size <= column < scope.count(),
    arguments.size > 0,
    all_fit(arguments, column)
  claim every plan: Plan {
    if are_settled(scope.maximums, plan) { plan.at(column) == greatest_of_sums(arguments, plan) }
  }

  claim column < all.size and every plan: Plan {
    if is_in_domains(plan, all[..column]) {
      is_in_domain(greatest_of_sums(arguments, plan), all[column])
    }
  }
}

proof fn no_maximum_between(start: Rewriter, now: Rewriter, from: Int, to: Int) {
  require now.can_repair(start, to),
    every column, _ in start.scope.maximums { column < from or column >= to }
  claim now.can_repair(start, from)
}

proof fn noted_sum_improves(sum: Linear, side: Side, repaired: Plan, plan: Plan, now: Rewriter) {
  require eases(repaired, plan, now.gains, now.scope.maximums)

  spec low = if side == :lower { repaired } else { plan }
  spec high = if side == :lower { plan } else { repaired }
  claim if is_noted(sum, side, now.gains, now.scope.maximums) {
    sum.value(low).at_most(sum.value(high))
  } by {
    prove every term in sum.terms { term.value(low).at_most(term.value(high)) } by {
      ratio.order_of_multiples(
        term.coefficient.value(),
        repaired.at(term.index),
        plan.at(term.index),
      )
      ratio.order_of_multiples(
        term.coefficient.value(),
        plan.at(term.index),
        repaired.at(term.index),
      )
    }

    linear.total_keeps_order(sum.terms, low, high)
    ratio.plus_keeps_order(
      linear.total(sum.terms, low),
      linear.total(sum.terms, high),
      sum.constant.value(),
    )
  }
}

proof fn easing_keeps_rows(now: Rewriter, repaired: Plan, plan: Plan) {
  require now.has_noted_rows(),
    satisfies(plan, now.rows),
    eases(repaired, plan, now.gains, now.scope.maximums)
  claim satisfies(repaired, now.rows)

  prove every row in now.rows { has_sign(row.sum.value(repaired), row.sense) } by {
    prove now.has_noted(row) and has_sign(row.sum.value(plan), row.sense)
    noted_sum_improves(row.sum, :lower, repaired, plan, now)
  }
}

spec fn settled(plan: Plan, scope: Scope, column: Size) -> Plan {
  require scope.maximums.has(column)

  plan.with_value(column, greatest_of_sums(scope.maximums[column].arguments, plan))
}

proof fn settling_stays_in_bounds(scope: Scope, plan: Plan, column: Size) {
  require scope.is_valid(), scope.maximums.has(column)
  require scope.admits(plan), are_settled_before(scope.maximums, plan, column)

  spec next = settled(plan, scope, column)
  claim scope.admits(next), are_settled_before(scope.maximums, next, column + 1)

  facts_of_maximum(scope, column)
  prove every other, helper in scope.maximums {
    if other <= column { next.at(other) == greatest_of_sums(helper.arguments, next) }
  } by {
    facts_of_maximum(scope, other)
    linear.greatest_ignores_later_indexes(helper.arguments, plan, next, column)
  }
}

proof fn easing_chains(start: Rewriter, now: Rewriter, next: Plan, plan: Plan) {
  spec maximums = start.scope.maximums

  require has_gains(now.gains, start.gains), eases(next, plan, now.gains, maximums)

  claim every repaired: Plan {
    if eases(repaired, next, start.gains, maximums) { eases(repaired, plan, start.gains, maximums) }
  }
}

proof fn one_more_repair(start: Rewriter, before: Rewriter, after: Rewriter, column: Size) {
  require before.adds_rows_to(start), after.adds_rows_to(before)
  require before.can_repair(start, column + 1)
  require before.scope.maximums.get(column) is some(helper) and every plan: Plan {
    if after.accepts(plan) {
      is_no_worse(greatest_of_sums(helper.arguments, plan), plan.at(column), column, before.gains)
    }
  }

  claim after.can_repair(start, column)

  prove every plan: Plan {
    if after.accepts(plan) and are_settled_before(start.scope.maximums, plan, column) {
      any repaired: Plan { start.is_repair(repaired, plan) }
    }
  } by {
    next = settled(plan, before.scope, column)
    settling_stays_in_bounds(before.scope, plan, column)
    easing_keeps_rows(before, next, plan)
    easing_chains(start, before, next, plan)

    // With this helper put right, the earlier rows repair the rest.
    prove any repaired: Plan { start.is_repair(repaired, next) }
  }
}

proof fn repairs_improve(start: Rewriter, sum: Linear, side: Side) {
  require is_noted(sum, side, start.gains, start.scope.maximums)
  claim every repaired: Plan {
    every plan: Plan {
      if start.is_repair(repaired, plan) {
        is_as_good(
          sum.value(repaired),
          sum.value(plan),
          if side == :lower { :minimize } else { :maximize },
        )
      }
    }
  } by {
    if start.is_repair(repaired, plan) { noted_sum_improves(sum, side, repaired, plan, start) }
  }
}
