// Every plan has values for the helpers that are the intended ones. Each helper depends only on
// earlier columns, so they can be filled in from left to right.

part of rewrite

spec fn Rewriter.intended_value(self, column: Size, plan: Plan) -> Ratio {
  opaque

  if @scope.maximums.get(column) is some(helper) { return greatest_of_sums(helper.arguments, plan) }
  if @choices.get(column) is some(option) { truth_of(option, plan) } else { whole(0) }
}

// Says that `plan` is `start`, with the intended value in each helper that comes before `end`.
spec fn Rewriter.is_filled(self, plan: Plan, start: Plan, end: Int) -> Bool {
  opaque

  require @scope.known.all.size <= end <= @scope.count()

  plan.agrees_with(start, @scope.known.all.size)
    and is_in_domains(plan, (@scope.known.all + @scope.helpers)[..end])
    and every column in @scope.known.all.size..end {
      plan.at(column) == @intended_value(column, plan)
    }
}

spec fn Rewriter.filled(self, start: Plan, end: Int) -> Plan {
  require end <= @scope.count()
  decreases max(end, 0)

  if end <= @scope.known.all.size { return start }
  earlier = @filled(start, end - 1)
  earlier.with_value(end - 1, @intended_value(end - 1, earlier))
}

proof fn helper_ignores_later_columns(now: Rewriter, column: Size, plan: Plan, other: Plan) {
  require now.is_valid(), plan.agrees_with(other, column)
  claim now.intended_value(column, plan) == now.intended_value(column, other)

  if now.scope.maximums.get(column) is some(helper) {
    linear.greatest_ignores_later_indexes(helper.arguments, plan, other, column)
  }

  if now.choices.get(column) is some(option) {
    formula.ignores_later_columns(option, plan, other, column)
  }
}

proof fn helper_has_room(now: Rewriter, column: Size, plan: Plan) {
  spec all = now.scope.known.all + now.scope.helpers

  require now.is_valid(), now.scope.known.all.size <= column < now.scope.count()
  require is_in_domains(plan, all[..column])

  claim is_in_domain(now.intended_value(column, plan), all[column])
}

proof fn filling_works(now: Rewriter, start: Plan, end: Int) {
  require now.is_valid(), is_in_domains(start, now.scope.known.all)
  require now.scope.known.all.size <= end <= now.scope.count()
  decreases end
  claim now.is_filled(now.filled(start, end), start, end)

  if end == now.scope.known.all.size { return }

  (earlier, plan) = (now.filled(start, end - 1), now.filled(start, end))
  filling_works(now, start, end - 1)
  helper_has_room(now, end - 1, earlier)
  prove every column in now.scope.known.all.size..end {
    plan.at(column) == now.intended_value(column, plan)
  } by {
    helper_ignores_later_columns(now, column, plan, earlier)
  }
}

proof fn intended_values_exist(now: Rewriter, start: Plan) {
  require now.is_valid(), is_in_domains(start, now.scope.known.all)

  spec plan = now.filled(start, now.scope.count())
  claim now.intends(plan) and plan.agrees_with(start, now.scope.known.all.size)

  filling_works(now, start, now.scope.count())
  unfold now.is_filled(plan, start, now.scope.count())
  prove every column, helper in now.scope.maximums {
    plan.at(column) == greatest_of_sums(helper.arguments, plan)
  }

  prove every column, option in now.choices { plan.at(column) == truth_of(option, plan) }
}

// Says that the additions allow just what this rewriter's rows do when each maximum is true.
spec fn Rewriter.is_finished_by(self, added: Additions) -> Bool {
  added.fit_after(@scope.known.all) and @lets_none_in(added) and @loses_none(added)
}

spec fn Rewriter.lets_none_in(self, added: Additions) -> Bool {
  every solved: Plan {
    every plan: Plan {
      if added.are_solved(solved, plan, @scope.known.all) {
        any repaired: Plan {
          @is_repair(repaired, solved) and @scope.completes(repaired, plan)
        }
      }
    }
  }
}

spec fn Rewriter.loses_none(self, added: Additions) -> Bool {
  every start: Plan {
    every plan: Plan {
      if is_in_domains(start, @scope.known.all) and share_variables(start, plan, @scope.known.all) {
        any solved: Plan { @is_witness(added, solved, start, plan) }
      }
    }
  }
}

spec fn Rewriter.is_witness(self, added: Additions, solved: Plan, start: Plan, plan: Plan) -> Bool {
  solved.agrees_with(start, @scope.known.all.size)
    and @intends(solved)
    and share_variables(solved, plan, @scope.known.all)
    and if satisfies(solved, @rows) { added.are_solved(solved, plan, @scope.known.all) }
}

proof fn finishing_is_exact(before: Rewriter, after: Rewriter, added: Additions) {
  require after.adds_rows_to(before), after.can_repair(before, from: 0)
  require every plan: Plan { after.keeps(before, plan) }
  require added.helpers == after.scope.helpers, added.rows == after.rows
  claim before.is_finished_by(added)

  known = before.scope.known.all
  prove every column in 0..known.size { not before.scope.maximums.has(column) }
  prove every solved: Plan {
    every plan: Plan {
      if added.are_solved(solved, plan, known) {
        any repaired: Plan {
          before.is_repair(repaired, solved) and before.scope.completes(repaired, plan)
        }
      }
    }
  } by {
    if added.are_solved(solved, plan, known) { solution_is_repaired(before, after, solved, plan) }
  }

  prove every start: Plan {
    every plan: Plan {
      if is_in_domains(start, known) and share_variables(start, plan, known) {
        any solved: Plan { before.is_witness(added, solved, start, plan) }
      }
    }
  } by {
    if is_in_domains(start, known) and share_variables(start, plan, known) {
      intended_values_exist(after, start)
    }
  }
}

proof fn solution_is_repaired(before: Rewriter, after: Rewriter, solved: Plan, plan: Plan) {
  spec known = before.scope.known.all

  require after.scope.known.all == known, after.can_repair(before, from: 0)
  require solves(solved, plan, known + after.scope.helpers, after.rows)
  require every column in 0..known.size { not before.scope.maximums.has(column) }

  claim any repaired: Plan {
    before.is_repair(repaired, solved) and before.scope.completes(repaired, plan)
  }

  prove every repaired: Plan {
    if eases(repaired, solved, before.gains, before.scope.maximums) {
      share_variables(repaired, plan, known)
    }
  }
}
