// The words that a Rewriter's claims use, and why each small edit keeps it valid.

part of rewrite

// Says that a solver could choose these values.
spec fn Rewriter.accepts(self, plan: Plan) -> Bool {
  @scope.admits(plan) and satisfies(plan, @rows)
}

// Says that each helper has the value that it stands for.
spec fn Rewriter.intends(self, plan: Plan) -> Bool {
  @scope.is_true_to(plan) and follows(plan, @choices)
}

spec fn follows(plan: Plan, choices: SpecMap<Size, Formula>) -> Bool {
  opaque

  every column, option in choices { plan.at(column) == truth_of(option, plan) }
}

spec fn truth_of(option: Formula, plan: Plan) -> Ratio {
  if option.holds(plan, unknown: true) { whole(1) } else { whole(0) }
}

// Says that the rows added since `earlier` don't cut off this plan, with its intended helpers.
spec fn Rewriter.keeps(self, earlier: Rewriter, plan: Plan) -> Bool {
  not (@intends(plan) and satisfies(plan, earlier.rows)) or satisfies(plan, @rows)
}

// Says that those rows keep the plan if it's allowed, and cut it off if it isn't.
spec fn Rewriter.decides(self, earlier: Rewriter, plan: Plan, is_allowed: Bool) -> Bool {
  if is_allowed { @keeps(earlier, plan) } else { not satisfies(plan, @rows) }
}

// Says that rows, helpers and gains have only been added.
spec fn Rewriter.extends(self, earlier: Rewriter) -> Bool {
  @is_valid()
    and @scope.extends(earlier.scope)
    and has_gains(@gains, earlier.gains)
    and every plan: Plan {
      (if satisfies(plan, @rows) { satisfies(plan, earlier.rows) })
        and if follows(plan, @choices) { follows(plan, earlier.choices) }
    }
}

// The same, with no new maximum.
spec fn Rewriter.adds_rows_to(self, earlier: Rewriter) -> Bool {
  @extends(earlier) and identical(@scope.maximums, earlier.scope.maximums)
}

spec fn Rewriter.is_valid(self) -> Bool {
  @scope.is_valid() and @has_noted_rows() and @has_ordered_choices()
}

spec fn Rewriter.has_noted_rows(self) -> Bool {
  opaque

  rows_fit(@rows, @scope.count()) and every row in @rows { @has_noted(row) }
}

spec fn Rewriter.has_noted(self, row: Row) -> Bool {
  (row.sense == :at_least or is_noted(row.sum, :lower, @gains, @scope.maximums))
    and (row.sense == :at_most or is_noted(row.sum, :upper, @gains, @scope.maximums))
}

spec fn is_noted(sum: Linear, side: Side, gains: Gains, maximums: Map<Size, Maximum>) -> Bool {
  opaque

  every term in sum.terms { is_term_noted(term, side, gains, maximums) }
}

spec fn is_term_noted(term: Term, side: Side, gains: Gains, maximums: Map<Size, Maximum>) -> Bool {
  goes_down = whole(0).below(term.coefficient.value()) == (side == :lower)
  not maximums.has(term.index)
    or gains.has((term.index, if goes_down { Side.lower } else { Side.upper }))
}

spec fn has_gains(gains: Gains, earlier: Gains) -> Bool {
  every gain in earlier { gains.has(gain) }
}

// Says that each binary helper stands for a formula over earlier columns.
spec fn Rewriter.has_ordered_choices(self) -> Bool {
  opaque

  every column, option in @choices {
    @scope.known.all.size <= column < @scope.count()
      and not @scope.maximums.has(column)
      and option.fits(column)
  }
}

proof fn wider_scope_is_valid(before: Rewriter, after: Rewriter) {
  require before.is_valid(), after.scope.extends(before.scope), identical(after.rows, before.rows)
  require has_gains(after.gains, before.gains), identical(after.choices, before.choices)
  claim after.extends(before)

  rows_stay_noted(before, after)
}

proof fn rows_stay_noted(before: Rewriter, after: Rewriter) {
  require before.has_noted_rows(),
    after.scope.extends(before.scope),
    has_gains(after.gains, before.gains)
  claim rows_fit(before.rows, after.scope.count()),
    every row in before.rows { after.has_noted(row) }
}

proof fn row_is_valid(before: Rewriter, after: Rewriter, row: Row) {
  require before.is_valid(),
    identical(after.scope, before.scope),
    identical(after.choices, before.choices)
  require has_gains(after.gains, before.gains), after.rows == before.rows + [row]
  require row.sum.fits(after.scope.count()), after.has_noted(row)
  claim after.extends(before)
  claim every plan: Plan {
    satisfies(plan, after.rows)
      == (satisfies(plan, before.rows) and has_sign(row.sum.value(plan), row.sense))
  }

  rows_stay_noted(before, after)
}

proof fn choice_is_valid(before: Rewriter, after: Rewriter, column: Size, option: Formula) {
  require before.is_valid(), after.scope.extends(before.scope), identical(after.rows, before.rows)
  require identical(after.gains, before.gains),
    identical(after.scope.maximums, before.scope.maximums)
  require column == before.scope.count(), after.scope.count() == column + 1, option.fits(column)
  require identical(after.choices, before.choices.with_entry(column, option))
  claim after.extends(before)
  claim every plan: Plan {
    if follows(plan, after.choices) { plan.at(column) == truth_of(option, plan) }
  }

  rows_stay_noted(before, after)
  prove not before.choices.has(column) and not before.scope.maximums.has(column)
  prove every other, earlier in before.choices { after.choices.get(other) == earlier }
  prove after.has_ordered_choices()
}
