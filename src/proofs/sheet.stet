// A sheet can be worked out from its first cell to its last, and opening a subtotal changes no
// total.

part of sheet

spec fn values_of_first(cells: [Cell], count: Int, plan: Plan) -> Plan {
  decreases max(count, 0)

  if count <= 0 or count > cells.size { return plan }
  earlier = values_of_first(cells, count - 1, plan)
  earlier.with_value(count - 1, cells[count - 1].value(earlier, plan))
}

proof fn cell_ignores_later_cells(cell: Cell, at: Int, values: Plan, other: Plan, plan: Plan) {
  require cell.fits(at), values.agrees_with(other, at)
  claim cell.value(values, plan) == cell.value(other, plan)

  if cell is :maximum(arguments) {
    linear.greatest_ignores_later_indexes(arguments, values, other, at)
  }

  if cell is :subtotal(terms) {
    linear.total_keeps_order(terms, values, other)
    linear.total_keeps_order(terms, other, values)
  }
}

proof fn one_pass_is_enough(cells: [Cell], count: Int, plan: Plan) {
  require 0 <= count <= cells.size, every at, cell in cells { cell.fits(at) }
  decreases count

  spec values = values_of_first(cells, count, plan)
  claim every at in 0..count { values.at(at) == cells[at].value(values, plan) }

  if count == 0 { return }

  one_pass_is_enough(cells, count - 1, plan)
  prove every at in 0..count { values.at(at) == cells[at].value(values, plan) } by {
    cell_ignores_later_cells(cells[at], at, values, values_of_first(cells, count - 1, plan), plan)
  }
}

// Says that the term makes up the difference between two heaps, or else that there was none.
spec fn is_taken_from(before: Heap<Term>, taken: Term?, after: Heap<Term>, values: Plan) -> Bool {
  term = taken else return before.items().size == 0
  total(before.items(), values) == total(after.items(), values).plus(term.value(values))
}

proof fn like_terms_join(rest: Heap<Term>, term: Term, like: Term) {
  require term.index == like.index
  claim every values: Plan {
    total(rest.items(), values).plus(like.value(values)).plus(term.value(values))
      == total(rest.items(), values)
        .plus(term.coefficient.value().plus(like.coefficient.value()).times(values.at(term.index)))
  } by {
    ratio.times_distributes(
      term.coefficient.value(),
      like.coefficient.value(),
      values.at(term.index),
    )
    ratio.plus_regroups(total(rest.items(), values), like.value(values), term.value(values))
  }
}

proof fn term_moves_over(kept: [Term], rest: Heap<Term>, term: Term) {
  claim every values: Plan {
    total(kept + [term], values).plus(total(rest.items(), values))
      == total(kept, values).plus(total(rest.items(), values).plus(term.value(values)))
  } by {
    ratio.plus_regroups(total(kept, values), term.value(values), total(rest.items(), values))
  }
}

proof fn multiple_joins(
  start: Heap<Term>,
  done: [Term],
  term: Term,
  multiple: Term,
  factor: Ratio,
) {
  require multiple.index == term.index
  require multiple.coefficient.value() == term.coefficient.value().times(factor)
  claim every values: Plan {
    total(start.items(), values)
        .plus(total(done, values).times(factor))
        .plus(multiple.value(values))
      == total(start.items(), values)
        .plus(total(done, values).plus(term.value(values)).times(factor))
  } by {
    ratio.times_regroups(values.at(term.index), term.coefficient.value(), factor)
    ratio.times_distributes(total(done, values), term.value(values), factor)
    ratio.plus_regroups(
      total(start.items(), values),
      total(done, values).times(factor),
      multiple.value(values),
    )
  }
}
