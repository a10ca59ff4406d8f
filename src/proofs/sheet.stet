// A sheet can be worked out from its first cell to its last.

part of sheet

spec fn values_of_first(cells: [Cell], count: Int, plan: Plan) -> Plan {
  decreases max(count, 0)

  if count <= 0 or count > cells.size { return plan }
  earlier = values_of_first(cells, count - 1, plan)
  earlier.with_value(count - 1, cells[count - 1].value(earlier, plan))
}

proof fn cell_ignores_later_cells(cell: Cell, at: Int, values: Plan, other: Plan, plan: Plan) {
  require cell.fits(at), values.agrees_with(other, at)
  claim cell.value(values, plan) == cell.value(other, plan)

  if cell is :maximum(arguments) {
    linear.greatest_ignores_later_columns(arguments, values, other, at)
  }

  if cell is :subtotal(terms) {
    linear.total_keeps_order(terms, values, other)
    linear.total_keeps_order(terms, other, values)
  }
}

proof fn one_pass_is_enough(cells: [Cell], count: Int, plan: Plan) {
  require 0 <= count <= cells.size, every at, cell in cells { cell.fits(at) }
  decreases count

  spec values = values_of_first(cells, count, plan)
  claim every at in 0..count { values.at(at) == cells[at].value(values, plan) }

  if count == 0 { return }

  one_pass_is_enough(cells, count - 1, plan)
  prove every at in 0..count { values.at(at) == cells[at].value(values, plan) } by {
    cell_ignores_later_cells(cells[at], at, values, values_of_first(cells, count - 1, plan), plan)
  }
}
