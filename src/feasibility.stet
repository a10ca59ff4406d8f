// Which plans some columns and rows allow. These are words for claims, and none of them is built.

import ./columns { Column }
import ./linear
import ./plans { Plan }
import ./program { Direction, Row, Sense }
import ./ratio { Ratio, whole }

part proofs/feasibility

internal spec fn is_in_domain(value: Ratio, column: Column) -> Bool { column.domain().has(value) }

internal spec fn is_in_domains(plan: Plan, columns: [Column]) -> Bool {
  opaque

  every at, column in columns { is_in_domain(plan.at(at), column) }
}

internal spec fn is_zero_or_one(column: Column) -> Bool {
  domain = column.domain()
  domain.is_integer and domain.lower?.value() == whole(0) and domain.upper?.value() == whole(1)
}

internal spec fn is_bit(value: Ratio) -> Bool { value == whole(0) or value == whole(1) }

internal spec fn has_sign(value: Ratio, sense: Sense) -> Bool {
  match sense {
    :at_most => value.at_most(whole(0))
    :equal => value == whole(0)
    :at_least => whole(0).at_most(value)
  }
}

internal spec fn satisfies(plan: Plan, rows: [Row]) -> Bool {
  opaque

  every row in rows { has_sign(row.sum.value(plan), row.sense) }
}

// Says that each declared variable's column holds the value that the planner's plan gives it.
internal spec fn share_variables(solved: Plan, plan: Plan, columns: [Column]) -> Bool {
  opaque

  every at, column in columns {
    if column is :declared(own) { solved.at(at) == plan.at(own.variable.position) }
  }
}

// Says that `solved` is the plan, with values for the helpers that satisfy every domain and row.
internal spec fn solves(solved: Plan, plan: Plan, columns: [Column], rows: [Row]) -> Bool {
  opaque

  share_variables(solved, plan, columns)
    and is_in_domains(solved, columns)
    and satisfies(solved, rows)
}

internal spec fn is_feasible(plan: Plan, columns: [Column], rows: [Row]) -> Bool {
  any solved: Plan { solves(solved, plan, columns, rows) }
}

internal spec fn rows_fit(rows: [Row], column_count: Int) -> Bool {
  every row in rows { row.sum.fits(column_count) }
}

internal spec fn is_as_good(value: Ratio, other: Ratio, direction: Direction) -> Bool {
  if direction == :minimize { value.at_most(other) } else { other.at_most(value) }
}
