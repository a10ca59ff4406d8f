// What happens to the feasible plans when columns and rows are appended.

part of feasibility

internal proof fn helpers_are_not_shared(
  plan: Plan,
  other: Plan,
  known: [Column],
  helpers: [Column],
) {
  require every helper in helpers { helper is not :declared(_) }
  claim share_variables(plan, other, known + helpers) == share_variables(plan, other, known)
}

proof fn solution_ignores_later_columns(
  solved: Plan,
  other: Plan,
  plan: Plan,
  columns: [Column],
  rows: [Row],
) {
  require rows_fit(rows, columns.size)
  claim if solves(solved, plan, columns, rows) and other.agrees_with(solved, columns.size) {
    solves(other, plan, columns, rows)
  } by {
    prove every row in rows { row.sum.value(other) == row.sum.value(solved) } by {
      linear.sum_ignores_later_indexes(row.sum, other, solved, columns.size)
    }
  }
}

proof fn solution_splits(
  solved: Plan,
  plan: Plan,
  columns: [Column],
  rows: [Row],
  more: [Column],
  added: [Row],
) {
  claim solves(solved, plan, columns + more, rows + added)
    == (solves(solved, plan, columns, rows) and solves(solved, plan, columns + more, added))
}

// A solution of the whole is one of the earlier part, carried on to solve the added rows.
internal proof fn solutions_join(columns: [Column], rows: [Row], more: [Column], added: [Row]) {
  require rows_fit(rows, columns.size)
  claim every solved: Plan {
    every plan: Plan {
      solves(solved, plan, columns + more, rows + added)
        == (solves(solved, plan, columns, rows) and solves(solved, plan, columns + more, added))
    }
  }

  claim every start: Plan {
    every plan: Plan {
      if solves(start, plan, columns, rows) {
        is_in_domains(start, columns) and share_variables(start, plan, columns)
      }
    }
  }

  claim every start: Plan {
    every plan: Plan {
      every solved: Plan {
        if solves(start, plan, columns, rows)
            and solved.agrees_with(start, columns.size)
            and solves(solved, plan, columns + more, added) {
          solves(solved, plan, columns + more, rows + added)
        }
      }
    }
  } by {
    solution_ignores_later_columns(start, solved, plan, columns, rows)
  }
}

// Returns `start`, with the plan's values for these columns, which stand from `first` on.
internal spec fn copied(start: Plan, plan: Plan, first: Int, columns: [Column]) -> Plan {
  claim every column in 0..first { result.at(column) == start.at(column) }
  claim every at in first..first + columns.size {
    if columns[at - first] is :declared(own) { result.at(at) == plan.at(own.variable.position) }
  }

  last = columns.last() else return start
  rest = columns[..columns.size - 1]
  earlier = copied(start, plan, first, rest)
  :declared(declaration) = last else return earlier
  earlier.with_value(first + rest.size, plan.at(declaration.variable.position))
}

internal proof fn variables_join(plan: Plan, columns: [Column], rows: [Row], more: [Column]) {
  require rows_fit(rows, columns.size), every column in more { column is :declared(_) }

  spec is_in_range = every column in more {
    if column is :declared(own) { own.domain.has(plan.at(own.variable.position)) }
  }

  claim is_feasible(plan, columns + more, rows)
    == (is_feasible(plan, columns, rows) and is_in_range)

  prove every solved: Plan {
    if solves(solved, plan, columns + more, rows) {
      solves(solved, plan, columns, rows) and is_in_range
    }
  }

  prove every start: Plan {
    if solves(start, plan, columns, rows) and is_in_range {
      is_feasible(plan, columns + more, rows)
    }
  } by {
    solved = copied(start, plan, columns.size, more)
    solution_ignores_later_columns(start, solved, plan, columns, rows)
  }
}

internal proof fn unit_column_joins(columns: [Column], rows: [Row], row: Row, sum: linear.Linear) {
  require rows_fit(rows, columns.size), sum.fits(columns.size)
  require row.sense == :equal
  require every plan: Plan { row.sum.value(plan) == plan.at(columns.size).minus(whole(1)) }
  claim every solved: Plan {
    every plan: Plan {
      if solves(solved, plan, columns + [Column.constant], rows + [row]) {
        solves(solved, plan, columns, rows) and solved.at(columns.size) == whole(1)
      }
    }
  } by {
    solution_splits(solved, plan, columns, rows, [Column.constant], [row])
    ratio.sign_of_difference(solved.at(columns.size), whole(1))
  }

  claim every start: Plan {
    every plan: Plan {
      if solves(start, plan, columns, rows) {
        any solved: Plan {
          solves(solved, plan, columns + [Column.constant], rows + [row])
            and sum.value(solved) == sum.value(start)
        }
      }
    }
  } by {
    next = start.with_value(columns.size, whole(1))
    linear.sum_ignores_later_indexes(sum, next, start, columns.size)
    ratio.negation_cancels(whole(1))
  }
}
