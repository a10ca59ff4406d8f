// A model as the planner stated it, which a file keeps so that plans can be held against it.

import ./expr { Variable }
import ./lp_text { Column, declares }
import ./refusal { Refusal }
import ./solution { Solution }

internal data StatedModel { columns: List<Column> }

// Refuses a plan unless it has a value for each declared variable, and for nothing else.
internal fn StatedModel.check_variables(self, given: Solution) fails Refusal {
  for variable, _ in given.numbers {
    if not declares(@columns, variable) { fail :unknown_variable(variable.label) }
  }

  for at, column in @columns {
    if column.is_declared()
        and not given.numbers.has(Variable { column: at, label: column.label }) {
      fail :missing_from_plan(column.label)
    }
  }
}
