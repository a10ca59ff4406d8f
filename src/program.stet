// A linear program: the columns, rows and objective that a model has been rewritten as.

import ./columns { Column }
import ./feasibility { rows_fit, solves }
import ./linear { Linear }
import ./meaning { Meaning }
import ./names { are_distinct, are_legal }
import ./number { Number, one }
import ./number_limits { check_size }
import ./plans { Plan }
import ./retired { RetiredHelpers }

internal table Sense | symbol: Str {
  at_most            | "<="
  equal              | "="
  at_least           | ">="
}

// Compares a sum with zero.
internal data Row { label: Text, meaning: Meaning, sum: Linear, sense: Sense }

// The number that the text compares the row's terms with.
internal fn Row.limit(self) -> Number { @sum.constant.negated() }

internal table Direction | heading: Str {
  minimize               | "Minimize"
  maximize               | "Maximize"
}

internal data Program {
  columns: List<Column>,
  rows: List<Row>,
  direction: Direction,
  objective: Linear,
  retired: RetiredHelpers,
}

internal const objective_label = "objective"

internal fn Row.check_sizes(self) {
  for term in @sum.terms { check_size(term.coefficient, @label) }
  check_size(@limit(), @label)
}

internal fn check_objective_sizes(objective: Linear) {
  for term in objective.terms { check_size(term.coefficient, objective_label) }
  check_size(objective.constant, objective_label)
}

internal spec fn Program.is_solved(self, solved: Plan, plan: Plan) -> Bool {
  solves(solved, plan, @columns, @rows)
}

// Some readers refuse a file with no column or no row, or drop an objective's constant. A column
// that a row fixes at 1 covers all three.
internal fn Program.make_portable(edit self) {
  proved require rows_fit(@rows, @columns.size), @objective.fits(@columns.size)
  claim @direction == old @direction, (old @columns).is_prefix_of(@columns)
  claim every solved: Plan {
    every plan: Plan {
      if @is_solved(solved, plan) {
        (old self).is_solved(solved, plan)
          and @objective.value(solved) == (old @objective).value(solved)
      }
    }
  }

  claim every start: Plan {
    every plan: Plan {
      if (old self).is_solved(start, plan) {
        any solved: Plan {
          @is_solved(solved, plan) and @objective.value(solved) == (old @objective).value(start)
        }
      }
    }
  }

  if @is_portable() { return }

  row = Row {
    label: "constant.is_one",
    meaning: :constant,
    sum: Linear.of_column(@columns.size).minus(Linear.of_constant(one)),
    sense: :equal,
  }

  proof feasibility.unit_column_joins(@columns, @rows, row, @objective)
  @objective = @objective.with_constant_on(@columns.size)
  @columns.push(:constant)
  @rows.push(row)
}

internal fn Program.is_portable(self) -> Bool {
  @objective.constant.is_zero() and not @columns.is_empty() and not @rows.is_empty()
}

// Returns a name for each column, then for each row, and then for the objective.
internal fn Program.names(self) -> List<Text> {
  claim result.size == @columns.size + @rows.size + 1, are_distinct(result), are_legal(result)

  var labels = List<Text>()
  labels.reserve(@columns.size + @rows.size + 1)
  for column in @columns { labels.push(column.label()) }
  for row in @rows { labels.push(row.label) }
  labels.push(objective_label)
  @retired.names_for(labels, @columns)
}

// Says of each column whether it's in no row. Some readers would leave such a
// column out of the solution, unless the objective mentions it.
internal fn Program.unconstrained(self) -> List<Bool> {
  var is_unconstrained = List.filled(@columns.size, true)
  for row in @rows {
    for term in row.sum.terms { is_unconstrained[term.index] = false }
  }

  is_unconstrained
}
