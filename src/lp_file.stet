// A model's text, and the way back from a solver's names to the planner's variables.

import ./expr { Expr, Variable, exact }
import ./lp_text { Meaning, Program }
import ./number { Number, greatest }
import ./refusal { Refusal }
import ./variables { Family }

pub type LpFile {
  pub readonly text: Text,
  // What each name in the text stands for: the columns, then the rows, then the objective.
  pub readonly meanings: Map<Text, Meaning>,
  // The planner's variables, by their names in the text.
  declared: Map<Text, Variable>,
}

internal fn LpFile.new(program: Program) -> LpFile {
  written = program.write()
  var meanings = Map<Text, Meaning>(), declared = Map<Text, Variable>()
  for at, column in program.columns {
    name = written.column_names[at]
    meanings[name] = column.meaning
    if column.is_declared() {
      declared[name] = Variable { column: at, label: column.label }
    }
  }

  for at, row in program.rows { meanings[written.row_names[at]] = row.meaning }
  meanings[written.objective_name] = :objective
  LpFile { text: written.text, meanings, declared }
}

// Reads a solver's answer, which has to give a value for each declared variable. It may also give
// values for helpers and rows. Any other name means that it's another file's answer.
pub fn LpFile.read(self, answer: Map<Text, F64>) -> Solution fails Refusal {
  for name, variable in @declared {
    if not answer.has(name) { fail :missing_value(variable.label) }
  }

  @read_sparse(answer)
}

// Like `read`, for a solver that leaves out the variables that are 0.
pub fn LpFile.read_sparse(self, answer: Map<Text, F64>) -> Solution fails Refusal {
  for name, _ in answer {
    if not @meanings.has(name) { fail :unknown_variable(name) }
  }

  var numbers = Map<Variable, Number>()
  for name, variable in @declared { numbers[variable] = exact(answer.get(name) else 0.0) }
  Solution { numbers }
}

// The values are as the solver gave them. They aren't rounded, or checked against the constraints.
pub type Solution { numbers: Map<Variable, Number> }

// Works out an expression from the declared variables' values.
pub fn Solution.value(self, expression: Expr) -> F64 fails Refusal {
  total = @evaluate(expression)
  total.to_float() else fail :too_large("the expression", "{total}")
}

// Returns the value for each of a family's keys, in the order that they were declared.
pub fn Solution.values<K: Key + Copy>(self, family: Family<K>) -> Map<K, F64> fails Refusal {
  var values = Map<K, F64>()
  for key, variable in family.members { values[key] = @value(Expr.of_variable(variable)) }
  values
}

fn Solution.evaluate(self, expression: Expr) -> Number fails Refusal {
  var total = expression.constant
  for term in expression.terms {
    value: Number = match term.quantity {
      :variable(variable) => @numbers.get(variable) else fail :unknown_variable(variable.label)
      :maximum(arguments) => greatest(arguments.map(argument => @evaluate(argument)))
        else panic("a maximum has an argument")
    }

    total = total.plus(term.coefficient.times(value))
  }

  total
}
