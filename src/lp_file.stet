// A model's text, and the way back from a solver's names to the planner's variables.

import ./allowed { obeys }
import ./answer { AnswerForm, parse_cbc, parse_plain }
import ./checker { Checker }
import ./columns { Column, are_in_declared_order, declarations_in }
import ./expr { Expr }
import ./lp_text { write_program }
import ./meaning { Meaning }
import ./names { are_distinct }
import ./number { Number, half }
import ./numeric { Numeric, exact }
import ./plans { Plan }
import ./program { Program }
import ./ratio { whole }
import ./refusal { Refusal }
import ./report { Report }
import ./rule { Constraint }
import ./sheet { Calculation }
import ./solution { Solution }
import ./variables { Declaration, Variable }

pub type LpFile {
  pub readonly text: Text,
  // What each name in the text stands for: the columns, then the rows, then the objective.
  pub readonly meanings: Map<Text, Meaning>,
  // The planner's variables, by their names in the text.
  variables_by_name: Map<Text, Variable>,
  checker: Checker,
}
  claim has_one_name_each(@variables_by_name)

internal spec fn LpFile.allows(self, plan: Plan) -> Bool {
  obeys(plan, @checker.declarations, @checker.constraints)
}

spec fn has_one_name_each(variables: Map<Text, Variable>) -> Bool {
  every name, variable in variables {
    every other_name, other in variables {
      name == other_name or variable.position != other.position
    }
  }
}

// Says that each declared column is found under the name that's in its position.
internal spec fn is_indexed_by(
  variables: Map<Text, Variable>,
  columns: [Column],
  column_names: [Text],
) -> Bool {
  columns.size <= column_names.size and every at, column in columns {
    if column is :declared(own) { variables.get(column_names[at]) == own.variable }
  }
}

internal fn LpFile.new(
  take program: Program,
  take constraints: List<Constraint>,
  take goal: Calculation?,
) -> LpFile {
  proved require are_in_declared_order(program.columns)
  claim result.text == write_program(program).text
  claim is_indexed_by(
    result.variables_by_name,
    program.columns,
    write_program(program).column_names,
  )
  claim result.checker.declarations == declarations_in(program.columns)
  claim result.checker.constraints == constraints
  claim every plan: Plan {
    result.allows(plan) == obeys(plan, declarations_in(program.columns), constraints)
  }

  written = write_program(program)
  var meanings = Map<Text, Meaning>()
  for at, column in program.columns { meanings[written.column_names[at]] = column.meaning() }
  for at, row in program.rows { meanings[written.row_names[at]] = row.meaning }
  meanings[written.objective_name] = :objective

  variables_by_name = index_by_name(program.columns, written.column_names)
  var declarations = List<Declaration>()
  declarations.reserve(variables_by_name.size)
  for column in take program.columns {
    match take column {
      :declared(declaration) => declarations.push(declaration)
      :helper(_) | :constant => {}
    }
  }

  checker = Checker { declarations, constraints, goal }
  LpFile { text: written.text, meanings, variables_by_name, checker }
}

fn index_by_name(columns: [Column], column_names: [Text]) -> Map<Text, Variable> {
  proved require are_distinct(column_names), column_names.size == columns.size
  proved require are_in_declared_order(columns)
  claim is_indexed_by(result, columns, column_names), has_one_name_each(result)

  var variables = Map<Text, Variable>()
  for at, column in columns {
    invariant every name, variable in variables {
      any done in 0..at {
        column_names[done] == name and columns[done].declares(variable)
      }
    }

    if column is :declared(own) { variables[column_names[at]] = own.variable }
  }

  variables
}

// Reads a solver's answer, which has to give a value for each declared variable. It may also give
// values for helpers and rows. Any other name means that it's another file's answer.
pub fn LpFile.read(self, answer: Map<Text, F64>) -> Solution fails Refusal {
  claim if succeeds {
    every name, variable in @variables_by_name {
      answer.has(name)
        and result.numbers.get(variable) == Number.of_float(answer.get(name) else 0.0)
    }
  }

  for name, variable in @variables_by_name {
    if not answer.has(name) { fail :missing_value(variable.label) }
  }

  @read_sparse(answer)
}

// Like `read`, for a solver that leaves out the variables that are 0.
pub fn LpFile.read_sparse(self, answer: Map<Text, F64>) -> Solution fails Refusal {
  // Each variable gets the value that the solver gave to its name.
  claim if succeeds {
    every name, variable in @variables_by_name {
      result.numbers.get(variable) == Number.of_float(answer.get(name) else 0.0)
    }
  }

  @check_names(answer)

  var numbers = Map<Variable, Number>()
  numbers.reserve(@variables_by_name.size)
  for name, variable in @variables_by_name {
    invariant every done, earlier in @variables_by_name {
      _rest.has(done) or numbers.get(earlier) == Number.of_float(answer.get(done) else 0.0)
    }

    given = answer.get(name) else 0.0
    numbers[variable] = Number.of_float(given) else fail :not_finite("{given}")
  }

  Solution { numbers }
}

fn LpFile.check_names(self, answer: Map<Text, F64>) fails Refusal {
  for name, _ in answer {
    if not @meanings.has(name) { fail :unknown_variable(name) }
  }
}

// Reads the text that a solver wrote.
pub fn LpFile.read_text(self, text: Str, form: AnswerForm) -> Solution fails Refusal {
  match form {
    :plain => {
      values = parse_plain(text)

      // If a wrong name stands in place of a variable's, that name is the better clue.
      @check_names(values)
      @read(values)
    }
    :cbc => {
      (status, values) = parse_cbc(text)
      Solution { ..@read_sparse(values), status }
    }
  }
}

// Makes a plan from the planner's own variables, as in `[(make.at("desk"), 500), (open, 1)]`. Each
// of the file's declared variables has to be given once.
pub fn LpFile.plan<N: Numeric>(self, values: [(Expr, N)]) -> Solution fails Refusal {
  // Each variable gets the value that it's listed with.
  claim if succeeds {
    every entry in values {
      entry.0.as_variable() is some(variable) and result.numbers.get(variable) == exact(entry.1)
    }
  }

  var own = Solution { numbers: Map() }
  for at, (expression, value) in values {
    variable = expression.as_variable() else fail :not_a_variable(at + 1)
    if own.numbers.has(variable) { fail :repeated_in_plan(variable.label) }
    own.numbers[variable] = exact(value)
  }

  @checker.check_variables(own)
  own
}

// Checks a plan against the model as it was stated when this file was made. The tolerance is an
// F64, since only a trusted package can give a default to an `any Numeric`.
pub fn LpFile.check(self, given: Solution, tolerance: F64 = 0.00001) -> Report fails Refusal {
  // With a tolerance of 0, the report is empty exactly when the model allows the plan.
  claim every plan: Plan {
    if succeeds and given.is_part_of(plan) and exact(tolerance).value() == whole(0) {
      result.findings.is_empty() == @allows(plan)
    }
  }

  // A plan that the model allows passes unchanged at every tolerance.
  claim every plan: Plan {
    if succeeds and given.is_part_of(plan) and @allows(plan) {
      result.findings.is_empty() and result.cleaned.is_part_of(plan)
    }
  }

  // No value moves by more than the tolerance.
  claim if succeeds { result.cleaned.is_near(given, exact(tolerance).value()) }

  @checker.check(given, exact_tolerance(tolerance.printed()))
}

// At 0.5, a value could be within the tolerance of two whole numbers.
fn exact_tolerance(printed: Str) -> Number fails Refusal {
  tolerance = Number.parse(printed) else fail :bad_tolerance(printed)
  if tolerance.sign() < 0 or not tolerance.is_below(half) { fail :bad_tolerance(printed) }
  tolerance
}
