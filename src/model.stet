// Collects a planner's variables and constraints, and writes them as a file.

import ./condition { Condition }
import ./expr { Expr, Variable }
import ./lp_file { LpFile }
import ./lp_text { Column, Direction, Program, Row }
import ./refusal { Refusal }
import ./rewrite { Additions, rewrite_constraint, rewrite_objective }
import ./variables { Domain, Family }

pub type Model {
  declared_names: Set<Text> = Set(),
  columns: List<Column> = [],
  rows: List<Row> = [],
}

pub type Goal = minimize(Expr) | maximize(Expr) | any_feasible

pub fn Model.new() -> Model { Model {} }

// Declares a variable that has no key.
pub fn Model.variable(edit self, name: Str, domain: Domain) -> Expr fails Refusal {
  claim if fails { identical(self, old self) }

  if @declared_names.has(name) { fail :declared_twice(name) }
  column = domain.column(name, none)
  variable = Variable { column: @columns.size, label: name }

  @declared_names.add(name)
  @columns.push(column)
  Expr.of_variable(variable)
}

// Declares a variable for each key, all with the same domain.
pub fn Model.variables<K: Key + Copy + Shown>(
  edit self,
  name: Str,
  keys: [K],
  domain: Domain,
) -> Family<K> fails Refusal {
  claim if fails { identical(self, old self) }

  @variables_by(name, keys, _ => domain)
}

// Declares a variable for each key, with the domain that `domain_of` gives for that key.
pub fn Model.variables_by<K: Key + Copy + Shown, E>(
  edit self,
  name: Str,
  keys: [K],
  domain_of: fn(K) -> Domain fails E,
) -> Family<K> fails Refusal | E {
  claim if fails { identical(self, old self) }

  if @declared_names.has(name) { fail :declared_twice(name) }
  var members = Map<K, Variable>(), columns = List<Column>()
  for key in keys {
    column = domain_of(key).column(name, "{key}")
    if members.has(key) { fail :declared_twice(column.label) }
    members[key] = Variable { column: @columns.size + columns.size, label: column.label }
    columns.push(column)
  }

  @declared_names.add(name)
  @columns.append(columns)
  Family { name, members }
}

// Requires a condition to hold. Its rows are named after `name`, which needn't be unique.
pub fn Model.add(edit self, name: Str, required: Condition) fails Refusal {
  claim if fails { identical(self, old self) }

  Additions { helpers, rows } = take rewrite_constraint(name, required, @columns)
  @columns.append(helpers)
  @rows.append(rows)
}

// Writes the model with this goal. The model doesn't change, so it can be written with another.
pub fn Model.to_lp(self, take goal: Goal = :any_feasible) -> LpFile fails Refusal {
  (direction, expression) = match take goal {
    :minimize(cost) => (Direction.minimize, cost)
    :maximize(gain) => (Direction.maximize, gain)
    :any_feasible => (Direction.minimize, expr.constant(0))
  }

  (objective, added) = rewrite_objective(expression, direction, @columns)
  var program = Program {
    columns: @columns + added.helpers,
    rows: @rows + added.rows,
    direction,
    objective,
  }

  program.make_portable()
  LpFile(program)
}
