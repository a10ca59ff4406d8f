// Collects a planner's variables and constraints, and writes them as a file.

import ./allowed { obeys, obeys_domains }
import ./columns {
  Column, ColumnTable, are_in_declared_order, declarations_in, have_same_variables,
}
import ./condition { Condition }
import ./domains { Domain }
import ./expr { Expr }
import ./feasibility { is_as_good, is_feasible, rows_fit, solves }
import ./layout { lay_out_constraint, lay_out_expression }
import ./lp_file { LpFile }
import ./numeric { Numeric }
import ./plans { Plan }
import ./program { Direction, Program, Row }
import ./ratio { Ratio, whole }
import ./refusal { Refusal }
import ./retired { RetiredHelpers }
import ./rewrite { Additions, rewrite_constraint, rewrite_objective }
import ./rule { Constraint }
import ./sheet { Calculation }
import ./variables { Declaration, Family, Labeler, Variable }

pub type Model {
  declared_names: Set<Text> = Set(),
  columns: ColumnTable = ColumnTable(),
  rows: List<Row> = [],
  constraints: List<Constraint> = [],
  // Rows and helpers are derived from bounds, so these can't be written once a bound has changed.
  are_rows_stale: Bool = false,
}
  claim rows_fit(@rows, @columns.all.size)
  // The rows allow the same plans as the constraints that are kept for checking.
  claim every plan: Plan {
    @are_rows_stale
      or is_feasible(plan, @columns.all, @rows)
        == obeys(plan, declarations_in(@columns.all), @constraints)
  }
  // A variable keeps its column, and that column keeps its domain until it's given new bounds.
  claim every method except [set_bounds] { (old @columns.all).is_prefix_of(@columns.all) }
  // A constraint is never lost.
  claim every method {
    (old @rows).is_prefix_of(@rows) and (old @constraints).is_prefix_of(@constraints)
  }

internal spec fn Model.allows(self, plan: Plan) -> Bool {
  obeys(plan, declarations_in(@columns.all), @constraints)
}

pub type Goal = minimize(Expr) | maximize(Expr) | any_feasible

spec fn Goal.value(self, plan: Plan) -> Ratio {
  if self is :minimize(amount) | :maximize(amount) { amount.value(plan) } else { whole(0) }
}

spec fn Goal.has_no_collision(self) -> Bool {
  if self is :minimize(amount) | :maximize(amount) { amount.has_no_collision() } else { true }
}

// A goal as a model writes it.
data Objective { direction: Direction, amount: Calculation? }

spec fn Objective.value(self, plan: Plan) -> Ratio { @amount?.value(plan) else whole(0) }

fn Goal.laid_out(self) -> Objective {
  claim (result.direction == :maximize) == (self is :maximize(_))
  claim if @has_no_collision() {
    every plan: Plan { result.value(plan) == @value(plan) }
  }

  match self {
    :minimize(cost) => Objective { direction: :minimize, amount: lay_out_expression(cost) }
    :maximize(gain) => Objective { direction: :maximize, amount: lay_out_expression(gain) }
    :any_feasible => Objective { direction: :minimize, amount: none }
  }
}

pub fn Model.new() -> Model {
  claim every plan: Plan { result.allows(plan) }

  Model {}
}

// Declares a variable that has no key.
pub fn Model.variable(edit self, name: Str, domain: Domain) -> Expr fails Refusal {
  claim if fails { identical(self, old self) }
  claim if succeeds {
    every plan: Plan {
      @allows(plan) == ((old self).allows(plan) and domain.has(result.value(plan)))
    }
  }

  claim if succeeds {
    every plan: Plan {
      result.value(plan) == plan.at((old @columns).variable_count())
    }
  }

  if @declared_names.has(name) { fail :declared_twice(name) }
  variable = Variable { position: @columns.variable_count(), label: name }
  declaration = Declaration { variable, name, key: none, domain: domain.made_writable(name) }

  @declare(name, [declaration])
  Expr.of_variable(variable)
}

// Declares a variable for each key, all with the same domain.
pub fn Model.variables<K: Key + Copy + Shown>(
  edit self,
  name: Str,
  keys: [K],
  domain: Domain,
) -> Family<K> fails Refusal {
  claim if fails { identical(self, old self) }
  claim if succeeds {
    every at, key in keys {
      result.members.get(key)?.position == (old @columns).variable_count() + at
    }
  }

  claim if succeeds {
    every plan: Plan {
      @allows(plan)
        == ((old self).allows(plan) and every at in 0..keys.size {
          domain.has(plan.at((old @columns).variable_count() + at))
        })
    }
  }

  @family(name, keys, List.filled(keys.size, domain))
}

// Declares a variable for each key, with the domain that `domain_of` gives for that key.
pub fn Model.variables_by<K: Key + Copy + Shown, E>(
  edit self,
  name: Str,
  keys: [K],
  domain_of: fn(K) -> Domain fails E,
) -> Family<K> fails Refusal | E {
  claim if fails { identical(self, old self) }
  claim if succeeds {
    every at, key in keys {
      result.members.get(key)?.position == (old @columns).variable_count() + at
    }
  }

  @family(name, keys, keys.map(key => domain_of(key)))
}

fn Model.family<K: Key + Copy + Shown>(
  edit self,
  name: Str,
  keys: [K],
  domains: [Domain],
) -> Family<K> fails Refusal {
  proved require domains.size == keys.size
  claim if fails { identical(self, old self) }

  // Each key gets a new position of its own.
  claim if succeeds {
    every at, key in keys {
      result.members.get(key)?.position == (old @columns).variable_count() + at
    }
  }

  // The plans that are left are exactly those that give each key a value in its own domain.
  claim if succeeds {
    every plan: Plan {
      @allows(plan)
        == ((old self).allows(plan) and every at, domain in domains {
          domain.has(plan.at((old @columns).variable_count() + at))
        })
    }
  }

  if @declared_names.has(name) { fail :declared_twice(name) }
  printed = keys.map(key => "{key}")
  labeler = Labeler(name, printed)
  var members = Map<K, Variable>(), declarations = List<Declaration>()
  for at, key in keys {
    invariant declarations.size == at and every plan: Plan {
      obeys_domains(plan, declarations)
        == every done in 0..at { domains[done].has(plan.at(@columns.variable_count() + done)) }
    }

    variable = Variable {
      position: @columns.variable_count() + at,
      label: labeler.label(printed[at]),
    }

    domain = domains[at].made_writable(variable.label)
    if members.has(key) { fail :declared_twice(variable.label) }
    members[key] = variable
    declarations.push(Declaration { variable, name, key: printed[at], domain })
  }

  @declare(name, declarations)
  Family { labeler, members }
}

fn Model.declare(edit self, name: Str, take declarations: List<Declaration>) {
  proved require every at, each in declarations {
    each.variable.position == @columns.variable_count() + at
  }

  spec added = (old declarations).map(each => Column.declared(each))
  claim @columns.all == old @columns.all + added
  claim every plan: Plan {
    @allows(plan) == ((old self).allows(plan) and obeys_domains(plan, declarations))
  } by {
    feasibility.variables_join(plan, old @columns.all, @rows, added)
  }

  @declared_names.add(name)
  @columns.declare(declarations)
}

// Requires a condition to hold. Its rows are named after `name`, which needn't be unique.
pub fn Model.add(edit self, name: Str, required: Condition) fails Refusal {
  claim if fails { identical(self, old self) }

  // The plans that are left are exactly those that the condition is true of.
  claim if succeeds and required.has_no_collision() {
    every plan: Plan {
      @allows(plan) == ((old self).allows(plan) and required.holds(plan))
    }
  }

  constraint = lay_out_constraint(name, required)
  Additions { helpers, rows } = take rewrite_constraint(constraint, @columns)
  proof feasibility.solutions_join(@columns.all, @rows, helpers, rows)
  @columns.add_helpers(helpers)
  @rows.append(rows)
  @constraints.push(constraint)
}

// Replaces a variable's bounds, which are given as in a declaration. If a constraint can't be
// written with the new ones, it's `to_lp` that refuses.
pub fn Model.set_bounds(edit self, variable: Expr, lower: any Numeric, upper: any Numeric)
    fails Refusal {
  claim if fails { identical(self, old self) }
  claim @constraints == old @constraints and @columns.all.size == old @columns.all.size

  // No other variable changes.
  claim every at, column in @columns.all {
    (variable.as_variable() is some(own) and @columns.by_position.get(own.position) == at)
      or column == (old @columns.all)[at]
  }

  // This one keeps its position, its label and its key, and stays integer or continuous. It takes
  // just the values that it would if it had been declared with these bounds.
  claim if succeeds {
    variable.as_variable() is some(own)
      and @columns.by_position.get(own.position) is some(at)
      and (old @columns.all)[at] is :declared(before)
      and @columns.all[at] is :declared(after)
      and before.variable == own
      and after == Declaration { ..before, domain: after.domain }
      and after.domain.is_integer == before.domain.is_integer
      and every value: Ratio {
        after.domain.has(value) == domains.domain(before.domain.is_integer, lower, upper).has(value)
      }
  }

  target = variable.as_variable() else fail :bounds_on_expression
  at = @columns.find(target)

  domain = domains.domain(@columns.all[at].domain().is_integer, lower, upper)
  @columns.set_domain(at, domain.made_writable(target.label))
  @are_rows_stale = true
}

// Writes the model with this goal. The model doesn't change, so it can be written with another.
pub fn Model.to_lp(self, goal: Goal = :any_feasible) -> LpFile fails Refusal {
  claim if succeeds {
    identical(result, LpFile(@program(goal.laid_out()), @constraints, goal.laid_out().amount))
  }

  // The file checks plans against this model.
  claim if succeeds {
    every plan: Plan { result.allows(plan) == @allows(plan) }
  }

  objective = goal.laid_out()
  program = @program(objective)

  // The program has this model's variables, and its helpers limit none of the planner's values.
  prove every plan: Plan {
    obeys_domains(plan, declarations_in(program.columns))
      == obeys_domains(plan, declarations_in(@columns.all))
  }

  LpFile(program, @constraints, objective.amount)
}

fn Model.program(self, goal: Objective) -> Program fails Refusal {
  claim if succeeds { result.direction == goal.direction }
  claim if succeeds { have_same_variables(@columns.all, result.columns) }
  claim if succeeds { are_in_declared_order(result.columns) }

  // A solution is a plan that the model allows, and is at least as good as the solver thinks.
  claim if succeeds {
    every solved: Plan {
      every plan: Plan {
        if result.is_solved(solved, plan) {
          @allows(plan)
            and is_as_good(goal.value(plan), result.objective.value(solved), result.direction)
        }
      }
    }
  }

  // Each plan that the model allows is a solution, at its true value.
  claim if succeeds {
    every plan: Plan {
      if @allows(plan) {
        any solved: Plan {
          result.is_solved(solved, plan) and result.objective.value(solved) == goal.value(plan)
        }
      }
    }
  }

  (columns, rows) = if @are_rows_stale { @rewritten() } else { (copy @columns, @rows) }
  (objective, added) =
    rewrite_objective(goal.amount else Calculation.zero(), goal.direction, columns)

  proof feasibility.solutions_join(columns.all, rows, added.helpers, added.rows)
  var program = Program {
    columns: columns.followed_by(added.helpers),
    rows: rows + added.rows,
    direction: goal.direction,
    objective,
    retired: RetiredHelpers.among(if @are_rows_stale { @columns.all[..] } else { [] }),
  }

  program.make_portable()
  program
}

// Rewrites every constraint with the bounds as they are now, and with new helpers. retired.stet
// says what becomes of the old ones.
fn Model.rewritten(self) -> (ColumnTable, List<Row>) fails Refusal {
  claim if succeeds {
    have_same_variables(@columns.all, result.0.all) and rows_fit(result.1, result.0.all.size)
  }

  claim if succeeds {
    every plan: Plan { is_feasible(plan, result.0.all, result.1) == @allows(plan) }
  }

  var columns = @columns.without_helpers()
  var rows = List<Row>()
  prove every plan: Plan {
    is_feasible(plan, columns.all, rows) == obeys_domains(plan, declarations_in(@columns.all))
  } by {
    prove if obeys_domains(plan, declarations_in(@columns.all)) {
      solves(feasibility.copied(plan, plan, 0, columns.all), plan, columns.all, rows)
    }
  }

  for at, constraint in @constraints {
    invariant every plan: Plan {
      is_feasible(plan, columns.all, rows)
        == obeys(plan, declarations_in(@columns.all), @constraints[..at])
    }

    added = rewrite_constraint(constraint, columns)
    proof feasibility.solutions_join(columns.all, rows, added.helpers, added.rows)
    columns.add_helpers(added.helpers)
    rows.append(added.rows)
  }

  (columns, rows)
}
