// Reduces a condition to one kind of comparison, and drops the parts that the bounds decide.

import ./columns { Columns }
import ./condition { Condition, Relation }
import ./linear { Linear }
import ./number { Number }
import ./refusal { Refusal }

// An empty `all_of` is true, and an empty `any_of` is false.
internal type Formula =
  | at_most_zero(Linear)
  // A strict comparison that no row can express to a solver. It's only refused if it isn't dropped.
  | unwritable(Refusal)
  | all_of(List<Formula>)
  | any_of(List<Formula>)

internal fn Formula.new(source: Condition, edit scope: Columns) -> Formula {
  match source.form {
    :comparison(difference, relation) => comparison(scope.linear(difference), relation, scope)
    :all_of(parts) => conjunction(parts.map(part => Formula(part, edit scope)))
    :any_of(parts) => disjunction(parts.map(part => Formula(part, edit scope)))
  }
}

fn comparison(take sum: Linear, relation: Relation, scope: Columns) -> Formula {
  match relation {
    :at_most => at_most_zero(sum, scope)
    :at_least => at_most_zero(sum.negated(), scope)
    :equal => conjunction([at_most_zero(sum, scope), at_most_zero(sum.negated(), scope)])
    :below => below_zero(sum, scope)
    :above => below_zero(sum.negated(), scope)
    :unequal => disjunction([below_zero(sum, scope), below_zero(sum.negated(), scope)])
  }
}

fn at_most_zero(take sum: Linear, scope: Columns) -> Formula {
  if scope.is_never_positive(sum) { return :all_of([]) }
  if scope.is_always_positive(sum) { return :any_of([]) }
  :at_most_zero(sum)
}

// If the terms move in steps, being below a limit is being at most the last step before it.
fn below_zero(take sum: Linear, scope: Columns) -> Formula {
  if scope.is_always_positive(sum.negated()) { return :all_of([]) }
  if scope.is_never_positive(sum.negated()) { return :any_of([]) }

  match scope.step(sum) {
    :discrete(step) if is_too_fine(step, sum.constant) =>
      :unwritable(:step_too_fine(scope.constraint, "{step}"))
    :discrete(step) =>
      at_most_zero(Linear(sum.terms, sum.constant.round_down(step).plus(step)), scope)
    :continuous(variable) => :unwritable(:strict_on_continuous(scope.constraint, variable))
  }
}

const finest_step = Number.power_of_ten(-5)
const finest_relative_step = Number.power_of_ten(-12)

// A solver has a tolerance and reads numbers as floats, so it may not see that a limit was moved by
// such a step.
fn is_too_fine(step: Number, constant: Number) -> Bool {
  step.is_below(finest_step) or step.is_below(constant.abs().times(finest_relative_step))
}

fn conjunction(take parts: List<Formula>) -> Formula {
  var kept = List<Formula>()
  for part in take parts {
    match take part {
      :any_of([]) => return :any_of([])
      :all_of(inner) => kept.append(inner)
      other => kept.push(other)
    }
  }

  if kept.size == 1 { kept.remove(0) } else { :all_of(kept) }
}

fn disjunction(take parts: List<Formula>) -> Formula {
  var kept = List<Formula>()
  for part in take parts {
    match take part {
      :all_of([]) => return :all_of([])
      :any_of(inner) => kept.append(inner)
      other => kept.push(other)
    }
  }

  if kept.size == 1 { kept.remove(0) } else { :any_of(kept) }
}
