// Reduces a condition to one kind of comparison, and drops the parts that the bounds decide.

import ./columns { Columns }
import ./condition { Condition }
import ./linear { Linear }

// An empty `all_of` is true, and an empty `any_of` is false.
internal type Formula = at_most_zero(Linear) | all_of(List<Formula>) | any_of(List<Formula>)

internal fn Formula.new(source: Condition, scope: Columns) -> Formula {
  match source.form {
    :comparison(difference, sense) => {
      sum = scope.linear(difference)
      match sense {
        :at_most => at_most_zero(sum, scope)
        :at_least => at_most_zero(sum.negated(), scope)
        :equal => conjunction([at_most_zero(sum, scope), at_most_zero(sum.negated(), scope)])
      }
    }
    :all_of(parts) => conjunction(parts.map(part => Formula(part, scope)))
    :any_of(parts) => disjunction(parts.map(part => Formula(part, scope)))
  }
}

fn at_most_zero(take sum: Linear, scope: Columns) -> Formula {
  if scope.is_never_positive(sum) { return :all_of([]) }
  if scope.is_always_positive(sum) { return :any_of([]) }
  :at_most_zero(sum)
}

fn conjunction(take parts: List<Formula>) -> Formula {
  var kept = List<Formula>()
  for part in take parts {
    match take part {
      :any_of([]) => return :any_of([])
      :all_of(inner) => kept.append(inner)
      other => kept.push(other)
    }
  }

  if kept.size == 1 { kept.remove(0) } else { :all_of(kept) }
}

fn disjunction(take parts: List<Formula>) -> Formula {
  var kept = List<Formula>()
  for part in take parts {
    match take part {
      :all_of([]) => return :all_of([])
      :any_of(inner) => kept.append(inner)
      other => kept.push(other)
    }
  }

  if kept.size == 1 { kept.remove(0) } else { :any_of(kept) }
}
