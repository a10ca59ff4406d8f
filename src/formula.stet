// Reduces a condition to one kind of comparison, and drops the parts that the bounds decide.

import ./condition { Relation }
import ./linear { Linear }
import ./number { Number }
import ./plans { Plan }
import ./ratio { Ratio, over, whole }
import ./refusal { Refusal }
import ./rule { Rule }
import ./scope { Scope }

part proofs/formula

// An empty `all_of` is true, and an empty `any_of` is false.
internal type Formula =
  | at_most_zero(Linear)
  // A strict comparison that no row can express to a solver. It's only refused if it isn't dropped.
  | unwritable(Refusal)
  | all_of(List<Formula>)
  | any_of(List<Formula>)

// A formula doesn't record what an unwritable part means, so each of those is taken as `unknown`.
internal spec fn Formula.holds(self, plan: Plan, unknown: Bool) -> Bool {
  match self {
    :at_most_zero(sum) => sum.value(plan).at_most(whole(0))
    :unwritable(_) => unknown
    :all_of(parts) => every part in parts { part.holds(plan, unknown) }
    :any_of(parts) => any part in parts { part.holds(plan, unknown) }
  }
}

// Says that the formula gives this verdict, unless its unwritable parts leave that open.
internal spec fn Formula.says(self, plan: Plan, verdict: Bool) -> Bool {
  if verdict { @holds(plan, unknown: true) } else { not @holds(plan, unknown: false) }
}

internal spec fn Formula.fits(self, count: Int) -> Bool {
  match self {
    :at_most_zero(sum) => sum.fits(count)
    :unwritable(_) => true
    :all_of(parts) | :any_of(parts) => every part in parts { part.fits(count) }
  }
}

internal fn Formula.new(source: Rule, edit scope: Scope) -> Formula {
  proved require scope.is_valid()
  claim if succeeds { scope.extends(old scope) and result.fits(scope.count()) }
  claim if succeeds {
    every solved: Plan {
      every plan: Plan {
        if scope.completes(solved, plan) {
          result.says(solved, source.holds(scope.sheet.values(plan)))
        }
      }
    }
  }

  match source {
    :comparison(difference, relation) => comparison(scope.linear(difference), relation, scope)
    :all_of(parts) => conjunction(formulas(parts, edit scope))
    :any_of(parts, _) => disjunction(formulas(parts, edit scope))
  }
}

fn formulas(sources: [Rule], edit scope: Scope) -> List<Formula> {
  proved require scope.is_valid()
  claim if succeeds {
    scope.extends(old scope) and result.size == sources.size and translate(result, sources, scope)
  }

  var parts = List<Formula>()
  for at, source in sources {
    invariant scope.extends(old scope) and parts.size == at and translate(parts, sources, scope)

    parts.push(Formula(source, edit scope))
  }

  parts
}

spec fn translate(parts: [Formula], sources: [Rule], scope: Scope) -> Bool {
  parts.size <= sources.size and every at, part in parts {
    part.fits(scope.count()) and every solved: Plan {
      every plan: Plan {
        if scope.completes(solved, plan) {
          part.says(solved, sources[at].holds(scope.sheet.values(plan)))
        }
      }
    }
  }
}

fn comparison(take sum: Linear, relation: Relation, scope: Scope) -> Formula {
  proved require scope.is_sound(), sum.fits(scope.count())
  claim result.fits(scope.count())
  claim every plan: Plan {
    if scope.is_true_to(plan) { result.says(plan, relation.holds(sum.value(plan))) }
  } by {
    ratio.sign_of_negation(sum.value(plan))
  }

  match relation {
    :at_most => at_most_zero(sum, scope)
    :at_least => at_most_zero(sum.negated(), scope)
    :equal => both(at_most_zero(sum, scope), at_most_zero(sum.negated(), scope))
    :below => below_zero(sum, scope)
    :above => below_zero(sum.negated(), scope)
    :unequal => either(below_zero(sum, scope), below_zero(sum.negated(), scope))
  }
}

fn at_most_zero(take sum: Linear, scope: Scope) -> Formula {
  proved require scope.is_sound(), sum.fits(scope.count())
  claim result.fits(scope.count())
  claim every plan: Plan {
    if scope.is_true_to(plan) { result.says(plan, sum.value(plan).at_most(whole(0))) }
  }

  if scope.is_never_positive(sum) { return :all_of([]) }
  if scope.is_always_positive(sum) { return :any_of([]) }
  :at_most_zero(sum)
}

// If the terms move in steps, being below a limit is being at most the last step before it.
fn below_zero(take sum: Linear, scope: Scope) -> Formula {
  proved require scope.is_sound(), sum.fits(scope.count())
  claim result.fits(scope.count())

  // A plan that's forbidden breaks what's written by enough for a solver to see.
  claim if result is :at_most_zero(written) {
    every plan: Plan {
      if scope.is_true_to(plan) and whole(0).at_most(sum.value(plan)) {
        is_coarse_enough(written.value(plan), sum.constant.value())
      }
    }
  }

  claim if result is :unwritable(:step_too_fine(_, _)) {
    scope.step(sum) is :discrete(step) and not is_coarse_enough(step.value(), sum.constant.value())
  }

  claim every plan: Plan {
    if scope.is_true_to(plan) { result.says(plan, sum.value(plan).below(whole(0))) }
  } by {
    ratio.sign_of_negation(sum.value(plan))
  }

  if scope.is_always_positive(sum.negated()) { return :all_of([]) }
  if scope.is_never_positive(sum.negated()) { return :any_of([]) }

  match scope.step(sum) {
    :discrete(step) if is_too_fine(step, sum.constant) =>
      :unwritable(:step_too_fine(scope.constraint, "{step}"))
    :discrete(step) => at_most_zero(tightened(sum, step), scope)
    :continuous(variable) => :unwritable(:strict_on_continuous(scope.constraint, variable))
  }
}

// Moves the limit of `sum < 0` to the last step before it.
fn tightened(sum: Linear, step: Number) -> Linear {
  proved require is_coarse_enough(step.value(), sum.constant.value())
  claim every count: Int {
    if sum.fits(count) { result.fits(count) }
  }

  // A plan that the strict comparison forbids breaks the new one by a whole step.
  claim every plan: Plan {
    if linear.total(sum.terms, plan).is_multiple_of(step.value()) {
      if sum.value(plan).below(whole(0)) {
        result.value(plan).at_most(whole(0))
      } else {
        step.value().at_most(result.value(plan)) and whole(0).below(result.value(plan))
      }
    }
  }

  rounded = sum.constant.round_down(step)
  proof limit_moves(sum.constant.value(), rounded.value(), step.value())
  Linear(sum.terms, rounded.plus(step))
}

spec fn is_coarse_enough(step: Ratio, constant: Ratio) -> Bool {
  over(1, 100_000).at_most(step) and constant.abs().times(over(1, 1_000_000_000_000)).at_most(step)
}

const finest_step = Number.power_of_ten(-5)
const finest_relative_step = Number.power_of_ten(-12)

// A solver has a tolerance and reads numbers as floats, so it may not see that a limit was moved by
// such a step.
fn is_too_fine(step: Number, constant: Number) -> Bool {
  claim result == not is_coarse_enough(step.value(), constant.value())

  step.is_below(finest_step) or step.is_below(constant.abs().times(finest_relative_step))
}

fn both(take first: Formula, take second: Formula) -> Formula {
  claim every count: Int {
    if first.fits(count) and second.fits(count) { result.fits(count) }
  }

  claim every plan: Plan {
    every unknown: Bool {
      result.holds(plan, unknown) == (first.holds(plan, unknown) and second.holds(plan, unknown))
    }
  }

  conjunction([first, second])
}

fn either(take first: Formula, take second: Formula) -> Formula {
  claim every count: Int {
    if first.fits(count) and second.fits(count) { result.fits(count) }
  }

  claim every plan: Plan {
    every unknown: Bool {
      result.holds(plan, unknown) == (first.holds(plan, unknown) or second.holds(plan, unknown))
    }
  }

  disjunction([first, second])
}

fn conjunction(take parts: List<Formula>) -> Formula {
  claim every count: Int {
    if every part in parts { part.fits(count) } { result.fits(count) }
  }

  claim every plan: Plan {
    every unknown: Bool {
      result.holds(plan, unknown) == every part in parts { part.holds(plan, unknown) }
    }
  }

  var kept = List<Formula>()
  for at, part in take parts {
    invariant every plan: Plan {
      every unknown: Bool {
        (every each in kept { each.holds(plan, unknown) })
          == every done in 0..at { (old parts)[done].holds(plan, unknown) }
      }
    }

    match take part {
      :any_of([]) => return :any_of([])
      :all_of(inner) => kept.append(inner)
      other => kept.push(other)
    }
  }

  if kept.size == 1 { kept.remove(0) } else { :all_of(kept) }
}

fn disjunction(take parts: List<Formula>) -> Formula {
  claim every count: Int {
    if every part in parts { part.fits(count) } { result.fits(count) }
  }

  claim every plan: Plan {
    every unknown: Bool {
      result.holds(plan, unknown) == any part in parts { part.holds(plan, unknown) }
    }
  }

  var kept = List<Formula>()
  for at, part in take parts {
    invariant every plan: Plan {
      every unknown: Bool {
        (any each in kept { each.holds(plan, unknown) })
          == any done in 0..at { (old parts)[done].holds(plan, unknown) }
      }
    }

    match take part {
      :all_of([]) => return :all_of([])
      :any_of(inner) => kept.append(inner)
      other => kept.push(other)
    }
  }

  if kept.size == 1 { kept.remove(0) } else { :any_of(kept) }
}
