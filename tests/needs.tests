// Works out from a rule's wording which bounds and steps it may need, as README.md describes them.
// It doesn't notice terms that cancel or parts that the bounds decide, but refusals.tests does.

import lpmodel { Refusal, Side }
import ./fraction { Fraction }
import ./rules { Amount, Name, Range, Relation, Rule }

pub type Need =
  | bound(Name, Side)
  // One of several that would do, since any argument's lower bound is also a maximum's.
  | alternative_bound(Name, Side)
  // The variable is in a strict comparison.
  | step(Name)

pub fn rule_needs(rule: Rule) -> List<Need> { rule.needs(truth: true, is_optional: false) }

pub fn goal_needs(amount: Amount, is_cost: Bool) -> List<Need> {
  amount.needs(if is_cost { :lower } else { :upper })
}

fn opposite(side: Side) -> Side {
  if side == :lower { :upper } else { :lower }
}

fn Amount.steps(self) -> List<Need> {
  match self {
    :variable(name) => [:step(name)]
    :number(_) => []
    :plus(left, right) => left.steps() + right.steps()
    :times(_, number) if number == 0.0 => []
    :times(amount, _) | :abs(amount) => amount.steps()
    :maximum(amounts) | :minimum(amounts) => amounts.flat_map(amount => amount.steps())
  }
}

// Returns what it takes to bound the amount on this side.
fn Amount.bounds(self, side: Side) -> List<Need> {
  match self {
    :variable(name) => [:bound(name, side)]
    :number(_) => []
    :plus(left, right) => left.bounds(side) + right.bounds(side)
    :times(_, number) if number == 0.0 => []
    :times(amount, number) => amount.bounds(if number > 0.0 { side } else { opposite(side) })
    :abs(_) if side == :lower => []
    :abs(amount) => amount.bounds(:lower) + amount.bounds(:upper)
    :maximum(amounts) | :minimum(amounts) => {
      needs = amounts.flat_map(amount => amount.bounds(side))
      if amounts.size == 1 or @is_extreme_toward(side) { needs } else { needs.map(as_alternative) }
    }
  }
}

fn Amount.is_extreme_toward(self, side: Side) -> Bool { (self is :minimum(_)) == (side == :lower) }

fn as_alternative(need: Need) -> Need {
  if need is :bound(name, side) { :alternative_bound(name, side) } else { need }
}

// Returns what its maximums need, if a solver would like to move the amount toward this side.
fn Amount.needs(self, side: Side) -> List<Need> {
  match self {
    :variable(_) | :number(_) => []
    :plus(left, right) => left.needs(side) + right.needs(side)
    :times(_, number) if number == 0.0 => []
    :times(amount, number) => amount.needs(if number > 0.0 { side } else { opposite(side) })
    :abs(amount) => amount.needs(:lower) + amount.needs(:upper) + @bounds(side)
    :maximum(amounts) | :minimum(amounts) => {
      inner = amounts.flat_map(amount => amount.needs(side))
      if amounts.size == 1 or not @is_extreme_toward(side) { return inner }
      inner + amounts.flat_map(amount => amount.bounds(:lower) + amount.bounds(:upper))
    }
  }
}

// Returns what it takes to make the rule true or false, either always or just some of the time.
fn Rule.needs(self, truth: Bool, is_optional: Bool) -> List<Need> {
  match self {
    :compare(left, relation, right) => {
      required = if truth { relation } else { relation.negated() }
      Amount.plus(left, :times(right, -1.0)).comparison_needs(required, is_optional)
    }
    :all_of(rules) | :any_of(rules) => {
      is_choice = rules.size > 1 and (self is :any_of(_)) == truth
      rules.flat_map(rule => rule.needs(truth, is_optional or is_choice))
    }
    :negated(rule) => rule.needs(not truth, is_optional)
    :implies(first, second) => Rule.any_of([:negated(first), second]).needs(truth, is_optional)
    :exactly_when(first, second) =>
      Rule.all_of([:implies(first, second), :implies(second, first)]).needs(truth, is_optional)
  }
}

// The amount is compared with zero.
fn Amount.comparison_needs(self, relation: Relation, is_optional: Bool) -> List<Need> {
  var needs = if relation is :below | :above | :unequal_to { @steps() } else { List<Need>() }
  for side in Side.all {
    if (relation, side) is (:at_most | :below, :upper) | (:at_least | :above, :lower) { continue }
    needs += @needs(side)
    if is_optional or relation == :unequal_to { needs += @bounds(opposite(side)) }
  }

  needs
}

table Relation.negated(self) -> Relation {
  :at_most    => :above
  :equal_to   => :unequal_to
  :at_least   => :below
  :below      => :at_least
  :above      => :at_most
  :unequal_to => :equal_to
}

// A refusal has to name its constraint, and a fault that the variable has and the rule minds.
pub fn is_fair(refusal: Refusal, constraint: Str, needs: [Need], ranges: [Range]) -> Bool {
  needs.any(need => match need {
    :bound(name, side) | :alternative_bound(name, side) =>
      refusal == :missing_bound(constraint, name.name, side) and ranges[Int(name)].lacks(side)
    :step(name) if ranges[Int(name)].is_whole => refusal is :step_too_fine(within, step)
      and within == constraint
      and Fraction.parse(step).compare(Fraction(1, 100_000)) < 0
    :step(name) => refusal == :strict_on_continuous(constraint, name.name)
  })
}

test "a refusal isn't fair if the rule doesn't use that variable, or need that bound" {
  ranges = Name.all.map(_ => Range { is_whole: false, lower: none, upper: none })
  small = Rule.compare(:variable(:x), :at_most, :number(1.0))
  needs = rule_needs(:any_of([small, small]))

  expect is_fair(:missing_bound("rule", "x", :upper), "rule", needs, ranges)
  expect not is_fair(:missing_bound("rule", "x", :lower), "rule", needs, ranges)
  expect not is_fair(:missing_bound("rule", "y", :upper), "rule", needs, ranges)
  expect not is_fair(:strict_on_continuous("rule", "x"), "rule", needs, ranges)
  expect rule_needs(small).is_empty()
}
