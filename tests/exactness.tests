// States generated rules to the package, and has the judge check that the file allows a plan
// exactly when the rules, worked out directly, are true of it.

import lpmodel {
  Condition, Expr, Model, Refusal, all_of, any_of, binary, constant, continuous, infinity, integer,
  maximum, minimum,
}
import random
import ./fraction { Fraction }
import ./judge { Judge }

type Name = x | y | count | spare | open | busy
type Relation = at_most | equal_to | at_least | below | above | unequal_to

// Numbers are in halves.
type Amount =
  | variable(Name)
  | halves(Int)
  | plus(Amount, Amount)
  | times_halves(Amount, Int)
  | abs(Amount)
  | maximum(List<Amount>)
  | minimum(List<Amount>)

type Rule =
  | compare(Amount, Relation, Amount)
  | all_of(List<Rule>)
  | any_of(List<Rule>)
  | negated(Rule)
  | implies(Rule, Rule)
  | exactly_when(Rule, Rule)

data Range { is_whole: Bool, lower_halves: Int?, upper_halves: Int? }

// The value of each variable, by name.
type Plan = Map<Text, Fraction>

fn Amount.value(self, plan: Plan) -> Fraction {
  match self {
    :variable(variable) => plan[variable.name]
    :halves(halves) => Fraction(halves, 2)
    :plus(left, right) => left.value(plan).plus(right.value(plan))
    :times_halves(amount, halves) => amount.value(plan).times(Fraction(halves, 2))
    :abs(amount) => amount.value(plan).abs()
    :maximum(amounts) => rising_values(amounts, plan)[amounts.size - 1]
    :minimum(amounts) => rising_values(amounts, plan)[0]
  }
}

fn rising_values(amounts: [Amount], plan: Plan) -> List<Fraction> {
  var values = amounts.map(amount => amount.value(plan))
  values.sort_with((first, second) => first.compare(second) < 0)
  values
}

fn Rule.holds(self, plan: Plan) -> Bool {
  match self {
    :compare(left, :at_most, right) => left.value(plan).compare(right.value(plan)) <= 0
    :compare(left, :equal_to, right) => left.value(plan).compare(right.value(plan)) == 0
    :compare(left, :at_least, right) => left.value(plan).compare(right.value(plan)) >= 0
    :compare(left, :below, right) => left.value(plan).compare(right.value(plan)) < 0
    :compare(left, :above, right) => left.value(plan).compare(right.value(plan)) > 0
    :compare(left, :unequal_to, right) => left.value(plan).compare(right.value(plan)) != 0
    :all_of(rules) => rules.all(rule => rule.holds(plan))
    :any_of(rules) => rules.any(rule => rule.holds(plan))
    :negated(rule) => not rule.holds(plan)
    :implies(first, second) => not first.holds(plan) or second.holds(plan)
    :exactly_when(first, second) => first.holds(plan) == second.holds(plan)
  }
}

fn Range.has(self, value: Fraction) -> Bool {
  if @lower_halves is some(lower) and value.compare(Fraction(lower, 2)) < 0 { return false }
  if @upper_halves is some(upper) and value.compare(Fraction(upper, 2)) > 0 { return false }
  not @is_whole or value.is_whole()
}

fn half(halves: Int) -> F64 { F64(halves) / 2.0 }

fn Amount.stated(self, variables: [Expr]) -> Expr {
  match self {
    :variable(variable) => variables[Int(variable)]
    :halves(halves) => constant(half(halves))
    :plus(left, right) => left.stated(variables).plus(right.stated(variables))
    :times_halves(amount, halves) => amount.stated(variables).times(half(halves))
    :abs(amount) => amount.stated(variables).abs()
    :maximum(amounts) => maximum(amounts.map(amount => amount.stated(variables)))
    :minimum(amounts) => minimum(amounts.map(amount => amount.stated(variables)))
  }
}

fn Rule.stated(self, variables: [Expr]) -> Condition {
  match self {
    :compare(first, relation, second) => {
      (left, right) = (first.stated(variables), second.stated(variables))
      match relation {
        :at_most => left.at_most(right)
        :equal_to => left.equal_to(right)
        :at_least => left.at_least(right)
        :below => left.below(right)
        :above => left.above(right)
        :unequal_to => left.unequal_to(right)
      }
    }
    :all_of(rules) => all_of(rules.map(rule => rule.stated(variables)))
    :any_of(rules) => any_of(rules.map(rule => rule.stated(variables)))
    :negated(rule) => rule.stated(variables).negated()
    :implies(first, second) => first.stated(variables).implies(second.stated(variables))
    :exactly_when(first, second) => first.stated(variables).exactly_when(second.stated(variables))
  }
}

fn Range.declare(self, name: Str, edit model: Model) -> Expr {
  lower = @lower_halves.map(half) else -infinity
  upper = @upper_halves.map(half) else infinity
  model.variable(name, if @is_whole { integer(lower, upper) } else { continuous(lower, upper) })
}

type Dice { source: random.Rng }

fn Dice.roll(edit self, least: Int, most: Int) -> Int { least + @source.below(most - least + 1) }

fn Dice.range(edit self, name: Name) -> Range {
  if name is :open | :busy {
    return Range { is_whole: true, lower_halves: 0, upper_halves: 2 }
  }

  lower = @roll(-5, 1)
  Range {
    is_whole: name is :count | :spare,
    lower_halves: if @roll(1, 8) == 1 { none } else { lower },
    upper_halves: if @roll(1, 8) == 1 { none } else { lower + @roll(1, 8) },
  }
}

fn Dice.amount(edit self, depth: Int) -> Amount {
  match @roll(1, if depth == 0 { 3 } else { 9 }) {
    1 | 2 => :variable(Name.all[@roll(0, Name.all.size - 1)])
    3 => :halves(@roll(-3, 3))
    4 | 5 => :plus(@amount(depth - 1), @amount(depth - 1))
    6 => :abs(@amount(depth - 1))
    7 => {
      amounts = List.filled_by(@roll(1, 3), _ => @amount(depth - 1))
      if @roll(0, 1) == 0 { :maximum(amounts) } else { :minimum(amounts) }
    }
    else => :times_halves(@amount(depth - 1), @roll(-4, 4))
  }
}

fn Dice.rule(edit self, depth: Int) -> Rule {
  match @roll(1, if depth == 0 { 1 } else { 7 }) {
    1 => :compare(@amount(2), Relation.all[@roll(0, Relation.all.size - 1)], @amount(1))
    2 => :all_of(List.filled_by(@roll(0, 3), _ => @rule(depth - 1)))
    3 => :negated(@rule(depth - 1))
    4 => :implies(@rule(depth - 1), @rule(depth - 1))
    5 => :exactly_when(@rule(depth - 1), @rule(depth - 1))
    else => :any_of(List.filled_by(@roll(0, 3), _ => @rule(depth - 1)))
  }
}

// Values are quarters, so that they often tie. Many are on a bound, and a few are out of range.
fn Dice.value(edit self, range: Range) -> Fraction {
  lower = 2 * (range.lower_halves else -12)
  upper = 2 * (range.upper_halves else 12)
  if @roll(1, 40) == 1 { return Fraction(@roll(lower - 2, upper + 2), 4) }

  step = if range.is_whole { 4 } else { 1 }
  (first, last) = (lower.ceil_div(step), upper.floor_div(step))
  Fraction(@roll(first - 1, last + 1).clamp(first, last) * step, 4)
}

fn Dice.plan(edit self, ranges: [Range]) -> Plan {
  Map.of(Name.all, name => (Text(name.name), @value(ranges[Int(name)])))
}

fn is_in_range(plan: Plan, ranges: [Range]) -> Bool {
  Name.all.all(name => ranges[Int(name)].has(plan[name.name]))
}

// A trial says most if its rules allow some of the plans that are in range, and not others.
type Trial = refused | one_sided | telling

fn run_trial(seed: u64) -> Trial {
  var dice = Dice { source: random.new(seed) }, model = Model()
  ranges = Name.all.map(name => dice.range(name))
  variables = Name.all.map(name => ranges[Int(name)].declare(name.name, edit model))
  var rules = List<Rule>()
  wanted = dice.roll(1, 2)
  for _ in 0..10 {
    rule = dice.rule(dice.roll(0, 3))
    if is_accepted(rule.stated(variables), ranges, edit model) { rules.push(rule) }
    if rules.size == wanted { break }
  }

  file = Judge(model.to_lp().text)
  var verdicts = Set<Bool>()
  for _ in 0..30 {
    plan = dice.plan(ranges)
    obeys = rules.all(rule => rule.holds(plan))
    expect file.allows(plan) == (is_in_range(plan, ranges) and obeys)
    if is_in_range(plan, ranges) { verdicts.add(obeys) }
  }

  if rules.is_empty() { :refused } else if verdicts.size == 2 { :telling } else { :one_sided }
}

fn is_accepted(required: Condition, ranges: [Range], edit model: Model) -> Bool {
  model.add("rule", required) catch refusal {
    expect is_fair(refusal, ranges)
    return false
  }

  true
}

// A refusal has to name a variable that really has the fault.
fn is_fair(refusal: Refusal, ranges: [Range]) -> Bool {
  match refusal {
    :missing_bound(_, name, :lower) => range_of(name, ranges).lower_halves is none
    :missing_bound(_, name, :upper) => range_of(name, ranges).upper_halves is none
    :strict_on_continuous(_, name) => not range_of(name, ranges).is_whole
    else => false
  }
}

fn range_of(name: Str, ranges: [Range]) -> Range {
  ranges[Int(Name.from_name(name) else panic("{name} wasn't declared"))]
}

test "a file allows exactly the plans that obey its rules" (seed: u64) { _ = run_trial(seed) }

test "the same holds for a thousand fixed seeds, and many of those trials are telling" {
  set_time_limit(120s)
  trials = List.filled_by(1000, seed => run_trial(u64(seed)))
  expect trials.count(trial => trial == :telling) > 250
}

// Returns false if the objective was refused.
fn run_objective_trial(seed: u64) -> Bool {
  var dice = Dice { source: random.new(seed) }, model = Model()
  ranges = Name.all.map(name => dice.range(name))
  variables = Name.all.map(name => ranges[Int(name)].declare(name.name, edit model))
  amount = dice.amount(3)
  objective = amount.stated(variables)
  is_cost = dice.roll(0, 1) == 0
  written = model.to_lp(
    if is_cost { :minimize(objective) } else { :maximize(objective) }
  ) catch refusal {
    expect is_fair(refusal, ranges)
    return false
  }

  file = Judge(written.text)
  improvement = Fraction.parse(if is_cost { "-1e-80" } else { "1e-80" })
  for _ in 0..10 {
    plan = dice.plan(ranges)
    expect file.reaches(plan, amount.value(plan)) == is_in_range(plan, ranges)
    expect not file.reaches(plan, amount.value(plan).plus(improvement))
  }

  true
}

test "the best that helpers can make of an objective is its true value" {
  set_time_limit(120s)
  accepted = List.filled_by(1000, seed => run_objective_trial(u64(seed)))
  expect accepted.count(was_accepted => was_accepted) > 800
}
