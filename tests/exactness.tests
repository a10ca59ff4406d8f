// States generated rules to the package, and has the judge check that the file allows a plan
// exactly when the rules, worked out directly, are true of it.

import lpmodel { Expr, Model, binary }
import ./dice { Dice, Numbers }
import ./fraction { Fraction }
import ./judge { Judge }
import ./needs { goal_needs, is_fair, rule_needs }
import ./rules { Amount, Name, Range, Rule, declare_all, is_in_range }

// A trial says most if its rules allow some of the plans that are in range, and not others.
type Trial = refused | one_sided | telling

fn run_trial(seed: u64, numbers: Numbers) -> Trial {
  var dice = Dice(seed, numbers), model = Model()
  ranges = dice.ranges()
  variables = declare_all(ranges, edit model)
  var rules = List<Rule>()
  wanted = dice.roll(1, 2)
  for _ in 0..10 {
    rule = dice.rule(dice.roll(0, 3))
    if is_accepted(rule, variables, ranges, edit model) { rules.push(rule) }
    if rules.size == wanted { break }
  }

  file = Judge(model.to_lp().text)
  var verdicts = Set<Bool>()
  for _ in 0..30 {
    plan = dice.plan(ranges)
    obeys = rules.all(rule => rule.holds(plan))
    expect file.allows(plan) == (is_in_range(plan, ranges) and obeys)
    if is_in_range(plan, ranges) { verdicts.add(obeys) }
  }

  if rules.is_empty() { :refused } else if verdicts.size == 2 { :telling } else { :one_sided }
}

fn is_accepted(rule: Rule, variables: [Expr], ranges: [Range], edit model: Model) -> Bool {
  model.add("rule", rule.stated(variables)) catch refusal {
    expect is_fair(refusal, "rule", rule_needs(rule), ranges)
    return false
  }

  true
}

test "a file allows exactly the plans that obey its rules" (seed: u64, numbers: Numbers) {
  _ = run_trial(seed, numbers)
}

test "files allow just their rules' plans for a thousand fixed seeds, many of them telling" {
  set_time_limit(120s)
  numbers = each(Numbers.all)
  trials = List.filled_by(1000, seed => run_trial(u64(seed), numbers))
  expect trials.count(trial => trial == :telling) > 250
}

// Returns none if the objective was refused.
fn text_with_goal(
  model: Model,
  amount: Amount,
  variables: [Expr],
  is_cost: Bool,
  ranges: [Range],
) -> Text? {
  objective = amount.stated(variables)
  written = model.to_lp(
    if is_cost { :minimize(objective) } else { :maximize(objective) }
  ) catch refusal {
    expect is_fair(refusal, "objective", goal_needs(amount, is_cost), ranges)
    return none
  }

  written.text
}

const hair = Fraction.parse("1e-80")

fn better_than(value: Fraction, is_cost: Bool) -> Fraction {
  if is_cost { value.minus(hair) } else { value.plus(hair) }
}

// Returns false if the objective was refused.
fn run_objective_trial(seed: u64, numbers: Numbers) -> Bool {
  var dice = Dice(seed, numbers), model = Model()
  ranges = dice.ranges()
  variables = declare_all(ranges, edit model)
  amount = dice.amount(3)
  is_cost = dice.roll(0, 1) == 0
  file = Judge(text_with_goal(model, amount, variables, is_cost, ranges) else return false)
  for _ in 0..10 {
    plan = dice.plan(ranges)
    expect file.reaches(plan, amount.value(plan)) == is_in_range(plan, ranges)
    expect not file.reaches(plan, better_than(amount.value(plan), is_cost))
  }

  true
}

test "the best that helpers can make of an objective is its true value" {
  set_time_limit(120s)
  numbers = each(Numbers.all)
  accepted = List.filled_by(1000, seed => run_objective_trial(u64(seed), numbers))
  expect accepted.count(was_accepted => was_accepted) > 800
}

// Adds a rule that the anchor obeys, and returns it.
fn add_feasible_rule(
  edit dice: Dice,
  variables: [Expr],
  ranges: [Range],
  edit model: Model,
) -> Rule {
  for _ in 0..20 {
    rule = dice.rule(dice.roll(0, 2))
    if rule.holds(dice.anchor) and is_accepted(rule, variables, ranges, edit model) { return rule }
  }

  :all_of([])
}

// States two rules and a goal, with a variable that's declared after the first rule's helpers.
// Returns true if the rules and the goal both had helpers, and some plan was allowed.
fn run_whole_trial(seed: u64, numbers: Numbers) -> Bool {
  var dice = Dice(seed, numbers), model = Model()
  ranges = dice.ranges()
  variables = declare_all(ranges, edit model)
  first = add_feasible_rule(edit dice, variables, ranges, edit model)

  var late_variables = copy variables
  late_variables[Int(Name.open)] = model.variable("also_open", binary)
  second = add_feasible_rule(edit dice, late_variables, ranges, edit model)

  // Half of the goals repeat an amount of the first rule, which may push it the other way.
  amount = if first is :compare(left, _, _) and dice.roll(0, 1) == 0 {
    left
  } else {
    dice.amount(3)
  }

  is_cost = dice.roll(0, 1) == 0
  text = text_with_goal(model, amount, late_variables, is_cost, ranges) else return false

  file = Judge(text)
  var allows_some = false
  for _ in 0..10 {
    var plan = dice.plan(ranges)
    plan["also_open"] = plan["open"]
    is_allowed = is_in_range(plan, ranges) and first.holds(plan) and second.holds(plan)
    expect file.reaches(plan, amount.value(plan)) == is_allowed
    expect not file.reaches(plan, better_than(amount.value(plan), is_cost))
    if is_allowed { allows_some = true }
  }

  allows_some
    and text.contains("objective.max")
    and (text.contains("rule.max") or text.contains("rule.choice"))
}

test "rules and a goal in one file keep their plans and its value" {
  set_time_limit(120s)
  numbers = each(Numbers.all)
  telling = List.filled_by(2000, seed => run_whole_trial(u64(seed), numbers))
  expect telling.count(was_telling => was_telling) > 50
}

test "rules and a goal in one file keep their plans and its value, for any seed" (
  seed: u64,
  numbers: Numbers,
) {
  _ = run_whole_trial(seed, numbers)
}
