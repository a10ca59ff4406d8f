// Adds generated rules and changes bounds in any order, and holds each file against the judge, the
// rules' own wording, and a model that's built again from the start.

import lpmodel { Expr, Goal, LpFile, Model, Refusal, Solution, infinity }
import ./dice { Dice, Numbers }
import ./excerpts { rows_in }
import ./judge { Judge }
import ./needs { is_fair, rule_needs }
import ./rules { Name, Range, Rule, exact, is_in_range }

// A model, with the ranges and the rules that it should have.
data Planner { model: Model, variables: List<Expr>, ranges: List<Range>, rules: List<Rule> = [] }

// If it's interleaved, each variable is followed by a helper that limits nothing.
fn Planner.new(take ranges: List<Range>, is_interleaved: Bool = false) -> Planner {
  var model = Model(), variables = List<Expr>()
  for at, name in Name.all {
    variables.push(ranges[at].declare(name.name, edit model))
    if is_interleaved { model.add("rule", variables[at].abs().above(-1)) }
  }

  Planner { model, variables, ranges }
}

fn Planner.add(edit self, rule: Rule) {
  @model.add("rule", rule.stated(@variables))
  @rules.push(rule)
}

fn Planner.try_a_rule(edit self, edit dice: Dice) {
  rule = dice.rule(dice.roll(0, 2))
  @add(rule) catch refusal { expect is_fair(refusal, "rule", rule_needs(rule), @ranges) }
}

fn Planner.change_some_bounds(edit self, edit dice: Dice) {
  for _ in 0..dice.roll(1, 3) {
    at = dice.roll(0, Name.all.size - 1)
    range = dice.changed_range(Name.all[at])
    @model.set_bounds(@variables[at], range.lower else -infinity, range.upper else infinity)
    @ranges[at] = range
  }
}

type Outcome = written(Text) | refused(Refusal)

fn Planner.outcome(self, goal: Goal) -> Outcome {
  Outcome.written(@model.to_lp(goal).text) catch refusal { :refused(refusal) }
}

fn Planner.outcome_if_rebuilt(self, goal: Goal) -> Outcome {
  var rebuilt = Planner(@ranges)
  for rule in @rules {
    rebuilt.add(rule) catch refusal { return :refused(refusal) }
  }

  rebuilt.outcome(goal)
}

// What a change of bounds did to a model's file.
type Effect = same_rows | other_rows | now_refused | mended | still_refused

fn run_rebuilding_trial(seed: u64, numbers: Numbers) -> List<Effect> {
  var dice = Dice(seed, numbers), effects = List<Effect>()
  var planner = Planner(dice.ranges())
  goal = Goal.minimize(dice.amount(2).stated(planner.variables))
  for _ in 0..4 {
    planner.try_a_rule(edit dice)
    before = planner.outcome(goal)
    planner.change_some_bounds(edit dice)
    after = planner.outcome(goal)
    expect after == planner.outcome_if_rebuilt(goal)

    effects.push(match (before, after) {
      (:written(first), :written(second)) if rows_in(first) == rows_in(second) => :same_rows
      (:written(_), :written(_)) => :other_rows
      (:written(_), :refused(_)) => :now_refused
      (:refused(_), :written(_)) => :mended
      (:refused(_), :refused(_)) => :still_refused
    })
  }

  effects
}

test "new bounds give the text or the refusal that building the model again would" (
  seed: u64,
  numbers: Numbers,
) {
  _ = run_rebuilding_trial(seed, numbers)
}

test "new bounds match a rebuilt model for a thousand fixed seeds, with many effects of each kind" {
  set_time_limit(120s)
  numbers = each(Numbers.all)
  seeds = List.filled_by(1000, seed => u64(seed))
  effects = seeds.flat_map(seed => run_rebuilding_trial(seed, numbers))
  for kind in Effect.all { expect effects.count(effect => effect == kind) > 25 }
}

// A file and a plan, with the text and the findings that they had at first.
data Kept { file: LpFile, plan: Solution, text: Text, findings: Text }

// Returns whether each plan that was in range obeyed the rules.
fn run_judged_trial(seed: u64, numbers: Numbers) -> List<Bool> {
  var dice = Dice(seed, numbers), kept = List<Kept>(), verdicts = List<Bool>()
  var planner = Planner(dice.ranges(), is_interleaved: true)
  for _ in 0..2 {
    planner.try_a_rule(edit dice)
    planner.change_some_bounds(edit dice)
    file = planner.model.to_lp() catch refusal {
      expect is_fair(refusal, "rule", planner.rules.flat_map(rule_needs), planner.ranges)
      continue
    }

    judge = Judge(file.text)
    for _ in 0..8 {
      values = dice.plan(planner.ranges).values().map(value => value.to_float())
      drawn = Map.of(Name.all, name => (Text(name.name), exact(values[Int(name)])))
      obeys = planner.rules.all(rule => rule.holds(drawn))
      expect judge.allows(drawn) == (is_in_range(drawn, planner.ranges) and obeys)
      if is_in_range(drawn, planner.ranges) { verdicts.push(obeys) }

      plan = file.plan(List.filled_by(values.size, at => (planner.variables[at], values[at])))
      findings = file.check(plan, tolerance: 0).findings
      expect findings.is_empty() == (is_in_range(drawn, planner.ranges) and obeys)
      kept.push(Kept { file, plan, text: file.text, findings: "{findings}" })
    }
  }

  for earlier in kept {
    expect earlier.file.text == earlier.text
    expect "{earlier.file.check(earlier.plan, tolerance: 0).findings}" == earlier.findings
  }

  verdicts
}

test "each file allows just the plans of the bounds and the rules of its time" (
  seed: u64,
  numbers: Numbers,
) {
  _ = run_judged_trial(seed, numbers)
}

test "files keep to the bounds of their time for a thousand fixed seeds, with many plans each way" {
  set_time_limit(120s)
  numbers = each(Numbers.all)
  seeds = List.filled_by(1000, seed => u64(seed))
  verdicts = seeds.flat_map(seed => run_judged_trial(seed, numbers))
  expect verdicts.count(obeys => obeys) > 2000 and verdicts.count(obeys => not obeys) > 2000
}
