// Mends the faults of a model that was refused, to see that the one which was named really matters.

import lpmodel { Expr, Model, Refusal, Side, continuous, infinity, integer }
import ./dice { Dice }
import ./helpers { rows_in }
import ./needs { Need, goal_needs, rule_needs }
import ./rules { Name, Range, Statement }

fn Statement.needs(self) -> List<Need> {
  match self {
    :constraint(rule) => rule_needs(rule)
    :minimize(cost) => goal_needs(cost, is_cost: true)
    :maximize(gain) => goal_needs(gain, is_cost: false)
  }
}

// Every fault is mended, except as this says. A missing bound becomes 1000, which is too far away
// to decide any comparison, and a continuous variable is counted in hundredths.
type Exception = nothing | continuous(Name) | bound_at(Name, Side, F64)

fn declare_mended(name: Name, range: Range, exception: Exception, edit model: Model) -> Expr {
  lower = range.lower else -distance(name, :lower, exception)
  upper = range.upper else distance(name, :upper, exception)
  if range.is_whole { return model.variable(name.name, integer(lower, upper)) }
  if exception == :continuous(name) { return model.variable(name.name, continuous(lower, upper)) }
  model.variable(name.name, integer(lower * 100.0, upper * 100.0)).times(0.01)
}

fn distance(name: Name, side: Side, exception: Exception) -> F64 {
  if exception is :bound_at(moved, moved_side, far) and (moved, moved_side) == (name, side) {
    far
  } else {
    1000.0
  }
}

fn Statement.mended_rows(self, ranges: [Range], exception: Exception) -> Text {
  var model = Model()
  variables = Name.all.map(name => declare_mended(name, ranges[Int(name)], exception, edit model))
  rows_in(@written(variables, model))
}

fn Statement.expect_bound_matters(self, ranges: [Range], name: Name, side: Side) {
  if @needs().has(:alternative_bound(name, side)) { return }

  expect @mended_rows(ranges, :bound_at(name, side, infinity)) fails :missing_bound(_, _, _)
  expect @mended_rows(ranges, :bound_at(name, side, 1e8))
    != @mended_rows(ranges, :bound_at(name, side, 2e8))
}

fn Statement.expect_step_matters(self, ranges: [Range], name: Name) {
  expect @mended_rows(ranges, :continuous(name)) fails :strict_on_continuous(_, _)
  expect @mended_rows(ranges, :nothing).words().has(name.name)
}

fn declared(name: Str) -> Name { Name.from_name(name) else panic("{name} wasn't declared") }

// Returns the refusal, if there was one.
fn run_trial(seed: u64) -> Refusal? {
  var dice = Dice(seed, :halves), model = Model()
  ranges = dice.ranges()
  variables = Name.all.map(name => ranges[Int(name)].declare(name.name, edit model))
  statement = dice.statement()

  _ = statement.written(variables, model) catch refusal {
    match refusal {
      :missing_bound(_, name, side) => statement.expect_bound_matters(ranges, declared(name), side)
      :strict_on_continuous(_, name) => statement.expect_step_matters(ranges, declared(name))
      else => panic("{refusal}")
    }

    return refusal
  }

  none
}

test "the fault that's named is refused by itself, and once it's mended the rows depend on it" (
  seed: u64,
) {
  _ = run_trial(seed)
}

test "the same holds for five thousand fixed seeds, with many refusals of each kind" {
  set_time_limit(120s)
  refusals = List.filled_by(5000, seed => run_trial(u64(seed)))
  expect refusals.count(refusal => refusal is some(:missing_bound(_, _, _))) > 150
  expect refusals.count(refusal => refusal is some(:strict_on_continuous(_, _))) > 150
}
