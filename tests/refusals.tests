// Mends the faults of a model that was refused, to see that the one which was named really matters.

import lpmodel { Expr, Model, Refusal, Side, continuous, infinity, integer }
import ./dice { Dice }
import ./excerpts { rows_in }
import ./needs { Need, goal_needs, rule_needs }
import ./rules { Name, Range, Statement, declare_all }

fn Statement.needs(self) -> List<Need> {
  match self {
    :constraint(rule) => rule_needs(rule)
    :minimize(cost) => goal_needs(cost, is_cost: true)
    :maximize(gain) => goal_needs(gain, is_cost: false)
  }
}

// Every fault is mended, except as these say. A missing bound becomes 1000, which is too far away
// to decide any comparison, and a continuous variable is counted in hundredths.
type Exception = continuous(Name) | bound_at(Name, Side, F64)

fn declare_mended(name: Name, range: Range, exceptions: [Exception], edit model: Model) -> Expr {
  lower = range.lower else -distance(name, :lower, exceptions)
  upper = range.upper else distance(name, :upper, exceptions)
  if range.is_whole { return model.variable(name.name, integer(lower, upper)) }
  if exceptions.has(:continuous(name)) {
    return model.variable(name.name, continuous(lower, upper))
  }

  model.variable(name.name, integer(lower * 100.0, upper * 100.0)).times(0.01)
}

fn distance(name: Name, side: Side, exceptions: [Exception]) -> F64 {
  for exception in exceptions {
    if exception is :bound_at(moved, moved_side, far) and (moved, moved_side) == (name, side) {
      return far
    }
  }

  1000.0
}

fn Statement.mended_rows(self, ranges: [Range], exceptions: [Exception]) -> Text {
  var model = Model()
  variables = Name.all.map(name => declare_mended(name, ranges[Int(name)], exceptions, edit model))
  rows_in(@written(variables, model))
}

// A bound that's one of several which would do only has to matter while some others stay missing.
fn Statement.expect_bound_matters(self, ranges: [Range], name: Name, side: Side) {
  var subsets: List<List<Exception>> = [[]]
  if @needs().has(:alternative_bound(name, side)) {
    for need in Set.of(@needs()) {
      if need is :alternative_bound(other, other_side) and ranges[Int(other)].lacks(other_side) {
        subsets += subsets.map(subset => subset + [Exception.bound_at(other, other_side, infinity)])
      }
    }
  }

  expect subsets.any(others => @is_needed(ranges, name, side, others))
}

fn Statement.is_needed(
  self,
  ranges: [Range],
  name: Name,
  side: Side,
  others: List<Exception>,
) -> Bool {
  rows = [infinity, 1e8, 2e8].map(far => {
    some(
      @mended_rows(ranges, [Exception.bound_at(name, side, far)] + others)
    ) catch :missing_bound(_, _, _) {
      none
    }
  })

  rows is [none, some(near), some(further)] and near != further
}

fn Statement.expect_step_matters(self, ranges: [Range], name: Name) {
  expect @mended_rows(ranges, [:continuous(name)]) fails :strict_on_continuous(_, _)
  expect @mended_rows(ranges, []).words().has(name.name)
}

fn declared(name: Str) -> Name { Name.from_name(name) else panic("{name} wasn't declared") }

// Returns the refusal, if there was one.
fn run_trial(seed: u64) -> Refusal? {
  var dice = Dice(seed, :halves), model = Model()
  ranges = dice.ranges()
  variables = declare_all(ranges, edit model)
  statement = dice.statement()

  _ = statement.written(variables, model) catch refusal {
    match refusal {
      :missing_bound(_, name, side) => statement.expect_bound_matters(ranges, declared(name), side)
      :strict_on_continuous(_, name) => statement.expect_step_matters(ranges, declared(name))
      else => panic("{refusal}")
    }

    return refusal
  }

  none
}

test "the fault that's named is refused by itself, and once it's mended the rows depend on it" (
  seed: u64,
) {
  _ = run_trial(seed)
}

test "the named fault matters for five thousand fixed seeds, with many refusals of each kind" {
  set_time_limit(120s)
  refusals = List.filled_by(5000, seed => run_trial(u64(seed)))
  expect refusals.count(refusal => refusal is some(:missing_bound(_, _, _))) > 150
  expect refusals.count(refusal => refusal is some(:strict_on_continuous(_, _))) > 150
}
