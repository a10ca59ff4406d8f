// States strict comparisons with numbers of very different sizes, and reads their rows as a solver
// does: as 64-bit floats, and with a tolerance. The exact judge can't see what's lost that way.

import lpmodel { Condition, Expr, Model, binary, constant, integer, maximum, minimum }
import random
import ./excerpts { rows_of }

type Shape = sum | maximum | minimum | abs
type Relation = below | above | unequal_to
type Wording = stated | negation | if_then | exactly_when

// Compares an amount that's made of `x_factor x` and `y_factor y` with a limit that it reaches at
// about x = center. The factors, the offset and the amounts are in units of 1e-16.
data Rule {
  x_factor: Int,
  y_factor: Int,
  center: Int,
  offset: Int,
  shape: Shape,
  relation: Relation,
  wording: Wording,
}

data Plan { x: Int, y: Int, on: Int }

// How far x can be from the center, and y from 0.
const reach = 2

fn Rule.amount(self, x: Int, y: Int) -> i128 {
  (first, second) = (i128(@x_factor) * x, i128(@y_factor) * y)
  match @shape {
    :sum => first + second
    :maximum | :abs => first + second.abs()
    :minimum => first - second.abs()
  }
}

fn Rule.limit(self) -> i128 { @amount(@center, 1) + @offset }
fn Rule.step(self) -> Int { @x_factor.gcd(@y_factor) }

fn Rule.is_too_fine(self) -> Bool {
  @step() < whole / 100_000 or i128(@step()) * 1_000_000_000_000 < @limit().abs()
}

fn Rule.holds(self, plan: Plan) -> Bool {
  amount = @amount(plan.x, plan.y)
  is_met = match @relation {
    :below => amount < @limit()
    :above => amount > @limit()
    :unequal_to => amount != @limit()
  }

  match @wording {
    :stated | :negation => is_met
    :if_then => is_met or plan.on == 1
    :exactly_when => is_met == (plan.on == 1)
  }
}

// When `on` is 0, "exactly when" requires the opposite comparison. That isn't strict, so its limit
// is written as it was stated, and a solver lets a plan miss it by 1e-16.
fn Rule.is_tolerated(self, plan: Plan) -> Bool {
  @wording == :exactly_when and plan.on == 0 and (@amount(plan.x, plan.y) - @limit()).abs() == 1
}

fn Rule.stated(self, x: Expr, y: Expr, on: Expr) -> Condition {
  (first, second) = (x.times(@x_factor).times(1e-16), y.times(@y_factor).times(1e-16))
  amount = match @shape {
    :sum => first.plus(second)
    :maximum => maximum([first.plus(second), first.minus(second)])
    :minimum => minimum([first.plus(second), first.minus(second)])
    :abs => first.plus(second.abs())
  }

  limit = constant_of(@limit())
  (strict, opposite) = match @relation {
    :below => (amount.below(limit), amount.at_least(limit))
    :above => (amount.above(limit), amount.at_most(limit))
    :unequal_to => (amount.unequal_to(limit), amount.equal_to(limit))
  }

  match @wording {
    :stated => strict
    :negation => opposite.negated()
    :if_then => opposite.implies(on.equal_to(1))
    :exactly_when => strict.exactly_when(on.equal_to(1))
  }
}

const whole = 10_000_000_000_000_000

fn constant_of(units: i128) -> Expr {
  constant(Int(units % whole)).times(1e-16).plus(Int(units / whole))
}

const factors = [
  whole / 1_000_000_000,
  whole / 1_000_000,
  whole / 200_000,
  whole / 100_000,
  whole / 40_000,
  whole / 10,
  whole / 3,
  whole,
  whole + whole / 10_000_000,
  20 * whole,
]

fn pick<T: Copy>(edit source: random.Rng, choices: [T]) -> T {
  source.choice(choices) else panic("there's a choice")
}

// The offset is less than x's factor, so the bounds never decide the comparison.
fn draw_rule(seed: u64) -> Rule {
  var source = random.new(seed)
  x_factor = pick(edit source, factors)
  Rule {
    x_factor,
    y_factor: pick(edit source, [0, x_factor, pick(edit source, factors)]),
    center: source.between(-1, 1) * Int(10).pow(source.between(0, 17)),
    offset: pick(edit source, [0, 0, 1, x_factor / 2]),
    shape: pick(edit source, Shape.all),
    relation: pick(edit source, Relation.all),
    wording: pick(edit source, Wording.all),
  }
}

// Says that the sum of each factor times its variable is at most the limit.
data FloatRow { factors: List<(Text, F64)>, limit: F64 }

// Reads a row such as `rule: - 2 x + y <= 3`.
fn FloatRow.new(line: Str) -> FloatRow {
  words = line.words().list()
  direction = match words[words.size - 2] {
    "<=" => 1.0
    ">=" => -1.0
    else => panic("{line} isn't an inequality")
  }

  limit = words[words.size - 1].to_float() else panic("{line} has no limit")
  var row = FloatRow { factors: [], limit: direction * limit }, factor = direction
  for word in words[1..words.size - 2] {
    if word == "-" {
      factor = -factor
    } else if word.to_float() is some(number) {
      factor *= number
    } else if word != "+" {
      row.factors.push((word, replace(edit factor, direction)))
    }
  }

  row
}

// Says whether the helpers have values that satisfy the rows. A rule has at most one maximum, a
// choice of that maximum's argument, and a choice between below and above.
fn allows(rows: [FloatRow], plan: Plan, tolerance: F64) -> Bool {
  [(0.0, 0.0), (0.0, 1.0), (1.0, 0.0), (1.0, 1.0)].any(choices => {
    var least = -F64.infinity(), most = F64.infinity()
    for row in rows {
      var room = row.limit + tolerance, max_factor = 0.0
      for (name, factor) in row.factors {
        match name {
          "x" => room -= factor * F64(plan.x)
          "y" => room -= factor * F64(plan.y)
          "on" => room -= factor * F64(plan.on)
          "rule.choice" => room -= factor * choices.0
          "rule.choice.2" => room -= factor * choices.1
          "rule.max" => max_factor = factor
          else => panic("{name} is an unexpected helper")
        }
      }

      if max_factor > 0.0 { most = min(most, room / max_factor) }
      if max_factor < 0.0 { least = max(least, room / max_factor) }
      if max_factor == 0.0 and room < 0.0 { return false }
    }

    least <= most
  })
}

// Returns false if the rule was refused.
fn run_trial(seed: u64) -> Bool {
  rule = draw_rule(seed)
  var model = Model()
  condition = rule.stated(
    model.variable("x", integer(rule.center - reach, rule.center + reach)),
    model.variable("y", integer(-reach, reach)),
    model.variable("on", binary),
  )

  model.add("rule", condition) catch refusal {
    expect rule.is_too_fine()
    expect refusal is :step_too_fine("rule", step)
      and step.to_float() == "{rule.step()}e-16".to_float()
    return false
  }

  expect not rule.is_too_fine()

  // Solvers let a row be broken by a millionth, and adding floats loses a few last digits.
  tolerance = 1e-6 + 1e-14 * F64(Int(rule.limit().abs() / whole))
  rows = rows_of(model).lines().map(line => FloatRow(line))
  for x in rule.center - reach..=rule.center + reach {
    for y in -reach..=reach {
      for on in 0..=1 {
        plan = Plan { x, y, on }
        expect allows(rows, plan, tolerance) == (rule.holds(plan) or rule.is_tolerated(plan))
      }
    }
  }

  true
}

test "a strict comparison that's accepted means the same to a solver" (seed: u64) {
  _ = run_trial(seed)
}

test "of two thousand fixed strict comparisons, many are accepted and mean the same to a solver" {
  set_time_limit(120s)
  accepted = List.filled_by(2000, seed => run_trial(u64(seed)))
  expect accepted.count(was_accepted => was_accepted) > 800
}
