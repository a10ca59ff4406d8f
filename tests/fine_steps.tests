import lpmodel {
  Condition, Expr, Model, Refusal, all_of, any_of, binary, constant, infinity, integer, maximum,
  minimum,
}
import ./excerpts { rows_of }

data Workshop { model: Model, chairs: Expr, desks: Expr, n: Expr, hours: Expr, overtime: Expr }

fn Workshop.new() -> Workshop {
  var model = Model()
  chairs = model.variable("chairs", integer(0, 30))
  desks = model.variable("desks", integer(0, 10))
  overtime = model.variable("overtime", binary)
  n = model.variable("n", integer(0, infinity))
  Workshop { model, chairs, desks, n, hours: chairs.times(20.0 / 60.0).plus(desks), overtime }
}

// Returns the rows of a fresh workshop that has this rule.
fn rows_for(rule: Condition) -> Text {
  var model = Workshop().model
  model.add("shift", rule)
  rows_of(model)
}

fn expect_too_fine(rule: Condition, step: Str) {
  var model = Workshop().model
  before = model.to_lp().text
  model.add("shift", rule) catch refusal {
    expect refusal == :step_too_fine("shift", step)
    expect model.to_lp().text == before
    return
  }

  panic("the rule was written as {rows_of(model)}")
}

test "an eight-hour day can't slip past the overtime rule" {
  Workshop { hours, overtime, .. } = Workshop()
  expect_too_fine(hours.at_least(8).implies(overtime.equal_to(1)), "1e-16")
}

expect "{Refusal.step_too_fine("shift", "1e-16")}"
  == "shift needs a strict comparison with a step of 1e-16, which is too fine for solvers. "
    + "Restate the rule in other units or with rounder numbers"

test "the overtime rule can be stated in minutes" {
  Workshop { chairs, desks, overtime, .. } = Workshop()
  minutes = chairs.times(20).plus(desks.times(60))
  expect rows_for(minutes.at_least(480).implies(overtime.equal_to(1)))
    == "shift: 20 chairs + 60 desks - 740 overtime <= 460"
}

test "a rule that needs no strict comparison may have any step" {
  Workshop { hours, overtime, .. } = Workshop()
  expect rows_for(hours.above(8).implies(overtime.equal_to(1)))
    == "shift: 0.3333333333333333 chairs + desks - 11.999999999999999 overtime <= 8"
  expect rows_for(hours.at_most(8)) == "shift: 0.3333333333333333 chairs + desks <= 8"
}

test "a fine step is refused wherever a strict comparison has to be written" {
  Workshop { desks, hours, overtime, .. } = Workshop()
  rule = each(
    hours.below(8),
    hours.above(8),
    hours.unequal_to(8),
    hours.at_most(8).negated(),
    hours.equal_to(8).implies(overtime.equal_to(1)),
    hours.above(8).exactly_when(overtime.equal_to(1)),
    hours.minus(8).abs().below(1),
    maximum([hours, constant(4)]).above(8),
    minimum([hours, constant(12)]).below(8),
    all_of([desks.unequal_to(3), hours.below(8)]),
    any_of([overtime.times(1e-16).above(0), desks.at_most(8)]),
  )
  expect_too_fine(rule, "1e-16")
}

test "a step may be 0.00001, and no finer" {
  Workshop { chairs, desks, .. } = Workshop()
  expect rows_for(chairs.times(0.00001).plus(desks).below(8))
    == "shift: 0.00001 chairs + desks <= 7.99999"
  expect_too_fine(chairs.times(0.000005).plus(desks).below(8), "0.000005")
  expect_too_fine(chairs.times(0.0000099999).above(0), "0.0000099999")
  expect_too_fine(maximum([desks, constant(2.000001)]).below(8), "0.000001")
}

test "a step may be a trillionth of the constant as it was stated, and no finer" {
  n = Workshop().n
  expect rows_for(n.below(1e12)) == "shift: n <= 999999999999"
  expect rows_for(n.above(1e12)) == "shift: - n <= -1000000000001"
  expect rows_for(n.times(1e5).below(1e17)) == "shift: 100000 n <= 99999999999900000"

  limit = each(1e12 + 0.5, 1e12 + 1.0, 1e17)
  expect_too_fine(n.below(limit), "1")
  expect_too_fine(n.above(limit), "1")
}

test "a fine step adds no row if the bounds decide its comparison, or make it irrelevant" {
  Workshop { desks, hours, overtime, .. } = Workshop()
  rule = each(
    hours.below(100),
    hours.unequal_to(100),
    any_of([hours.below(8), desks.at_most(10)]),
    any_of([hours.below(8), overtime.equal_to(0), overtime.equal_to(1)]),
  )
  expect rows_for(rule) == rows_of(Workshop().model)
}

test "a fine step is accepted if the bounds rule its comparison out" {
  Workshop { desks, hours, .. } = Workshop()
  expect rows_for(hours.above(100)) == "shift: 0 chairs >= 1"
  impossible = all_of([hours.below(8), desks.above(10)])
  expect rows_for(any_of([impossible, desks.at_most(5)])) == "shift: desks <= 5"
}
