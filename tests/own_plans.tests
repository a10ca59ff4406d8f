import lpmodel { Model, Refusal, binary, constant, continuous, infinity, integer }
import ./shop { Shop }

test "my own plan is given by my variables and keys, in any order" {
  shop = Shop()
  plan =
    shop.file.plan([(shop.open, 0.5), (shop.make.at("desk"), -5.0), (shop.make.at("chair"), 900.0)])
  expect shop.values(plan) == [900.0, -5.0, 0.5]
  expect plan.status is none
}

test "a variable that's missing or repeated is refused by name" {
  shop = Shop()
  (chairs, desks) = (shop.make.at("chair"), shop.make.at("desk"))
  expect shop.file.plan([(chairs, 900), (shop.open, 1)]) fails :missing_from_plan("make(desk)")
  expect shop.file.plan([
    (chairs, 900),
    (desks, 5),
    (shop.open, 1),
    (desks, 5),
  ]) fails :repeated_in_plan("make(desk)")
}

test "a variable that isn't in the file is refused by name" {
  var model = Model(), other = Model()
  x = model.variable("x", continuous(-1, 1))
  model.add("near", x.abs().at_most(0.5))
  file = model.to_lp()

  later = model.variable("later", binary)
  expect file.plan([(x, 0), (later, 0)]) fails :unknown_variable("later")
  expect file.plan([(other.variable("y", binary), 0)]) fails :unknown_variable("y")

  like_helper = other.variable("near.max", binary)
  expect file.plan([(x, 0), (like_helper, 0)]) fails :unknown_variable("near.max")
}

test "only a variable can be given a value" {
  var model = Model()
  (x, y) = (model.variable("x", binary), model.variable("y", binary))
  expression = each(y.times(2), y.plus(1), y.plus(x), y.abs(), constant(0))
  expect model.to_lp().plan([(x, 1), (expression, 1)]) fails :not_a_variable(2)
}

test "an Int keeps digits that a float would lose" {
  var model = Model()
  n = model.variable("n", integer(0, infinity))
  plan = model.to_lp().plan([(n, 9_007_199_254_740_993)])
  expect plan.value(n.minus(9_007_199_254_740_992)) == 1.0
}

test "a value in my own plan has to be finite" {
  var model = Model()
  n = model.variable("n", integer(0, infinity))
  expect model.to_lp().plan([(n, each(infinity, 0.0 / 0.0))]) fails :not_finite(_)
}

expect "{Refusal.missing_from_plan("open")}" == "the plan has no value for open"
expect "{Refusal.repeated_in_plan("open")}" == "the plan gives open a second value"
expect "{Refusal.not_a_variable(2)}" == "entry 2 of the plan isn't a variable"
