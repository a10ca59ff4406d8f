import lpmodel { Model, binary, constant, continuous, infinity, integer, maximum, minimum }
import ./excerpts { rows_of }

test "a limit on an absolute value needs no bounds or binaries, and equal ones are collected" {
  var model = Model()
  x = model.variable("x", continuous(-infinity, infinity))
  model.add("near", x.minus(3).abs().plus(constant(-3).plus(x).abs()).at_most(4))

  expect rows_of(model) == """
    near: 2 near.max <= 4
    near.2: x - near.max <= 3
    near.3: - x - near.max <= -3
    """
}

test "a floor under an absolute value gets a binary, and constants from the bounds" {
  var model = Model()
  x = model.variable("x", continuous(-3, 5))
  model.add("far", x.abs().at_least(2))

  expect rows_of(model) == """
    far: far.max >= 2
    far.2: - x + far.max + 8 far.choice <= 8
    far.3: x + far.max - 10 far.choice <= 0
    """
}

test "an absolute value is known not to be negative, which gives smaller constants" {
  var model = Model()
  x = model.variable("x", continuous(-300, 500))
  on = model.variable("on", binary)
  model.add("far", on.equal_to(1).implies(x.abs().at_least(2)))

  expect rows_of(model).starts_with("far: 2 on - far.max <= 0\n")
  expect model.to_lp().text.contains(" 0 <= far.max <= 500\n")
}

test "a missing bound is blamed on the declared variable, however deep it is" {
  var model = Model()
  x = model.variable("x", continuous(0, 5))
  y = model.variable("y", continuous(-infinity, 5))
  spread = maximum([x, minimum([x, y]).negated()])

  expect model.add("wide", spread.at_least(3)) fails :missing_bound("wide", "y", :lower)
  expect model.to_lp(:maximize(spread)) fails :missing_bound("objective", "y", :lower)
  expect not model.to_lp(:minimize(spread)).text.contains("Binaries")
}

test "a maximum that the bounds decide needs no helper" {
  var model = Model()
  x = model.variable("x", continuous(0, infinity))
  model.add("plain", maximum([constant(0), x.abs()]).at_least(2))
  expect rows_of(model) == "plain: x >= 2"
}

test "a strict comparison of a maximum goes by the values that its arguments can reach" {
  var model = Model()
  count = model.variable("count", integer(0, 9))
  x = model.variable("x", continuous(0, 9))
  model.add("few", maximum([count, constant(2.5)]).below(4))

  expect rows_of(model).starts_with("few: few.max <= 3.5\n")
  expect model.add("few", maximum([count, x]).below(4)) fails :strict_on_continuous("few", "x")
}

test "a maximum is read back from its arguments, whatever its helper holds" {
  var model = Model()
  x = model.variable("x", continuous(-9, 9))
  model.add("near", x.abs().at_most(8))

  answer: List<(Text, F64)> = [("x", -2.0), ("near.max", 7.0)]
  solution = model.to_lp().read(Map.of_pairs(answer))
  expect solution.value(x.abs()) == 2.0
  expect solution.value(minimum([constant(1), x, x.abs()])) == -2.0
}

expect maximum([]) fails :no_arguments
expect minimum([]) fails :no_arguments

test "a limit on an absolute value is accepted however wide the bounds are" {
  var model = Model()
  count = model.variable("count", integer(0, Int.max_value()))
  model.add("near", count.times(20).minus(50).abs().at_most(40))

  expect rows_of(model) == """
    near: near.max <= 40
    near.2: 20 count - near.max <= 50
    near.3: - 20 count - near.max <= -50
    """
  expect model.to_lp().text.contains("\n near.max >= 0\n")
}
