import lpmodel { Model, constant, continuous, infinity, sum }
import ./excerpts { rows_of }

test "a linear constraint is one row, with its variables on the left, and needs no bounds" {
  var model = Model()
  x = model.variable("x", continuous(-infinity, infinity))
  y = model.variable("y", continuous(-infinity, infinity))
  model.add("low", y.plus(x).plus(x).plus(1).at_most(y.times(3).minus(2.5)))
  model.add("high", x.at_least(-4))
  model.add("same", x.plus(y).equal_to(x.negated()))

  expect rows_of(model) == """
    low: 2 x - 2 y <= -3.5
    high: x >= -4
    same: 2 x + y = 0
    """
}

test "a constraint whose variables all cancel is kept, since it may be false" {
  var model = Model()
  x = model.variable("x", continuous(0, 1))
  model.add("never", x.at_least(x.plus(1)))
  expect rows_of(model) == "never: 0 x >= 1"
}

test "keys and constraints that would share a name stay apart" {
  var model = Model()
  keys = ["a b", "a-b", "a_b"]
  x = model.variables("x", keys, continuous(0, 1))
  model.add("cap", sum(keys, key => x.at(key)).at_most(2))
  model.add("cap", x.at("a-b").at_most(0.5))

  expect rows_of(model) == """
    cap: x(a_b) + x(a_b).2 + x(a_b).3 <= 2
    cap.2: x(a_b).2 <= 0.5
    """
}

test "a constraint with a number that solvers can't hold is refused" {
  var model = Model()
  x = model.variable("x", continuous(0, 1))
  expect model.add("cap", x.times(1e300).times(1e300).at_most(1)) fails :too_large("cap", _)
  expect model.add("cap", x.at_least(1e20)) fails :too_large("cap", _)
}

test "a limit that's too large is given with its own sign" {
  var model = Model()
  x = model.variable("x", continuous(0, 10))
  expect model.add("cap", x.at_most(1e21)) fails :too_large("cap", "1000000000000000000000")
  expect model.add("cap", x.at_least(1e21)) fails :too_large("cap", "1000000000000000000000")
  expect model.add("cap", x.at_least(-1e21)) fails :too_large("cap", "-1000000000000000000000")
}

test "discounting over forty years doesn't give a file that readers can't take" {
  var model = Model(), worth = constant(0)
  years = List.filled_by(40, year => year)
  income = model.variables("income", years, continuous(0, 10))
  for year in reverse years { worth = worth.times(1.0 / 1.05).plus(income.at(year)) }

  expect model.add("worth", worth.at_least(100)) fails :too_long("worth", 258)

  discounted = sum(years, year => income.at(year).times(1.0 / 1.05.pow(F64(year))))
  model.add("worth", discounted.at_least(100))
  expect model.to_lp().text.lines().all(line => line.size <= 510)
}

fn model_with_a_constraint() -> Model {
  var model = Model()
  x = model.variable("x", continuous(0, 9))
  model.add("least", x.at_least(1))
  model
}

const built_model = model_with_a_constraint()
const built_file = built_model.to_lp()

test "a model and its file can be constants" {
  expect rows_of(built_model) == "least: x >= 1"
  expect built_file.text == built_model.to_lp().text
}
