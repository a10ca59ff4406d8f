// What `set_bounds` does to the rows and helpers that were derived from the old bounds.

import lpmodel { Model, binary, continuous, infinity, integer }
import ./excerpts { misses, rows_of }

test "a constant that came from a bound follows that bound" {
  var model = Model()
  (make, open) = (model.variable("make", continuous(0, 100)), model.variable("open", binary))
  model.add("setup", make.above(0).implies(open.equal_to(1)))

  most = each(40, 150)
  model.set_bounds(make, 0, most)
  expect rows_of(model) == "setup: make - {most} open <= 0"
}

test "a constraint that the old bounds decided comes back" {
  var model = Model()
  (make, rush) = (model.variable("make", continuous(0, 100)), model.variable("rush", binary))
  model.add("overtime", make.above(100).implies(rush.equal_to(1)))
  expect not rows_of(model).contains("overtime")

  model.set_bounds(make, 0, 150)
  expect rows_of(model) == "overtime: make - 50 rush <= 100"
}

test "a file is refused for as long as a constraint lacks a bound that it needs" {
  var model = Model()
  (make, open) = (model.variable("make", continuous(0, 100)), model.variable("open", binary))
  setup = make.above(0).implies(open.equal_to(1))
  model.add("setup", setup)
  before = model.to_lp().text

  model.set_bounds(make, 0, infinity)
  expect model.to_lp() fails :missing_bound("setup", "make", :upper)
  expect model.add("again", setup) fails :missing_bound("again", "make", :upper)

  model.set_bounds(make, 0, 100)
  expect model.to_lp().text == before
}

test "a strict comparison that can't be written is refused once the bounds don't decide it" {
  var model = Model()
  (x, n) = (model.variable("x", continuous(0, 4)), model.variable("n", integer(0, 4)))
  model.add("small", x.below(5))
  model.add("fine", n.times(1e-7).below(5e-7))

  model.set_bounds(n, 0, 9)
  expect model.to_lp() fails :step_too_fine("fine", _)
  model.set_bounds(x, 0, 9)
  expect model.to_lp() fails :strict_on_continuous("small", "x")
}

test "a variable keeps its name and its value when an earlier helper comes or goes" {
  (lower, new_lower) = each((-5, 0), (0, -5))
  var model = Model()
  x = model.variable("x", continuous(lower, 5))
  model.add("load", x.abs().at_most(4))
  like_helper = model.variable("load.max", continuous(0, 9))
  first = model.to_lp()
  model.set_bounds(x, new_lower, 5)
  model.set_bounds(like_helper, 0, 6)
  second = model.to_lp()

  name = if lower < 0 { "load.max.2" } else { "load.max" }
  expect first.text.contains("\n 0 <= {name} <= 9\n")
  expect second.text.contains("\n 0 <= {name} <= 6\n")
  expect second.meanings.any((_, meaning) => meaning is :helper(_)) == (new_lower < 0)

  answer = "x 1\n{name} 7"
  expect second.read_text(answer, :plain).value(like_helper) == 7.0
  expect misses(second.check(first.read_text(answer, :plain))) == [("load.max", 1.0)]
}

test "a constraint that a change doesn't touch keeps its rows and its helpers' names" {
  var model = Model()
  (x, y) = (model.variable("x", continuous(-5, 5)), model.variable("y", continuous(0, 5)))
  model.add("gap", x.abs().at_least(1))
  model.add("gap", x.minus(2).abs().at_least(1))
  first = model.to_lp()
  model.set_bounds(y, 1, 2)
  second = model.to_lp()

  expect first.meanings.has("gap.max.2") and first.meanings.has("gap.choice.2")
  expect second.text == first.text.replace("0 <= y <= 5", "1 <= y <= 2")
  expect second.meanings == first.meanings
}

test "a later constraint's helper takes the name of one that new bounds made needless" {
  var model = Model()
  x = model.variable("x", continuous(-5, 5))
  model.add("gap", x.abs().at_most(4))
  model.set_bounds(x, 0, 5)
  y = model.variable("y", continuous(-3, 3))
  model.add("gap", y.abs().at_most(2))

  expect rows_of(model) == """
    gap: x <= 4
    gap.2: gap.max <= 2
    gap.3: y - gap.max <= 0
    gap.4: - y - gap.max <= 0
    """

  file = model.to_lp()
  expect file.meanings.count((_, meaning) => meaning is :helper(_)) == 1
  expect file.text.contains("\n 0 <= gap.max <= 3\n")
  expect misses(file.check(file.plan([(x, 5.0), (y, -2.5)]))) == [("gap 1", 1.0), ("gap 2", 0.5)]
}
