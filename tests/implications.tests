import lpmodel { Model, Refusal, any_of, binary, continuous, infinity, integer }
import ./excerpts { rows_of }

test "an if-then with a binary on either side is the textbook row" {
  var model = Model()
  make = model.variable("make", continuous(0, 80))
  open = model.variable("open", binary)
  model.add("setup", make.above(0).implies(open.equal_to(1)))
  model.add("batch", open.equal_to(1).implies(make.at_least(15)))

  expect rows_of(model) == """
    setup: make - 80 open <= 0
    batch: - make + 15 open <= 0
    """
}

test "an if-then that needs a missing bound is refused" {
  var model = Model()
  make = model.variable("make", continuous(0, infinity))
  open = model.variable("open", binary)
  expect model.add("setup", make.above(0).implies(open.equal_to(1))) fails :missing_bound(
    "setup",
    "make",
    :upper,
  )
}

expect "{Refusal.missing_bound("setup", "make", :upper)}"
  == "setup needs a finite upper bound on make"

test "a strict comparison of integers moves to the nearest value that they can reach" {
  var model = Model()
  a = model.variable("a", integer(-infinity, infinity))
  b = model.variable("b", integer(-infinity, infinity))
  model.add("whole", a.below(3))
  model.add("near", a.above(2.0000001))
  model.add("coarse", a.times(600).plus(b.times(400)).below(-1))
  model.add("fine", a.times(0.3).plus(b.times(0.25)).below(1))

  expect rows_of(model) == """
    whole: a <= 2
    near: - a <= -3
    coarse: 600 a + 400 b <= -200
    fine: 0.3 a + 0.25 b <= 0.95
    """
}

test "a rule that leaves out just an edge of a continuous range is refused" {
  var model = Model()
  x = model.variable("x", continuous(0, 10))
  open = model.variable("open", binary)
  rule = each(x.below(5), x.unequal_to(5), x.at_least(5).implies(open.equal_to(1)))
  expect model.add("rule", rule) fails :strict_on_continuous("rule", "x")
}

test "a strict comparison is accepted if the bounds decide it, or make it irrelevant" {
  var model = Model()
  x = model.variable("x", continuous(0, 10))
  model.add("decided", x.at_least(0).implies(x.at_most(7)))
  model.add("irrelevant", any_of([x.below(5), x.below(11)]))
  expect rows_of(model) == "decided: x <= 7"
}
