import lpmodel { Model, binary, integer }

test "an eight-hour day can't slip past the overtime rule" {
  var model = Model()
  chairs = model.variable("chairs", integer(0, 30))
  desks = model.variable("desks", integer(0, 10))
  overtime = model.variable("overtime", binary)
  hours = chairs.times(20.0 / 60.0).plus(desks)
  before = model.to_lp().text

  expect model.add("shift", hours.at_least(8).implies(overtime.equal_to(1))) fails _
  expect model.to_lp().text == before
}
