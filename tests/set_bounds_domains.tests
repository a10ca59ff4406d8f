// What `set_bounds` does to a variable's own domain, and which calls it refuses.

import lpmodel {
  Expr, Family, LpFile, Model, Refusal, Report, binary, constant, continuous, infinity, integer,
}
import ./excerpts { misses }

type Usd = Decimal(2)

data Plant { model: Model, make: Family<Text>, crews: Expr, rush: Expr, profit: Expr }

fn Plant.new() -> Plant {
  products: List<Text> = ["chair", "desk"]
  var model = Model()
  make = model.variables("make", products, continuous(0, 100))
  crews = model.variable("crews", integer(0, 3))
  rush = model.variable("rush", binary)
  (chairs, desks) = (make.at("chair"), make.at("desk"))

  model.add("labor", chairs.plus(desks.times(2)).at_most(crews.times(80).plus(rush.times(20))))
  Plant { model, make, crews, rush, profit: chairs.times(3).plus(desks.times(5)) }
}

fn Plant.file(self) -> LpFile { @model.to_lp(:maximize(@profit)) }

// The values are those of make(chair), make(desk), crews and rush.
fn Plant.check(self, file: LpFile, values: [Int; 4]) -> Report {
  variables = [@make.at("chair"), @make.at("desk"), @crews, @rush]
  file.check(file.plan(List.filled_by(4, at => (variables[at], values[at]))))
}

test "the next file has the new bounds, and an earlier one stays as it was" {
  var plant = Plant()
  first = plant.file()
  plant.model.set_bounds(plant.make.at("chair"), 10, 40)
  second = plant.file()

  expect second.text.contains("\n 10 <= make(chair) <= 40\n 0 <= make(desk) <= 100\n")
  expect misses(plant.check(second, [60, 0, 1, 0])) == [("make(chair)", 20.0)]
  expect second.meanings == first.meanings

  expect first.text == second.text.replace("10 <= make(chair) <= 40", "0 <= make(chair) <= 100")
  expect first.text == Plant().file().text
  expect plant.check(first, [60, 0, 1, 0]).findings.is_empty()
}

test "the latest bounds replace the others, even if they're wider" {
  var plant = Plant()
  plant.model.set_bounds(plant.make.at("chair"), 10, 40)
  plant.model.set_bounds(plant.make.at("chair"), 0, 150)
  file = plant.file()
  expect file.text.contains("\n 0 <= make(chair) <= 150\n")

  solution = file.read_text("make(chair) 150\nmake(desk) 0\ncrews 2\nrush 0", :plain)
  report = file.check(solution)
  expect solution.values(plant.make)["chair"] == 150.0
  expect report.findings.is_empty() and report.goal_value == 450.0
  expect misses(plant.check(file, [150, 0, 1, 0])) == [("labor 1", 70.0)]
}

test "an integer's new bounds are rounded inward" {
  var plant = Plant()
  plant.model.set_bounds(plant.crews, 1.2, 4.8)
  file = plant.file()

  expect file.text.contains("\n 2 <= crews <= 4\nGenerals\n crews\n")
  expect plant.check(file, [0, 0, 4, 0]).findings.is_empty()
  expect misses(plant.check(file, [0, 0, 1, 0])) == [("crews", 1.0)]
}

test "a binary that's given new bounds counts as an integer" {
  var plant = Plant()
  plant.model.set_bounds(plant.rush, 1, 1)
  file = plant.file()

  expect file.text.ends_with("\n 1 <= rush <= 1\nGenerals\n crews\n rush\nEnd\n")
  expect plant.check(file, [0, 0, 0, 1]).findings.is_empty()
  expect misses(plant.check(file, [0, 0, 0, 0])) == [("rush", 1.0)]

  plant.model.set_bounds(plant.rush, 0, 1)
  expect plant.file().text == Plant().file().text
}

test "a continuous variable stays continuous, and a bound can be any kind of number" {
  var plant = Plant()
  least: Usd = 1.25
  plant.model.set_bounds(plant.make.at("chair"), 0, 1)
  plant.model.set_bounds(plant.make.at("desk"), least, 4.8)
  expect plant.file().text.ends_with("""
    Bounds
     0 <= make(chair) <= 1
     1.25 <= make(desk) <= 4.8
     0 <= crews <= 3
    Generals
     crews
    Binaries
     rush
    End

    """)
}

test "an infinite bound leaves that side open" {
  var plant = Plant()
  plant.model.set_bounds(plant.make.at("desk"), 5, infinity)
  file = plant.file()
  report = plant.check(file, [0, 130, 3, 1])

  expect file.text.contains("\n make(desk) >= 5\n")
  expect report.findings.is_empty() and report.goal_value == 650.0

  plant.model.set_bounds(plant.make.at("desk"), -infinity, infinity)
  expect plant.file().text.contains("\n make(desk) free\n")
}

test "bounds that are refused leave the model as it was" {
  var plant = Plant(), other = Model()
  (chairs, desks) = (plant.make.at("chair"), plant.make.at("desk"))
  trucks = other.variable("trucks", integer(0, 5))
  before = plant.file().text

  expect plant.model.set_bounds(chairs, 50, 20) fails :empty_domain("make(chair)")
  expect plant.model.set_bounds(plant.crews, 1.2, 1.8) fails :empty_domain("crews")
  expect plant.model.set_bounds(desks, 0, 1e20) fails :too_large("make(desk)", _)
  expect plant.model.set_bounds(desks, infinity, infinity) fails :not_finite(_)
  expect plant.model.set_bounds(desks, 0, 0.0 / 0.0) fails :not_finite(_)
  expect plant.model.set_bounds(plant.crews.times(2), 0, 10) fails :bounds_on_expression
  expect plant.model.set_bounds(trucks, 0, 10) fails :unknown_variable("trucks")
  expect plant.file().text == before
}

test "only a variable can be given bounds" {
  var model = Model()
  (x, y) = (model.variable("x", binary), model.variable("y", binary))
  expression = each(y.negated(), y.plus(1), y.plus(x), y.abs(), constant(0))
  expect model.set_bounds(expression, 0, 10) fails :bounds_on_expression
}

test "another model's variable with the same name and position stands for this model's own" {
  var model = Model(), other = Model()
  _ = model.variable("trucks", integer(0, 3))
  model.set_bounds(other.variable("trucks", continuous(0, 50)), 0.5, 10.5)
  expect model.to_lp().text.contains("\n 1 <= trucks <= 10\n")
  expect model.to_lp().text.contains("\nGenerals\n trucks\n")
}

test "a helper can't be given bounds through another model's variable" {
  var model = Model(), other = Model()
  model.add("load", model.variable("x", continuous(-5, 5)).abs().at_most(4))
  _ = other.variable("x", binary)

  like_helper = other.variable("load.max", binary)
  expect model.set_bounds(like_helper, 0, 1) fails :unknown_variable("load.max")
  expect model.set_bounds(other.variable("later", binary), 0, 1) fails :unknown_variable("later")
}

test "a copy of a model has bounds of its own" {
  plant = Plant()
  var what_if = copy plant
  what_if.model.set_bounds(plant.crews, 0, 0)

  expect what_if.file().text.contains("\n 0 <= crews <= 0\n")
  expect plant.file().text == Plant().file().text
}

expect "{Refusal.bounds_on_expression}"
  == "only a variable can be given bounds, and this expression isn't one"
