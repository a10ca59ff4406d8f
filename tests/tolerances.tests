import lpmodel { Expr, LpFile, Model, Report, Solution, binary, continuous, infinity }

// A model with one binary and no constraint, and my own plan for it.
data Door { open: Expr, file: LpFile, plan: Solution }

fn Door.new(value: F64) -> Door {
  var model = Model()
  open = model.variable("open", binary)
  file = model.to_lp()
  plan = file.plan([(open, value)])
  Door { open, file, plan }
}

// Returns open's cleaned value, and the findings as they print.
fn Door.outcome(self, report: Report) -> (F64, List<Text>) {
  (report.cleaned.value(@open), report.findings.map(finding => "{finding}"))
}

test "the tolerance is 0.00001 if I give none" {
  near = Door(0.99999)
  expect near.outcome(near.file.check(near.plan)) == (1.0, [])

  far = Door(0.99998)
  expect far.outcome(far.file.check(far.plan))
    == (0.99998, ["variable open = 0.99998 misses its allowed values by 0.00002"])
}

test "a tolerance can be written as 0" {
  door = Door(0.99999)
  expect door.outcome(door.file.check(door.plan, tolerance: 0))
    == (0.99999, ["variable open = 0.99999 misses its allowed values by 0.00001"])
}

// As floats, 1 - 0.7 is more than 0.3.
test "a tolerance stands for the decimal that it prints as" {
  door = Door(0.7)
  expect door.outcome(door.file.check(door.plan, tolerance: 0.3)) == (1.0, [])
  expect door.outcome(door.file.check(door.plan, tolerance: 0.29))
    == (0.7, ["variable open = 0.7 misses its allowed values by 0.3"])
}

test "a bad tolerance is refused as it prints, even for a plan that's allowed" {
  door = Door(1.0)
  expect door.file.check(door.plan, tolerance: 0.5) fails :bad_tolerance("0.5")
  expect door.file.check(door.plan, tolerance: -0.1) fails :bad_tolerance("-0.1")
  expect door.file.check(door.plan, tolerance: 1) fails :bad_tolerance("1")
  expect door.file.check(door.plan, tolerance: infinity) fails :bad_tolerance("Infinity")
}

test "a value in a solver's text is the nearest float, even with a tolerance of 0" {
  var model = Model()
  x = model.variable("x", continuous(0, 1))
  model.add("cap", x.at_most(0.1))
  file = model.to_lp()

  (text, value) = each(("x 0.10000000000000001", 0.1), ("x 1e-999", 0.0))
  solution = file.read_text(text, :plain)
  expect solution.value(x) == value
  expect file.check(solution, tolerance: 0).findings.is_empty()
}
