import lpmodel { Expr, LpFile, Model, Refusal, Report, Solution, binary, continuous, infinity }
import ./shop { Shop, optimal_answer }

// A model with one binary and no constraint, and my own plan for it.
data Door { open: Expr, file: LpFile, plan: Solution }

fn Door.new(value: F64) -> Door {
  var model = Model()
  open = model.variable("open", binary)
  file = model.to_lp()
  plan = file.plan([(open, value)])
  Door { open, file, plan }
}

// Returns open's cleaned value, and the findings as they print.
fn Door.outcome(self, report: Report) -> (F64, List<Text>) {
  (report.cleaned.value(@open), report.findings.map(finding => "{finding}"))
}

test "the tolerance is 0.00001 if I give none" {
  near = Door(0.99999)
  expect near.outcome(near.file.check(near.plan)) == (1.0, [])

  far = Door(0.99998)
  expect far.outcome(far.file.check(far.plan))
    == (0.99998, ["variable open = 0.99998 misses its allowed values by 0.00002"])
}

test "a tolerance can be written as 0" {
  door = Door(0.99999)
  expect door.outcome(door.file.check(door.plan, tolerance: 0))
    == (0.99999, ["variable open = 0.99999 misses its allowed values by 0.00001"])
}

// As floats, 1 - 0.7 is more than 0.3.
test "a tolerance stands for the decimal that it prints as" {
  door = Door(0.7)
  expect door.outcome(door.file.check(door.plan, tolerance: 0.3)) == (1.0, [])
  expect door.outcome(door.file.check(door.plan, tolerance: 0.29))
    == (0.7, ["variable open = 0.7 misses its allowed values by 0.3"])
}

test "a tolerance can be anything from 0 to just below 0.5" {
  file = Shop().file
  solution = file.read_text(optimal_answer, :cbc)
  expect file.check(solution, each(0.0, -0.0, 0.49999999999999994)) succeeds
}

test "a bad tolerance is refused as it prints, whether or not the plan is allowed" {
  (tolerance, printed) = each(
    (0.5, "0.5"),
    (-0.1, "-0.1"),
    (-5e-324, "-5e-324"),
    (1.0, "1"),
    (infinity, "Infinity"),
    (0.0 / 0.0, "NaN"),
  )
  door = Door(each(1.0, 0.9999999))
  expect door.file.check(door.plan, tolerance) fails :bad_tolerance(given) and given == printed
}

expect "{Refusal.bad_tolerance("0.7")}" == "a tolerance has to be at least 0 and below 0.5, not 0.7"
