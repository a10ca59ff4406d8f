// Carries variables and plans between models that declare the same variables.

import lpmodel { Expr, LpFile, Model, constant, continuous, integer, maximum }
import ./helpers { misses }

// Returns the file and its second variable. Overtime only needs a helper if the top is above 40.
fn week(top: Int, second_name: Str) -> (LpFile, Expr) {
  var model = Model()
  hours = model.variable("hours", continuous(0, top))
  model.add("overtime", maximum([hours.minus(40), constant(0)]).at_most(5))
  second = model.variable(second_name, integer(0, 3))
  (model.to_lp(), second)
}

test "a plan gets its report from a model that's built again with other bounds" {
  (short, short_crews) = week(40, "crews")
  (long, long_crews) = week(60, "crews")

  easy = short.read_text("hours 40\ncrews 1", :plain)
  expect long.check(easy).findings.is_empty()
  expect easy.value(short_crews) == 1.0 and easy.value(long_crews) == 1.0

  busy = long.read_text("hours 50\ncrews 1", :plain)
  expect misses(short.check(busy)) == [("hours", 10.0), ("overtime 1", 5.0)]
}

test "a model with another variable in that position refuses the plan" {
  (file, _) = week(each(40, 60), "crews")
  (other, _) = week(each(40, 60), "trucks")
  expect other.check(file.read_text("hours 40\ncrews 1", :plain)) fails :unknown_variable("crews")
}
