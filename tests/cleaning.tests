import lpmodel { Domain, Model, binary, continuous, infinity, integer }
import ./shop { Shop, closed_shop_answer }

// Returns the cleaned value, and its miss if it's reported.
fn cleaned(domain: Domain, value: F64, tolerance: F64 = 0.00001) -> (F64, F64?) {
  var model = Model()
  x = model.variable("x", domain)
  file = model.to_lp()
  report = file.check(file.plan([(x, value)]), tolerance)
  (report.cleaned.value(x), if report.findings is [:variable(_, miss)] { miss } else { none })
}

test "a value moves by as much as the tolerance, and no more" {
  expect cleaned(continuous(1, 2), 1.5) == (1.5, none)
  expect cleaned(continuous(1, 2), 1.000001) == (1.000001, none)
  expect cleaned(continuous(1, 2), 0.99999) == (1.0, none)
  expect cleaned(continuous(1, 2), 2.00001) == (2.0, none)
  expect cleaned(continuous(1, 2), 2.0000100001) == (2.0000100001, 0.0000100001)
  expect cleaned(continuous(-infinity, infinity), -1e300) == (-1e300, none)
  expect cleaned(binary, 5e-324, tolerance: 0.0) == (5e-324, 5e-324)
}

test "an integer's value is measured from the nearest whole number that it allows" {
  expect cleaned(integer(-9, 9), -2.99999) == (-3.0, none)
  expect cleaned(integer(-9, 9), -3.00001) == (-3.0, none)
  expect cleaned(integer(-9, 9), 2.7) == (2.7, 0.3)
  expect cleaned(integer(-9, 9), 2.5, tolerance: 0.49) == (2.5, 0.5)
  expect cleaned(integer(-9, 9), 10.000001) == (10.000001, 1.000001)
  expect cleaned(integer(0.1, 2.9), 2.9) == (2.9, 0.9)
  expect cleaned(integer(0.1, 2.9), 0.1) == (0.1, 0.9)
}

test "the goal is worked out at the cleaned plan, and the given plan stays as it was" {
  shop = Shop()
  solution = shop.file.read_text(closed_shop_answer, :plain)
  report = shop.file.check(solution)
  expect shop.values(report.cleaned) == [300.0, 500.0, 0.0]
  expect report.goal_value == 2100.0
  expect shop.values(solution) == [300.0, 500.0, 0.0000004]
}

test "there's a goal's value only if there's a goal" {
  var model = Model()
  x = model.variable("x", continuous(-5, 5))
  plan = model.to_lp().plan([(x, -3)])
  expect model.to_lp().check(plan).goal_value is none
  expect model.to_lp(:maximize(x.abs().plus(0.1))).check(plan).goal_value == 3.1

  file = model.to_lp(:minimize(x.times(-10)))
  expect file.check(file.plan([(x, 1e308)])).goal_value == -infinity
}
