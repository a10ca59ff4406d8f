import lpmodel {
  Condition, Expr, Finding, Model, Report, all_of, any_of, binary, continuous, integer, maximum,
}
import ./excerpts { misses }
import ./shop { Shop, closed_shop_answer, optimal_answer, stopped_answer }

fn values_in(finding: Finding) -> List<(Text, F64)> {
  :constraint(_, _, _, variables) = finding else panic("that isn't a constraint's finding")
  variables.map(variable => (variable.label, variable.value))
}

test "a solver that runs a closed shop is caught" {
  file = Shop().file
  report = file.check(file.read_text(closed_shop_answer, :plain))
  expect misses(report) == [("setup 1", 1.0)]
  expect values_in(report.findings[0])
    == [("make(chair)", 300.0), ("make(desk)", 500.0), ("open", 0.0)]
}

test "an answer that's within the tolerance passes, and has findings with none" {
  shop = Shop()
  solution = shop.file.read_text(optimal_answer, :cbc)
  report = shop.file.check(solution)
  expect report.findings.is_empty()
  expect shop.values(report.cleaned) == [299.99999, 500.0, 1.0]
  expect report.goal_value == 3099.99998
  expect misses(shop.file.check(solution, tolerance: 0))
    == [("open", 0.0000001), ("setup 1", 0.0000001), ("demand 1", 0.00001)]
}

test "an if that only holds by a trace doesn't call for its then" {
  shop = Shop()
  report = shop.file.check(shop.file.read_text(stopped_answer, :cbc))
  expect shop.values(report.cleaned) == [0.0, 0.000002, 0.0]
  expect misses(report) == [("demand 1", 300.0), ("demand 2", 499.999998)]
}

test "variables are reported first, and then constraints, each in their order" {
  shop = Shop()
  report = shop.file.check(shop.file.plan([
    (shop.open, 0.5),
    (shop.make.at("chair"), 900.0),
    (shop.make.at("desk"), -5.0),
  ]))
  expect shop.values(report.cleaned) == [900.0, -5.0, 0.5]
  expect report.goal_value == 2285.0
  expect misses(report) == [
    ("make(desk)", 5.0),
    ("open", 0.5),
    ("setup 1", 0.5),
    ("demand 2", 505.0),
    ("balance 1", 655.0),
  ]
}

test "a strict comparison is judged exactly, on the cleaned plan" {
  var model = Model()
  chairs = model.variable("chairs", integer(0, 30))
  desks = model.variable("desks", integer(0, 10))
  overtime = model.variable("overtime", binary)
  model.add(
    "late shift",
    chairs.times(0.3333).plus(desks).at_least(8).implies(overtime.equal_to(1)),
  )
  file = model.to_lp()

  report = file.check(file.plan([(chairs, 0.0), (desks, 7.999999), (overtime, 0.0000084)]))
  expect misses(report) == [("late shift 1", 1.0)]
  expect [chairs, desks, overtime].map(variable => report.cleaned.value(variable))
    == [0.0, 8.0, 0.0]

  just_short = file.plan([(chairs, 3), (desks, 7), (overtime, 0)])
  expect file.check(just_short, each(0.00001, 0.001)).findings.is_empty()
}

test "the constraints are those accepted before the file was made, even if the bounds decide them" {
  var model = Model()
  lot = model.variable("lot", continuous(0, 100))
  on = model.variable("on", binary)
  expect model.add("size", lot.below(60)) fails :strict_on_continuous("size", "lot")
  model.add("size", on.equal_to(1).implies(lot.at_most(100)))
  model.add("size", on.equal_to(1).implies(lot.at_least(50)))
  file = model.to_lp()
  model.add("size", lot.at_most(10))

  expect file.check(file.plan([(lot, 70), (on, 1)])).findings.is_empty()
  expect misses(file.check(file.plan([(lot, 20), (on, 1)]))) == [("size 2", 30.0)]
  expect misses(file.check(file.plan([(lot, 120), (on, 1)]))) == [("lot", 20.0), ("size 1", 20.0)]
}

// Returns the miss of a rule about an integer that's 0, or none if the rule holds.
fn miss_at_zero<E>(rule_of: fn(Expr) -> Condition fails E) -> F64? {
  var model = Model()
  n = model.variable("n", integer(-99, 99))
  model.add("rule", rule_of(n))
  file = model.to_lp()
  misses(file.check(file.plan([(n, 0)]))).first().map(found => found.1)
}

test "only a comparison that isn't strict may miss by the tolerance" {
  expect miss_at_zero(n => n.at_most(-0.00001)) is none
  expect miss_at_zero(n => n.at_least(0.00001)) is none
  expect miss_at_zero(n => n.equal_to(0.00001)) is none
  expect miss_at_zero(n => n.equal_to(0.000011)) == 0.000011
  expect miss_at_zero(n => n.below(0)) == 0.0
  expect miss_at_zero(n => n.above(0.000001)) == 0.000001
  expect miss_at_zero(n => n.unequal_to(0)) == 0.0
  expect miss_at_zero(n => n.unequal_to(0.000001)) is none
}

test "an all-of takes its largest miss, and an any-of its smallest" {
  expect miss_at_zero(n => all_of([n.at_least(2), n.at_least(7), n.at_most(50), n.above(3)])) == 7.0
  expect miss_at_zero(n => any_of([n.at_least(7), n.at_least(2), n.above(3)])) == 2.0
  expect miss_at_zero(_ => all_of([])) is none
  expect miss_at_zero(_ => any_of([])) == 0.0
}

test "an if-then takes the miss of its then, wherever negations leave one" {
  expect miss_at_zero(n => n.at_most(1).implies(n.at_least(7))) == 7.0
  expect miss_at_zero(n => any_of([n.above(1), n.at_least(7)])) == 1.0
  expect miss_at_zero(n => n.at_least(7).exactly_when(n.at_most(1))) == 7.0
  expect miss_at_zero(n => n.at_most(1).implies(n.at_least(7)).negated().negated()) == 7.0
  expect miss_at_zero(n => n.at_most(1).implies(n.at_least(7)).implies(n.at_most(2)).negated())
    == 7.0
  expect miss_at_zero(n => n.at_least(7).implies(n.at_most(2)).negated()) == 7.0
}

test "an if-then, an any-of and an empty any-of each keep their own miss inside an any-of" {
  var model = Model()
  n = model.variable("n", integer(-99, 99))
  parts = [n.at_most(1).implies(n.at_least(7)), any_of([n.above(1), n.at_least(7)]), any_of([])]
  for part in parts { model.add("pick", any_of([n.at_least(9), part])) }

  file = model.to_lp()
  expect misses(file.check(file.plan([(n, 0)])))
    == [("pick 1", 7.0), ("pick 2", 1.0), ("pick 3", 0.0)]
}

test "a finding has each variable that's mentioned, once, in the order declared" {
  var model = Model()
  x = model.variables("x", [9, 3, 7, 1], continuous(0, 10))
  canceled = x.at(1).plus(x.at(7)).minus(x.at(7))
  model.add("rule", all_of([canceled.at_least(5), maximum([x.at(9).abs(), x.at(1)]).at_most(10)]))
  file = model.to_lp()
  report = file.check(file.plan([1, 3, 7, 9].map(key => (x.at(key), key))))
  expect values_in(report.findings[0]) == [("x(9)", 9.0), ("x(7)", 7.0), ("x(1)", 1.0)]
}
