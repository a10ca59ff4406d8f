// Builds models that are deeper than a stack can follow.

import lpmodel { Family, LpFile, Model, Report, all_of, constant, continuous, maximum }

data Hours { model: Model, x: Family<Int>, keys: List<Int> }

fn Hours.new(count: Size) -> Hours {
  keys = List.filled_by(count, at => at + 1)
  var model = Model()
  x = model.variables("x", keys, continuous(0, 10))
  Hours { model, x, keys }
}

fn Hours.check_all_at(self, value: Int, file: LpFile) -> Report {
  file.check(file.plan(@keys.map(hour => (@x.at(hour), value))))
}

fn within_ten_seconds<E>(work: fn() fails E) {
  start = Clock.monotonic()
  work()
  elapsed = Clock.monotonic() - start
  if elapsed >= 10s { panic("a model took {elapsed}") }
}

fn carry_a_backlog(count: Size) {
  hours = Hours(count)
  var backlog = constant(0)
  for hour in hours.keys {
    backlog = maximum([constant(0), backlog.plus(hours.x.at(hour)).minus(5)])
  }

  report = hours.check_all_at(6, hours.model.to_lp(:minimize(backlog)))
  if not report.findings.is_empty() or report.goal_value != F64(count) {
    panic("the backlog's report is wrong")
  }
}

fn extend_a_constraint(count: Size) {
  var hours = Hours(count), rule = all_of([])
  for hour in hours.keys { rule = all_of([rule, hours.x.at(hour).at_least(1)]) }
  hours.model.add("floor", rule)

  report = hours.check_all_at(6, hours.model.to_lp())
  if not report.findings.is_empty() { panic("the extended constraint has a finding") }
}

fn main() {
  within_ten_seconds(() => carry_a_backlog(105_120))
  within_ten_seconds(() => carry_a_backlog(131_400))
  within_ten_seconds(() => extend_a_constraint(500_000))
}
