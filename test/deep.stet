// Builds models that are deeper than a stack can follow.

import lpmodel {
  Condition, Expr, Family, LpFile, Model, Report, all_of, any_of, constant, continuous, integer,
  maximum, minimum,
}
import ./timing { within_ten_seconds }

data Hours { model: Model, x: Family<Int>, keys: List<Int> }

fn Hours.new(count: Size) -> Hours {
  keys = List.filled_by(count, at => at + 1)
  var model = Model()
  x = model.variables("x", keys, continuous(0, 10))
  Hours { model, x, keys }
}

fn Hours.check_all_at(self, value: Int, file: LpFile) -> Report {
  file.check(file.plan(@keys.map(hour => (@x.at(hour), value))))
}

fn carry_a_backlog(count: Size) {
  hours = Hours(count)
  var backlog = constant(0)
  for hour in hours.keys {
    backlog = maximum([constant(0), backlog.plus(hours.x.at(hour)).minus(5)])
  }

  report = hours.check_all_at(6, hours.model.to_lp(:minimize(backlog)))
  if not report.findings.is_empty() or report.goal_value != F64(count) {
    panic("the backlog's report is wrong")
  }
}

fn extend_a_constraint(count: Size) {
  var hours = Hours(count), rule = all_of([])
  for hour in hours.keys { rule = all_of([rule, hours.x.at(hour).at_least(1)]) }
  hours.model.add("floor", rule)

  report = hours.check_all_at(6, hours.model.to_lp())
  if not report.findings.is_empty() { panic("the extended constraint has a finding") }
}

// A stack of 64 MiB leaves each of this many levels less than 170 bytes.
const past_any_stack = 400_000

type Wrapper = abs | maximum | minimum | doubled_and_taken_back

fn Wrapper.around(self, take inner: Expr, x: Expr) -> Expr {
  match self {
    :abs => inner.negated().abs()
    :maximum => maximum([inner, x])
    :minimum => minimum([x, inner])
    :doubled_and_taken_back => inner.plus(inner).minus(inner)
  }
}

fn nest_an_expression(wrapper: Wrapper) {
  var model = Model()
  x = model.variable("x", continuous(0, 10))
  var same = x.abs()
  for _ in 0..past_any_stack { same = wrapper.around(same, x) }
  model.add("cap", same.at_most(4))

  file = model.to_lp()
  plan = file.plan([(x, 6)])
  if plan.value(same) != 6.0 or file.check(plan).findings.size != 1 { panic("{wrapper} is wrong") }
}

type Link = all_of | any_of | by_turns | as_the_if | as_the_then | negated

// Each of these keeps the rule true of a plan that the part is true of.
fn Link.around(self, take inner: Condition, part: Condition, level: Int) -> Condition {
  both: List<Condition> = if level % 3 == 0 { [inner, part] } else { [part, inner] }
  match self {
    :all_of => all_of(both)
    :any_of => any_of(both)
    :by_turns => if level % 2 == 0 { all_of(both) } else { any_of(both) }
    :as_the_if => inner.implies(part)
    :as_the_then => part.implies(inner)
    :negated => any_of(both.map(each => each.negated())).negated()
  }
}

// Returns whether the rule was accepted.
fn nest_a_condition(link: Link, depth: Size) -> Bool {
  var model = Model()
  n = model.variable("n", integer(0, 10))
  part = n.at_least(3)
  var rule = copy part
  for level in 0..depth { rule = link.around(rule, part, level) }
  model.add("rule", rule) catch :too_deep("rule", 20_000) { return false }

  file = model.to_lp()
  if not file.check(file.plan([(n, 6)])).findings.is_empty() { panic("{link} has a finding") }
  true
}

fn main() {
  for wrapper in Wrapper.all { nest_an_expression(wrapper) }
  for link in Link.all {
    if not nest_a_condition(link, 20_000) { panic("{link} is refused") }
    for depth in [20_001, past_any_stack] {
      is_one_list = link is :all_of | :any_of | :negated
      if nest_a_condition(link, depth) != is_one_list { panic("{link} has the wrong limit") }
    }
  }

  within_ten_seconds("a backlog of 12 years", () => carry_a_backlog(105_120))
  within_ten_seconds("a backlog of 15 years", () => carry_a_backlog(131_400))
  within_ten_seconds("extending a constraint", () => extend_a_constraint(500_000))
}
