// Changes thousands of bounds one at a time, which would take far too long if each change rewrote
// or copied the model, or even the constraints that use its variable.

import lpmodel { Model, binary, continuous, sum }
import ./timing { within_ten_seconds }

fn fix_half_of_a_family() {
  keys = List.filled_by(20_000, at => at + 1)
  var model = Model()
  x = model.variables("x", keys, continuous(0, 10))
  for key in keys { model.add("floor", x.at(key).at_least(1)) }
  for key in 1..=10_000 { model.set_bounds(x.at(key), 2, 2) }
  file = model.to_lp()

  twos = file.plan(keys.map(key => (x.at(key), 2)))
  if not file.check(twos).findings.is_empty() { panic("the plan of 2s has a finding") }

  findings = file.check(file.plan(keys.map(key => (x.at(key), 3)))).findings
  if findings.size != 10_000 { panic("the plan of 3s has {findings.size} findings") }
  for at, finding in findings {
    if not (finding is :variable(found, miss) and found.label == "x({at + 1})" and miss == 1.0) {
      panic("finding {at + 1} is wrong")
    }
  }
}

fn widen_all_of_one_constraint() {
  keys = List.filled_by(100_000, at => at + 1)
  var model = Model()
  x = model.variables("x", keys, continuous(0, 10))
  open = model.variable("open", binary)
  model.add("setup", sum(keys, key => x.at(key)).above(0).implies(open.equal_to(1)))
  for key in keys { model.set_bounds(x.at(key), 0, 15) }

  if not model.to_lp().text.contains("- 1500000 open <= 0") { panic("setup has a wrong constant") }
}

fn main() {
  within_ten_seconds("fixing half of a family", () => fix_half_of_a_family())
  widen_all_of_one_constraint()
}
