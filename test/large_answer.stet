// Reads and checks plans for 100,000 variables, which would take far too long if any step were
// quadratic.

import lpmodel { Model, continuous }

const count = 100_000

fn main() {
  keys = List.filled_by(count, at => at + 1)
  var model = Model()
  x = model.variables("x", keys, continuous(0, 10))
  for key in keys { model.add("floor", x.at(key).at_least(1)) }
  file = model.to_lp()

  one_low = keys.map(key => "x({key}) {if key == 70_000 { 0.25 } else { 1.0 }}").join("\n")
  findings = file.check(file.read_text(one_low, :plain)).findings
  if not (findings is [:constraint("floor", 70_000, miss, _)] and miss == 0.75) {
    panic("floor 70000 isn't the one finding")
  }

  cbc_lines = keys.map(key => "{key - 1} x({key}) 0 0")
  all_zero = [
    file.read_text(keys.map(key => "x({key}) 0").join("\n"), :plain),
    file.read_text("Optimal - objective value 0\n{cbc_lines.join("\n")}", :cbc),
    file.plan(keys.map(key => (x.at(key), 0))),
  ]

  for plan in all_zero {
    lines = Set.of(file.check(plan).findings.map(finding => "{finding}"))
    if lines.size != count { panic("there are {lines.size} different findings") }
  }
}
