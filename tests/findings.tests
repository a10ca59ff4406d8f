import lpmodel { Finding, Model, Report, VariableValue, binary, continuous, infinity, sum }
import ./shop { Shop, closed_shop_answer }

fn lines(report: Report) -> List<Text> { report.findings.map(finding => "{finding}") }

test "a finding has a variable's name and key as I wrote them" {
  var model = Model()
  stock = model.variables("end stock", ["New York"], continuous(0, 10))
  file = model.to_lp()
  found = VariableValue {
    name: "end stock",
    key: "New York",
    label: "end stock(New York)",
    value: 12.0,
  }

  expect file.check(file.plan([(stock.at("New York"), 12)])).findings
    == [Finding.variable(found, 2.0)]
}

test "a finding prints with its miss and its variables" {
  file = Shop().file
  expect lines(file.check(file.read_text(closed_shop_answer, :plain)))
    == [`constraint "setup" 1 misses by 1, with make(chair) = 300, make(desk) = 500, open = 0`]
}

test "a miss that's too large for a float is infinite, and a value that large is refused" {
  var model = Model()
  x = model.variable("x", continuous(-infinity, infinity))
  model.add("cap", x.times(10).at_most(5))
  file = model.to_lp()
  plan = file.plan([(x, 1e308)])

  expect lines(file.check(plan)) == [`constraint "cap" 1 misses by Infinity, with x = 1e+308`]
  expect plan.value(x.times(10)) fails :too_large(_, _)
}

// Returns the line for a broken constraint that has this many variables.
fn line_with(count: Size) -> Text {
  keys = List.filled_by(count, key => key)
  var model = Model()
  x = model.variables("x", keys, binary)
  model.add("some", sum(keys, key => x.at(key)).at_least(1))
  file = model.to_lp()
  report = file.check(file.read_sparse(Map()))
  expect report.findings is [:constraint(_, _, _, variables)] and variables.size == count
  lines(report)[0]
}

test "a line shows ten variables at most, and the finding keeps them all" {
  expect line_with(0) == `constraint "some" 1 misses by 1`
  expect line_with(10).count("=") == 10 and line_with(10).ends_with(", x(9) = 0")
  expect line_with(11) == line_with(10) + " and 1 more"
  expect line_with(500) == line_with(10) + " and 490 more"
}

fn lines_with(name: Str, key: Text) -> List<Text> {
  var model = Model()
  x = model.variables(name, [key], binary)
  model.add(name, x.at(key).at_most(0))
  file = model.to_lp()
  lines(file.check(file.plan([(x.at(key), 3)])))
}

expect lines_with("café", "a\nb") == [
  `variable café(a\u{a}b) = 3 misses its allowed values by 2`,
  `constraint "café" 1 misses by 3, with café(a\u{a}b) = 3`,
]

test "no name or key can break a finding's line" (name: Text, key: Text) {
  for line in lines_with("{name}\r\n", "\u{2028}{key}") {
    expect not line.has('\n') and not line.has('\r') and not line.contains("\u{2028}")
  }
}
