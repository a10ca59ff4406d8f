import lpmodel { Meaning, Model, binary, continuous }

fn answer(pairs: [(Text, F64)]) -> Map<Text, F64> { Map.of_pairs(pairs) }

test "the table says what each name stands for" {
  var model = Model()
  x = model.variables("x", ["a b", "a-b"], binary)
  y = model.variable("end", binary)
  model.add("end", x.at("a b").at_most(y))

  expected: List<(Text, Meaning)> = [
    ("x(a_b)", :variable("x", "a b")),
    ("x(a_b).2", :variable("x", "a-b")),
    ("_end", :variable("end", none)),
    ("constant", :constant),
    ("_end.2", :row("end")),
    ("constant.is_one", :constant),
    ("objective", :objective),
  ]

  expect model.to_lp(:minimize(y.plus(1))).meanings == Map.of_pairs(expected)
}

test "each key reads back the value of the column that its row names" (labels: List<Text>) {
  keys = Set.of(labels + labels.map(label => "({label})")).keys()
  var model = Model()
  x = model.variables("x", keys, continuous(0, keys.size))
  for at, key in keys { model.add("fix", x.at(key).equal_to(at)) }
  file = model.to_lp()

  // This solves the file, whose rows all look like "fix: NAME = VALUE".
  var solved = Map<Text, F64>()
  for line in file.text.lines() {
    if line.words().list() is [_, name, "=", value] {
      solved[name] = value.to_float() else panic("{line}")
    }
  }

  solution = file.read(solved)
  expect solution.values(x).keys() == keys
  expect solution.values(x).values() == List.filled_by(keys.size, at => F64(at))
  for at, key in keys { expect solution.value(x.at(key)) == F64(at) }
}

test "an expression is worked out exactly" {
  var model = Model()
  x = model.variables("x", [1, 2], continuous(0, 1))
  solution = model.to_lp().read(answer([("x(1)", 0.1), ("x(2)", 0.1), ("objective", 0.0)]))
  expect solution.value(x.at(1).plus(x.at(2).times(2))) == 0.3
  expect solution.value(x.at(1).times(1e300).times(1e300)) fails :too_large(_, _)
}

test "a value that's left out is only taken as 0 on request" {
  var model = Model()
  x = model.variables("x", [1, 2], binary)
  file = model.to_lp()
  expect file.read(answer([("x(1)", 1.0)])) fails :missing_value("x(2)")
  expect file.read_sparse(answer([("x(1)", 1.0)])).values(x).values() == [1.0, 0.0]
}

test "an answer that doesn't belong to the file is refused" {
  var model = Model()
  _ = model.variable("x", binary)
  file = model.to_lp()
  expect file.read_sparse(answer([("y", 1.0)])) fails :unknown_variable("y")
  expect file.read(answer([("x", 0.0 / 0.0)])) fails :not_finite(_)

  later = model.variable("later", binary)
  expect file.read(answer([("x", 1.0)])).value(later) fails :unknown_variable("later")
}
