import lpmodel { Model, Refusal, Solution, binary, continuous }
import ./shop { Shop, closed_shop_answer, optimal_answer, stopped_answer }

fn plain(text: Str) -> Solution { Shop().file.read_text(text, :plain) }

fn with_fourth_line(line: Str) -> Text { closed_shop_answer.replace("open 4e-07", line) }

test "plain text is read as the solver gave it, whatever its spacing and line ends" {
  text = closed_shop_answer
    .replace(" ", each(" ", "\t", " \t "))
    .replace("\n", each("\n", "\r\n", " \n\t\n "))
  expect Shop().values(plain(text + each("", "\r\n", "\n  #done"))) == [300.0, 500.0, 0.0000004]
}

fn open_from(value: Str) -> F64 { Shop().values(plain(with_fourth_line("open {value}")))[2] }

expect open_from("+1") == 1.0
expect open_from("-2.5E+3") == -2500.0
expect open_from(".5") == 0.5
expect open_from("-0") == 0.0
expect open_from("0.10000000000000001") == 0.1
expect open_from("1e-999") == 0.0

test "a bad line is refused by its number" {
  number = each("0,5", "nan", "inf", "-Infinity", "1e999", "1e99999999999999999999", "1e", "--1")
  expect plain(with_fourth_line("open {number}")) fails :bad_line(4, :not_finite(_))
  expect plain(with_fourth_line("open")) fails :bad_line(4, :malformed)
  expect plain(with_fourth_line("open 1 # yes")) fails :bad_line(4, :malformed)
  expect plain(closed_shop_answer + "\n\nmake(desk) 500") fails :bad_line(
    7,
    :repeated("make(desk)"),
  )
}

test "a helper's line is refused for a bad value or a repeated name" {
  expect plain(closed_shop_answer.replace("999", "nan")) fails :bad_line(5, :not_finite("nan"))
  expect plain(closed_shop_answer + "\nbalance.max 1") fails :bad_line(6, :repeated("balance.max"))
}

test "plain text has to have each variable, and no name from another file" {
  expect plain("") fails :missing_value("make(chair)")
  expect plain(closed_shop_answer.replace("open 4e-07\n", "")) fails :missing_value("open")
  expect plain(closed_shop_answer + "\nmake(sofa) 1") fails :unknown_variable("make(sofa)")
  expect plain(with_fourth_line("make(sofa) 1")) fails :unknown_variable("make(sofa)")
}

test "a text has the file's names, and a missing variable is named in mine" {
  var model = Model()
  end = model.variables("end", ["a b", "a-b"], binary)
  file = model.to_lp()
  expect file.read_text("_end(a_b).2 1\n_end(a_b) 0", :plain).values(end).values() == [0.0, 1.0]
  expect file.read_text("_end(a_b) 0", :plain) fails :missing_value("end(a-b)")
}

test "any finite float reads back from its text, and no other is read" (value: F64) {
  if value.is_finite() {
    expect open_from("{value}") == value
  } else {
    expect open_from("{value}") fails :bad_line(4, :not_finite(_))
  }
}

test "a value in a solver's text is the nearest float, even with a tolerance of 0" {
  var model = Model()
  x = model.variable("x", continuous(0, 1))
  model.add("cap", x.at_most(0.1))
  file = model.to_lp()

  (text, value) = each(("x 0.10000000000000001", 0.1), ("x 1e-999", 0.0))
  solution = file.read_text(text, :plain)
  expect solution.value(x) == value
  expect file.check(solution, tolerance: 0).findings.is_empty()
}

fn cbc(text: Str) -> Solution { Shop().file.read_text(text, :cbc) }

test "CBC's text gives a plan and its status" {
  solution = cbc(each("", " \r\n") + optimal_answer.replace(" ", each(" ", "\t", "  ")))
  expect solution.status == "Optimal"
  expect Shop().values(solution) == [299.99999, 500.0, 0.9999999]
}

test "CBC may mark a line, and leave out variables that are 0" {
  solution = cbc(stopped_answer)
  expect solution.status == "Stopped on time"
  expect Shop().values(solution) == [-0.0000001, 0.000002, 0.0]
  expect Shop().values(cbc("Optimal - objective value 0")) == [0.0, 0.0, 0.0]
}

expect plain(closed_shop_answer).status is none
expect cbc("Optimal (gap - 1%) - objective value -1e+3").status == "Optimal (gap - 1%)"

test "a status that has no plan is refused, and quoted whole" {
  status = each(
    "Infeasible",
    "Integer infeasible",
    "Unbounded",
    "Stopped on time (no integer solution - continuous used)",
    "Optimal (no integer solution)",
    "Not Optimal",
  )
  text = optimal_answer.replace("Optimal", status).replace("3099.99988000", each("3099.9", "inf"))
  expect cbc(text) fails :no_plan(quoted) and quoted == status
}

test "CBC's text has to begin with a status" {
  text =
    each("", "\n\n", "Optimal", "- objective value 1", "Optimal - objective value", "0 open 1 0")
  expect cbc(text) fails :bad_line(1, :malformed)
  expect cbc(closed_shop_answer) fails :bad_line(1, :malformed)
  expect cbc("\nOptimal - objective value nan") fails :bad_line(2, :not_finite("nan"))
}

fn cbc_with_sixth_line(line: Str) -> Solution { cbc("{optimal_answer}\n\n{line}") }

test "a bad line of CBC's is refused by its number" {
  line = each("**", "3 balance.max 1", "3 balance.max 1 0 0", "x balance.max 1 0", "# a comment")
  expect cbc_with_sixth_line(line) fails :bad_line(6, :malformed)
  expect cbc_with_sixth_line("3 balance.max 1e999 0") fails :bad_line(6, :not_finite("1e999"))
  expect cbc_with_sixth_line("3 balance.max 1 x") fails :bad_line(6, :not_finite("x"))
  expect cbc_with_sixth_line("** 3 open 1 0") fails :bad_line(6, :repeated("open"))
}

test "CBC's text may list rows, but no name from another file" {
  expect cbc_with_sixth_line("0 demand.2 500 3") succeeds
  expect cbc_with_sixth_line("3 make(sofa) 1 0") fails :unknown_variable("make(sofa)")
}

expect "{Refusal.no_plan("Unbounded")}"
  == `the solver's status is "Unbounded", so its answer has no plan`

expect "{Refusal.bad_line(4, :malformed)}" == "line 4 doesn't fit this form of answer"
expect "{Refusal.bad_line(4, :not_finite("0,5"))}" == "line 4 has 0,5 in place of a finite number"
expect "{Refusal.bad_line(7, :repeated("open"))}" == "line 7 gives open a second value"
