import lpmodel { Model, Refusal, Solution, binary }
import ./shop { Shop, closed_shop_answer }

fn plain(text: Str) -> Solution { Shop().file.read_text(text, :plain) }

fn with_fourth_line(line: Str) -> Text { closed_shop_answer.replace("open 4e-07", line) }

test "plain text is read as the solver gave it, whatever its spacing and line ends" {
  text = closed_shop_answer
    .replace(" ", each(" ", "\t", " \t "))
    .replace("\n", each("\n", "\r\n", " \n\t\n "))
  expect Shop().values(plain(text + each("", "\r\n", "\n  #done"))) == [300.0, 500.0, 0.0000004]
}

fn open_from(value: Str) -> F64 { Shop().values(plain(with_fourth_line("open {value}")))[2] }

expect open_from("+1") == 1.0
expect open_from("-2.5E+3") == -2500.0
expect open_from(".5") == 0.5
expect open_from("-0") == 0.0
expect open_from("0.10000000000000001") == 0.1
expect open_from("1e-999") == 0.0

test "a bad line is refused by its number" {
  number = each("0,5", "nan", "inf", "-Infinity", "1e999", "1e99999999999999999999", "1e", "--1")
  expect plain(with_fourth_line("open {number}")) fails :bad_line(4, :not_finite(_))
  expect plain(with_fourth_line("open")) fails :bad_line(4, :malformed)
  expect plain(with_fourth_line("open 1 # yes")) fails :bad_line(4, :malformed)
  expect plain(closed_shop_answer + "\n\nmake(desk) 500") fails :bad_line(
    7,
    :repeated("make(desk)"),
  )
}

test "a helper's line is held to the same rules" {
  expect plain(closed_shop_answer.replace("999", "nan")) fails :bad_line(5, :not_finite("nan"))
  expect plain(closed_shop_answer + "\nbalance.max 1") fails :bad_line(6, :repeated("balance.max"))
}

test "plain text has to have each variable, and no name from another file" {
  expect plain("") fails :missing_value("make(chair)")
  expect plain(closed_shop_answer.replace("open 4e-07\n", "")) fails :missing_value("open")
  expect plain(closed_shop_answer + "\nmake(sofa) 1") fails :unknown_variable("make(sofa)")
  expect plain(with_fourth_line("make(sofa) 1")) fails :unknown_variable("make(sofa)")
}

test "a text has the file's names, and a missing variable is named in mine" {
  var model = Model()
  end = model.variables("end", ["a b", "a-b"], binary)
  file = model.to_lp()
  expect file.read_text("_end(a_b).2 1\n_end(a_b) 0", :plain).values(end).values() == [0.0, 1.0]
  expect file.read_text("_end(a_b) 0", :plain) fails :missing_value("end(a-b)")
}

test "any finite float reads back from its text, and no other is read" (value: F64) {
  if value.is_finite() {
    expect open_from("{value}") == value
  } else {
    expect open_from("{value}") fails :bad_line(4, :not_finite(_))
  }
}

expect "{Refusal.bad_line(4, :malformed)}" == "line 4 doesn't fit this form of answer"
expect "{Refusal.bad_line(4, :not_finite("0,5"))}" == "line 4 has 0,5 in place of a finite number"
expect "{Refusal.bad_line(7, :repeated("open"))}" == "line 7 gives open a second value"
