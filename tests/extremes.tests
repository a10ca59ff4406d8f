// States rules with numbers that are near or past what a file can hold.

import lpmodel { Goal, Model, binary, constant, continuous, maximum }
import ./dice { Dice }
import ./rules { Range, Statement, declare_all }

// This knows the format's limits, and nothing about where the package puts its numbers.
fn expect_readable(text: Str) {
  for line in text.lines() { expect line.size <= 510 }
  for word in text.words() {
    expect word.trim_prefix("-").size <= 255
    if word != "-inf" and word.to_float() is some(number) { expect number.abs() < 1e20 }
  }
}

const widest = 9e19

fn expect_wide_bounds_do_no_harm(seed: u64) {
  var dice = Dice(seed, :halves)
  ranges = dice.ranges()
  statement = dice.statement()
  _ = text_of(statement, ranges) catch _ { return }

  widened = ranges.map(range => Range {
    ..range,
    lower: range.lower else -widest,
    upper: range.upper else widest,
  })

  expect_readable(text_of(statement, widened))
}

fn text_of(statement: Statement, ranges: [Range]) -> Text {
  var model = Model()
  variables = declare_all(ranges, edit model)
  statement.written(variables, model)
}

test "what's accepted with a bound missing is accepted with a very wide one" {
  set_time_limit(120s)
  for seed in 0..3000 { expect_wide_bounds_do_no_harm(u64(seed)) }
}

// The ways for a number to get into a file.
type Place =
  | coefficient
  | limit
  | both_sides
  | derived
  | goal_coefficient
  | goal_constant
  | helper_bounds

// Writes a model that has the number `first + second` in this place, and names of this size.
fn text_with(first: F64, second: F64, place: Place, name_size: Size) -> Text {
  var model = Model(), goal = Goal.any_feasible
  name = "r".repeat(name_size)
  x = model.variable("x".repeat(name_size), continuous(-1, 1))
  y = model.variable("y".repeat(name_size), continuous(-1, 1))
  on = model.variable("on", binary)
  number = constant(first).plus(second)
  multiple = y.times(first).plus(y.times(second))
  match place {
    :coefficient => model.add(name, multiple.at_most(x))
    :limit => model.add(name, x.at_most(number))
    :both_sides => model.add(name, x.plus(multiple).equal_to(number))
    :derived =>
      model.add(name, on.equal_to(1).implies(x.times(first).plus(y.times(second)).at_most(0)))
    :goal_coefficient => goal = :minimize(multiple)
    :goal_constant => goal = :maximize(number)
    :helper_bounds => goal = :minimize(maximum([
      x.times(first).plus(y.times(second)),
      y.times(first).plus(x.times(second)),
    ]))
  }

  model.to_lp(goal).text
}

test "a number of up to 255 characters is written readably in any place, and no longer one is" {
  set_time_limit(120s)
  (place, sign, name_size) = (each(Place.all), each(1.0, -1.0), each(1, 34, 200))
  size = each(20, 72, 73, 140, 200, 254, 255, 256, 300)

  // The number is 1.00…01.
  last_digit = "1e-{size - 2}".to_float() else panic("it's a float")
  fits = size <= 255 or place == :helper_bounds
  text = text_with(sign, sign * last_digit, place, name_size) catch :too_long(_, characters) {
    expect not fits and characters == size
    return
  }

  expect_readable(text)
  expect fits
}

test "a number below 1e20 is written in any place, and no larger one is" {
  (place, sign, half) = (each(Place.all), each(1.0, -1.0), each(4.9e19, 5e19, 9e19))
  if half < 5e19 or place == :helper_bounds {
    expect_readable(text_with(sign * half, sign * half, place, 1))
  } else {
    expect text_with(sign * half, sign * half, place, 1) fails :too_large(_, _)
  }
}

// Returns the sign that a reader gives to the first number that has these digits.
fn sign_of_first(digits: Str, text: Str) -> Str {
  (before, after) = text.cut_text(digits)
  expect after is not none
  if before.trim_end().ends_with("-") { "-" } else { "" }
}

test "a number that's too large has the sign that the file gives a smaller one in its place" {
  (place, sign) = (each(Place.all.filter(one => one != :helper_bounds)), each(1.0, -1.0))
  text = text_with(sign * 4.9e19, sign * 4.9e19, place, 1)
  expected = sign_of_first("98000000000000000000", text) + "180000000000000000000"

  given = text_with(sign * 9e19, sign * 9e19, place, 1) catch :too_large(_, number) { number }
  expect given == expected
}
