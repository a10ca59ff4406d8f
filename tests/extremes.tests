// States generated rules over numbers that are near or past what a file can hold.

import lpmodel { Model }
import ./dice { Dice }
import ./rules { Name, Range, Statement }

// This knows the format's limits, and nothing about where the package puts its numbers.
fn expect_readable(text: Str) {
  for word in text.words() {
    if word != "-inf" and word.to_float() is some(number) { expect number.abs() < 1e20 }
  }
}

const widest = 9e19

fn expect_wide_bounds_do_no_harm(seed: u64) {
  var dice = Dice(seed, :halves)
  ranges = dice.ranges()
  statement = dice.statement()
  _ = text_of(statement, ranges) catch _ { return }

  widened = ranges.map(range => Range {
    ..range,
    lower: range.lower else -widest,
    upper: range.upper else widest,
  })

  expect_readable(text_of(statement, widened))
}

fn text_of(statement: Statement, ranges: [Range]) -> Text {
  var model = Model()
  variables = Name.all.map(name => ranges[Int(name)].declare(name.name, edit model))
  statement.written(variables, model)
}

test "what's accepted with a bound missing is accepted with a very wide one" {
  set_time_limit(120s)
  for seed in 0..3000 { expect_wide_bounds_do_no_harm(u64(seed)) }
}
