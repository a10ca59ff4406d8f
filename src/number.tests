fn parsed(text: Str) -> Number { Number.parse(text) else panic("{text} isn't a number") }

expect parsed("0.1").plus(parsed("0.2")) == parsed("0.3")
expect parsed("12.50") == parsed("1.25e+1")
expect "{parsed("1e+21").plus(parsed("-0.001"))}" == "999999999999999999999.999"
expect "{parsed("-0.05")}" == "-0.05"
expect "{parsed("-1.5e-300")}" == "-15e-301"
expect "{parsed("-0.00")}" == "0"
expect Number.parse(".5e-9223372036854775807") is none

test "a finite float is written as a number that reads back the same, and no other is read" (
  x: F64,
) {
  number = Number.parse("{x}")
  expect (number is not none) == x.is_finite()
  if number is some(exact) { expect "{exact}".to_float() == x and exact.to_float() == x }
}

type Places = Int where 0 <= it <= 3
type Sample { digits: i16, places: Places }

fn Sample.number(self) -> Number { parsed("{@digits}e-{@places}") }
fn Sample.thousandths(self) -> Int { Int(@digits) * Int(10).pow(3 - @places) }

test "arithmetic agrees with whole thousandths" (a: Sample, b: Sample) {
  (x, y) = (a.thousandths(), b.thousandths())
  expect a.number().plus(b.number()) == parsed("{x + y}e-3")
  expect a.number().times(b.number()) == parsed("{x * y}e-6")
  expect a.number().is_below(b.number()) == (x < y)
  expect a.number().abs() == parsed("{x.abs()}e-3")
  expect a.number().gcd(b.number()) == parsed("{x.gcd(y)}e-3")
  expect a.number().floor() == Number.from_int(x.floor_div(1000))
  expect a.number().ceiling() == Number.from_int(x.ceil_div(1000))
  if y > 0 {
    expect a.number().round_down(b.number()) == parsed("{x.floor_div(y) * y}e-3")
  }
}
