test "a number that a solver would read as infinity is refused" {
  check_size(Number.from_int(Int.max_value()), "cap")
  large = Number.from_int(10_000_000_000).times(Number.from_int(-10_000_000_000))
  expect check_size(large, "cap") fails :too_large("cap", "-100000000000000000000")
}
