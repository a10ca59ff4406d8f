type Column = Int where 0 <= it <= 3
type Small = Int where -3 <= it <= 3

fn linear_of(terms: [(Column, Small)], constant: Int) -> Linear {
  Linear(
    terms.map(((column, factor)) => Term { column, coefficient: Number.from_int(factor) }),
    Number.from_int(constant),
  )
}

test "each column gets the total of its terms, and is left out if that's zero" (
  terms: [(Column, Small)],
) {
  linear = linear_of(terms, 0)
  for column in 0..=3 {
    total = terms.sum(((other, factor)) => if other == column { factor } else { 0 })
    found = linear.terms.filter(term => term.column == column).map(term => "{term.coefficient}")
    expect found.join(" ") == if total == 0 { "" } else { "{total}" }
  }
}

test "a difference undoes a sum" (first: [(Column, Small)], second: [(Column, Small)]) {
  (a, b) = (linear_of(first, 5), linear_of(second, -7))
  expect Linear.sum([b, a]).minus(b) == a
}
