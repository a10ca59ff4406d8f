type Index = Int where 0 <= it <= 3
type Small = Int where -3 <= it <= 3

fn linear_of(terms: [(Index, Small)], constant: Int) -> Linear {
  Linear(
    terms.map(((index, factor)) => Term { index, coefficient: Number.from_int(factor) }),
    Number.from_int(constant),
  )
}

test "each index gets the total of its terms, and is left out if that's zero" (
  terms: [(Index, Small)],
) {
  linear = linear_of(terms, 0)
  for index in 0..=3 {
    total = terms.sum(((other, factor)) => if other == index { factor } else { 0 })
    found = linear.terms.filter(term => term.index == index).map(term => "{term.coefficient}")
    expect found.join(" ") == if total == 0 { "" } else { "{total}" }
  }
}

test "a difference undoes a sum" (first: [(Index, Small)], second: [(Index, Small)]) {
  (a, b) = (linear_of(first, 5), linear_of(second, -7))
  expect Linear.sum([b, a]).minus(b) == a
}
