// Sums of a file's columns, with like terms collected. Every row of a file is made from one.

import ./number { Number, one, zero }

internal data Term { column: Size, coefficient: Number }

internal type Linear { internal readonly terms: List<Term>, internal readonly constant: Number }
  // No column appears twice.
  claim is_rising(@terms)

spec fn is_rising(terms: [Term]) -> Bool {
  every later in 0..terms.size {
    every earlier in 0..later { terms[earlier].column < terms[later].column }
  }
}

// Collects like terms, and leaves out those that cancel.
internal fn Linear.new(take terms: List<Term>, take constant: Number) -> Linear {
  var collected = List<Term>()
  for term in terms.sorted_by(each => each.column) {
    if collected.last()?.column == term.column {
      edit like = collected[collected.size - 1]
      like.coefficient = like.coefficient.plus(term.coefficient)
    } else {
      collected.push(term)
    }

    if collected[collected.size - 1].coefficient.is_zero() { _ = collected.pop() }
  }

  Linear { terms: collected, constant }
}

internal fn Linear.of_constant(take constant: Number) -> Linear { Linear { terms: [], constant } }

internal fn Linear.of_column(column: Size) -> Linear {
  Linear { terms: [Term { column, coefficient: one }], constant: zero }
}

internal fn Linear.sum(parts: [Linear]) -> Linear {
  var terms = List<Term>(), constant = zero
  for part in parts {
    terms.extend(part.terms)
    constant = constant.plus(part.constant)
  }

  Linear(terms, constant)
}

internal fn Linear.times(self, factor: Number) -> Linear {
  terms = @terms.map(term => Term { ..term, coefficient: term.coefficient.times(factor) })
  Linear(terms, @constant.times(factor))
}

internal fn Linear.negated(self) -> Linear { @times(one.negated()) }
internal fn Linear.minus(self, other: Linear) -> Linear { Linear.sum([self, other.negated()]) }

// Returns the same sum, with a term of 0 for each column that it lacks and `is_wanted` marks.
internal fn Linear.mentioning(self, is_wanted: [Bool]) -> Linear {
  var coefficients = is_wanted.map(wanted => if wanted { some(zero) } else { none })
  for term in @terms { coefficients[term.column] = term.coefficient }

  var terms = List<Term>()
  for column, found in coefficients {
    if found is some(coefficient) { terms.push(Term { column, coefficient }) }
  }

  Linear { terms, constant: @constant }
}
