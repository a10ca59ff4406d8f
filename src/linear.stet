// Sums of a file's columns or a sheet's cells, with like terms collected. Every row of a file is
// made from one.

import ./number { Number, one, zero }
import ./plans { Plan }
import ./ratio { Ratio, whole }

part proofs/linear

// The index is a column's number in a row or an objective, and a cell's number on a sheet.
internal data Term { index: Size, coefficient: Number }

internal type Linear { internal readonly terms: List<Term>, internal readonly constant: Number }
  // No index appears twice.
  claim is_rising(@terms)

spec fn is_rising(terms: [Term]) -> Bool {
  every later in 0..terms.size {
    every earlier in 0..later { terms[earlier].index < terms[later].index }
  }
}

internal spec fn Term.value(self, plan: Plan) -> Ratio {
  @coefficient.value().times(plan.at(@index))
}

internal spec fn total(terms: [Term], plan: Plan) -> Ratio {
  if terms.size == 0 { return whole(0) }
  total(terms[..terms.size - 1], plan).plus(terms[terms.size - 1].value(plan))
}

internal spec fn Linear.value(self, plan: Plan) -> Ratio {
  opaque

  total(@terms, plan).plus(@constant.value())
}

// Says that the sum only uses the first `count` indexes.
internal spec fn Linear.fits(self, count: Int) -> Bool {
  every term in @terms { term.index < count }
}

internal spec fn total_of_sums(parts: [Linear], plan: Plan) -> Ratio {
  if parts.size == 0 { return whole(0) }
  total_of_sums(parts[..parts.size - 1], plan).plus(parts[parts.size - 1].value(plan))
}

internal spec fn greatest_of_sums(parts: [Linear], plan: Plan) -> Ratio {
  claim every part in parts { part.value(plan).at_most(result) }
  claim parts.size == 0 or any part in parts { part.value(plan) == result }

  if parts.size == 0 { return whole(0) }
  last = parts[parts.size - 1].value(plan)
  if parts.size == 1 { last } else { greatest_of_sums(parts[..parts.size - 1], plan).max(last) }
}

internal spec fn all_fit(parts: [Linear], count: Int) -> Bool {
  every part in parts { part.fits(count) }
}

internal spec fn given_sums_fit(sums: [Linear?], count: Int) -> Bool {
  every given in sums { given is not some(sum) or sum.fits(count) }
}

// Says that at this plan, each sum comes to the value of the same number.
internal spec fn come_to(sums: [Linear?], plan: Plan, values: Plan) -> Bool {
  every at, given in sums { given is not some(sum) or sum.value(plan) == values.at(at) }
}

// Collects like terms, and leaves out those that cancel.
internal fn Linear.new(take terms: List<Term>, take constant: Number) -> Linear {
  claim every plan: Plan {
    result.value(plan) == total(terms, plan).plus(constant.value())
  }

  claim result.constant == constant
  claim every count: Int {
    if every term in terms { term.index < count } { result.fits(count) }
  }

  terms.sort_by(each => each.index)
  spec sorted = terms
  prove every plan: Plan { total(sorted, plan) == total(old terms, plan) } by {
    total_ignores_order(sorted, old terms, plan)
  }

  var collected = List<Term>()
  for at, term in take terms {
    invariant every plan: Plan { total(collected, plan) == total(sorted[..at], plan) }

    add_last_term(edit collected, term)
  }

  Linear { terms: collected, constant }
}

fn add_last_term(edit collected: List<Term>, take term: Term) {
  proved require is_rising(collected), every kept in collected { kept.index <= term.index }
  claim is_rising(collected), every kept in collected { kept.index <= term.index }
  claim every plan: Plan {
    total(collected, plan) == total(old collected, plan).plus(term.value(plan))
  }

  if collected.last()?.index == term.index {
    edit like = collected[collected.size - 1]
    like.coefficient = like.coefficient.plus(term.coefficient)
    proof like_terms_add(old collected, term, collected)
  } else {
    collected.push(term)
  }

  if collected[collected.size - 1].coefficient.is_zero() { _ = collected.pop() }
}

internal fn Linear.of_constant(take constant: Number) -> Linear {
  claim result.terms.is_empty(), every plan: Plan { result.value(plan) == constant.value() }

  Linear { terms: [], constant }
}

internal fn Linear.of_column(column: Size) -> Linear {
  claim result.fits(column + 1), every plan: Plan { result.value(plan) == plan.at(column) }

  Linear { terms: [Term { index: column, coefficient: one }], constant: zero }
}

internal fn Linear.sum(take parts: List<Linear>) -> Linear {
  claim every plan: Plan { result.value(plan) == total_of_sums(parts, plan) }
  claim every count: Int {
    if all_fit(parts, count) { result.fits(count) }
  }

  var terms = List<Term>(), constant = zero
  for at, part in take parts {
    invariant every plan: Plan {
      total(terms, plan).plus(constant.value()) == total_of_sums((old parts)[..at], plan)
    }

    invariant every count: Int {
      if all_fit(old parts, count) {
        every term in terms { term.index < count }
      }
    }

    proof sums_add(terms, constant, part)

    constant = constant.plus(part.constant)
    terms.append(part.terms)
  }

  Linear(terms, constant)
}

internal fn Linear.times(self, factor: Number) -> Linear {
  claim every plan: Plan { result.value(plan) == @value(plan).times(factor.value()) }
  claim every count: Int {
    if @fits(count) { result.fits(count) }
  }

  terms = @terms.map(term => Term { ..term, coefficient: term.coefficient.times(factor) })
  proof sum_scales(self, terms, factor.value())
  Linear(terms, @constant.times(factor))
}

internal fn Linear.negated(self) -> Linear {
  claim every plan: Plan { result.value(plan) == @value(plan).negated() }
  claim every count: Int {
    if @fits(count) { result.fits(count) }
  }

  @times(one.negated())
}

internal fn Linear.minus(self, other: Linear) -> Linear {
  claim every plan: Plan { result.value(plan) == @value(plan).minus(other.value(plan)) }
  claim every count: Int {
    if @fits(count) and other.fits(count) { result.fits(count) }
  }

  Linear.sum([self, other.negated()])
}

// Returns the sum with each index replaced by the sum that's given for it.
internal fn Linear.substituting(self, sums: [Linear?]) -> Linear {
  claim every count: Int {
    if given_sums_fit(sums, count) { result.fits(count) }
  }

  claim every plan: Plan {
    every values: Plan {
      if come_to(sums, plan, values) { result.value(plan) == @value(values) }
    }
  }

  var parts = List<Linear>()
  for at, term in @terms {
    invariant every plan: Plan {
      every values: Plan {
        if come_to(sums, plan, values) { total_of_sums(parts, plan) == total(@terms[..at], values) }
      }
    }

    sum = sums[term.index] else panic("each index that's used is given a sum")
    parts.push(sum.times(term.coefficient))
  }

  parts.push(Linear.of_constant(@constant))
  Linear.sum(parts)
}

// Works out the sum from a number for each index.
internal fn Linear.evaluate(self, numbers: [Number]) -> Number {
  claim every plan: Plan {
    if plan.starts_with(numbers) { result.value() == @value(plan) }
  }

  add_up(@terms, numbers).plus(@constant)
}

internal fn add_up(terms: [Term], numbers: [Number]) -> Number {
  claim every plan: Plan {
    if plan.starts_with(numbers) { result.value() == total(terms, plan) }
  }

  var so_far = zero
  for term in terms {
    so_far = so_far.plus(term.coefficient.times(numbers[term.index]))
  }

  so_far
}

// Returns the same sum, with its constant as the coefficient of a column that's always 1.
internal fn Linear.with_constant_on(take self, column: Size) -> Linear {
  claim every plan: Plan {
    if plan.at(column) == whole(1) { result.value(plan) == @value(plan) }
  }

  Linear(@terms + [Term { index: column, coefficient: @constant }], zero)
}

// Returns the same sum, with a term of 0 for each column that it lacks and `is_wanted` marks.
internal fn Linear.mentioning(self, is_wanted: [Bool]) -> Linear {
  claim every plan: Plan { result.value(plan) == @value(plan) } by {
    zeros_add_nothing(@terms, result.terms, plan)
  }

  claim result.constant == @constant

  var coefficients = is_wanted.map(wanted => if wanted { some(zero) } else { none })
  for at, term in @terms {
    invariant every done in 0..at {
      coefficients.get(@terms[done].index) == some(some(@terms[done].coefficient))
    }

    invariant every column, found in coefficients {
      found is not some(coefficient)
        or coefficient.value() == whole(0)
        or @terms.has(Term { index: column, coefficient })
    }

    coefficients[term.index] = term.coefficient
  }

  var terms = List<Term>()
  for column, found in coefficients {
    invariant every each in @terms { each.index >= column or terms.has(each) }

    if found is some(coefficient) { terms.push(Term { index: column, coefficient }) }
  }

  Linear { terms, constant: @constant }
}
