// The quantities of one constraint or expression, laid out as in a spreadsheet. Each cell refers
// only to earlier ones, so one pass over them can rewrite it or work it out.

import ./linear { Linear, Term, all_fit, greatest_of_sums, total }
import ./number { Number, zero }
import ./plans { Plan }
import ./ratio { Ratio, whole }
import ./variables { Variable }

part proofs/sheet

// Each term of these sums refers to an earlier cell.
internal type Cell = variable(Variable) | maximum(List<Linear>) | subtotal(List<Term>)

internal type Sheet { internal readonly cells: List<Cell> }
  claim every at, cell in @cells { cell.fits(at) }

// An expression, as a sum of cells. All that it mentions is in the first `cell_count` of them, even
// what has canceled from the sum.
internal data Amount { sum: Linear, cell_count: Size }

// An expression with a sheet of its own.
internal data Calculation { sheet: Sheet, amount: Amount }

internal spec fn Calculation.value(self, plan: Plan) -> Ratio {
  @amount.sum.value(@sheet.values(plan))
}

internal fn Calculation.zero() -> Calculation {
  claim every plan: Plan { result.value(plan) == whole(0) }

  Calculation { sheet: Sheet(), amount: Amount { sum: Linear.of_constant(zero), cell_count: 0 } }
}

internal spec fn Cell.fits(self, count: Int) -> Bool {
  match self {
    :variable(_) => true
    :maximum(arguments) => all_fit(arguments, count)
    :subtotal(terms) => every term in terms { term.index < count }
  }
}

// What a cell comes to, for these values of the cells and of the planner's variables.
internal spec fn Cell.value(self, values: Plan, plan: Plan) -> Ratio {
  match self {
    :variable(variable) => plan.at(variable.position)
    :maximum(arguments) => greatest_of_sums(arguments, values)
    :subtotal(terms) => total(terms, values)
  }
}

// Says that each cell has the value that it comes to.
internal spec fn Sheet.is_worked_out(self, values: Plan, plan: Plan) -> Bool {
  every at, cell in @cells { values.at(at) == cell.value(values, plan) }
}

internal spec fn Sheet.values(self, plan: Plan) -> Plan {
  opaque

  claim @is_worked_out(result, plan) by { one_pass_is_enough(@cells, @cells.size, plan) }

  values_of_first(@cells, @cells.size, plan)
}

// Returns each variable that the sheet mentions, in the order that they were declared.
internal fn Sheet.variables(self) -> List<Variable> {
  var found =
    @cells.filter_map(cell => if cell is :variable(variable) { some(variable) } else { none })
  found.sort_by_int(variable => variable.position)
  found
}

internal fn Sheet.new() -> Sheet { Sheet { cells: [] } }

// Returns the new cell's number.
internal fn Sheet.add(edit self, take cell: Cell) -> Size {
  proved require cell.fits(@cells.size)
  claim @cells == old @cells + [cell] and result == old @cells.size

  @cells.push(cell)
  @cells.size - 1
}

// Returns the same sum, with each subtotal multiplied out. The latest cell goes first, so all the
// multiples of a subtotal have been collected by its turn, and it's only opened once.
internal fn Sheet.without_subtotals(self, sum: Linear) -> Linear {
  claim every plan: Plan { result.value(@values(plan)) == sum.value(@values(plan)) }

  var pending = Heap.of(sum.terms, is_later), kept = List<Term>()
  prove every values: Plan { total(pending.items(), values) == total(sum.terms, values) } by {
    linear.total_ignores_order(pending.items(), sum.terms, values)
  }

  while pop_like_terms(edit pending) is some(term) {
    invariant every plan: Plan {
      total(kept, @values(plan)).plus(total(pending.items(), @values(plan)))
        == total(sum.terms, @values(plan))
    }

    proof term_moves_over(kept, pending, term)
    if term.coefficient.is_zero() { continue }
    match @cells[term.index] {
      :subtotal(terms) => push_multiples(edit pending, terms, term.coefficient)
      :variable(_) | :maximum(_) => kept.push(term)
    }
  }

  Linear(kept, sum.constant)
}

fn is_later(term: Term, other: Term) -> Bool { term.index > other.index }

// Removes the terms for the latest cell, and returns their total.
fn pop_like_terms(edit pending: Heap<Term>) -> Term? {
  claim every values: Plan { is_taken_from(old pending, result, pending, values) }

  var term = try pop_term(edit pending)
  while pending.peek()?.index == term.index {
    like = pop_term(edit pending) else panic("a term was just seen")
    proof like_terms_join(pending, term, like)
    term.coefficient = term.coefficient.plus(like.coefficient)
  }

  term
}

fn pop_term(edit pending: Heap<Term>) -> Term? {
  claim result == (old pending).items().first()
  claim every values: Plan { is_taken_from(old pending, result, pending, values) } by {
    if result is some(term) {
      linear.total_ignores_order(pending.items() + [term], (old pending).items(), values)
    }
  }

  pending.pop(is_later)
}

fn push_multiples(edit pending: Heap<Term>, terms: [Term], factor: Number) {
  claim every values: Plan {
    total(pending.items(), values)
      == total((old pending).items(), values).plus(total(terms, values).times(factor.value()))
  }

  for at, term in terms {
    invariant every values: Plan {
      total(pending.items(), values) == total((old pending).items(), values)
        .plus(total(terms[..at], values).times(factor.value()))
    }

    multiple = Term { ..term, coefficient: term.coefficient.times(factor) }
    proof multiple_joins(old pending, terms[..at], term, multiple, factor.value())
    push_term(edit pending, multiple)
  }
}

fn push_term(edit pending: Heap<Term>, take term: Term) {
  claim every values: Plan { is_taken_from(pending, term, old pending, values) } by {
    linear.total_ignores_order(pending.items(), (old pending).items() + [term], values)
  }

  pending.push(term, is_later)
}
