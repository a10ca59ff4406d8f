// The columns that one constraint can use, and what their bounds say about a sum of them.

import ./expr { Expr, Variable }
import ./linear { Linear, Term }
import ./lp_text { Column }
import ./number { Number, one, zero }
import ./refusal { Refusal, Side }

// Helpers are numbered after the model's columns, and are kept apart from them until the whole
// constraint has been accepted.
internal type Columns {
  internal readonly constraint: Str,
  known: [Column],
  internal readonly helpers: List<Column> = [],
}

// A bound on a sum, or the bound that a declared variable would need for there to be one.
internal type Bound = finite(Number) | missing(variable: Text, side: Side)

// A number whose multiples include every value of a sum, or the declared variable that rules one
// out.
internal type Step = discrete(Number) | continuous(variable: Text)

internal fn Columns.new(constraint: Str, known: [Column]) -> Columns {
  Columns { constraint, known }
}

internal fn Columns.at(self, column: Size) -> read Column {
  if column < @known.size { @known[column] } else { @helpers[column - @known.size] }
}

// Adds a binary helper.
internal fn Columns.add_choice(edit self) -> Linear {
  @helpers.push(Column {
    label: "{@constraint}.choice",
    meaning: :helper(@constraint),
    is_integer: true,
    lower: zero,
    upper: one,
  })

  Linear.of_column(@known.size + @helpers.size - 1)
}

internal fn Columns.linear(self, expression: Expr) -> Linear {
  var terms = List<Term>()
  for term in expression.terms {
    terms.push(Term { column: @find(term.variable), coefficient: term.coefficient })
  }

  Linear(terms, expression.constant)
}

fn Columns.find(self, variable: Variable) -> Size {
  if @known.get(variable.column)?.label != variable.label {
    fail Refusal.unknown_variable(variable.label)
  }

  variable.column
}

// Returns a number that the sum can't pass on this side while each column is within its bounds.
internal fn Columns.bound(self, sum: Linear, side: Side) -> Bound {
  var total = sum.constant
  for term in sum.terms {
    bound =
      @column_bound(term.column, if term.coefficient.sign() > 0 { side } else { side.opposite() })
    :finite(value) = bound else return bound
    total = total.plus(term.coefficient.times(value))
  }

  :finite(total)
}

fn Columns.column_bound(self, column: Size, side: Side) -> Bound {
  found = @at(column)
  value = match side {
    :lower => found.lower
    :upper => found.upper
  }

  :finite(value else return :missing(found.label, side))
}

internal fn Columns.is_always_positive(self, sum: Linear) -> Bool {
  @bound(sum, :lower) is :finite(least) and least.sign() > 0
}

internal fn Columns.is_never_positive(self, sum: Linear) -> Bool {
  @bound(sum, :upper) is :finite(most) and most.sign() <= 0
}

// Returns the step of the sum's terms, without its constant.
internal fn Columns.step(self, sum: Linear) -> Step {
  var common = zero
  for term in sum.terms {
    step = @column_step(term.column)
    :discrete(size) = step else return step
    common = common.gcd(term.coefficient.times(size))
  }

  :discrete(common)
}

fn Columns.column_step(self, column: Size) -> Step {
  found = @at(column)
  if found.is_integer { :discrete(one) } else { :continuous(found.label) }
}
