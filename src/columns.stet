// The columns that one constraint can use, and what their bounds say about a sum of them.

import ./expr { Expr, Variable }
import ./linear { Linear, Term }
import ./lp_text { Column }
import ./number { Number, greatest, one, zero }
import ./refusal { Refusal, Side }

// Helpers are numbered after the model's columns, and are kept apart from them until the whole
// constraint has been accepted.
internal type Columns {
  internal readonly constraint: Str,
  known: [Column],
  internal readonly helpers: List<Column> = [],
  // The helpers that stand for maximums, by column. Each comes after those in its arguments.
  internal readonly maximums: Map<Size, Maximum> = Map(),
  maximum_columns: Map<List<Linear>, Size> = Map(),
}

internal data Maximum { arguments: List<Linear>, lower: Bound, upper: Bound, step: Step }

// A bound on a sum, or the bound that a declared variable would need for there to be one.
internal type Bound = finite(Number) | missing(variable: Text, side: Side)

fn Bound.value(self) -> Number? {
  if self is :finite(value) { value } else { none }
}

// A number whose multiples include every value of a sum, or the declared variable that rules one
// out.
internal type Step = discrete(Number) | continuous(variable: Text)

internal fn Columns.new(constraint: Str, known: [Column]) -> Columns {
  Columns { constraint, known }
}

internal fn Columns.at(self, column: Size) -> read Column {
  if column < @known.size { @known[column] } else { @helpers[column - @known.size] }
}

fn Columns.add_helper(edit self, take helper: Column) -> Size {
  @helpers.push(helper)
  @known.size + @helpers.size - 1
}

// Adds a binary helper.
internal fn Columns.add_choice(edit self) -> Linear {
  Linear.of_column(@add_helper(Column {
    label: "{@constraint}.choice",
    meaning: :helper(@constraint),
    is_integer: true,
    lower: zero,
    upper: one,
  }))
}

// Returns the expression with a helper in place of each maximum.
internal fn Columns.linear(edit self, expression: Expr) -> Linear {
  var parts: List<Linear> = [Linear.of_constant(expression.constant)]
  for term in expression.terms {
    quantity = match term.quantity {
      :variable(variable) => Linear.of_column(@find(variable))
      :maximum(arguments) => @maximum(arguments.map(argument => @linear(argument)))
    }

    parts.push(quantity.times(term.coefficient))
  }

  Linear.sum(parts)
}

// Equal maximums share a helper, so that they're collected as like terms.
fn Columns.maximum(edit self, candidates: [Linear]) -> Linear {
  arguments = @contenders(candidates)
  if arguments is [only] { return only }
  if @maximum_columns.get(arguments) is some(shared_column) {
    return Linear.of_column(shared_column)
  }

  is_absolute_value = arguments is [first, second] and first == second.negated()
  lower: Bound = if is_absolute_value { :finite(zero) } else { @highest_lower_bound(arguments) }
  upper = @highest_upper_bound(arguments)
  helper = Column {
    label: "{@constraint}.max",
    meaning: :helper(@constraint),
    lower: lower.value(),
    upper: upper.value(),
  }

  helper.check_bounds(@constraint)

  column = @add_helper(helper)
  @maximum_columns[arguments] = column
  @maximums[column] = Maximum { lower, upper, step: @common_step(arguments), arguments }
  Linear.of_column(column)
}

// The floor is the greatest of the candidates' lower bounds. This returns the candidates that can
// be above it, and the floor itself if all of those can be below it.
fn Columns.contenders(self, candidates: [Linear]) -> List<Linear> {
  :finite(least) = @highest_lower_bound(candidates) else return candidates
  floor = Linear.of_constant(least)
  kept = candidates.filter(each => not @is_never_positive(each.minus(floor)))
  if kept.any(each => @bound(each, :lower).value() == least) { kept } else { kept + [floor] }
}

// One argument's lower bound is enough to bound a maximum.
fn Columns.highest_lower_bound(self, arguments: [Linear]) -> Bound {
  bounds = arguments.map(argument => @bound(argument, :lower))
  :finite(greatest(bounds.filter_map(bound => bound.value())) else return bounds[0])
}

fn Columns.highest_upper_bound(self, arguments: [Linear]) -> Bound {
  bounds = arguments.map(argument => @bound(argument, :upper))
  if bounds.first_where(bound => bound is :missing(_, _)) is some(missing) { return missing }
  most = greatest(bounds.filter_map(bound => bound.value()))
  :finite(most else panic("a maximum has an argument"))
}

fn Columns.common_step(self, arguments: [Linear]) -> Step {
  var common = zero
  for argument in arguments {
    step = @step(argument)
    :discrete(size) = step else return step
    common = common.gcd(size).gcd(argument.constant)
  }

  :discrete(common)
}

fn Columns.find(self, variable: Variable) -> Size {
  is_known = @known.get(variable.column) is some(column)
    and column.is_declared()
    and column.label == variable.label
  if not is_known { fail Refusal.unknown_variable(variable.label) }
  variable.column
}

// Returns a number that the sum can't pass on this side while each column is within its bounds.
internal fn Columns.bound(self, sum: Linear, side: Side) -> Bound {
  var total = sum.constant
  for term in sum.terms {
    bound =
      @column_bound(term.column, if term.coefficient.sign() > 0 { side } else { side.opposite() })
    :finite(value) = bound else return bound
    total = total.plus(term.coefficient.times(value))
  }

  :finite(total)
}

fn Columns.column_bound(self, column: Size, side: Side) -> Bound {
  if @maximums.get(column) is some(helper) {
    return if side == :lower { helper.lower } else { helper.upper }
  }

  found = @at(column)
  value = if side == :lower { found.lower } else { found.upper }
  :finite(value else return :missing(found.label, side))
}

internal fn Columns.is_always_positive(self, sum: Linear) -> Bool {
  @bound(sum, :lower) is :finite(least) and least.sign() > 0
}

internal fn Columns.is_never_positive(self, sum: Linear) -> Bool {
  @bound(sum, :upper) is :finite(most) and most.sign() <= 0
}

// Returns the step of the sum's terms, without its constant.
internal fn Columns.step(self, sum: Linear) -> Step {
  var common = zero
  for term in sum.terms {
    step = @column_step(term.column)
    :discrete(size) = step else return step
    common = common.gcd(term.coefficient.times(size))
  }

  :discrete(common)
}

fn Columns.column_step(self, column: Size) -> Step {
  if @maximums.get(column) is some(helper) { return helper.step }

  found = @at(column)
  if found.is_integer { :discrete(one) } else { :continuous(found.label) }
}
