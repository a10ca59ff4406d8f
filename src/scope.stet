// The columns that one constraint can use, and what their bounds say about a sum of them.

import ./columns { Column, ColumnTable, Helper }
import ./domains { Domain }
import ./feasibility { is_bit, is_in_domain, is_in_domains, is_zero_or_one, share_variables }
import ./linear { Linear, all_fit, come_to, given_sums_fit, greatest_of_sums }
import ./number { Number, greatest, one, zero }
import ./number_limits { check_size }
import ./plans { Plan }
import ./ratio { Ratio, whole }
import ./refusal { Refusal, Side }
import ./sheet { Amount, Sheet }
import ./variables { Variable }

part proofs/bounds, proofs/helpers

// Helpers are numbered after the model's columns, and are kept apart from them until the whole
// constraint has been accepted.
internal type Scope {
  internal readonly constraint: Str,
  internal readonly sheet: read Sheet,
  // The model's columns, from before this constraint.
  internal readonly known: read ColumnTable,
  internal readonly helpers: List<Column> = [],
  // The helpers that stand for maximums, by column. Each comes after those in its arguments.
  internal readonly maximums: Map<Size, Maximum> = Map(),
  maximum_columns: Map<List<Linear>, Size> = Map(),
  // The sheet's cells as sums of columns, as far as they've been needed. A subtotal has none, since
  // writing out each of a long chain would take the square of its length.
  cell_sums: List<Linear?> = [],
}

internal data Maximum { arguments: List<Linear>, lower: Bound, upper: Bound, step: Step }

// A bound on a sum, or why a row that needs one has to be refused.
internal type Bound = finite(Number) | missing(Refusal)

fn Bound.value(self) -> Number? {
  if self is :finite(value) { value } else { none }
}

// A helper does without a bound that a file can't hold, since no row may need it.
fn Bound.if_writable(take self, within: Str) -> Bound {
  if self is :finite(limit) {
    check_size(limit, within) catch reason { return :missing(reason) }
  }

  self
}

// A number whose multiples include every value of a sum, or the declared variable that rules one
// out.
internal type Step = discrete(Number) | continuous(variable: Text)

internal spec fn Bound.limits(self, value: Ratio, side: Side) -> Bool {
  :finite(limit) = self else return true
  if side == :lower { limit.value().at_most(value) } else { value.at_most(limit.value()) }
}

internal spec fn Step.reaches(self, value: Ratio) -> Bool {
  self is not :discrete(size) or value.is_multiple_of(size.value())
}

internal spec fn Scope.count(self) -> Int { @known.all.size + @helpers.size }

// Says that each column, and each helper, has a value in its domain.
internal spec fn Scope.admits(self, plan: Plan) -> Bool {
  is_in_domains(plan, @known.all + @helpers)
}

// Says that each maximum's helper also holds that maximum.
internal spec fn Scope.is_true_to(self, plan: Plan) -> Bool {
  @admits(plan) and are_settled(@maximums, plan)
}

internal spec fn are_settled(maximums: Map<Size, Maximum>, plan: Plan) -> Bool {
  opaque

  every column, helper in maximums { plan.at(column) == greatest_of_sums(helper.arguments, plan) }
}

// Says that what's recorded of each maximum is true.
internal spec fn Scope.is_sound(self) -> Bool {
  opaque

  every column, helper in @maximums {
    every plan: Plan {
      (if @admits(plan) {
        helper.lower.limits(plan.at(column), :lower)
          and helper.upper.limits(plan.at(column), :upper)
      }) and if @is_true_to(plan) { helper.step.reaches(plan.at(column)) }
    }
  }
}

// Says that each helper is a binary or a maximum, and has room for the value that it's meant to
// hold.
internal spec fn Scope.is_valid(self) -> Bool {
  @is_sound() and @is_well_formed() and @is_indexed() and @has_true_cell_sums()
}

internal spec fn Scope.is_well_formed(self) -> Bool {
  opaque

  (every at, helper in @helpers {
    helper is :helper(_) and (@maximums.has(@known.all.size + at) or is_zero_or_one(helper))
  })
    and every column, helper in @maximums {
      @known.all.size <= column < @count()
        and can_hold(
          (@known.all + @helpers)[column],
          helper.arguments,
          (@known.all + @helpers)[..column],
        )
    }
}

// Says that the helper's domain has the maximum of these sums of earlier columns.
internal spec fn can_hold(helper: Column, arguments: [Linear], earlier: [Column]) -> Bool {
  opaque

  arguments.size > 0 and all_fit(arguments, earlier.size) and every plan: Plan {
    if is_in_domains(plan, earlier) { is_in_domain(greatest_of_sums(arguments, plan), helper) }
  }
}

internal spec fn Scope.is_indexed(self) -> Bool {
  opaque

  every arguments, column in @maximum_columns { @maximums.get(column)?.arguments == arguments }
}

internal spec fn Scope.has_true_cell_sums(self) -> Bool {
  opaque

  given_sums_fit(@cell_sums, @count()) and every solved: Plan {
    every plan: Plan {
      if @completes(solved, plan) { come_to(@cell_sums, solved, @sheet.values(plan)) }
    }
  }
}

// Says that helpers have only been added.
internal spec fn Scope.extends(self, earlier: Scope) -> Bool {
  @is_valid()
    and @sheet == earlier.sheet
    and @known == earlier.known
    and earlier.count() <= @count()
    and (every column in 0..earlier.count() {
      @maximums.has(column) == earlier.maximums.has(column)
    })
    and every plan: Plan {
      (if @admits(plan) { earlier.admits(plan) })
        and if are_settled(@maximums, plan) { are_settled(earlier.maximums, plan) }
    }
}

// Says that `solved` is the planner's plan, with true values for the helpers.
internal spec fn Scope.completes(self, solved: Plan, plan: Plan) -> Bool {
  @is_true_to(solved) and share_variables(solved, plan, @known.all)
}

internal spec fn Scope.value_of(self, amount: Amount, plan: Plan) -> Ratio {
  amount.sum.value(@sheet.values(plan))
}

internal fn Scope.new(constraint: Str, sheet: Sheet, known: ColumnTable) -> Scope {
  claim result.is_valid() and result.known == known and result.helpers.is_empty()
  claim result.sheet == sheet

  Scope { constraint, sheet, known }
}

internal fn Scope.at(self, column: Size) -> read Column {
  claim column < @count() and result == (@known.all + @helpers)[column]

  if column < @known.all.size { @known.all[column] } else { @helpers[column - @known.all.size] }
}

fn Scope.add_helper(edit self, take label: Text, take domain: Domain) -> Size {
  @helpers.push(:helper(Helper { label, constraint: @constraint, domain }))
  @known.all.size + @helpers.size - 1
}

// Adds a binary helper.
internal fn Scope.add_choice(edit self) -> Size {
  proved require @is_valid()
  claim @extends(old self) and identical(@maximums, old @maximums)
  claim result == (old self).count() and @count() == result + 1
  claim every plan: Plan {
    if @admits(plan) { is_bit(plan.at(result)) }
  }

  domain = Domain { is_integer: true, lower: zero, upper: one }
  column = @add_helper("{@constraint}.choice", domain)
  proof choice_keeps_validity(old self, self, @helpers[@helpers.size - 1])
  proof binaries_are_bits(self, column)
  column
}

// Returns the amount with a helper in place of each maximum.
internal fn Scope.linear(edit self, amount: Amount) -> Linear {
  proved require @is_valid()
  claim if succeeds { @extends(old self) and result.fits(@count()) }
  claim if succeeds {
    every solved: Plan {
      every plan: Plan {
        if @completes(solved, plan) { result.value(solved) == @value_of(amount, plan) }
      }
    }
  }

  for _ in @cell_sums.size..amount.cell_count { @rewrite_next_cell() }

  @in_columns(amount.sum)
}

fn Scope.rewrite_next_cell(edit self) {
  proved require @is_valid()
  claim if succeeds { @extends(old self) }

  sheet = @sheet
  sum: Linear? = match sheet.cells[@cell_sums.size] {
    :variable(variable) => Linear.of_column(@find(variable))
    :maximum(arguments) => @maximum(@each_in_columns(arguments))
    :subtotal(_) => none
  }

  @cell_sums.push(sum)
}

fn Scope.each_in_columns(self, sums: [Linear]) -> List<Linear> {
  proved require @has_true_cell_sums()
  claim all_fit(result, @count())
  claim every solved: Plan {
    every plan: Plan {
      if @completes(solved, plan) {
        greatest_of_sums(result, solved) == greatest_of_sums(sums, @sheet.values(plan))
      }
    }
  }

  var turned = List<Linear>()
  for at, sum in sums {
    invariant turned.size == at and every solved: Plan {
      every plan: Plan {
        if @completes(solved, plan) {
          greatest_of_sums(turned, solved) == greatest_of_sums(sums[..at], @sheet.values(plan))
        }
      }
    }

    turned.push(@in_columns(sum))
  }

  turned
}

// Turns a sum of cells into a sum of columns.
fn Scope.in_columns(self, sum: Linear) -> Linear {
  proved require @has_true_cell_sums()
  claim result.fits(@count())
  claim every solved: Plan {
    every plan: Plan {
      if @completes(solved, plan) { result.value(solved) == sum.value(@sheet.values(plan)) }
    }
  }

  @sheet.without_subtotals(sum).substituting(@cell_sums)
}

// Equal maximums share a helper, so that they're collected as like terms.
fn Scope.maximum(edit self, candidates: [Linear]) -> Linear {
  proved require @is_valid(), all_fit(candidates, @count())
  claim if succeeds { @extends(old self) and result.fits(@count()) }
  claim if succeeds {
    every plan: Plan {
      if @is_true_to(plan) { result.value(plan) == greatest_of_sums(candidates, plan) }
    }
  }

  arguments = @contenders(candidates)
  if arguments is [only] { return only }
  if @maximum_columns.get(arguments) is some(shared_column) {
    return Linear.of_column(shared_column)
  }

  lower = @floor_of_maximum(arguments).if_writable(@constraint)
  upper = @highest_upper_bound(arguments).if_writable(@constraint)
  domain = Domain { is_integer: false, lower: lower.value(), upper: upper.value() }
  step = @common_step(arguments)
  column = @add_helper("{@constraint}.max", domain)
  @maximum_columns[arguments] = column
  @maximums[column] = Maximum { lower, upper, step, arguments }
  proof maximum_keeps_validity(old self, self, @helpers[@helpers.size - 1], @maximums[column])
  Linear.of_column(column)
}

// An absolute value is never negative.
fn Scope.floor_of_maximum(self, arguments: [Linear]) -> Bound {
  claim every plan: Plan {
    if @is_sound() and @admits(plan) { result.limits(greatest_of_sums(arguments, plan), :lower) }
  } by {
    ratio.sign_of_negation(arguments[arguments.size - 1].value(plan))
  }

  is_absolute_value = arguments is [first, second] and first == second.negated()
  if is_absolute_value { :finite(zero) } else { @highest_lower_bound(arguments) }
}

// The floor is the greatest of the candidates' lower bounds. This returns the candidates that can
// be above it, and the floor itself if all of those can be below it.
fn Scope.contenders(self, candidates: [Linear]) -> List<Linear> {
  claim result.size > 0, if all_fit(candidates, @count()) { all_fit(result, @count()) }
  claim every plan: Plan {
    if @is_sound() and @admits(plan) {
      greatest_of_sums(result, plan) == greatest_of_sums(candidates, plan)
    }
  }

  :finite(least) = @highest_lower_bound(candidates) else return candidates
  floor = Linear.of_constant(least)
  kept = candidates.filter(each => not @is_never_above(each, floor))
  prove every plan: Plan {
    if @is_sound() and @admits(plan) {
      greatest_of_sums(kept + [floor], plan) == greatest_of_sums(candidates, plan)
    }
  } by {
    floor_stands_in(candidates, kept, floor, plan)
  }

  if kept.any(each => @bound(each, :lower).value() == least) { kept } else { kept + [floor] }
}

fn Scope.is_never_above(self, sum: Linear, other: Linear) -> Bool {
  claim every plan: Plan {
    if result and @is_sound() and @admits(plan) { sum.value(plan).at_most(other.value(plan)) }
  } by {
    ratio.sign_of_difference(sum.value(plan), other.value(plan))
  }

  @is_never_positive(sum.minus(other))
}

// One argument's lower bound is enough to bound a maximum.
fn Scope.highest_lower_bound(self, arguments: [Linear]) -> Bound {
  claim every plan: Plan {
    if @is_sound() and @admits(plan) { result.limits(greatest_of_sums(arguments, plan), :lower) }
  }

  bounds = arguments.map(argument => @bound(argument, :lower))
  :finite(greatest(bounds.filter_map(bound => bound.value())) else return bounds[0])
}

fn Scope.highest_upper_bound(self, arguments: [Linear]) -> Bound {
  claim every plan: Plan {
    if @is_sound() and @admits(plan) { result.limits(greatest_of_sums(arguments, plan), :upper) }
  }

  bounds = arguments.map(argument => @bound(argument, :upper))
  if bounds.first_where(bound => bound is :missing(_)) is some(missing) { return missing }
  most = greatest(bounds.filter_map(bound => bound.value()))
  :finite(most else panic("a maximum has an argument"))
}

fn Scope.common_step(self, arguments: [Linear]) -> Step {
  claim every plan: Plan {
    if @is_sound() and @is_true_to(plan) {
      every argument in arguments { result.reaches(argument.value(plan)) }
    }
  }

  var common = zero
  for argument in arguments {
    step = @step(argument)
    :discrete(size) = step else return step
    of_terms = common.gcd(size)
    spec earlier = common
    common = of_terms.gcd(argument.constant)
    proof steps_join(argument, earlier.value(), size.value(), of_terms.value(), common.value())
  }

  :discrete(common)
}

fn Scope.find(self, variable: Variable) -> Size {
  claim if succeeds { result < @known.all.size }
  claim if succeeds {
    every solved: Plan {
      every plan: Plan {
        if share_variables(solved, plan, @known.all) {
          solved.at(result) == plan.at(variable.position)
        }
      }
    }
  }

  @known.find(variable)
}

// Returns a number that the sum can't pass on this side while each column is within its bounds.
internal fn Scope.bound(self, sum: Linear, side: Side) -> Bound {
  claim every plan: Plan {
    if @is_sound() and @admits(plan) { result.limits(sum.value(plan), side) }
  }

  var total = sum.constant
  for at, term in sum.terms {
    invariant every plan: Plan {
      if @is_sound() and @admits(plan) {
        Bound.finite(total).limits(value_so_far(sum, at, plan), side)
      }
    }

    bound =
      @column_bound(term.index, if term.coefficient.sign() > 0 { side } else { side.opposite() })
    :finite(value) = bound else return bound
    proof bounds_add(sum, at, total.value(), value.value())
    total = total.plus(term.coefficient.times(value))
  }

  :finite(total)
}

fn Scope.column_bound(self, column: Size, side: Side) -> Bound {
  claim every plan: Plan {
    if @is_sound() and @admits(plan) { result.limits(plan.at(column), side) }
  }

  if @maximums.get(column) is some(helper) {
    return if side == :lower { helper.lower } else { helper.upper }
  }

  found = @at(column)
  value = if side == :lower { found.domain().lower } else { found.domain().upper }
  :finite(value else return :missing(:missing_bound(@constraint, found.label(), side)))
}

internal fn Scope.is_always_positive(self, sum: Linear) -> Bool {
  claim every plan: Plan {
    if result and @is_sound() and @admits(plan) { whole(0).below(sum.value(plan)) }
  }

  @bound(sum, :lower) is :finite(least) and least.sign() > 0
}

internal fn Scope.is_never_positive(self, sum: Linear) -> Bool {
  claim every plan: Plan {
    if result and @is_sound() and @admits(plan) { sum.value(plan).at_most(whole(0)) }
  }

  @bound(sum, :upper) is :finite(most) and most.sign() <= 0
}

// Returns the step of the sum's terms, without its constant.
internal fn Scope.step(self, sum: Linear) -> Step {
  claim every plan: Plan {
    if @is_sound() and @is_true_to(plan) { result.reaches(linear.total(sum.terms, plan)) }
  }

  var common = zero
  for at, term in sum.terms {
    // The terms so far move in steps of `common`.
    invariant every plan: Plan {
      if @is_sound() and @is_true_to(plan) {
        linear.total(sum.terms[..at], plan).is_multiple_of(common.value())
      }
    }

    step = @column_step(term.index)
    :discrete(size) = step else return step
    spec earlier = common
    common = common.gcd(term.coefficient.times(size))
    proof steps_add(sum, at, earlier.value(), size.value(), common.value())
  }

  :discrete(common)
}

fn Scope.column_step(self, column: Size) -> Step {
  claim every plan: Plan {
    if @is_sound() and @is_true_to(plan) { result.reaches(plan.at(column)) }
  } by {
    ratio.plain_multiples(plan.at(column))
  }

  if @maximums.get(column) is some(helper) { return helper.step }

  found = @at(column)
  if found.domain().is_integer { :discrete(one) } else { :continuous(found.label()) }
}
