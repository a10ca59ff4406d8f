// Rewrites one constraint or objective as linear rows.
//
// A part of a condition may only have to hold some of the time, so it's given a *waiver*: a sum of
// binaries that's 0 when the part has to hold, and 1 or more when it needn't. `sum <= 0` then
// becomes `sum <= M * waiver`, where M is the most that the bounds let the sum be.
//
// A maximum is replaced by a helper. A solver only gains by a wrong value for that helper in the
// direction that eases a row or improves the objective, so rows are only added to stop that one.

import ./columns { Columns }
import ./condition { Condition }
import ./expr { Expr }
import ./formula { Formula }
import ./linear { Linear }
import ./lp_text { Column, Direction, Row, Sense, check_sizes, objective_label }
import ./number { one, zero }
import ./refusal { Refusal, Side }

// What a model has to append to its columns and its rows.
internal data Additions { helpers: List<Column>, rows: List<Row> }

internal fn rewrite_constraint(name: Str, required: Condition, known: [Column]) -> Additions {
  var rewriter = Rewriter { scope: Columns(name, known) }
  rewriter.impose(required)
  rewriter.finish()
}

internal fn rewrite_objective(
  objective: Expr,
  direction: Direction,
  known: [Column],
) -> (Linear, Additions) {
  var rewriter = Rewriter { scope: Columns(objective_label, known) }
  sum = rewriter.scope.linear(objective)
  check_sizes(sum, objective_label)
  rewriter.note_gain(sum, if direction == :minimize { :lower } else { :upper })
  (sum, rewriter.finish())
}

type Rewriter {
  scope: Columns,
  rows: List<Row> = [],
  // The maximums' helpers that a solver would gain by moving, and toward which side.
  gains: Set<(Size, Side)> = Set(),
}

const never_waived = Linear.of_constant(zero)

// A plain linear constraint is written as it stands, even if the bounds decide it, since the
// planner may look for its row in the solver's report.
fn Rewriter.impose(edit self, required: Condition) {
  match required.form {
    :comparison(difference, :at_most) => @add_row(@scope.linear(difference), :at_most)
    :comparison(difference, :equal) => @add_row(@scope.linear(difference), :equal)
    :comparison(difference, :at_least) => @add_row(@scope.linear(difference), :at_least)
    :all_of(parts) => for part in parts { @impose(part) }
    :comparison(_, _) | :any_of(_) => @enforce(Formula(required, edit @scope), never_waived)
  }
}

// Adds rows that can be satisfied exactly when the formula holds or the waiver isn't 0.
fn Rewriter.enforce(edit self, required: Formula, waiver: Linear) {
  if @scope.is_always_positive(waiver) { return }

  match required {
    :at_most_zero(sum) => @add_row(sum.minus(@allowance(sum, waiver)), :at_most)
    :unwritable(reason) => fail reason
    // allow(may-not-terminate): each call is given a part of this formula.
    :all_of(parts) => for part in parts { @enforce(part, waiver) }
    :any_of(options) => @enforce_any(options, waiver)
  }
}

// Returns M * waiver.
fn Rewriter.allowance(self, sum: Linear, waiver: Linear) -> Linear {
  if waiver == never_waived { return never_waived }

  match @scope.bound(sum, :upper) {
    :finite(most) => waiver.times(most)
    :missing(variable, side) => fail Refusal.missing_bound(@scope.constraint, variable, side)
  }
}

// Each option but one has a flag, which can only be 1 if that option holds. The one that's left has
// to hold unless a flag is 1.
fn Rewriter.enforce_any(edit self, options: [Formula], waiver: Linear) {
  var flags = options.filter_map(option => @own_flag(option))
  var unflagged = options.filter(option => @own_flag(option) is none)
  fallback = unflagged.pop()
  for option in unflagged {
    flag = Linear.of_column(@scope.add_choice())
    @enforce(option, one_minus(flag))
    flags.push(flag)
  }

  fallback_waiver = Linear.sum(flags + [waiver])
  match fallback {
    some(option) => @enforce(option, fallback_waiver)
    none => @add_row(one_minus(fallback_waiver).negated(), :at_least)
  }
}

// An option that only tests a binary needs no helper. The bounds didn't decide it, so it holds for
// just one of the binary's two values.
fn Rewriter.own_flag(self, option: Formula) -> Linear? {
  :at_most_zero(sum) = option else return none
  [term] = sum.terms else return none
  if not @scope.at(term.column).is_binary() { return none }

  binary = Linear.of_column(term.column)
  if term.coefficient.sign() < 0 { binary } else { one_minus(binary) }
}

fn one_minus(sum: Linear) -> Linear { Linear.of_constant(one).minus(sum) }

fn Rewriter.add_row(edit self, take sum: Linear, sense: Sense) {
  check_sizes(sum, @scope.constraint)
  if sense != :at_least { @note_gain(sum, :lower) }
  if sense != :at_most { @note_gain(sum, :upper) }
  @rows.push(Row { label: @scope.constraint, meaning: :row(@scope.constraint), sum, sense })
}

// Records that a solver would gain by moving the sum toward this side.
fn Rewriter.note_gain(edit self, sum: Linear, side: Side) {
  for term in sum.terms {
    if @scope.maximums.has(term.column) {
      @gains.add((term.column, if term.coefficient.sign() > 0 { side } else { side.opposite() }))
    }
  }
}

fn Rewriter.finish(edit self) -> Additions {
  // An outer maximum goes first, since its rows decide what the inner ones need.
  maximums = @scope.maximums.entry_list()
  for entry in reverse maximums { @pin_maximum(entry.key, entry.value.arguments) }
  Additions { helpers: @scope.helpers, rows: replace(edit @rows, []) }
}

// A helper that's at least every argument isn't too low, and one that's at most some argument isn't
// too high. Only the second takes binaries and bounds.
fn Rewriter.pin_maximum(edit self, column: Size, arguments: [Linear]) {
  // These are read first, since the helper's own rows mustn't count.
  could_be_too_low = @gains.has((column, :lower))
  could_be_too_high = @gains.has((column, :upper))
  helper = Linear.of_column(column)

  if could_be_too_low {
    for argument in arguments { @add_row(argument.minus(helper), :at_most) }
  }

  if could_be_too_high {
    @enforce_any(
      arguments.map(argument => Formula.at_most_zero(helper.minus(argument))),
      never_waived,
    )
  }
}
