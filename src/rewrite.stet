// Rewrites one constraint or objective as linear rows.
//
// A part of a condition may only have to hold some of the time, so it's given a *waiver*: a sum of
// binaries that's 0 when the part has to hold, and 1 or more when it needn't. `sum <= 0` then
// becomes `sum <= M * waiver`, where M is the most that the bounds let the sum be.
//
// A maximum is replaced by a helper. A solver only gains by a wrong value for that helper in the
// direction that eases a row or improves the objective, so rows are only added to stop that one.

import ./columns { Column, ColumnTable }
import ./feasibility {
  has_sign, is_as_good, is_in_domain, is_in_domains, rows_fit, satisfies, share_variables, solves,
}
import ./formula { Formula }
import ./linear { Linear, Term, all_fit, greatest_of_sums, total_of_sums }
import ./number { one, zero }
import ./plans { Plan }
import ./program { Direction, Row, Sense, check_objective_sizes, objective_label }
import ./ratio { Ratio, whole }
import ./refusal { Side }
import ./rule { Constraint, Rule }
import ./scope { Maximum, Scope, are_settled, binaries_are_bits }
import ./sheet { Amount, Calculation, Sheet }

part proofs/rewriter, proofs/waivers, proofs/maximums, proofs/solutions

// What a model has to append to its columns and its rows.
internal data Additions { helpers: List<Column>, rows: List<Row> }

internal spec fn Additions.fit_after(self, known: [Column]) -> Bool {
  rows_fit(@rows, known.size + @helpers.size)
    and every helper in @helpers { helper is not :declared(_) }
}

internal spec fn Additions.are_solved(self, solved: Plan, plan: Plan, known: [Column]) -> Bool {
  solves(solved, plan, known + @helpers, @rows)
}

internal fn rewrite_constraint(required: Constraint, known: ColumnTable) -> Additions {
  claim if succeeds { result.fit_after(known.all) }

  // No plan is let in.
  claim if succeeds {
    every solved: Plan {
      every plan: Plan {
        if result.are_solved(solved, plan, known.all) { required.holds(plan) }
      }
    }
  }

  // No plan is lost, whatever the earlier constraints' helpers hold.
  claim if succeeds {
    every start: Plan {
      every plan: Plan {
        if is_in_domains(start, known.all)
            and share_variables(start, plan, known.all)
            and required.holds(plan) {
          any solved: Plan {
            solved.agrees_with(start, known.all.size) and result.are_solved(solved, plan, known.all)
          }
        }
      }
    }
  }

  var rewriter = Rewriter(required.name, required.sheet, known)
  rewriter.impose(required.rule)
  rewriter.finish()
}

internal fn rewrite_objective(
  objective: Calculation,
  direction: Direction,
  known: ColumnTable,
) -> (Linear, Additions) {
  claim if succeeds {
    result.1.fit_after(known.all) and result.0.fits(known.all.size + result.1.helpers.size)
  }

  // No values for the helpers make a plan look better than it is.
  claim if succeeds {
    every solved: Plan {
      every plan: Plan {
        if result.1.are_solved(solved, plan, known.all) {
          is_as_good(objective.value(plan), result.0.value(solved), direction)
        }
      }
    }
  }

  // Some values give it its true value.
  claim if succeeds {
    every start: Plan {
      every plan: Plan {
        if is_in_domains(start, known.all) and share_variables(start, plan, known.all) {
          any solved: Plan {
            solved.agrees_with(start, known.all.size)
              and result.1.are_solved(solved, plan, known.all)
              and result.0.value(solved) == objective.value(plan)
          }
        }
      }
    }
  }

  var rewriter = Rewriter(objective_label, objective.sheet, known)
  sum = rewriter.linear(objective.amount)
  check_objective_sizes(sum)
  side: Side = if direction == :minimize { :lower } else { :upper }
  spec before = rewriter
  rewriter.note_gain(sum, side)
  proof wider_scope_is_valid(before, rewriter)
  proof repairs_improve(rewriter, sum, side)
  (sum, rewriter.finish())
}

type Gains = Set<(Size, Side)>

type Rewriter {
  scope: Scope,
  rows: List<Row> = [],
  // The maximums' helpers that a solver would gain by moving, and toward which side.
  gains: Gains = Set(),
  // The option that each binary helper stands for, by column.
  choices: ProofOnly<SpecMap<Size, Formula>> = proof_only(SpecMap<Size, Formula>()),
}

const never_waived = Linear.of_constant(zero)

// Repeating a waiver in each row of an `all_of` saves a binary. But a long one would make the file
// grow as the square of the condition, so a waiver with more terms than this is written just once.
const longest_repeated_waiver = 32

fn Rewriter.new(name: Str, sheet: Sheet, known: ColumnTable) -> Rewriter {
  claim result.is_valid() and result.scope.known == known and result.scope.sheet == sheet
  claim every plan: Plan { satisfies(plan, result.rows) }

  Rewriter { scope: Scope(name, sheet, known) }
}

fn Rewriter.linear(edit self, amount: Amount) -> Linear {
  proved require @is_valid()
  claim if succeeds {
    @extends(old self) and @rows == old @rows and result.fits(@scope.count())
  }

  claim if succeeds {
    every solved: Plan {
      every plan: Plan {
        if @scope.completes(solved, plan) { result.value(solved) == @scope.value_of(amount, plan) }
      }
    }
  }

  sum = @scope.linear(amount)
  proof wider_scope_is_valid(old self, self)
  sum
}

// A plain linear constraint is written as it stands, even if the bounds decide it, since the
// planner may look for its row in the solver's report.
fn Rewriter.impose(edit self, required: Rule) {
  proved require @is_valid()
  claim if succeeds { @extends(old self) }
  claim if succeeds {
    every solved: Plan {
      every plan: Plan {
        if @scope.completes(solved, plan) {
          @decides(old self, solved, required.holds(@scope.sheet.values(plan)))
        }
      }
    }
  }

  match required {
    :comparison(difference, :at_most) => @add_comparison(difference, :at_most)
    :comparison(difference, :equal) => @add_comparison(difference, :equal)
    :comparison(difference, :at_least) => @add_comparison(difference, :at_least)
    :all_of(parts) => for at, part in parts {
      invariant every solved: Plan {
        every plan: Plan {
          if @scope.completes(solved, plan) {
            @decides(old self, solved, every done in 0..at {
              parts[done].holds(@scope.sheet.values(plan))
            })
          }
        }
      }

      @impose(part)
    }
    :comparison(_, _) | :any_of(_, _) => @add_formula(required)
  }
}

fn Rewriter.add_comparison(edit self, difference: Amount, sense: Sense) {
  proved require @is_valid()
  claim if succeeds { @extends(old self) }
  claim if succeeds {
    every solved: Plan {
      every plan: Plan {
        if @scope.completes(solved, plan) {
          @decides(old self, solved, has_sign(@scope.value_of(difference, plan), sense))
        }
      }
    }
  }

  @add_row(@linear(difference), sense)
}

fn Rewriter.add_formula(edit self, required: Rule) {
  proved require @is_valid()
  claim if succeeds { @extends(old self) }
  claim if succeeds {
    every solved: Plan {
      every plan: Plan {
        if @scope.completes(solved, plan) {
          @decides(old self, solved, required.holds(@scope.sheet.values(plan)))
        }
      }
    }
  }

  reduced = Formula(required, edit @scope)
  proof wider_scope_is_valid(old self, self)
  prove every plan: Plan { never_waived.value(plan) == whole(0) }
  @enforce(reduced, never_waived)
}

// Adds rows that can be satisfied exactly when the formula holds or the waiver isn't 0.
fn Rewriter.enforce(edit self, required: Formula, waiver: Linear) {
  proved require @is_valid(), required.fits(@scope.count()), waiver.fits(@scope.count())
  claim if succeeds { @adds_rows_to(old self) }
  claim if succeeds {
    every plan: Plan {
      if @accepts(plan) and waiver.value(plan).at_most(whole(0)) {
        required.holds(plan, unknown: false)
      }
    }
  }

  claim if succeeds {
    every plan: Plan {
      if is_met(required.holds(plan, unknown: true), waiver.value(plan)) { @keeps(old self, plan) }
    }
  }

  if @scope.is_always_positive(waiver) { return }

  match required {
    :at_most_zero(sum) => @add_row(@relaxed(sum, waiver), :at_most)
    :unwritable(reason) => fail reason
    :all_of(_) if waiver.terms.size > longest_repeated_waiver => {
      // allow(may-not-terminate): each call is given a part of this formula, or a short waiver.
      flag = @add_flag(required)
      proof one_more_flag([flag], waiver)
      @require_waiver(Linear.sum([flag, copy waiver]))
    }
    :all_of(parts) => for at, part in parts {
      invariant every plan: Plan {
        if @accepts(plan) and waiver.value(plan).at_most(whole(0)) {
          every done in 0..at { parts[done].holds(plan, unknown: false) }
        }
      }

      @enforce(part, waiver)
    }
    :any_of(options) => @enforce_any(options, waiver)
  }
}

// Returns sum - M * waiver.
fn Rewriter.relaxed(self, sum: Linear, waiver: Linear) -> Linear {
  proved require @scope.is_sound(), sum.fits(@scope.count()), waiver.fits(@scope.count())
  claim if succeeds { result.fits(@scope.count()) }

  // M lets no plan in while there's no waiver, and is large enough to cut none off when there is.
  claim if succeeds {
    every plan: Plan {
      if @scope.admits(plan) {
        is_relaxation(result.value(plan), sum.value(plan), waiver.value(plan))
      }
    }
  }

  if waiver == never_waived { return sum }

  match @scope.bound(sum, :upper) {
    :finite(most) if most.sign() <= 0 => sum
    :finite(most) => {
      proof constant_is_enough(most.value())
      sum.minus(waiver.times(most))
    }
    :missing(reason) => fail reason
  }
}

// Each option but one has a flag, which can only be 1 if that option holds. The one that's left has
// to hold unless a flag is 1.
fn Rewriter.enforce_any(edit self, options: [Formula], waiver: Linear) {
  proved require @is_valid(), waiver.fits(@scope.count())
  proved require every option in options { option.fits(@scope.count()) }
  claim if succeeds { @adds_rows_to(old self) }
  claim if succeeds {
    every plan: Plan {
      if @accepts(plan) and waiver.value(plan).at_most(whole(0)) {
        any_holds(options, plan, unknown: false)
      }
    }
  }

  claim if succeeds {
    every plan: Plan {
      if is_met(any_holds(options, plan, unknown: true), waiver.value(plan)) {
        @keeps(old self, plan)
      }
    }
  }

  var flags = List<Linear>(), fallback: Size? = none
  for at, option in options {
    invariant @adds_rows_to(old self) and all_fit(flags, @scope.count())
    invariant every plan: Plan {
      if @accepts(plan) {
        total_of_sums(flags, plan).at_most(whole(0)) or any_holds(options, plan, unknown: false)
      }
    }

    invariant every plan: Plan {
      if @intends(plan) {
        whole(0).at_most(total_of_sums(flags, plan)) and every done in 0..at {
          if fallback != done and options[done].holds(plan, unknown: true) {
            whole(1).at_most(total_of_sums(flags, plan))
          }
        }
      }
    }

    if @own_flag(option) is some(flag) {
      proof one_more_flag(flags, flag)
      flags.push(flag)
    } else if replace(edit fallback, at) is some(earlier) {
      flag = @add_flag(options[earlier])
      proof one_more_flag(flags, flag)
      flags.push(flag)
    }
  }

  proof one_more_flag(flags, waiver)
  fallback_waiver = Linear.sum(flags + [waiver])
  match fallback {
    some(last) => @enforce(options[last], fallback_waiver)
    none => @require_waiver(fallback_waiver)
  }
}

fn Rewriter.require_waiver(edit self, waiver: Linear) {
  proved require @is_valid(), waiver.fits(@scope.count())
  claim if succeeds { @adds_rows_to(old self) }
  claim if succeeds {
    every plan: Plan {
      satisfies(plan, @rows)
        == (satisfies(plan, old @rows) and whole(1).at_most(waiver.value(plan)))
    }
  }

  proof ratio.signs_of_differences()
  @add_row(waiver.minus(Linear.of_constant(one)), :at_least)
}

// Adds a binary helper that can only be 1 if the option holds.
fn Rewriter.add_flag(edit self, option: Formula) -> Linear {
  proved require @is_valid(), option.fits(@scope.count())
  claim if succeeds { @adds_rows_to(old self) and result.fits(@scope.count()) }
  claim if succeeds {
    every plan: Plan { @keeps(old self, plan) and @is_flag(result, option, plan) }
  }

  column = @scope.add_choice()
  @choices = proof_only(@choices.with_entry(column, option))
  proof choice_is_valid(old self, self, column, option)

  flag = Linear.of_column(column)
  @enforce(option, one_minus(flag))
  flag
}

// An option that only tests a binary needs no helper.
fn Rewriter.own_flag(self, option: Formula) -> Linear? {
  claim if result is some(flag) {
    flag.fits(@scope.count()) and every plan: Plan { @is_flag(flag, option, plan) }
  }

  :at_most_zero(sum) = option else return none
  [term] = sum.terms else return none
  if not @scope.at(term.index).domain().is_binary() { return none }

  proof binaries_are_bits(@scope, term.index)
  prove every plan: Plan {
    sum.value(plan) == term.value(plan).plus(sum.constant.value())
  }

  binary = Linear.of_column(term.index)
  holds_at_zero = sum.constant.sign() <= 0
  holds_at_one = term.coefficient.plus(sum.constant).sign() <= 0
  if holds_at_zero == holds_at_one { return none }
  if holds_at_one { binary } else { one_minus(binary) }
}

fn one_minus(sum: Linear) -> Linear {
  claim every count: Int {
    if sum.fits(count) { result.fits(count) }
  }

  claim every plan: Plan {
    (if sum.value(plan) == whole(0) { result.value(plan) == whole(1) })
      and if sum.value(plan) == whole(1) { result.value(plan) == whole(0) }
  } by {
    ratio.negation_cancels(whole(1))
  }

  Linear.of_constant(one).minus(sum)
}

fn Rewriter.add_row(edit self, take sum: Linear, sense: Sense) {
  proved require @is_valid(), sum.fits(@scope.count())
  claim if succeeds { @adds_rows_to(old self) }
  claim if succeeds {
    every plan: Plan {
      satisfies(plan, @rows) == (satisfies(plan, old @rows) and has_sign(sum.value(plan), sense))
    }
  }

  row = Row { label: @scope.constraint, meaning: :row(@scope.constraint), sum, sense }
  row.check_sizes()
  if sense != :at_least { @note_gain(row.sum, :lower) }
  if sense != :at_most { @note_gain(row.sum, :upper) }
  @rows.push(row)
  proof row_is_valid(old self, self, @rows[@rows.size - 1])
}

// Records that a solver would gain by moving the sum toward this side.
fn Rewriter.note_gain(edit self, sum: Linear, side: Side) {
  claim identical(@scope, old @scope),
    identical(@rows, old @rows),
    identical(@choices, old @choices)
  claim has_gains(@gains, old @gains), is_noted(sum, side, @gains, @scope.maximums)

  for at, term in sum.terms {
    invariant every done in 0..at {
      is_term_noted(sum.terms[done], side, @gains, @scope.maximums)
    }

    if @scope.maximums.has(term.index) {
      @gains.add((term.index, if term.coefficient.sign() > 0 { side } else { side.opposite() }))
    }
  }
}

fn Rewriter.finish(edit self) -> Additions {
  proved require @is_valid()
  claim if succeeds { (old self).is_finished_by(result) }

  @pin_maximums()
  proof finishing_is_exact(old self, self, Additions { helpers: @scope.helpers, rows: @rows })
  Additions { helpers: @scope.helpers, rows: replace(edit @rows, []) }
}

fn Rewriter.pin_maximums(edit self) {
  proved require @is_valid()
  claim if succeeds {
    @adds_rows_to(old self) and every plan: Plan { @keeps(old self, plan) }
  }

  // Whatever a solver puts in the helpers, their true values would do at least as well.
  claim if succeeds { @can_repair(old self, from: 0) }

  // An outer maximum goes first, since its rows decide what the inner ones need.
  first = @scope.known.all.size
  end = first + @scope.helpers.size
  for column in reverse first..end {
    spec before = self
    if @scope.maximums.get(column) is some(helper) {
      @pin_maximum(column, helper.arguments)
      proof one_more_repair(old self, before, self, column)
    } else {
      proof no_maximum_between(old self, self, column, column + 1)
    }
  }

  proof no_maximum_between(old self, self, 0, first)
}

// A helper that's at least every argument isn't too low, and one that's at most some argument isn't
// too high. Only the second takes binaries and bounds.
fn Rewriter.pin_maximum(edit self, column: Size, arguments: [Linear]) {
  proved require @is_valid(), @scope.maximums.get(column)?.arguments == arguments
  claim if succeeds {
    @adds_rows_to(old self) and every plan: Plan { @keeps(old self, plan) }
  }

  claim if succeeds {
    every plan: Plan {
      if @accepts(plan) {
        is_no_worse(greatest_of_sums(arguments, plan), plan.at(column), column, old @gains)
      }
    }
  }

  // These are read first, since the helper's own rows mustn't count.
  could_be_too_low = @gains.has((column, :lower))
  could_be_too_high = @gains.has((column, :upper))
  helper = Linear.of_column(column)

  proof facts_of_maximum(@scope, column)
  if could_be_too_low { @require_at_least_all(helper, arguments) }
  if could_be_too_high { @require_at_most_some(helper, arguments) }
}

fn Rewriter.require_at_least_all(edit self, sum: Linear, arguments: [Linear]) {
  proved require @is_valid(), sum.fits(@scope.count()), all_fit(arguments, @scope.count())
  claim if succeeds { @adds_rows_to(old self) }
  claim if succeeds {
    every plan: Plan {
      @decides(old self, plan, every each in arguments {
        each.value(plan).at_most(sum.value(plan))
      })
    }
  }

  proof ratio.signs_of_differences()
  for argument in arguments { @add_row(argument.minus(sum), :at_most) }
}

fn Rewriter.require_at_most_some(edit self, sum: Linear, arguments: [Linear]) {
  proved require @is_valid(), sum.fits(@scope.count()), all_fit(arguments, @scope.count())
  claim if succeeds { @adds_rows_to(old self) }
  claim if succeeds {
    every plan: Plan {
      if @scope.admits(plan) {
        @decides(old self, plan, any each in arguments {
          sum.value(plan).at_most(each.value(plan))
        })
      }
    }
  }

  proof ratio.signs_of_differences()
  options = arguments.map(argument => Formula.at_most_zero(sum.minus(argument)))
  prove every plan: Plan {
    every unknown: Bool {
      any_holds(options, plan, unknown)
        == any each in arguments { sum.value(plan).at_most(each.value(plan)) }
    }
  }

  prove every plan: Plan { never_waived.value(plan) == whole(0) }
  @enforce_any(options, never_waived)
}
