// Turns indexed variables, linear expressions and logical conditions into LP text for a solver, and
// checks the solver's answer against them. Start with Model. DESIGN.md follows a constraint from
// here to its rows.

pub module

import ./src/answer
import ./src/condition
import ./src/domains
import ./src/expr
import ./src/lp_file
import ./src/meaning
import ./src/model
import ./src/numeric
import ./src/refusal
import ./src/report
import ./src/solution
import ./src/variables

pub type Model = model.Model
pub type Goal = model.Goal
pub type Domain = domains.Domain
pub type Family<K: Key> = variables.Family<K>
pub type Expr = expr.Expr
pub type Condition = condition.Condition
pub type LpFile = lp_file.LpFile
pub type Meaning = meaning.Meaning
pub type AnswerForm = answer.AnswerForm
pub type Solution = solution.Solution
pub type Report = report.Report
pub type Finding = report.Finding
pub type VariableValue = report.VariableValue
pub type Refusal = refusal.Refusal
pub type LineFault = refusal.LineFault
pub type Side = refusal.Side

pub trait Numeric = numeric.Numeric
pub trait Operand = expr.Operand

// As a bound, `infinity` or `-infinity` says that there's none on that side.
pub const infinity: F64 = F64.infinity()

// Any number from `lower` to `upper`.
pub fn continuous(lower: any Numeric, upper: any Numeric) -> Domain fails Refusal {
  domains.domain(is_integer: false, lower: lower, upper: upper)
}

// Any whole number from `lower` to `upper`.
pub fn integer(lower: any Numeric, upper: any Numeric) -> Domain fails Refusal {
  domains.domain(is_integer: true, lower: lower, upper: upper)
}

// 0 or 1.
pub const binary: domains.Domain = integer(0, 1)

pub fn constant(number: any Numeric) -> Expr fails Refusal { expr.constant(number) }

// Adds up a term for each item. With no items, the sum is 0.
pub fn sum<T, E>(items: [T], term_of: fn(T) -> Expr fails E) -> Expr fails E {
  expr.sum(items.map(item => term_of(item)))
}

// The greatest of one or more expressions.
pub fn maximum(take arguments: List<Expr>) -> Expr fails Refusal { expr.maximum(arguments) }

// The least of one or more expressions.
pub fn minimum(take arguments: List<Expr>) -> Expr fails Refusal { expr.minimum(arguments) }

// Holds if every part does, and so holds if there are none.
pub fn all_of(take parts: List<Condition>) -> Condition { condition.all_of(parts) }

// Holds if at least one part does.
pub fn any_of(take parts: List<Condition>) -> Condition { condition.any_of(parts) }
