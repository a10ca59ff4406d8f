// Expressions as the planner wrote them. They're plain values, and building one changes no model.

import ./collisions { terms_have_no_collision }
import ./condition { Condition }
import ./node { Multiple, Quantity, greatest_of_first, node_for, total_of_first }
import ./number { Number, one, zero }
import ./numeric { Numeric, exact }
import ./plans { Plan }
import ./ratio { Ratio, whole }
import ./refusal { Refusal }
import ./subtotals { most_terms, shortened }
import ./variables { Variable }

part proofs/expr

// An Expr, or a Numeric that stands for a constant.
pub trait Operand { to_expr(self) -> Expr fails Refusal }

pub Expr is Operand {
  fn to_expr(self) -> Expr { self }
}

every other Numeric is Operand {
  fn to_expr(self) -> Expr { constant(self) }
}

// A constant plus multiples of variables and of shared nodes, such as maximums.
pub type Expr { internal terms: List<Multiple>, internal constant: Number }
  where terms.size <= most_terms

// What an expression comes to, for these values of its variables.
internal spec fn Expr.value(self, plan: Plan) -> Ratio {
  total_of_first(@terms, @terms.size, plan).plus(@constant.value())
}

// The claims that tie a file or a value to an expression suppose this. collisions.stet says why.
internal spec fn Expr.has_no_collision(self) -> Bool { terms_have_no_collision(@terms) }

internal fn Expr.of_variable(take variable: Variable) -> Expr {
  claim every plan: Plan { result.value(plan) == plan.at(variable.position) }

  Expr.of_quantity(:variable(variable))
}

// Returns none unless the expression is just one variable.
internal fn Expr.as_variable(self) -> Variable? {
  claim if result is some(variable) {
    every plan: Plan { @value(plan) == plan.at(variable.position) }
  }

  [term] = @terms else return none
  :variable(variable) = term.quantity else return none
  if term.coefficient == one and @constant.is_zero() { variable } else { none }
}

fn Expr.of_quantity(take quantity: Quantity) -> Expr {
  claim every plan: Plan { result.value(plan) == quantity.value(plan) }

  Expr { terms: [Multiple { coefficient: one, quantity }], constant: zero }
}

pub fn constant(number: any Numeric) -> Expr {
  claim if succeeds {
    every plan: Plan { result.value(plan) == exact(number).value() }
  }

  Expr { terms: [], constant: exact(number) }
}

internal spec fn total_of(addends: [Expr], plan: Plan) -> Ratio {
  last = addends.last() else return whole(0)
  total_of(addends[..addends.size - 1], plan).plus(last.value(plan))
}

pub fn sum(take addends: List<Expr>) -> Expr {
  claim every plan: Plan { result.value(plan) == total_of(addends, plan) }

  var total = Expr { terms: [], constant: zero }
  for addend in take addends { total = total.joined(addend) }

  total
}

pub fn maximum(take arguments: List<Expr>) -> Expr {
  claim if succeeds {
    every plan: Plan {
      (every argument in arguments { argument.value(plan).at_most(result.value(plan)) })
        and any argument in arguments { argument.value(plan) == result.value(plan) }
    }
  }

  proof greatest_is_reached(arguments, arguments.size)

  if arguments.is_empty() { fail Refusal.no_arguments }
  Expr.of_quantity(node_for(:maximum(arguments)))
}

pub fn minimum(take arguments: List<Expr>) -> Expr {
  claim if succeeds {
    every plan: Plan {
      (every argument in arguments { result.value(plan).at_most(argument.value(plan)) })
        and any argument in arguments { argument.value(plan) == result.value(plan) }
    }
  }

  prove every x: Ratio { x.negated().negated() == x } by { ratio.negation_cancels(x) }
  prove every x: Ratio {
    every y: Ratio { y.negated().at_most(x.negated()) == x.at_most(y) }
  } by {
    ratio.negation_reverses_order(x, y)
  }

  var mirrored = List<Expr>()
  for argument in take arguments { mirrored.push(argument.negated()) }

  maximum(mirrored).negated()
}

fn Expr.joined(take self, take addend: Expr) -> Expr {
  claim every plan: Plan { result.value(plan) == @value(plan).plus(addend.value(plan)) } by {
    value_of_join(self, addend, plan)
  }

  var terms = take @terms
  terms.append(addend.terms)
  Expr { terms: shortened(terms), constant: @constant.plus(addend.constant) }
}

pub fn Expr.plus(take self, other: any Operand) -> Expr fails Refusal {
  claim every plan: Plan {
    if succeeds {
      result.value(plan) == @value(plan).plus(other.to_expr().value(plan))
    }
  }

  @joined(other.to_expr())
}

pub fn Expr.minus(take self, other: any Operand) -> Expr fails Refusal {
  claim every plan: Plan {
    if succeeds {
      result.value(plan) == @value(plan).minus(other.to_expr().value(plan))
    }
  }

  @plus(other.to_expr().negated())
}

pub fn Expr.times(take self, factor: any Numeric) -> Expr fails Refusal {
  claim every plan: Plan {
    if succeeds {
      result.value(plan) == @value(plan).times(exact(factor).value())
    }
  }

  @scaled(exact(factor))
}

pub fn Expr.negated(take self) -> Expr {
  claim every plan: Plan { result.value(plan) == @value(plan).negated() }

  @scaled(one.negated())
}

pub fn Expr.abs(take self) -> Expr {
  claim every plan: Plan { result.value(plan) == @value(plan).abs() }

  Expr.of_quantity(node_for(:abs(self)))
}

fn Expr.scaled(take self, factor: Number) -> Expr {
  claim every plan: Plan { result.value(plan) == @value(plan).times(factor.value()) } by {
    value_scales(self, result, factor.value(), plan)
  }

  var product = take self
  for edit term in product.terms { term.coefficient = term.coefficient.times(factor) }
  product.constant = product.constant.times(factor)
  product
}

pub fn Expr.at_most(take self, other: any Operand) -> Condition fails Refusal {
  Condition { form: :comparison(@minus(other), :at_most) }
}

pub fn Expr.at_least(take self, other: any Operand) -> Condition fails Refusal {
  Condition { form: :comparison(@minus(other), :at_least) }
}

pub fn Expr.equal_to(take self, other: any Operand) -> Condition fails Refusal {
  Condition { form: :comparison(@minus(other), :equal) }
}

// This, `above` and `unequal_to` are strict. Over continuous variables, a model accepts them as the
// if of an if-then, and not as something that has to hold.
pub fn Expr.below(take self, other: any Operand) -> Condition fails Refusal {
  Condition { form: :comparison(@minus(other), :below) }
}

pub fn Expr.above(take self, other: any Operand) -> Condition fails Refusal {
  Condition { form: :comparison(@minus(other), :above) }
}

pub fn Expr.unequal_to(take self, other: any Operand) -> Condition fails Refusal {
  Condition { form: :comparison(@minus(other), :unequal) }
}

pub proof fn comparisons_say_what_they_are_named(left: Expr, right: Expr, plan: Plan) {
  spec x = left.value(plan)
  spec y = right.value(plan)
  claim left.at_most(right).holds(plan) == x.at_most(y)
  claim left.at_least(right).holds(plan) == y.at_most(x)
  claim left.equal_to(right).holds(plan) == (x == y)
  claim left.below(right).holds(plan) == x.below(y)
  claim left.above(right).holds(plan) == y.below(x)
  claim left.unequal_to(right).holds(plan) == (x != y)

  ratio.sign_of_difference(x, y)
}
