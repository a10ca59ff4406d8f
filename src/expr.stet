// Expressions as the planner wrote them. They're plain values, and building one changes no model.

import sha256
import ./condition { Condition }
import ./number { Number, one, zero }
import ./plans { Plan }
import ./ratio { Ratio, whole }
import ./refusal { Refusal }
import ./variables { Variable }

part proofs/expr

// An Int, an F64 or a Decimal. Each stands for the number that it prints as, so 0.1 is one tenth.
pub trait Numeric { internal printed(self) -> Text }

Int is Numeric {
  fn printed(self) -> Text { "{self}" }
}

F64 is Numeric {
  fn printed(self) -> Text { "{self}" }
}

every Decimal is Numeric {
  fn printed(self) -> Text { "{self}" }
}

internal fn exact(number: any Numeric) -> Number {
  Number.parse(number.printed()) else fail Refusal.not_finite(number.printed())
}

// An Expr, or a Numeric that stands for a constant.
pub trait Operand { to_expr(self) -> Expr fails Refusal }

pub Expr is Operand {
  fn to_expr(self) -> Expr { self }
}

every other Numeric is Operand {
  fn to_expr(self) -> Expr { constant(self) }
}

// Every expression that uses a node shares it.
internal type Quantity = variable(Variable) | node(Frozen<Node>)

// A maximum has at least one argument. A minimum is written as a maximum.
internal type Operation = maximum(List<Expr>) | abs(Expr) | sum(List<Multiple>)

// A node is recognized by its fingerprint. Don't compare large ones with `==`: if they're equal but
// were built apart, that follows every path through them, and those can double at each node.
internal type Node {
  internal readonly fingerprint: Fingerprint,
  // How many quantities it has when it's written out in full, or `large_size` if that's fewer.
  size: Size,
  internal readonly operation: Operation,
}

const large_size = 1000

internal type Fingerprint = [u8; 32]

internal data Multiple { coefficient: Number, quantity: Quantity }

// A longer sum becomes a node, so an expression is cheap to copy or scale, however much it holds.
const most_terms = 32

pub type Expr { internal terms: List<Multiple>, internal constant: Number }
  where terms.size <= most_terms

// What an expression comes to, for these values of its variables.
internal spec fn Expr.value(self, plan: Plan) -> Ratio {
  total_of_first(@terms, @terms.size, plan).plus(@constant.value())
}

internal spec fn Quantity.value(self, plan: Plan) -> Ratio {
  match self {
    :variable(variable) => plan.at(variable.position)
    :node(node) => node.operation.value(plan)
  }
}

internal spec fn Operation.value(self, plan: Plan) -> Ratio {
  match self {
    :maximum(arguments) => greatest_of_first(arguments, arguments.size, plan)
    :abs(argument) => argument.value(plan).abs()
    :sum(terms) => total_of_first(terms, terms.size, plan)
  }
}

internal spec fn total_of_first(terms: [Multiple], count: Int, plan: Plan) -> Ratio {
  if count <= 0 or count > terms.size { return whole(0) }
  term = terms[count - 1]
  total_of_first(terms, count - 1, plan)
    .plus(term.quantity.value(plan).times(term.coefficient.value()))
}

internal spec fn greatest_of_first(arguments: [Expr], count: Int, plan: Plan) -> Ratio {
  if count <= 0 or count > arguments.size { return whole(0) }
  last = arguments[count - 1].value(plan)
  if count == 1 { last } else { greatest_of_first(arguments, count - 1, plan).max(last) }
}

// What each fingerprint stands for.
internal type Legend = SpecMap<Fingerprint, Operation>

// Says that no two different operations in the expression have the same fingerprint. Nobody knows
// of two inputs that SHA-256 confuses, but some exist, so this can't be proved.
internal spec fn Expr.has_no_collision(self) -> Bool {
  any legend: Legend { @follows(legend) }
}

internal spec fn Expr.follows(self, legend: Legend) -> Bool { terms_follow(@terms, legend) }

internal spec fn terms_follow(terms: [Multiple], legend: Legend) -> Bool {
  every term in terms { term.quantity.follows(legend) }
}

internal spec fn Quantity.follows(self, legend: Legend) -> Bool {
  self is not :node(node) or node.follows(legend)
}

internal spec fn Node.follows(self, legend: Legend) -> Bool {
  legend.get(@fingerprint) == @operation and @operation.follows(legend)
}

internal spec fn Operation.follows(self, legend: Legend) -> Bool {
  match self {
    :maximum(arguments) => every argument in arguments { argument.follows(legend) }
    :abs(argument) => argument.follows(legend)
    :sum(terms) => terms_follow(terms, legend)
  }
}

internal fn Expr.of_variable(take variable: Variable) -> Expr {
  claim every plan: Plan { result.value(plan) == plan.at(variable.position) }

  Expr.of_quantity(:variable(variable))
}

// Returns none unless the expression is just one variable.
internal fn Expr.as_variable(self) -> Variable? {
  claim if result is some(variable) {
    every plan: Plan { @value(plan) == plan.at(variable.position) }
  }

  [term] = @terms else return none
  :variable(variable) = term.quantity else return none
  if term.coefficient == one and @constant.is_zero() { variable } else { none }
}

fn Expr.of_quantity(take quantity: Quantity) -> Expr {
  claim every plan: Plan { result.value(plan) == quantity.value(plan) }

  Expr { terms: [Multiple { coefficient: one, quantity }], constant: zero }
}

fn node_for(take operation: Operation) -> Quantity {
  claim every plan: Plan { result.value(plan) == operation.value(plan) }

  fingerprint = sha256.sha256(operation.spelling())
  :node(Frozen.of(Node { fingerprint, size: operation.size(), operation }))
}

fn Operation.size(self) -> Size {
  inside = match self {
    :maximum(arguments) => arguments.sum(argument => size_of(argument.terms) + 1)
    :abs(argument) => size_of(argument.terms)
    :sum(terms) => size_of(terms)
  }

  min(inside + 1, large_size)
}

fn size_of(terms: [Multiple]) -> Int {
  terms.sum(term => if term.quantity is :node(node) { node.size } else { 1 })
}

// Different operations have to be spelled differently. A node inside stands as its fingerprint.
fn Operation.spelling(self) -> List<u8> {
  var bytes = List<u8>()
  match self {
    :maximum(arguments) => for argument in arguments {
      spell_terms("max {argument.constant}", argument.terms, edit bytes)
    }
    :abs(argument) => spell_terms("abs {argument.constant}", argument.terms, edit bytes)
    :sum(terms) => spell_terms("sum", terms, edit bytes)
  }

  bytes
}

fn spell_terms(heading: Str, terms: [Multiple], edit bytes: List<u8>) {
  bytes.extend("{heading} {terms.size} ")
  for term in terms {
    match term.quantity {
      :variable(Variable { position, label }) =>
        bytes.extend("{term.coefficient} variable {position} {label.size} {label}")
      :node(node) => {
        bytes.extend("{term.coefficient} node ")
        bytes.extend(node.fingerprint)
      }
    }
  }
}

pub fn constant(number: any Numeric) -> Expr {
  claim if succeeds {
    every plan: Plan { result.value(plan) == exact(number).value() }
  }

  Expr { terms: [], constant: exact(number) }
}

internal spec fn total_of(addends: [Expr], plan: Plan) -> Ratio {
  last = addends.last() else return whole(0)
  total_of(addends[..addends.size - 1], plan).plus(last.value(plan))
}

pub fn sum(take addends: List<Expr>) -> Expr {
  claim every plan: Plan { result.value(plan) == total_of(addends, plan) }

  var total = Expr { terms: [], constant: zero }
  for addend in take addends { total = total.joined(addend) }

  total
}

pub fn maximum(take arguments: List<Expr>) -> Expr {
  claim if succeeds {
    every plan: Plan {
      (every argument in arguments { argument.value(plan).at_most(result.value(plan)) })
        and any argument in arguments { argument.value(plan) == result.value(plan) }
    }
  }

  proof greatest_is_reached(arguments, arguments.size)

  if arguments.is_empty() { fail Refusal.no_arguments }
  Expr.of_quantity(node_for(:maximum(arguments)))
}

pub fn minimum(take arguments: List<Expr>) -> Expr {
  claim if succeeds {
    every plan: Plan {
      (every argument in arguments { result.value(plan).at_most(argument.value(plan)) })
        and any argument in arguments { argument.value(plan) == result.value(plan) }
    }
  }

  prove every x: Ratio { x.negated().negated() == x } by { ratio.negation_cancels(x) }
  prove every x: Ratio {
    every y: Ratio { y.negated().at_most(x.negated()) == x.at_most(y) }
  } by {
    ratio.negation_reverses_order(x, y)
  }

  var mirrored = List<Expr>()
  for argument in take arguments { mirrored.push(argument.negated()) }

  maximum(mirrored).negated()
}

fn Expr.joined(take self, take addend: Expr) -> Expr {
  claim every plan: Plan { result.value(plan) == @value(plan).plus(addend.value(plan)) } by {
    value_of_join(self, addend, plan)
  }

  var terms = take @terms
  terms.append(addend.terms)
  if terms.size > most_terms { terms = collected(terms) }
  if terms.size > most_terms { terms = as_subtotal(terms) }
  Expr { terms, constant: @constant.plus(addend.constant) }
}

fn as_subtotal(take terms: List<Multiple>) -> List<Multiple> {
  claim every plan: Plan {
    total_of_first(result, result.size, plan) == total_of_first(terms, terms.size, plan)
  }

  [Multiple { coefficient: one, quantity: node_for(:sum(terms)) }]
}

// Collects like terms, so that a running total of a few quantities stays short. One that cancels is
// kept, since it still gets its helper and is listed in a finding.
fn collected(take terms: List<Multiple>) -> List<Multiple> {
  claim every plan: Plan {
    total_of_first(result, result.size, plan) == total_of_first(terms, terms.size, plan)
  }

  var kept = List<Multiple>()
  for at, term in take terms {
    invariant every plan: Plan {
      total_of_first(kept, kept.size, plan) == total_of_first(old terms, at, plan)
    }

    spec before = kept
    match kept.find_where(earlier => earlier.quantity.is_plainly(term.quantity)) {
      some(like) => {
        kept[like].coefficient = kept[like].coefficient.plus(term.coefficient)
        proof like_terms_add(before, term, like, kept, kept.size)
      }
      none => kept.push(term)
    }
  }

  kept
}

// Returns true if the two are equal and that's quick to see.
fn Quantity.is_plainly(self, other: Quantity) -> Bool {
  (self is not :node(node) or node.size < large_size) and self == other
}

pub fn Expr.plus(take self, other: any Operand) -> Expr fails Refusal {
  claim every plan: Plan {
    if succeeds {
      result.value(plan) == @value(plan).plus(other.to_expr().value(plan))
    }
  }

  @joined(other.to_expr())
}

pub fn Expr.minus(take self, other: any Operand) -> Expr fails Refusal {
  claim every plan: Plan {
    if succeeds {
      result.value(plan) == @value(plan).minus(other.to_expr().value(plan))
    }
  }

  @plus(other.to_expr().negated())
}

pub fn Expr.times(take self, factor: any Numeric) -> Expr fails Refusal {
  claim every plan: Plan {
    if succeeds {
      result.value(plan) == @value(plan).times(exact(factor).value())
    }
  }

  @scaled(exact(factor))
}

pub fn Expr.negated(take self) -> Expr {
  claim every plan: Plan { result.value(plan) == @value(plan).negated() }

  @scaled(one.negated())
}

pub fn Expr.abs(take self) -> Expr {
  claim every plan: Plan { result.value(plan) == @value(plan).abs() }

  Expr.of_quantity(node_for(:abs(self)))
}

fn Expr.scaled(take self, factor: Number) -> Expr {
  claim every plan: Plan { result.value(plan) == @value(plan).times(factor.value()) } by {
    value_scales(self, result, factor.value(), plan)
  }

  var product = take self
  for edit term in product.terms { term.coefficient = term.coefficient.times(factor) }
  product.constant = product.constant.times(factor)
  product
}

pub fn Expr.at_most(take self, other: any Operand) -> Condition fails Refusal {
  Condition { form: :comparison(@minus(other), :at_most) }
}

pub fn Expr.at_least(take self, other: any Operand) -> Condition fails Refusal {
  Condition { form: :comparison(@minus(other), :at_least) }
}

pub fn Expr.equal_to(take self, other: any Operand) -> Condition fails Refusal {
  Condition { form: :comparison(@minus(other), :equal) }
}

// This, `above` and `unequal_to` are strict. Over continuous variables, a model accepts them as the
// if of an if-then, and not as something that has to hold.
pub fn Expr.below(take self, other: any Operand) -> Condition fails Refusal {
  Condition { form: :comparison(@minus(other), :below) }
}

pub fn Expr.above(take self, other: any Operand) -> Condition fails Refusal {
  Condition { form: :comparison(@minus(other), :above) }
}

pub fn Expr.unequal_to(take self, other: any Operand) -> Condition fails Refusal {
  Condition { form: :comparison(@minus(other), :unequal) }
}

pub proof fn comparisons_say_what_they_are_named(left: Expr, right: Expr, plan: Plan) {
  spec x = left.value(plan)
  spec y = right.value(plan)
  claim left.at_most(right).holds(plan) == x.at_most(y)
  claim left.at_least(right).holds(plan) == y.at_most(x)
  claim left.equal_to(right).holds(plan) == (x == y)
  claim left.below(right).holds(plan) == x.below(y)
  claim left.above(right).holds(plan) == y.below(x)
  claim left.unequal_to(right).holds(plan) == (x != y)

  ratio.sign_of_difference(x, y)
}
