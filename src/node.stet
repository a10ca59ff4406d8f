// The parts that expressions share.
//
// A planner builds each expression from earlier ones, often using one twice, so written out in full
// it could double at every step. Instead a maximum, an absolute value or a long sum is a *node*,
// and each expression that uses it only points to it.

import sha256
import ./expr { Expr }
import ./fingerprint { Fingerprint, fingerprint_of }
import ./number { Number }
import ./plans { Plan }
import ./ratio { Ratio, whole }
import ./spelling { operation_spelling }
import ./variables { Variable }

internal data Multiple { coefficient: Number, quantity: Quantity }

internal type Quantity = variable(Variable) | node(Frozen<Node>)

// A maximum has at least one argument. A minimum is written as a maximum.
internal type Operation = maximum(List<Expr>) | abs(Expr) | subtotal(List<Multiple>)

// A node is recognized by its fingerprint. Don't compare large ones with `==`: if they're equal but
// were built apart, that follows every path through them, and those can double at each node.
internal type Node {
  internal readonly fingerprint: Fingerprint,
  // How many quantities `==` may have to visit, counted no higher than `too_costly_to_compare`.
  cost_to_compare: Size,
  internal readonly operation: Operation,
}
  claim @fingerprint[..] == sha256.sha256_of(operation_spelling(@operation))

internal fn node_for(take operation: Operation) -> Quantity {
  claim every plan: Plan { result.value(plan) == operation.value(plan) }

  fingerprint = fingerprint_of(operation)
  :node(Frozen.of(Node { fingerprint, cost_to_compare: operation.cost_to_compare(), operation }))
}

// Like terms are found with `==`, so that the claims on arithmetic needn't trust a fingerprint.
// This limit keeps that quick, and still lets in an everyday part, such as a day's peak. No answer
// depends on it, since larger like terms are collected later, on a sheet.
const too_costly_to_compare = 1000

// Returns true if the two are equal and that's quick to see.
internal fn Quantity.is_plainly(self, other: Quantity) -> Bool {
  (self is not :node(node) or node.cost_to_compare < too_costly_to_compare) and self == other
}

fn Operation.cost_to_compare(self) -> Size {
  inside = match self {
    :maximum(arguments) => arguments.sum(argument => cost_of_terms(argument.terms) + 1)
    :abs(argument) => cost_of_terms(argument.terms)
    :subtotal(terms) => cost_of_terms(terms)
  }

  min(inside + 1, too_costly_to_compare)
}

fn cost_of_terms(terms: [Multiple]) -> Int {
  terms.sum(term => if term.quantity is :node(node) { node.cost_to_compare } else { 1 })
}

internal spec fn Multiple.value(self, plan: Plan) -> Ratio {
  @quantity.value(plan).times(@coefficient.value())
}

internal spec fn Quantity.value(self, plan: Plan) -> Ratio {
  match self {
    :variable(variable) => plan.at(variable.position)
    :node(node) => node.operation.value(plan)
  }
}

internal spec fn Operation.value(self, plan: Plan) -> Ratio {
  match self {
    :maximum(arguments) => greatest_of_first(arguments, arguments.size, plan)
    :abs(argument) => argument.value(plan).abs()
    :subtotal(terms) => total_of_first(terms, terms.size, plan)
  }
}

internal spec fn total_of_first(terms: [Multiple], count: Int, plan: Plan) -> Ratio {
  if count <= 0 or count > terms.size { return whole(0) }
  term = terms[count - 1]
  total_of_first(terms, count - 1, plan)
    .plus(term.quantity.value(plan).times(term.coefficient.value()))
}

internal spec fn greatest_of_first(arguments: [Expr], count: Int, plan: Plan) -> Ratio {
  if count <= 0 or count > arguments.size { return whole(0) }
  last = arguments[count - 1].value(plan)
  if count == 1 { last } else { greatest_of_first(arguments, count - 1, plan).max(last) }
}
