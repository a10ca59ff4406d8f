// The bytes that a fingerprint has to be taken from. fingerprint.stet is proved to hash just these.
// None of this is built.

import ./expr { Expr }
import ./node { Multiple, Operation, Quantity }
import ./number { Number }

part proofs/spelling

internal spec fn operation_spelling(operation: Operation) -> [u8] {
  opaque

  match operation {
    :maximum(arguments) => ['m'] + arguments_spelling(arguments, arguments.size)
    :abs(argument) => ['a'] + expression_spelling(argument)
    :subtotal(terms) => ['s'] + terms_spelling(terms, terms.size)
  }
}

// Spells how many there are, and then the first `count` of them.
internal spec fn arguments_spelling(arguments: [Expr], count: Int) -> [u8] {
  if count <= 0 or count > arguments.size { return int_spelling(arguments.size) }
  arguments_spelling(arguments, count - 1) + expression_spelling(arguments[count - 1])
}

internal spec fn expression_spelling(expression: Expr) -> [u8] {
  opaque

  number_spelling(expression.constant) + terms_spelling(expression.terms, expression.terms.size)
}

// Spells how many there are, and then the first `count` of them.
internal spec fn terms_spelling(terms: [Multiple], count: Int) -> [u8] {
  if count <= 0 or count > terms.size { return int_spelling(terms.size) }
  last = terms[count - 1]
  terms_spelling(terms, count - 1)
    + number_spelling(last.coefficient)
    + quantity_spelling(last.quantity)
}

// A node inside stands as its fingerprint, so a spelling doesn't grow with an expression's depth.
internal spec fn quantity_spelling(quantity: Quantity) -> [u8] {
  opaque

  match quantity {
    :variable(variable) => ['v']
      + int_spelling(variable.position)
      + int_spelling(variable.label.size)
      + variable.label.bytes
    :node(node) => ['n'] + node.fingerprint[..]
  }
}

internal spec fn number_spelling(number: Number) -> [u8] {
  opaque

  int_spelling(number.digits.value()) + int_spelling(number.places)
}

internal spec fn int_spelling(number: Int) -> [u8] {
  opaque

  signed_decimal(number) + [' ']
}

// Says that the two are equal, if the nodes inside them are compared by their fingerprints.
internal spec fn operations_match(first: Operation, second: Operation) -> Bool {
  match (first, second) {
    (:maximum(left), :maximum(right)) => left.size == right.size
      and every at in 0..left.size { expressions_match(left[at], right[at]) }
    (:abs(left), :abs(right)) => expressions_match(left, right)
    (:subtotal(left), :subtotal(right)) => terms_match(left, right)
    else => false
  }
}

internal spec fn expressions_match(first: Expr, second: Expr) -> Bool {
  first.constant == second.constant and terms_match(first.terms, second.terms)
}

internal spec fn terms_match(first: [Multiple], second: [Multiple]) -> Bool {
  first.size == second.size and every at in 0..first.size { multiples_match(first[at], second[at]) }
}

internal spec fn multiples_match(first: Multiple, second: Multiple) -> Bool {
  first.coefficient == second.coefficient and quantities_match(first.quantity, second.quantity)
}

internal spec fn quantities_match(first: Quantity, second: Quantity) -> Bool {
  match (first, second) {
    (:variable(left), :variable(right)) => left == right
    (:node(left), :node(right)) => left.fingerprint == right.fingerprint
    else => false
  }
}

internal proof fn different_operations_are_spelled_differently(
  first: Operation,
  second: Operation,
) {
  require operation_spelling(first) == operation_spelling(second)
  claim operations_match(first, second)

  match (first, second) {
    (:maximum(left), :maximum(right)) => arguments_read_back(left, right, [], [])
    (:abs(left), :abs(right)) => expression_reads_back(left, right, [], [])
    (:subtotal(left), :subtotal(right)) => terms_read_back(left, right, [], [])
    else => {}
  }
}
