// Gives an operation a fingerprint, so that a node that's built twice is recognized at a glance.

import sha256
import ./expr { Expr }
import ./node { Multiple, Operation, Quantity }
import ./number { Number }
import ./spelling {
  arguments_spelling, expression_spelling, int_spelling, number_spelling, operation_spelling,
  quantity_spelling, terms_spelling,
}

internal type Fingerprint = [u8; 32]

internal fn fingerprint_of(operation: Operation) -> Fingerprint {
  claim result[..] == sha256.sha256_of(operation_spelling(operation))

  var bytes = List<u8>()
  add_operation(edit bytes, operation)
  sha256.sha256(bytes)
}

fn add_operation(edit bytes: List<u8>, operation: Operation) {
  claim bytes == old bytes + operation_spelling(operation)

  match operation {
    :maximum(arguments) => {
      bytes.push('m')
      add_arguments(edit bytes, arguments)
    }
    :abs(argument) => {
      bytes.push('a')
      add_expression(edit bytes, argument)
    }
    :subtotal(terms) => {
      bytes.push('s')
      add_terms(edit bytes, terms)
    }
  }
}

fn add_arguments(edit bytes: List<u8>, arguments: [Expr]) {
  claim bytes == old bytes + arguments_spelling(arguments, arguments.size)

  add_size(edit bytes, arguments.size)
  for argument in arguments { add_expression(edit bytes, argument) }
}

fn add_expression(edit bytes: List<u8>, expression: Expr) {
  claim bytes == old bytes + expression_spelling(expression)

  add_number(edit bytes, expression.constant)
  add_terms(edit bytes, expression.terms)
}

fn add_terms(edit bytes: List<u8>, terms: [Multiple]) {
  claim bytes == old bytes + terms_spelling(terms, terms.size)

  add_size(edit bytes, terms.size)
  for term in terms {
    add_number(edit bytes, term.coefficient)
    add_quantity(edit bytes, term.quantity)
  }
}

fn add_quantity(edit bytes: List<u8>, quantity: Quantity) {
  claim bytes == old bytes + quantity_spelling(quantity)

  match quantity {
    :variable(variable) => {
      bytes.push('v')
      add_size(edit bytes, variable.position)
      add_size(edit bytes, variable.label.size)
      bytes.extend(variable.label)
    }
    :node(node) => {
      bytes.push('n')
      bytes.extend(node.fingerprint)
    }
  }
}

fn add_number(edit bytes: List<u8>, number: Number) {
  claim bytes == old bytes + number_spelling(number)

  bytes.extend(number.digits.decimal())
  bytes.push(' ')
  add_size(edit bytes, number.places)
}

fn add_size(edit bytes: List<u8>, size: Size) {
  claim bytes == old bytes + int_spelling(size)

  bytes.extend("{size} ")
}
