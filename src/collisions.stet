// What the claims suppose about SHA-256, and why that's enough to recognize a node. None of this is
// built.

import sha256
import ./node { Multiple, Node, Operation, Quantity, total_of_first }
import ./plans { Plan }
import ./spelling { operation_spelling, terms_match }

// One input of SHA-256 for each digest.
internal type Legend = SpecMap<List<u8>, List<u8>>

// Says that SHA-256 gives no two different spellings in the terms the same digest. Nobody knows of
// two inputs that it confuses, but some exist, so this can't be proved.
internal spec fn terms_have_no_collision(terms: [Multiple]) -> Bool {
  any legend: Legend { terms_follow(terms, legend) }
}

internal spec fn terms_follow(terms: [Multiple], legend: Legend) -> Bool {
  every term in terms { quantity_follows(term.quantity, legend) }
}

internal spec fn quantity_follows(quantity: Quantity, legend: Legend) -> Bool {
  quantity is not :node(node) or node_follows(node, legend)
}

internal spec fn node_follows(node: Node, legend: Legend) -> Bool {
  input = operation_spelling(node.operation)
  legend.get(sha256.sha256_of(input)) == input and operands_follow(node.operation, legend)
}

internal spec fn operands_follow(operation: Operation, legend: Legend) -> Bool {
  match operation {
    :maximum(arguments) => every argument in arguments { terms_follow(argument.terms, legend) }
    :abs(argument) => terms_follow(argument.terms, legend)
    :subtotal(terms) => terms_follow(terms, legend)
  }
}

// So unless SHA-256 has a collision, a node can stand for any other that has its fingerprint.
internal proof fn fingerprint_decides_value(first: Node, second: Node, legend: Legend, plan: Plan) {
  require node_follows(first, legend), node_follows(second, legend)
  require first.fingerprint == second.fingerprint
  claim first.operation.value(plan) == second.operation.value(plan)

  spelling.different_operations_are_spelled_differently(first.operation, second.operation)
  if first.operation is :maximum(left) and second.operation is :maximum(right) {
    prove every at, argument in left { argument.value(plan) == right[at].value(plan) } by {
      matching_terms_agree(argument.terms, right[at].terms, legend, plan)
    }
  }

  // An absolute value has the terms of its one argument.
  if first.operation is :abs(left) and second.operation is :abs(right) {
    matching_terms_agree(left.terms, right.terms, legend, plan)
  }

  // A subtotal is just its terms.
  if first.operation is :subtotal(left) and second.operation is :subtotal(right) {
    matching_terms_agree(left, right, legend, plan)
  }
}

proof fn matching_terms_agree(first: [Multiple], second: [Multiple], legend: Legend, plan: Plan) {
  require terms_follow(first, legend), terms_follow(second, legend), terms_match(first, second)
  claim total_of_first(first, first.size, plan) == total_of_first(second, second.size, plan)

  prove every at, term in first { term.value(plan) == second[at].value(plan) } by {
    if term.quantity is :node(left) and second[at].quantity is :node(right) {
      fingerprint_decides_value(left, right, legend, plan)
    }
  }

  prove every count in 0..=first.size {
    total_of_first(first, count, plan) == total_of_first(second, count, plan)
  }
}
