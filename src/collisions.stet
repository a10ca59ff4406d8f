// What the claims suppose about fingerprints. None of this is built.

import ./fingerprint { Fingerprint }
import ./node { Multiple, Node, Operation, Quantity }

// What each fingerprint stands for.
internal type Legend = SpecMap<Fingerprint, Operation>

// Says that no two different operations in the terms have the same fingerprint. Nobody knows
// of two inputs that SHA-256 confuses, but some exist, so this can't be proved.
internal spec fn terms_have_no_collision(terms: [Multiple]) -> Bool {
  any legend: Legend { terms_follow(terms, legend) }
}

internal spec fn terms_follow(terms: [Multiple], legend: Legend) -> Bool {
  every term in terms { quantity_follows(term.quantity, legend) }
}

internal spec fn quantity_follows(quantity: Quantity, legend: Legend) -> Bool {
  quantity is not :node(node) or node_follows(node, legend)
}

internal spec fn node_follows(node: Node, legend: Legend) -> Bool {
  legend.get(node.fingerprint) == node.operation and operands_follow(node.operation, legend)
}

internal spec fn operands_follow(operation: Operation, legend: Legend) -> Bool {
  match operation {
    :maximum(arguments) => every argument in arguments { terms_follow(argument.terms, legend) }
    :abs(argument) => terms_follow(argument.terms, legend)
    :subtotal(terms) => terms_follow(terms, legend)
  }
}
