// Gives an operation a fingerprint, so that a node that's built twice is recognized at a glance.

import sha256
import ./node { Multiple, Operation }
import ./variables { Variable }

internal type Fingerprint = [u8; 32]

internal fn fingerprint_of(operation: Operation) -> Fingerprint { sha256.sha256(spell(operation)) }

// Different operations have to be spelled differently. A node inside stands as its fingerprint.
fn spell(operation: Operation) -> List<u8> {
  var bytes = List<u8>()
  match operation {
    :maximum(arguments) => for argument in arguments {
      spell_terms("max {argument.constant}", argument.terms, edit bytes)
    }
    :abs(argument) => spell_terms("abs {argument.constant}", argument.terms, edit bytes)
    :subtotal(terms) => spell_terms("sum", terms, edit bytes)
  }

  bytes
}

fn spell_terms(heading: Str, terms: [Multiple], edit bytes: List<u8>) {
  bytes.extend("{heading} {terms.size} ")
  for term in terms {
    match term.quantity {
      :variable(Variable { position, label }) =>
        bytes.extend("{term.coefficient} variable {position} {label.size} {label}")
      :node(node) => {
        bytes.extend("{term.coefficient} node ")
        bytes.extend(node.fingerprint)
      }
    }
  }
}
