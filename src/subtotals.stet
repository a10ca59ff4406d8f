// Keeps an expression short, by moving a long sum into a node.

import ./node { Multiple, node_for, total_of_first }
import ./number { one }
import ./plans { Plan }
import ./ratio

part proofs/subtotals

// No expression has more terms than this, so one is cheap to copy or scale, however much it holds.
internal const most_terms = 32

internal fn shortened(take terms: List<Multiple>) -> List<Multiple> {
  claim result.size <= most_terms
  claim every plan: Plan {
    total_of_first(result, result.size, plan) == total_of_first(terms, terms.size, plan)
  }

  if terms.size > most_terms { terms = collected(terms) }
  if terms.size > most_terms { terms = as_subtotal(terms) }
  terms
}

fn as_subtotal(take terms: List<Multiple>) -> List<Multiple> {
  claim every plan: Plan {
    total_of_first(result, result.size, plan) == total_of_first(terms, terms.size, plan)
  }

  [Multiple { coefficient: one, quantity: node_for(:subtotal(terms)) }]
}

// Collects like terms, so that a running total of a few quantities stays short. One that cancels is
// kept, since it still gets its helper and is listed in a finding.
fn collected(take terms: List<Multiple>) -> List<Multiple> {
  claim every plan: Plan {
    total_of_first(result, result.size, plan) == total_of_first(terms, terms.size, plan)
  }

  var kept = List<Multiple>()
  for at, term in take terms {
    invariant every plan: Plan {
      total_of_first(kept, kept.size, plan) == total_of_first(old terms, at, plan)
    }

    spec before = kept
    match kept.find_where(earlier => earlier.quantity.is_plainly(term.quantity)) {
      some(like) => {
        kept[like].coefficient = kept[like].coefficient.plus(term.coefficient)
        proof like_terms_add(before, term, like, kept, kept.size)
      }
      none => kept.push(term)
    }
  }

  kept
}
