// Judges a condition at a plan, and measures how far a broken one is from holding.

import ./condition { Relation }
import ./number { Number, zero }
import ./plans { Plan }
import ./ratio { whole }
import ./rule { Rule }

// Says that whatever is true passes, and that nothing else does if the tolerance is 0.
internal spec fn is_fair(passes: Bool, is_true: Bool, tolerance: Number) -> Bool {
  if tolerance.value() == whole(0) { passes == is_true } else { passes or not is_true }
}

// Returns none if the rule holds for these values of its cells. One that's broken may still miss
// by 0.
internal fn miss_of(required: Rule, values: [Number], tolerance: Number) -> Number? {
  proved require whole(0).at_most(tolerance.value())
  claim every plan: Plan {
    if plan.starts_with(values) { is_fair(result is none, required.holds(plan), tolerance) }
  }

  match required {
    :comparison(difference, relation) => {
      gap = difference.sum.evaluate(values)
      if is_met(relation, gap, tolerance) { none } else { gap.abs() }
    }
    :all_of(parts) => {
      var largest: Number? = none
      for at, part in parts {
        invariant every plan: Plan {
          if plan.starts_with(values) {
            is_fair(largest is none, every done in 0..at { parts[done].holds(plan) }, tolerance)
          }
        }

        miss = miss_of(part, values, tolerance) else continue
        if largest is not some(so_far) or so_far.is_below(miss) { largest = miss }
      }

      largest
    }
    :any_of([negated_if, consequence], is_if_then) if is_if_then => {
      if miss_of(negated_if, values, tolerance) is none { return none }
      miss_of(consequence, values, tolerance)
    }
    :any_of(parts, _) => {
      var smallest = zero
      for at, part in parts {
        miss = try miss_of(part, values, tolerance)
        if at == 0 or miss.is_below(smallest) { smallest = miss }
      }

      smallest
    }
  }
}

// The gap is a comparison's left side minus its right. A strict one gets no tolerance.
fn is_met(relation: Relation, gap: Number, tolerance: Number) -> Bool {
  proved require whole(0).at_most(tolerance.value())
  claim is_fair(result, relation.holds(gap.value()), tolerance) by {
    ratio.sign_of_negation(gap.value())
  }

  is_close = not tolerance.is_below(gap.abs())
  match relation {
    :at_most => gap.sign() < 0 or is_close
    :at_least => gap.sign() > 0 or is_close
    :equal => is_close
    :below => gap.sign() < 0
    :above => gap.sign() > 0
    :unequal => not gap.is_zero()
  }
}
