// The values that a variable or a helper may take.

import ./number { Number, one, zero }
import ./number_limits { check_size }
import ./numeric { Numeric, exact }
import ./ratio { Ratio }
import ./refusal { Refusal }

pub type Domain { internal is_integer: Bool, internal lower: Number?, internal upper: Number? }

internal const unbounded = Domain { is_integer: false, lower: none, upper: none }

internal spec fn Domain.has(self, value: Ratio) -> Bool {
  if @is_integer and not value.is_whole() { return false }
  if @lower is some(least) and value.below(least.value()) { return false }
  @upper is not some(most) or value.at_most(most.value())
}

pub fn domain(is_integer: Bool, lower: any Numeric, upper: any Numeric) -> Domain {
  claim if succeeds {
    every value: Ratio {
      result.has(value)
        == ((value.is_whole() or not is_integer)
          and (lower.printed() == (-F64.infinity()).printed()
            or exact(lower).value().at_most(value))
          and (upper.printed() == F64.infinity().printed() or value.at_most(exact(upper).value())))
    }
  }

  Domain { is_integer, lower: bound(lower, -F64.infinity()), upper: bound(upper, F64.infinity()) }
}

fn bound(number: any Numeric, no_bound: F64) -> Number? {
  if number.printed() == no_bound.printed() { none } else { exact(number) }
}

internal fn Domain.is_binary(self) -> Bool { @is_integer and @lower == zero and @upper == one }

// Returns the same values with bounds that a file can hold, or refuses them in the variable's name.
// Some solvers refuse a fractional bound on an integer, so those are rounded inward.
internal fn Domain.made_writable(self, label: Str) -> Domain {
  claim if succeeds { result.is_integer == @is_integer }
  claim if succeeds {
    every value: Ratio { result.has(value) == @has(value) }
  }

  lower = if @is_integer { @lower.map(number => number.ceiling()) } else { @lower }
  upper = if @is_integer { @upper.map(number => number.floor()) } else { @upper }
  if lower is some(least) and upper is some(most) and most.is_below(least) {
    fail Refusal.empty_domain(label)
  }

  if lower is some(least) { check_size(least, label) }
  if upper is some(most) { check_size(most, label) }
  Domain { is_integer: @is_integer, lower, upper }
}
