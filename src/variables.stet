// The values that a variable may take, and families of variables that are indexed by keys.

import ./columns { Column }
import ./expr { Expr, Numeric, Variable, exact }
import ./feasibility { is_in_domain }
import ./meaning { Meaning }
import ./number { Number }
import ./ratio { Ratio }
import ./refusal { Refusal }

pub type Domain { is_integer: Bool, lower: Number?, upper: Number? }

internal spec fn Domain.has(self, value: Ratio) -> Bool {
  if @is_integer and not value.is_whole() { return false }
  if @lower is some(least) and value.below(least.value()) { return false }
  @upper is not some(most) or value.at_most(most.value())
}

pub fn domain(is_integer: Bool, lower: any Numeric, upper: any Numeric) -> Domain {
  claim if succeeds {
    every value: Ratio {
      result.has(value)
        == ((value.is_whole() or not is_integer)
          and (lower.printed() == (-F64.infinity()).printed()
            or exact(lower).value().at_most(value))
          and (upper.printed() == F64.infinity().printed() or value.at_most(exact(upper).value())))
    }
  }

  Domain { is_integer, lower: bound(lower, -F64.infinity()), upper: bound(upper, F64.infinity()) }
}

fn bound(number: any Numeric, no_bound: F64) -> Number? {
  if number.printed() == no_bound.printed() { none } else { exact(number) }
}

// Some solvers refuse a fractional bound on an integer, so those are rounded inward.
internal fn Domain.column(self, take meaning: Meaning, take variable: Variable) -> Column {
  claim if succeeds { result.meaning == meaning and result.variable() == variable }
  claim if succeeds {
    every value: Ratio { is_in_domain(value, result) == @has(value) }
  }

  lower = if @is_integer { @lower.map(number => number.ceiling()) } else { @lower }
  upper = if @is_integer { @upper.map(number => number.floor()) } else { @upper }
  if lower is some(least) and upper is some(most) and most.is_below(least) {
    fail Refusal.empty_domain(variable.label)
  }

  Variable { position, label } = take variable
  column = Column { label, meaning, position, is_integer: @is_integer, lower, upper }
  column.check_bounds()
  column
}

// One variable for each key.
pub type Family<K: Key> { internal labeler: Labeler, internal members: Map<K, Variable> }

// Returns the key's variable, or fails with :unknown_variable if the family has no such key.
pub fn Family.at<K: Key + Shown>(self, key: K) -> Expr fails Refusal {
  claim succeeds == @members.has(key)
  claim if succeeds { result == Expr.of_variable(@members[key]) }

  Expr.of_variable(@members.get(key) else fail :unknown_variable(@labeler.label("{key}")))
}

// Writes a family's name with a key in parentheses. A tuple prints with its own, but those only
// serve if every key has them, or else "a" and "(a)" would get the same label.
internal type Labeler { family: Text, are_keys_enclosed: Bool }

internal fn Labeler.new(family: Str, keys: [Text]) -> Labeler {
  Labeler { family, are_keys_enclosed: keys.all(key => is_enclosed(key)) }
}

internal fn Labeler.label(self, key: Str) -> Text {
  if @are_keys_enclosed and is_enclosed(key) { "{@family}{key}" } else { "{@family}({key})" }
}

fn is_enclosed(key: Str) -> Bool { key.starts_with("(") and key.ends_with(")") }
