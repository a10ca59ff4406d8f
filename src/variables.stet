// The variables that a planner declares, singly or in families that are indexed by keys.

import ./domains { Domain }
import ./expr { Expr }
import ./refusal { Refusal }

// How an expression or a plan refers to a declared variable. The position counts the variables that
// were declared before this one, and no helpers. The label lets a model tell its own variable from
// another model's in the same position.
internal data Variable { position: Size, label: Text }

// All that a model or a file knows of a declared variable. The key is as it prints, if there is
// one.
internal data Declaration { variable: Variable, name: Text, key: Text?, domain: Domain }

// One variable for each key.
pub type Family<K: Key> { internal labeler: Labeler, internal members: Map<K, Variable> }

// Returns the key's variable, or fails with :unknown_variable if the family has no such key.
pub fn Family.at<K: Key + Shown>(self, key: K) -> Expr fails Refusal {
  claim succeeds == @members.has(key)
  claim if succeeds { result == Expr.of_variable(@members[key]) }

  Expr.of_variable(@members.get(key) else fail :unknown_variable(@labeler.label("{key}")))
}

// Writes a family's name with a key in parentheses. A tuple prints with its own, but those only
// serve if every key has them, or else "a" and "(a)" would get the same label.
internal type Labeler { family: Text, are_keys_enclosed: Bool }

internal fn Labeler.new(family: Str, keys: [Text]) -> Labeler {
  Labeler { family, are_keys_enclosed: keys.all(key => is_enclosed(key)) }
}

internal fn Labeler.label(self, key: Str) -> Text {
  if @are_keys_enclosed and is_enclosed(key) { "{@family}{key}" } else { "{@family}({key})" }
}

fn is_enclosed(key: Str) -> Bool { key.starts_with("(") and key.ends_with(")") }
