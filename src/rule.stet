// A condition as a model keeps it, over the cells of a sheet.

import ./condition { Relation }
import ./plans { Plan }
import ./sheet { Amount, Sheet }

internal type Rule =
  // A comparison is between its amount and zero.
  | comparison(Amount, Relation)
  | all_of(List<Rule>)
  // An if-then's parts are its negated if and its then.
  | any_of(parts: List<Rule>, is_if_then: Bool)

internal spec fn Rule.holds(self, values: Plan) -> Bool {
  match self {
    :comparison(difference, relation) => relation.holds(difference.sum.value(values))
    :all_of(parts) => every part in parts { part.holds(values) }
    :any_of(parts, _) => any part in parts { part.holds(values) }
  }
}

internal data Constraint { name: Text, sheet: Sheet, rule: Rule }

// What a constraint means. It's what the rows that it becomes are proved against.
internal spec fn Constraint.holds(self, plan: Plan) -> Bool { @rule.holds(@sheet.values(plan)) }
