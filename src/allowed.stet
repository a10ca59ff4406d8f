// Defines which plans a model allows. The claims on a model, on its rows and on a file's reports
// are all stated against `obeys`. None of this is built.

import ./plans { Plan }
import ./rule { Constraint }
import ./variables { Declaration }

// Says that a plan is in the declared variables' domains, and that each constraint is true of it.
internal spec fn obeys(plan: Plan, declarations: [Declaration], constraints: [Constraint]) -> Bool {
  obeys_domains(plan, declarations) and obeys_constraints(plan, constraints)
}

internal spec fn obeys_domains(plan: Plan, declarations: [Declaration]) -> Bool {
  every each in declarations { each.domain.has(plan.at(each.variable.position)) }
}

internal spec fn obeys_constraints(plan: Plan, constraints: [Constraint]) -> Bool {
  every constraint in constraints { constraint.holds(plan) }
}
