// Defines which plans a model allows. The claims on a model, on its rows and on a file's reports
// are all stated against `obeys`. None of this is built.

import ./columns { Column }
import ./feasibility { is_in_domain }
import ./plans { Plan }
import ./rule { Constraint }

// Says that a plan is in the declared variables' domains, and that each constraint is true of it.
internal spec fn obeys(plan: Plan, columns: [Column], constraints: [Constraint]) -> Bool {
  obeys_domains(plan, columns) and obeys_constraints(plan, constraints)
}

internal spec fn obeys_domains(plan: Plan, columns: [Column]) -> Bool {
  every column in columns {
    if column.meaning is :variable(_, _) { is_in_domain(plan.at(column.position), column) }
  }
}

internal spec fn obeys_constraints(plan: Plan, constraints: [Constraint]) -> Bool {
  every constraint in constraints { constraint.holds(plan) }
}
