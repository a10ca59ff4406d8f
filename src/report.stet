// What checking a plan found, in the planner's own names.

import ./solution { Solution }

pub data Report {
  // The plan, with each value that was within the tolerance of its domain moved into it.
  cleaned: Solution,
  // The goal's value at the cleaned plan, or none if the file has no goal.
  goal_value: F64?,
  // All that's broken: variables in the order declared, and then constraints in the order added.
  findings: List<Finding>,
}

pub type Finding =
  // The miss is the distance to the nearest value that the variable allows.
  | variable(variable: VariableValue, miss: F64)
  // The number counts the accepted constraints of this name, from 1. Each of the constraint's
  // variables is listed once, in the order declared.
  | constraint(name: Text, number: Int, miss: F64, variables: List<VariableValue>)

// A variable with its cleaned value. The key is as it prints, and the label is the name and the key
// together, such as make(chair).
pub data VariableValue { name: Text, key: Text?, label: Text, value: F64 }
