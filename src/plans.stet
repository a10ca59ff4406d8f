// Numbered values, for claims to range over. A planner's plan goes by her variables' positions, a
// solver's by the file's columns, and a sheet's by its cells. None of this is built.

import ./number { Number }
import ./ratio { Ratio, whole }

internal spec type Plan = zeros | changed(Plan, Int, Ratio)

internal spec fn Plan.at(self, column: Int) -> Ratio {
  opaque

  match self {
    :zeros => whole(0)
    :changed(earlier, changed, value) => if column == changed { value } else { earlier.at(column) }
  }
}

internal spec fn Plan.with_value(self, column: Int, value: Ratio) -> Plan {
  opaque

  :changed(self, column, value)
}

// Says that both plans have the same values in their first `count` columns.
internal spec fn Plan.agrees_with(self, other: Plan, count: Int) -> Bool {
  every column in 0..count { @at(column) == other.at(column) }
}

internal spec fn Plan.starts_with(self, numbers: [Number]) -> Bool {
  every column, number in numbers { @at(column) == number.value() }
}

internal proof fn one_value_changes(plan: Plan, column: Int, value: Ratio, other: Int) {
  about plan.with_value(column, value).at(other)
  claim plan.with_value(column, value).at(other)
    == if other == column { value } else { plan.at(other) }
}
