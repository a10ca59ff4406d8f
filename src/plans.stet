// Numbered values, for claims to range over. A planner's plan goes by her variables' positions, a
// solver's by the file's columns, and a sheet's by its cells. None of this is built.

import ./number { Number }
import ./ratio { Ratio, whole }

internal spec type Plan = zeros | changed(Plan, Int, Ratio)

internal spec fn Plan.at(self, index: Int) -> Ratio {
  opaque

  match self {
    :zeros => whole(0)
    :changed(earlier, changed, value) => if index == changed { value } else { earlier.at(index) }
  }
}

internal spec fn Plan.with_value(self, index: Int, value: Ratio) -> Plan {
  opaque

  :changed(self, index, value)
}

// Says that both plans have the same values at their first `count` indexes.
internal spec fn Plan.agrees_with(self, other: Plan, count: Int) -> Bool {
  every index in 0..count { @at(index) == other.at(index) }
}

internal spec fn Plan.starts_with(self, numbers: [Number]) -> Bool {
  every index, number in numbers { @at(index) == number.value() }
}

internal proof fn one_value_changes(plan: Plan, index: Int, value: Ratio, other: Int) {
  about plan.with_value(index, value).at(other)
  claim plan.with_value(index, value).at(other)
    == if other == index { value } else { plan.at(other) }
}
