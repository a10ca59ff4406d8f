// The columns of a linear program, which are what a solver finds values for.

import ./expr { Variable }
import ./meaning { Meaning }
import ./number { Number, one, zero }
import ./number_limits { check_size }
import ./refusal { Refusal }

// A label is in the planner's words. It becomes a name when the file is written.
internal data Column {
  label: Text,
  meaning: Meaning,
  // A declared variable's position. Any other column leaves this out.
  position: Size = 0,
  is_integer: Bool = false,
  lower: Number? = none,
  upper: Number? = none,
  // A helper whose rows are gone is left out of the text. It keeps its column and its label, since
  // those decide the columns and the names of the variables that were declared after it.
  is_retired: Bool = false,
}

internal fn Column.is_declared(self) -> Bool { @meaning is :variable(_, _) }
internal fn Column.is_binary(self) -> Bool { @is_integer and @lower == zero and @upper == one }

internal fn Column.retired(self) -> Column {
  Column { label: @label, meaning: @meaning, is_retired: true }
}

internal fn Column.variable(self) -> Variable { Variable { position: @position, label: @label } }

internal fn Column.declares(self, variable: Variable) -> Bool {
  @is_declared() and @position == variable.position and @label == variable.label
}

// Returns a variable's column. `declared` has the column for each position.
internal fn find_column(variable: Variable, columns: [Column], declared: [Size]) -> Size {
  claim if succeeds { result < columns.size and columns[result].declares(variable) }

  if declared.get(variable.position) is some(at) and columns[at].declares(variable) { return at }
  fail Refusal.unknown_variable(variable.label)
}

internal fn Column.check_bounds(self) {
  if @lower is some(least) { check_size(least, @label) }
  if @upper is some(most) { check_size(most, @label) }
}
