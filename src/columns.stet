// The columns of a linear program, which are what a solver finds values for.

import ./domains { Domain, unbounded }
import ./meaning { Meaning }
import ./refusal { Refusal }
import ./variables { Declaration, Variable }

internal type Column =
  | declared(Declaration)
  | helper(Helper)
  // A helper whose rows are gone is left out of the text. It keeps its column and its label, since
  // those decide the columns and the names of the variables that were declared after it.
  | retired(label: Text)
  // The column that a row fixes at 1.
  | constant

// A variable that's added to rewrite a constraint or a goal.
internal data Helper { label: Text, constraint: Text, domain: Domain }

internal fn Column.declaration(self) -> Declaration? {
  if self is :declared(declaration) { declaration } else { none }
}

// A label is in the planner's words. It becomes a name when the file is written.
internal fn Column.label(self) -> Str {
  match self {
    :declared(declaration) => declaration.variable.label
    :helper(helper) => helper.label
    :retired(label) => label
    :constant => "constant"
  }
}

internal fn Column.domain(self) -> read Domain {
  match self {
    :declared(declaration) => declaration.domain
    :helper(helper) => helper.domain
    :retired(_) | :constant => unbounded
  }
}

internal fn Column.meaning(self) -> Meaning {
  match self {
    :declared(declaration) => :variable(declaration.name, declaration.key)
    :helper(helper) => :helper(helper.constraint)
    :retired(_) => panic("a retired helper isn't in the file")
    :constant => :constant
  }
}

internal fn Column.declares(self, variable: Variable) -> Bool {
  self is :declared(declaration) and declaration.variable == variable
}

// Returns the declarations among these columns, in order.
internal spec fn declarations_in(columns: [Column]) -> [Declaration] {
  columns.filter_map(column => column.declaration())
}

// Returns a variable's column. `declared` has the column for each position.
internal fn find_column(variable: Variable, columns: [Column], declared: [Size]) -> Size {
  claim if succeeds { result < columns.size and columns[result].declares(variable) }

  if declared.get(variable.position) is some(at) and columns[at].declares(variable) { return at }
  fail Refusal.unknown_variable(variable.label)
}
