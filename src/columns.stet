// The columns of a linear program, which are what a solver finds values for.

import ./domains { Domain, unbounded }
import ./meaning { Meaning }
import ./refusal { Refusal }
import ./variables { Declaration, Variable }

internal type Column =
  | declared(Declaration)
  | helper(Helper)
  // The column that a row fixes at 1.
  | constant

// A variable that's added to rewrite a constraint or a goal.
internal data Helper { label: Text, constraint: Text, domain: Domain }

spec fn Column.declaration(self) -> Declaration? {
  if self is :declared(declaration) { declaration } else { none }
}

// A label is in the planner's words. It becomes a name when the file is written.
internal fn Column.label(self) -> Str {
  match self {
    :declared(declaration) => declaration.variable.label
    :helper(helper) => helper.label
    :constant => "constant"
  }
}

internal fn Column.domain(self) -> read Domain {
  match self {
    :declared(declaration) => declaration.domain
    :helper(helper) => helper.domain
    :constant => unbounded
  }
}

internal fn Column.meaning(self) -> Meaning {
  match self {
    :declared(declaration) => :variable(declaration.name, declaration.key)
    :helper(helper) => :helper(helper.constraint)
    :constant => :constant
  }
}

internal fn Column.declares(self, variable: Variable) -> Bool {
  self is :declared(declaration) and declaration.variable == variable
}

// Returns the declarations among these columns, in order.
internal spec fn declarations_in(columns: [Column]) -> [Declaration] {
  columns.filter_map(column => column.declaration())
}

// Says that each declared variable has a higher position than those before it.
internal spec fn are_in_declared_order(columns: [Column]) -> Bool {
  every at, column in columns {
    every other_at, other in columns {
      if column is :declared(first) and other is :declared(second) and at < other_at {
        first.variable.position < second.variable.position
      }
    }
  }
}

// Says that both have the same declared variables, whatever their helpers are.
internal spec fn have_same_variables(columns: [Column], others: [Column]) -> Bool {
  (every column in columns { column is not :declared(_) or others.has(column) })
    and every other in others { other is not :declared(_) or columns.has(other) }
}

// A model's columns, in the order that they were added.
internal type ColumnTable {
  internal readonly all: List<Column> = [],
  // The column of each declared variable, by its position.
  internal readonly by_position: List<Size> = [],
}
  claim are_in_declared_order(@all)
  // Positions count just the declared variables from 0, whatever helpers stand between them.
  claim every at, column in @all {
    if column is :declared(own) { @by_position.get(own.variable.position) == at }
  }
  claim every position, at in @by_position {
    at < @all.size and @all[at] is :declared(own) and own.variable.position == position
  }

internal fn ColumnTable.new() -> ColumnTable { ColumnTable {} }

// This is also the position of the next variable to be declared.
internal fn ColumnTable.variable_count(self) -> Size { @by_position.size }

internal fn ColumnTable.declare(edit self, take declarations: List<Declaration>) {
  proved require every at, each in declarations { each.variable.position == @variable_count() + at }
  claim @all == old @all + declarations.map(each => Column.declared(each))

  @all.reserve(declarations.size)
  for declaration in take declarations {
    @by_position.push(@all.size)
    @all.push(:declared(declaration))
  }
}

internal fn ColumnTable.add_helpers(edit self, take helpers: List<Column>) {
  proved require every helper in helpers { helper is not :declared(_) }
  claim @all == old @all + helpers

  @all.append(helpers)
}

// Returns a variable's column, or refuses a variable that isn't declared here.
internal fn ColumnTable.find(self, variable: Variable) -> Size {
  claim if succeeds { result < @all.size and @all[result].declares(variable) }

  if @by_position.get(variable.position) is some(at) and @all[at].declares(variable) { return at }
  fail Refusal.unknown_variable(variable.label)
}

internal fn ColumnTable.set_domain(edit self, at: Size, take domain: Domain) {
  match edit @all[at] {
    :declared(declaration) => declaration.domain = domain
    :helper(_) | :constant => panic("only a variable is given a new domain")
  }
}

internal fn ColumnTable.without_helpers(self) -> ColumnTable {
  claim have_same_variables(@all, result.all)
  claim every at, column in result.all { column is :declared(own) and own.variable.position == at }

  ColumnTable {
    all: @by_position.map(at => @all[at]),
    by_position: List.filled_by(@variable_count(), position => position),
  }
}

internal fn ColumnTable.followed_by(take self, take helpers: List<Column>) -> List<Column> {
  claim result == @all + helpers

  var all = take @all
  all.append(helpers)
  all
}
