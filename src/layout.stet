// Lays out what the planner wrote on a sheet, with one cell for each quantity however often it's
// used.

import ./collisions { Legend, node_follows, operands_follow, quantity_follows, terms_follow }
import ./condition { Condition, parts_follow }
import ./expr { Expr }
import ./fingerprint { Fingerprint }
import ./linear { Linear, Term }
import ./node { Multiple, Node, Operation, Quantity, total_of_first }
import ./plans { Plan }
import ./ratio { Ratio }
import ./refusal { Refusal }
import ./rule { Constraint, Rule }
import ./sheet { Amount, Calculation, Cell, Sheet }
import ./variables { Variable }

part proofs/layout

// Cells are in the order that the planner first wrote them, each after those inside it. A file's
// helpers follow that order.
type Layout {
  sheet: Sheet = Sheet(),
  variable_cells: Map<Variable, Size> = Map(),
  node_cells: Map<Fingerprint, Size> = Map(),
}
  claim every _, cell in @variable_cells { cell < @sheet.cells.size }
  claim every _, cell in @node_cells { cell < @sheet.cells.size }

internal fn lay_out_expression(expression: Expr) -> Calculation {
  claim if expression.has_no_collision() {
    every plan: Plan { result.value(plan) == expression.value(plan) }
  }

  var layout = Layout {}
  spec empty = layout
  amount = layout.amount(expression)
  prove every legend: Legend {
    every plan: Plan {
      if terms_follow(expression.terms, legend) {
        amount.sum.value(layout.sheet.values(plan)) == expression.value(plan)
      }
    }
  } by {
    prove layout.builds_on(empty, Reading { plan, values: layout.sheet.values(plan), legend })
  }

  Calculation { sheet: layout.sheet, amount }
}

internal fn lay_out_constraint(name: Str, required: Condition) -> Constraint fails Refusal {
  claim if succeeds and required.has_no_collision() {
    every plan: Plan { result.holds(plan) == required.holds(plan) }
  }

  var layout = Layout {}
  spec empty = layout
  rule = layout.rule(required, name, depth: 0)
  prove every legend: Legend {
    every plan: Plan {
      if required.follows(legend) {
        rule.holds(layout.sheet.values(plan)) == required.holds(plan)
      }
    }
  } by {
    prove layout.builds_on(empty, Reading { plan, values: layout.sheet.values(plan), legend })
  }

  Constraint { name, sheet: layout.sheet, rule }
}

// Rewriting and checking recurse into a rule's parts, and this many levels fit on the stack with
// room to spare. test/deep.stet tries that.
const deepest_rule = 20_000

// The depth counts the lists of parts that the source is inside.
fn Layout.rule(edit self, source: Condition, name: Str, depth: Size) -> Rule fails Refusal {
  claim @extends(old self)
  claim every reading: Reading {
    if succeeds and @builds_on(old self, reading) and source.follows(reading.legend) {
      @is_faithful(reading) and result.holds(reading.values) == source.holds(reading.plan)
    }
  }

  if depth > deepest_rule { fail :too_deep(name, deepest_rule) }

  match source.form {
    :comparison(difference, relation) => :comparison(@amount(difference), relation)
    :all_of(_) => :all_of(@rules(source.merged_parts(), name, depth + 1))
    :any_of(_) => :any_of(@rules(source.merged_parts(), name, depth + 1), source.is_from_if_then)
  }
}

fn Layout.rules(edit self, sources: [Condition], name: Str, depth: Size) -> List<Rule>
    fails Refusal {
  claim @extends(old self), if succeeds { result.size == sources.size }
  claim every reading: Reading {
    if succeeds and @builds_on(old self, reading) and parts_follow(sources, reading.legend) {
      @is_faithful(reading) and every at, rule in result {
        rule.holds(reading.values) == sources[at].holds(reading.plan)
      }
    }
  }

  var rules = List<Rule>()
  for source in sources {
    // allow(may-not-terminate): each level adds to the depth, which has a limit.
    rules.push(@rule(source, name, depth))
  }

  rules
}

type Task = visit(Quantity) | place(Frozen<Node>)

fn Layout.amount(edit self, expression: Expr) -> Amount {
  claim @extends(old self)
  claim every reading: Reading {
    if @builds_on(old self, reading) and terms_follow(expression.terms, reading.legend) {
      @is_faithful(reading) and result.sum.value(reading.values) == expression.value(reading.plan)
    }
  }

  // An expression can be deeper than the stack, so this keeps its own.
  var pending = List<Task>()
  push_visits(edit pending, expression.terms)
  while pending.pop() is some(task) {
    invariant every legend: Legend {
      if terms_follow(expression.terms, legend) { tasks_follow(pending, legend) }
    }

    invariant every reading: Reading {
      if @builds_on(old self, reading) and terms_follow(expression.terms, reading.legend) {
        @is_faithful(reading)
      }
    }

    match take task {
      :visit(:variable(variable)) => @place_variable(variable)
      :visit(:node(node)) => if not @node_cells.has(node.fingerprint) { open(edit pending, node) }
      :place(node) => @place_node(node)
    }
  }

  Amount { sum: @sum(expression), cell_count: @sheet.cells.size }
}

// Adds the tasks to visit a node's operands in the order written, and then to place it.
fn open(edit pending: List<Task>, node: Frozen<Node>) {
  claim every legend: Legend {
    if tasks_follow(old pending, legend) and node_follows(node, legend) {
      tasks_follow(pending, legend)
    }
  }

  pending.push(:place(node))
  match node.operation {
    :maximum(arguments) => for argument in reverse arguments {
      push_visits(edit pending, argument.terms)
    }
    :abs(argument) => push_visits(edit pending, argument.terms)
    :subtotal(multiples) => push_visits(edit pending, multiples)
  }
}

fn push_visits(edit pending: List<Task>, multiples: [Multiple]) {
  claim every legend: Legend {
    if tasks_follow(old pending, legend) and terms_follow(multiples, legend) {
      tasks_follow(pending, legend)
    }
  }

  for multiple in reverse multiples { pending.push(:visit(multiple.quantity)) }
}

fn Layout.place_variable(edit self, variable: Variable) {
  claim @extends(old self)
  claim every reading: Reading {
    if @builds_on(old self, reading) { @is_faithful(reading) }
  }

  if @variable_cells.has(variable) { return }
  @variable_cells[variable] = @sheet.add(:variable(variable))
}

fn Layout.place_node(edit self, node: Node) {
  claim @extends(old self)
  claim every reading: Reading {
    if @builds_on(old self, reading) and node_follows(node, reading.legend) {
      @is_faithful(reading)
    }
  }

  proof fingerprint_stands_for_value(node)
  @node_cells[node.fingerprint] = @sheet.add(@cell(node.operation))
}

fn Layout.cell(self, operation: Operation) -> Cell {
  claim result.fits(@sheet.cells.size)
  claim every reading: Reading {
    if @is_faithful(reading) and operands_follow(operation, reading.legend) {
      result.value(reading.values, reading.plan) == operation.value(reading.plan)
    }
  }

  match operation {
    :maximum(arguments) => {
      proof expr.greatest_is_reached(arguments, arguments.size)
      :maximum(arguments.map(argument => @sum(argument)))
    }
    :abs(argument) => {
      sum = @sum(argument)
      :maximum([sum, sum.negated()])
    }
    :subtotal(multiples) => :subtotal(@terms(multiples))
  }
}

fn Layout.sum(self, expression: Expr) -> Linear {
  claim result.fits(@sheet.cells.size)
  claim every reading: Reading {
    if @is_faithful(reading) and terms_follow(expression.terms, reading.legend) {
      result.value(reading.values) == expression.value(reading.plan)
    }
  }

  Linear(@terms(expression.terms), expression.constant)
}

fn Layout.terms(self, multiples: [Multiple]) -> List<Term> {
  claim every term in result { term.index < @sheet.cells.size }
  claim every reading: Reading {
    if @is_faithful(reading) and terms_follow(multiples, reading.legend) {
      linear.total(result, reading.values)
        == total_of_first(multiples, multiples.size, reading.plan)
    }
  }

  var terms = List<Term>()
  for at, multiple in multiples {
    invariant every reading: Reading {
      if @is_faithful(reading) and terms_follow(multiples, reading.legend) {
        linear.total(terms, reading.values) == total_of_first(multiples, at, reading.plan)
      }
    }

    terms.push(Term { index: @cell_of(multiple.quantity), coefficient: multiple.coefficient })
  }

  terms
}

// The quantity has to have been placed.
fn Layout.cell_of(self, quantity: Quantity) -> Size {
  claim result < @sheet.cells.size
  claim every reading: Reading {
    if @is_faithful(reading) and quantity_follows(quantity, reading.legend) {
      reading.values.at(result) == quantity.value(reading.plan)
    }
  }

  match quantity {
    :variable(variable) => @variable_cells[variable]
    :node(node) => @node_cells[node.fingerprint]
  }
}
