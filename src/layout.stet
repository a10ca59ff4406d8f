// Lays out what the planner wrote on a sheet, with one cell for each quantity however often it's
// used.

import ./condition { Condition }
import ./expr { Expr, Fingerprint, Multiple, Node, Operation, Quantity, Variable }
import ./linear { Linear, Term }
import ./plans { Plan }
import ./refusal { Refusal }
import ./rule { Constraint, Rule }
import ./sheet { Amount, Calculation, Cell, Sheet }

// Cells are in the order that the planner first wrote them, each after those inside it. A file's
// helpers follow that order.
type Layout {
  sheet: Sheet = Sheet(),
  variable_cells: Map<Variable, Size> = Map(),
  node_cells: Map<Fingerprint, Size> = Map(),
}

internal fn lay_out_expression(expression: Expr) -> Calculation {
  claim if expression.has_no_collision() {
    every plan: Plan { result.value(plan) == expression.value(plan) }
  }

  var layout = Layout {}
  amount = layout.amount(expression)
  Calculation { sheet: layout.sheet, amount }
}

internal fn lay_out_constraint(name: Str, required: Condition) -> Constraint fails Refusal {
  claim if succeeds and required.has_no_collision() {
    every plan: Plan { result.holds(plan) == required.holds(plan) }
  }

  var layout = Layout {}
  rule = layout.rule(required, name, depth: 0)
  Constraint { name, sheet: layout.sheet, rule }
}

// Rewriting and checking recurse into a rule's parts, and this many levels fit on the stack with
// room to spare. test/deep.stet tries that.
const deepest_rule = 20_000

// The depth counts the lists of parts that the source is inside.
fn Layout.rule(edit self, source: Condition, name: Str, depth: Size) -> Rule fails Refusal {
  decreases max(deepest_rule + 1 - depth, 0)

  if depth > deepest_rule { fail :too_deep(name, deepest_rule) }

  match source.form {
    :comparison(difference, relation) => :comparison(@amount(difference), relation)
    :all_of(_) => :all_of(source.merged_parts().map(part => @rule(part, name, depth + 1)))
    :any_of(_) => :any_of(
      source.merged_parts().map(part => @rule(part, name, depth + 1)),
      source.is_from_if_then,
    )
  }
}

type Task = visit(Quantity) | place(Frozen<Node>)

fn Layout.amount(edit self, expression: Expr) -> Amount {
  // An expression can be deeper than the stack, so this keeps its own.
  var pending = List<Task>()
  plan_visits(edit pending, expression.terms)
  while pending.pop() is some(task) {
    match take task {
      :visit(:variable(variable)) => @place_variable(variable)
      :visit(:node(node)) => if not @node_cells.has(node.fingerprint) { open(edit pending, node) }
      :place(node) => @place_node(node)
    }
  }

  Amount { sum: @sum(expression), cell_count: @sheet.cells.size }
}

// Plans to visit a node's operands in the order written, and then to place it.
fn open(edit pending: List<Task>, node: Frozen<Node>) {
  pending.push(:place(node))
  match node.operation {
    :maximum(arguments) => for argument in reverse arguments {
      plan_visits(edit pending, argument.terms)
    }
    :abs(argument) => plan_visits(edit pending, argument.terms)
    :sum(multiples) => plan_visits(edit pending, multiples)
  }
}

fn plan_visits(edit pending: List<Task>, multiples: [Multiple]) {
  for multiple in reverse multiples { pending.push(:visit(multiple.quantity)) }
}

fn Layout.place_variable(edit self, variable: Variable) {
  if @variable_cells.has(variable) { return }
  @variable_cells[variable] = @sheet.add(:variable(variable))
}

fn Layout.place_node(edit self, node: Node) {
  @node_cells[node.fingerprint] = @sheet.add(@cell(node.operation))
}

fn Layout.cell(self, operation: Operation) -> Cell {
  match operation {
    :maximum(arguments) => :maximum(arguments.map(argument => @sum(argument)))
    :abs(argument) => {
      sum = @sum(argument)
      :maximum([sum, sum.negated()])
    }
    :sum(multiples) => :subtotal(@terms(multiples))
  }
}

fn Layout.sum(self, expression: Expr) -> Linear {
  Linear(@terms(expression.terms), expression.constant)
}

fn Layout.terms(self, multiples: [Multiple]) -> List<Term> {
  multiples.map(each => Term { column: @cell_of(each.quantity), coefficient: each.coefficient })
}

// The quantity has to have been placed.
fn Layout.cell_of(self, quantity: Quantity) -> Size {
  match quantity {
    :variable(variable) => @variable_cells[variable]
    :node(node) => @node_cells[node.fingerprint]
  }
}
