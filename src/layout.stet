// Lays out what the planner wrote on a sheet, with one cell for each quantity however often it's
// used.

import ./condition { Condition }
import ./expr { Expr, Fingerprint, Multiple, Operation, Quantity, Variable, quantities_in }
import ./linear { Linear, Term }
import ./plans { Plan }
import ./refusal { Refusal }
import ./rule { Constraint, Rule }
import ./sheet { Amount, Calculation, Cell, Sheet }

// Cells are in the order that the planner first wrote them, each after those inside it. A file's
// helpers follow that order.
type Layout {
  sheet: Sheet = Sheet(),
  variable_cells: Map<Variable, Size> = Map(),
  node_cells: Map<Fingerprint, Size> = Map(),
}

internal fn lay_out_expression(expression: Expr) -> Calculation {
  claim if expression.has_no_collision() {
    every plan: Plan { result.value(plan) == expression.value(plan) }
  }

  var layout = Layout {}
  amount = layout.amount(expression)
  Calculation { sheet: layout.sheet, amount }
}

internal fn lay_out_constraint(name: Str, required: Condition) -> Constraint fails Refusal {
  claim if succeeds and required.has_no_collision() {
    every plan: Plan { result.holds(plan) == required.holds(plan) }
  }

  var layout = Layout {}
  rule = layout.rule(required, name, depth: 0)
  Constraint { name, sheet: layout.sheet, rule }
}

// Rewriting and checking recurse into a rule's parts, and this many levels fit on the stack with
// room to spare. test/deep.stet tries that.
const deepest_rule = 20_000

// The depth counts the lists of parts that the source is inside.
fn Layout.rule(edit self, source: Condition, name: Str, depth: Size) -> Rule fails Refusal {
  decreases max(deepest_rule + 1 - depth, 0)

  if depth > deepest_rule { fail :too_deep(name, deepest_rule) }

  match source.form {
    :comparison(difference, relation) => :comparison(@amount(difference), relation)
    :all_of(_) => :all_of(source.merged_parts().map(part => @rule(part, name, depth + 1)))
    :any_of(_) => :any_of(
      source.merged_parts().map(part => @rule(part, name, depth + 1)),
      source.is_from_if_then,
    )
  }
}

fn Layout.amount(edit self, expression: Expr) -> Amount {
  // An expression can be deeper than the stack, so this keeps its own.
  var pending = quantities_in(expression.terms).reversed()
  while pending.pop() is some(next) {
    if @find(next) is not none { continue }

    operands = if next is :node(node) { node.operation.operands() } else { [] }
    missing = operands.filter(operand => @find(operand) is none)
    if missing.is_empty() {
      @place(next)
    } else {
      pending.push(next)
      pending.append(missing.reversed())
    }
  }

  Amount { sum: @sum(expression), cell_count: @sheet.cells.size }
}

fn Layout.find(self, quantity: Quantity) -> Size? {
  match quantity {
    :variable(variable) => @variable_cells.get(variable)
    :node(node) => @node_cells.get(node.fingerprint)
  }
}

// Gives a cell to a quantity whose operands all have theirs.
fn Layout.place(edit self, quantity: Quantity) {
  match quantity {
    :variable(variable) => @variable_cells[variable] = @sheet.add(:variable(variable))
    :node(node) => @node_cells[node.fingerprint] = @sheet.add(@cell(node.operation))
  }
}

fn Layout.cell(self, operation: Operation) -> Cell {
  match operation {
    :maximum(arguments) => :maximum(arguments.map(argument => @sum(argument)))
    :abs(argument) => {
      sum = @sum(argument)
      :maximum([sum, sum.negated()])
    }
    :sum(multiples) => :subtotal(@terms(multiples))
  }
}

fn Layout.sum(self, expression: Expr) -> Linear {
  Linear(@terms(expression.terms), expression.constant)
}

fn Layout.terms(self, multiples: [Multiple]) -> List<Term> {
  multiples.map(each => Term {
    column: @find(each.quantity) else panic("an operand is placed first"),
    coefficient: each.coefficient,
  })
}
