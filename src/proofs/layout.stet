// The words that a Layout's claims use.

part of layout

// A planner's plan, with a value for each cell and a spelling for each fingerprint.
spec data Reading { plan: Plan, values: Plan, legend: Legend }

spec fn Layout.is_worked_out(self, reading: Reading) -> Bool {
  @sheet.is_worked_out(reading.values, reading.plan)
}

// Says that each quantity's cell has that quantity's value.
spec fn Layout.is_faithful(self, reading: Reading) -> Bool {
  opaque

  (every variable, cell in @variable_cells {
    reading.values.at(cell) == reading.plan.at(variable.position)
  })
    and every fingerprint, cell in @node_cells {
      stands_for(fingerprint, reading.values.at(cell), reading)
    }
}

// Says that each node with this fingerprint has this value.
spec fn stands_for(fingerprint: Fingerprint, value: Ratio, reading: Reading) -> Bool {
  opaque

  every node: Node {
    if node.fingerprint == fingerprint and node_follows(node, reading.legend) {
      node.operation.value(reading.plan) == value
    }
  }
}

proof fn fingerprint_stands_for_value(node: Node) {
  claim every reading: Reading {
    if node_follows(node, reading.legend) {
      stands_for(node.fingerprint, node.operation.value(reading.plan), reading)
    }
  } by {
    prove every other: Node {
      if other.fingerprint == node.fingerprint and node_follows(other, reading.legend) {
        other.operation.value(reading.plan) == node.operation.value(reading.plan)
      }
    } by {
      collisions.fingerprint_decides_value(other, node, reading.legend, reading.plan)
    }
  }
}

// Says that the earlier layout was faithful, and that the cells since then are worked out too.
spec fn Layout.builds_on(self, earlier: Layout, reading: Reading) -> Bool {
  earlier.is_faithful(reading) and @is_worked_out(reading)
}

// Says that cells have only been added.
spec fn Layout.extends(self, earlier: Layout) -> Bool {
  every reading: Reading {
    if @is_worked_out(reading) { earlier.is_worked_out(reading) }
  }
}

spec fn Task.follows(self, legend: Legend) -> Bool {
  match self {
    :visit(quantity) => quantity_follows(quantity, legend)
    :place(node) => node_follows(node, legend)
  }
}

spec fn tasks_follow(tasks: [Task], legend: Legend) -> Bool {
  every task in tasks { task.follows(legend) }
}
