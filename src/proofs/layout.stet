// The words that a Layout's claims use.

part of layout

// A planner's plan, with a value for each cell and a meaning for each fingerprint.
spec data Reading { plan: Plan, values: Plan, legend: Legend }

spec fn Layout.is_worked_out(self, reading: Reading) -> Bool {
  @sheet.is_worked_out(reading.values, reading.plan)
}

// Says that each quantity's cell has that quantity's value.
spec fn Layout.is_faithful(self, reading: Reading) -> Bool {
  opaque

  (every variable, cell in @variable_cells {
    reading.values.at(cell) == reading.plan.at(variable.position)
  })
    and every fingerprint, cell in @node_cells {
      reading.legend.get(fingerprint)?.value(reading.plan) == reading.values.at(cell)
    }
}

// Says that the earlier layout was faithful, and that the cells since then are worked out too.
spec fn Layout.builds_on(self, earlier: Layout, reading: Reading) -> Bool {
  earlier.is_faithful(reading) and @is_worked_out(reading)
}

// Says that cells have only been added.
spec fn Layout.extends(self, earlier: Layout) -> Bool {
  every reading: Reading {
    if @is_worked_out(reading) { earlier.is_worked_out(reading) }
  }
}

spec fn Task.follows(self, legend: Legend) -> Bool {
  match self {
    :visit(quantity) => quantity_follows(quantity, legend)
    :place(node) => node_follows(node, legend)
  }
}

spec fn tasks_follow(tasks: [Task], legend: Legend) -> Bool {
  every task in tasks { task.follows(legend) }
}
