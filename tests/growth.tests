// Builds long rules a piece at a time, to see that their cost keeps in step with their size.

import lpmodel { Model, continuous }
import tasks

const modest = tasks.Limits { memory: 32 << 20 }

test "twenty absolute values, one inside another, take little memory" {
  text = tasks.isolated(limits: modest, () => {
    var model = Model()
    x = model.variable("x", continuous(-100, 100))
    var gap = copy x
    for _ in 0..20 { gap = gap.minus(1).abs() }
    model.to_lp(:minimize(gap)).text
  })

  expect text.contains("objective.max.20 ")
}
