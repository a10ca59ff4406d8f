// Plans two days of a workshop. This prints the LP text, and then reads a solver's answer back.

import lpmodel { Model, binary, continuous, maximum, sum }

table Product | profit: F64 | hours: F64 | capacity: Int {
  chair       | 20.0        | 1.5        | 30
  desk        | 55.0        | 4.0        | 12
}

type Day = monday | tuesday

// In a real program, these come from the solver that you gave the text to.
const solver_answer: List<(Text, F64)> = [
  ("make(chair,monday)", 30.0),
  ("set_up(chair,monday)", 1.0),
  ("make(desk,tuesday)", 12.0),
  ("set_up(desk,tuesday)", 1.0),
]

fn main() {
  jobs = Product.all.flat_map(product => Day.all.map(day => (product, day)))

  var model = Model()
  make = model.variables_by("make", jobs, ((product, _)) => continuous(0, product.capacity))
  set_up = model.variables("set_up", jobs, binary)

  for job in jobs {
    model.add("needs_setup{job}", make.at(job).above(0).implies(set_up.at(job).equal_to(1)))
  }

  for product in Product.all {
    model.add("orders({product})", sum(Day.all, day => make.at((product, day))).at_least(10))
  }

  hours = Day.all.map(day => sum(Product.all, item => make.at((item, day)).times(item.hours)))
  model.add("busiest_day", maximum(hours).at_most(48))
  model.add("steady_work", hours[0].minus(hours[1]).abs().at_most(4))

  profit = sum(jobs, job => make.at(job).times(job.0.profit).minus(set_up.at(job).times(100)))
  file = model.to_lp(:maximize(profit))
  Console.print(file.text)

  solution = file.read_sparse(Map.of_pairs(solver_answer))
  for (product, day), amount in solution.values(make) {
    if amount > 0.0 { Console.print("{day}: make {amount} of {product}") }
  }

  Console.print("profit: {solution.value(profit)}")
}
