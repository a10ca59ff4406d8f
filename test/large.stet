// Writes a model of 100,000 routes, and reads and checks an answer, which would take far too long
// if any step were quadratic.

import lpmodel { Model, any_of, binary, constant, continuous, maximum }

const site_count = 100
const customer_count = 1000

fn main() {
  sites = List.filled_by(site_count, site => site)
  routes = sites.flat_map(site => List.filled_by(customer_count, customer => (site, customer)))

  var model = Model(), total = constant(0)
  open = model.variables("open", sites, binary)
  ship = model.variables("ship", routes, continuous(0, 12.5))
  for route in routes {
    model.add("link", ship.at(route).above(0).implies(open.at(route.0).equal_to(1)))
    total = total.plus(ship.at(route).minus(3).abs().times(0.1))
  }

  model.add("peak", maximum(routes.map(route => ship.at(route))).equal_to(10))
  model.add("some", any_of(routes.map(route => ship.at(route).at_least(1))))
  file = model.to_lp(:minimize(total))

  // A route has a row in link, two in peak, one in some and two for the objective.
  row_count = file.meanings.count((_, meaning) => meaning is :row(_))
  if row_count != 6 * routes.size + 1 { panic("there are {row_count} rows") }
  if file.text.lines().any(line => line.size > 255) { panic("a line is too long") }

  solution = file.read(Map.of(file.meanings.keys(), name => (name, 1.0)))
  if solution.value(total) != 20_000.0 { panic("the total is {solution.value(total)}") }

  findings = file.check(solution).findings
  if not (findings is [:constraint("peak", 1, _, variables)] and variables.size == routes.size) {
    panic("peak isn't the one finding, with every route")
  }
}
