// A small model with wide bounds, and some solvers' answers to it.

import lpmodel { Expr, Family, LpFile, Model, Solution, binary, continuous }

pub data Shop { make: Family<Text>, open: Expr, file: LpFile }

pub fn Shop.new() -> Shop {
  products: List<Text> = ["chair", "desk"]
  var model = Model()
  make = model.variables("make", products, continuous(0, 1_000_000_000))
  open = model.variable("open", binary)
  (chairs, desks) = (make.at("chair"), make.at("desk"))

  model.add("setup", chairs.plus(desks).above(0).implies(open.equal_to(1)))
  model.add("demand", chairs.at_least(300))
  model.add("demand", desks.at_least(500))
  model.add("balance", chairs.minus(desks).abs().at_most(250))

  cost = chairs.times(2).plus(desks.times(3)).plus(open.times(1000))
  Shop { make, open, file: model.to_lp(:minimize(cost)) }
}

// Returns the values of make(chair), make(desk) and open.
pub fn Shop.values(self, solution: Solution) -> List<F64> {
  solution.values(@make).values() + [solution.value(@open)]
}

// This satisfies the rows to a solver's tolerance, though it makes 800 units with the shop closed.
pub const closed_shop_answer = """
  # Objective value = 2100.0004
  make(chair) 300
  make(desk) 5e+02
  open 4e-07
  balance.max 999
  """

pub const optimal_answer = """
  Optimal - objective value 3099.99988000
        0 make(chair)      299.99999        2
        1 make(desk)             500        3
        2 open             0.9999999     1000
  """

pub const stopped_answer = """
  Stopped on time - objective value 0.00000580\r
  **    0 make(chair)         -1e-07        2\r
        1 make(desk)           2e-06        3\r\n
  """
