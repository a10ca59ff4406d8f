// Carries variables and plans between models that declare the same variables.

import lpmodel { Expr, LpFile, Model, binary, constant, continuous, integer, maximum }
import ./dice { Dice }
import ./excerpts { misses }
import ./rules { Name }

// Returns the file and its second variable. Overtime only needs a helper if the top is above 40.
fn week(top: Int, second_name: Str) -> (LpFile, Expr) {
  var model = Model()
  hours = model.variable("hours", continuous(0, top))
  model.add("overtime", maximum([hours.minus(40), constant(0)]).at_most(5))
  second = model.variable(second_name, integer(0, 3))
  (model.to_lp(), second)
}

test "a plan gets its report from a model that's built again with other bounds" {
  (short, short_crews) = week(40, "crews")
  (long, long_crews) = week(60, "crews")

  easy = short.read_text("hours 40\ncrews 1", :plain)
  expect long.check(easy).findings.is_empty()
  expect easy.value(short_crews) == 1.0 and easy.value(long_crews) == 1.0

  busy = long.read_text("hours 50\ncrews 1", :plain)
  expect misses(short.check(busy)) == [("hours", 10.0), ("overtime 1", 5.0)]
}

test "a model with another variable in that position refuses the plan" {
  (file, _) = week(each(40, 60), "crews")
  (other, _) = week(each(40, 60), "trucks")
  expect other.check(file.read_text("hours 40\ncrews 1", :plain)) fails :unknown_variable("crews")
}

test "another file's plan has to have just this file's variables" {
  var model = Model()
  x = model.variable("x", binary)
  earlier = model.to_lp()
  y = model.variable("y", binary)
  later = model.to_lp()
  expect later.check(earlier.plan([(x, 1)])) fails :missing_from_plan("y")
  expect earlier.check(later.plan([(x, 1), (y, 1)])) fails :unknown_variable("y")
}

// Returns the file, and its variable for the key A+.
fn blood_bank(groups: [Text]) -> (LpFile, Expr) {
  var model = Model()
  stock = model.variables("stock", groups, continuous(0, 100))
  (model.to_lp(), stock.at("A+"))
}

test "a file with like keys in another order swaps a text's values, and refuses a solution" {
  (first, first_stock) = blood_bank(["A+", "A-"])
  (second, second_stock) = blood_bank(["A-", "A+"])
  text = "stock(A_) 30\nstock(A_).2 70"

  expect first.read_text(text, :plain).value(first_stock) == 30.0
  expect second.read_text(text, :plain).value(second_stock) == 70.0
  expect second.check(first.read_text(text, :plain)) fails :unknown_variable("stock(A+)")
}

// Declares the usual variables with drawn bounds, and adds a drawn constraint after each.
fn drawn_model(edit dice: Dice) -> (Model, List<Expr>) {
  var model = Model(), variables = List<Expr>()
  for at, range in dice.ranges() {
    variables.push(range.declare(Name.all[at].name, edit model))
    so_far = List.filled_by(Name.all.size, name => variables[name % variables.size])

    // A constraint that's refused leaves the model as it was, which serves as well.
    model.add("rule", dice.rule(1).stated(so_far)) catch _ {}
  }

  (model, variables)
}

// Gives the variables to each call that takes one, and returns all that comes back.
fn answers(take model: Model, variables: [Expr]) -> List<Text> {
  file = model.to_lp()
  plan = file.plan(List.filled_by(variables.size, at => (variables[at], at)))
  for at, variable in variables {
    model.set_bounds(variable, at, at)
    model.add("cap", variable.at_most(at))
  }

  ["{file.check(plan).findings}", model.to_lp(:minimize(variables[3])).text]
}

test "models that declare the same variables share them, whatever their constraints and bounds" (
  seed: u64,
) {
  var dice = Dice(seed, :halves)
  (model, own) = drawn_model(edit dice)
  (other, others) = drawn_model(edit dice)
  expect answers(model, others) == answers(model, own)

  text = Name.all.map(name => "{name.name} {Int(name)}").join("\n")
  (file, plan) = (model.to_lp(), other.to_lp().read_text(text, :plain))
  expect "{file.check(plan).findings}" == "{file.check(file.read_text(text, :plain)).findings}"
  for at, variable in own { expect plan.value(variable) == F64(at) }
}
