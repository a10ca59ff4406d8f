import lpmodel { Model, all_of, any_of, binary, continuous, infinity }
import ./excerpts { rows_of }
import ./fraction { Fraction }
import ./judge { Judge }

test "a choice of two gets one binary helper, and constants from the bounds" {
  var model = Model()
  a = model.variable("a", continuous(0, 10))
  b = model.variable("b", continuous(1, 20))
  model.add("apart", any_of([a.plus(3).at_most(b), b.plus(2.5).at_most(a)]))

  expect rows_of(model) == """
    apart: a - b + 12 apart.choice <= 9
    apart.2: - a + b - 22.5 apart.choice <= -2.5
    """
  expect model.to_lp().meanings.get("apart.choice") == :helper("apart")
}

test "a choice among binaries needs no helper" {
  var model = Model()
  on = model.variables("on", [1, 2, 3], binary)
  model.add("one", any_of([on.at(1).equal_to(1), on.at(2).at_least(0.5), on.at(3).equal_to(0)]))
  expect rows_of(model) == "one: on(1) + on(2) - on(3) >= 0"
}

test "a missing bound is refused by its variable's name, and leaves nothing behind" {
  var model = Model()
  stock = model.variables("stock", ["New York"], continuous(0, infinity)).at("New York")
  debt = model.variable("debt", continuous(-infinity, 0))
  before = model.to_lp().text

  extreme = all_of([stock.at_least(1), any_of([stock.at_least(9), stock.at_most(2)])])
  expect model.add("rule", extreme) fails :missing_bound("rule", "stock(New York)", :upper)
  covered = any_of([stock.at_least(9), debt.at_least(-2)])
  expect model.add("rule", covered) fails :missing_bound("rule", "debt", :lower)
  expect model.to_lp().text == before
}

test "a bound that isn't needed may be missing" {
  var model = Model()
  x = model.variable("x", continuous(0, infinity))
  y = model.variable("y", continuous(-infinity, 0))
  on = model.variable("on", binary)
  model.add("other_side", any_of([x.at_least(9), y.at_most(-2)]))
  model.add("one_option", any_of([x.at_most(9), y.at_least(1)]))
  model.add("always", any_of([x.at_most(9), y.at_most(1)]))
  model.add("always", any_of([x.at_most(9), on.equal_to(0), on.equal_to(1)]))

  expect rows_of(model) == """
    other_side: - x + 9 other_side.choice <= 0
    other_side.2: y - 2 other_side.choice <= -2
    one_option: x <= 9
    """
}

test "a derived constant that solvers can't hold is refused" {
  var model = Model()
  x = model.variable("x", continuous(0, 1e15))
  expect model.add("rule", any_of([x.times(1e6).at_most(1), x.at_least(5)])) fails :too_large(
    "rule",
    _,
  )
}

test "a long if means the same whether or not it's repeated in each row of the then" {
  sites = List.filled_by(each(32, 33), site => site)
  var model = Model()
  open = model.variables("open", sites, binary)
  ship = model.variable("ship", continuous(0, 10))
  model.add("idle", all_of(sites.map(site => open.at(site).equal_to(0))).implies(ship.equal_to(4)))
  file = model.to_lp()
  expect file.meanings.has("idle.choice") == (sites.size > 32)

  (open_count, shipped) = (each(0, 1, sites.size), each(0, 4, 10))
  var plan =
    Map.of(sites, site => ("open({site})", Fraction(if site < open_count { 1 } else { 0 })))
  plan["ship"] = Fraction(shipped)
  expect Judge(file.text).allows(plan) == (open_count > 0 or shipped == 4)
}

test "a rule that's nested too deep is refused, and leaves the model as it was" {
  var model = Model()
  on = model.variable("on", binary).equal_to(1)
  before = model.to_lp().text
  var rule = copy on
  for _ in 0..20_001 { rule = rule.implies(on) }

  expect model.add("chain", rule) fails :too_deep("chain", 20_000)
  expect model.to_lp().text == before
}

test "a chain of 20,000 if-thens is accepted, and the refusal of a longer one says what to do" {
  var model = Model()
  on = model.variable("on", binary).equal_to(1)
  var rule = copy on
  for _ in 0..20_000 { rule = on.implies(rule) }
  model.add("chain", rule)

  expect model.add("chain", on.implies(rule)) fails refusal
    and "{refusal}"
      == "chain has conditions nested more than 20000 deep. "
        + "Give an inner one a binary and a constraint of its own"
}
