import lpmodel { Expr, Model, binary, constant, continuous, infinity, integer, sum }
import ./excerpts { rows_of }

type Shift = early | late
type Usd = Decimal(2)

test "variables are named after their keys, and each can have its own bounds" {
  var model = Model()
  routes: List<(Text, Int)> = [("New York", 3), ("Oslo", 5)]
  ship = model.variables_by("ship", routes, ((_, trucks)) => continuous(0, trucks * 10))
  staff = model.variables("staff", Shift.all, integer(0.5, infinity))
  _ = model.variable("open", binary)

  expect model.to_lp(:maximize(sum(routes, route => ship.at(route)).minus(staff.at(:late)))).text
    == """
      Maximize
       objective: ship(New_York,3) + ship(Oslo,5) + 0 staff(early) - staff(late)
         + 0 open
      Subject To
       constant.is_one: constant = 1
      Bounds
       0 <= ship(New_York,3) <= 30
       0 <= ship(Oslo,5) <= 50
       staff(early) >= 1
       staff(late) >= 1
       constant free
      Generals
       staff(early)
       staff(late)
      Binaries
       open
      End

      """
}

test "like terms are collected exactly" {
  var model = Model()
  x = model.variables("x", [1, 2], continuous(-infinity, infinity))
  nothing = x.at(1).times(0.1).plus(x.at(1).times(0.2)).minus(x.at(1).times(0.3))
  price: Usd = 2.5
  cost = nothing.plus(x.at(2).plus(4).times(price)).plus(x.at(2))
  expect model.to_lp(:minimize(cost)).text.contains("objective: 0 x(1) + 3.5 x(2) + 10 constant\n")
}

test "keys can be literal strings, and a size is a number" {
  var model = Model()
  names = ["a", "b"]
  x = model.variables("x", names, integer(0, names.size))
  expect model.to_lp(:minimize(x.at("b").times(names.size))).text.contains("2 x(b)")
}

test "a declaration that's refused leaves the model as it was" {
  var model = Model()
  _ = model.variable("x", binary)
  before = model.to_lp().text

  expect model.variable("x", binary) fails :declared_twice("x")
  expect model.variables("x", [1], binary) fails :declared_twice("x")
  expect model.variables("y", [1, 2, 1], binary) fails :declared_twice("y(1)")
  expect model.variables_by("y", [1, -1], key => continuous(0, key)) fails :empty_domain("y(-1)")
  expect model.variable("y", integer(0.2, 0.8)) fails :empty_domain("y")
  expect model.variable("y", continuous(0, 1e30)) fails :too_large("y", _)
  expect model.variable("y", continuous(-1e20, 0)) fails :too_large("y", _)
  expect model.to_lp().text == before
}

test "a family keeps the constraints that came before it, and takes up its name" {
  var model = Model()
  model.add("closed", model.variable("open", binary).equal_to(0))
  _ = model.variables("x", [1], binary)
  _ = model.variables_by("y", [1], _ => binary)

  expect rows_of(model) == "closed: open = 0"
  expect model.variables("x", [2], binary) fails :declared_twice("x")
  expect model.variable("y", binary) fails :declared_twice("y")
}

test "a number has to be finite, unless it stands for no bound" {
  expect constant(0.0 / 0.0) fails :not_finite(_)
  expect constant(1).times(infinity) fails :not_finite(_)
  expect continuous(infinity, infinity) fails :not_finite(_)
}

test "a key that wasn't declared is refused, and so is another model's variable" {
  var model = Model(), other = Model()
  x = model.variables("x", [1, 2], binary)
  _ = other.variable("y", binary)

  expect x.at(3) fails :unknown_variable("x(3)")
  expect other.to_lp(:minimize(x.at(1))) fails :unknown_variable("x(1)")
  expect other.to_lp(:minimize(x.at(2))) fails :unknown_variable("x(2)")
}

test "another model's variable isn't taken for a helper that has its name and position" {
  var model = Model(), other = Model()
  x = model.variable("x", continuous(-5, 5))
  model.add("load", x.abs().at_most(4))
  _ = other.variable("x", continuous(-5, 5))
  foreign = other.variable("load.max", continuous(0, 9))

  expect model.add("cap", foreign.at_most(1)) fails :unknown_variable("load.max")
}

test "a refusal tells a key in parentheses from the same key without them" {
  var model = Model()
  depots = ["north", "(north)"]
  stock = model.variables_by(
    "stock",
    depots,
    depot => continuous(0, if depot == "north" { 5.0 } else { infinity }),
  )
  open = model.variable("open", binary)

  rule = stock.at("(north)").above(0).implies(open.equal_to(1))
  expect model.add("setup", rule) fails :missing_bound("setup", "stock((north))", :upper)
}

// A key that prints as any mix of the marks that a label puts around keys.
table Mark | printed: Str {
  opening  | "("
  closing  | ")"
  comma    | ", "
  quote    | "\""
  letter   | "a"
}

data Tag { marks: List<Mark> }

Tag is Shown {
  fn text(self) -> Text { @marks.map(mark => mark.printed).join("") }
}

fn blamed_by(model: Model, unbounded: Expr) -> Text {
  _ = model.to_lp(:maximize(unbounded.abs())) catch :missing_bound(_, variable, _) {
    return variable
  }

  panic("the goal was accepted")
}

test "a refusal gives the key in full, and names no two keys of a family alike" (drawn: List<Tag>) {
  wrapped = drawn.map(tag => Tag { marks: [Mark.opening] + tag.marks + [Mark.closing] })
  tags = Set.of(drawn + wrapped).keys()
  var model = Model()
  x = model.variables("x", tags, continuous(-infinity, infinity))

  blamed = tags.map(tag => blamed_by(model, x.at(tag)))
  expect Set.of(blamed).size == tags.size
  for at, tag in tags {
    expect blamed[at].starts_with("x") and blamed[at].contains("{tag}")
  }
}
