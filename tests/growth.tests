// Builds long rules a piece at a time, to see that their cost keeps in step with their size.

import lpmodel { Condition, Expr, Model, all_of, any_of, binary, continuous, maximum, minimum }
import tasks
import ./scale { cheaply, counting_to }

const modest = tasks.Limits { memory: 32 << 20 }

test "twenty absolute values, one inside another, take little memory" {
  text = tasks.isolated(limits: modest, () => {
    var model = Model()
    x = model.variable("x", continuous(-100, 100))
    var gap = copy x
    for _ in 0..20 { gap = gap.minus(1).abs() }
    model.to_lp(:minimize(gap)).text
  })

  expect text.contains("objective.max.20 ")
}

type Operation = plus | minus | added_to | taken_from | times | negated | abs | maximum | minimum

fn Operation.applied(self, take so_far: Expr, take next: Expr) -> Expr {
  match self {
    :plus => so_far.plus(next)
    :minus => so_far.minus(next)
    :added_to => next.plus(so_far)
    :taken_from => next.minus(so_far)
    :times => maximum([so_far, next]).times(-1)
    :negated => maximum([so_far, next]).negated()
    :abs => so_far.minus(next).abs()
    :maximum => maximum([so_far, next])
    :minimum => minimum([so_far, next])
  }
}

test "no operation copies the expression that it extends" {
  // Copying would take several times this long.
  set_time_limit(30s)
  operation = each(Operation.all)
  keys = List.filled_by(20_000, key => key)

  text = tasks.isolated(limits: tasks.Limits { memory: 512 << 20 }, () => {
    var model = Model()
    x = model.variables("x", keys, continuous(-1, 1))
    var so_far = x.at(0)
    for key in keys[1..] { so_far = operation.applied(so_far, x.at(key)) }
    model.to_lp(:minimize(so_far)).text
  })

  expect text.size < 1000 * keys.size
}

test "extending an expression is cheap even if I keep every earlier version" {
  set_time_limit(120s)
  operation = each(Operation.all)
  cheaply(() => {
    keys = counting_to(20_000)
    var model = Model()
    x = model.variables("x", keys, continuous(-1, 1))
    var versions: List<Expr> = [x.at(1)]
    for at, key in keys { versions.push(operation.applied(versions[at], x.at(key))) }
    expect model.to_lp(:minimize(versions[keys.size])).text.size < 1000 * keys.size
  })
}

type Link = all_of | any_of | implies | implied_by | unless

fn Link.applied(self, take so_far: Condition, take next: Condition) -> Condition {
  match self {
    :all_of => all_of([so_far, next])
    :any_of => any_of([so_far, next])
    :implies => so_far.implies(next)
    :implied_by => next.implies(so_far)
    :unless => all_of([next, so_far.negated()])
  }
}

test "extending a condition is cheap even if I keep every earlier version" {
  set_time_limit(120s)
  link = each(Link.all)
  cheaply(() => {
    var model = Model()
    on = model.variable("on", binary).equal_to(1)
    var versions: List<Condition> = [on]
    for at in 0..20_000 { versions.push(link.applied(versions[at], on)) }
    model.add("rule", versions[20_000])
    expect model.to_lp().text.size < 1000 * versions.size
  })
}

test "if 500 sites are all closed then 500 routes are all empty, in a small file" {
  keys = List.filled_by(500, key => key)
  var model = Model()
  open = model.variables("open", keys, binary)
  ship = model.variables("ship", keys, continuous(0, 10))

  closed = all_of(keys.map(key => open.at(key).equal_to(0)))
  model.add("idle", closed.implies(all_of(keys.map(key => ship.at(key).at_most(0)))))
  expect model.to_lp().text.size < 100_000
}

// A layer joins the rule so far with some new comparisons. Wide layers grow with the scale.
data Layer { is_choice: Bool, is_wide: Bool, is_on_binaries: Bool, rest_goes_first: Bool }

// Returns the file's size for each comparison, when the layers are repeated and widened like this.
fn size_per_comparison(layers: [Layer], repeats: Size, width: Size) -> Int {
  var model = Model(), rule = all_of([]), count = 0
  for _ in 0..repeats {
    for layer in layers {
      domain = if layer.is_on_binaries { binary } else { continuous(0, 10) }
      var parts = List.filled_by(
        if layer.is_wide { width } else { 1 },
        at => model.variable("x{count + at}", domain).equal_to(1),
      )
      is_innermost = count == 0
      count += parts.size
      if not is_innermost {
        parts.insert(if layer.rest_goes_first { 0 } else { parts.size }, rule)
      }

      rule = if layer.is_choice { any_of(parts) } else { all_of(parts) }
    }
  }

  model.add("rule", rule)
  model.to_lp().text.size / count
}

test "a file keeps in step with its rule, however wide or deep that is" (layers: [Layer; 3]) {
  expect size_per_comparison(layers, repeats: 1, width: 400) < 1500
  expect size_per_comparison(layers, repeats: 300, width: 1) < 1500
}
