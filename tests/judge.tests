// A slow, exact judge of which plans an LP file allows. It reads only the text, as a solver would,
// and shares no code with the package.

import ./fraction { Fraction }

const zero = Fraction(0)
const one = Fraction(1)

// Says that the sum of each factor times its variable is at most the limit.
data Inequality { factors: Map<Text, Fraction>, limit: Fraction }

pub type Judge {
  inequalities: List<Inequality> = [],
  objective: Map<Text, Fraction> = Map(),
  is_minimized: Bool = true,
  generals: List<Text> = [],
  binaries: List<Text> = [],
}

// Reads a file, and panics if it repeats a name, has a variable twice in a row, or uses a variable
// that has no domain, which a solver would assume isn't negative.
pub fn Judge.new(text: Str) -> Judge {
  var judge = Judge {}, heading = "", names = List<Text>(), columns = List<Text>()
  for line in text.replace("\n   ", " ").lines() {
    if not line.starts_with(" ") {
      heading = line
    } else {
      name = judge.read_line(heading, line.words().list())
      if heading is "Bounds" | "Binaries" { columns.push(name) }
      names.push(name)
    }
  }

  if Set.of(names).size < names.size { panic("a name is repeated") }
  for factors in judge.inequalities.map(each => each.factors) + [judge.objective] {
    if factors.any((name, _) => not columns.has(name)) { panic("a variable has no domain") }
  }

  judge
}

// Returns the name that the line introduces.
fn Judge.read_line(edit self, heading: Str, words: [Str]) -> Text {
  match (heading, words) {
    ("Minimize" | "Maximize", [name, ..]) => {
      @objective = read_terms(words[1..])
      @is_minimized = heading == "Minimize"
      name.trim_suffix(":")
    }
    ("Subject To", [name, ..]) => {
      @add(words[1..])
      name.trim_suffix(":")
    }
    ("Bounds", [name, "free"]) => name
    ("Bounds", [name, ">=", _]) => {
      @add(words)
      name
    }
    ("Bounds", [lower, "<=", name, "<=", upper]) => {
      if lower != "-inf" { @add([name, ">=", lower]) }
      @add([name, "<=", upper])
      name
    }
    ("Generals", [name]) => {
      @generals.push(name)
      "general {name}"
    }
    ("Binaries", [name]) => {
      @binaries.push(name)
      name
    }
    else => panic("can't read {words} under {heading}")
  }
}

// Adds a comparison such as `- 2 x + y >= 3`.
fn Judge.add(edit self, words: [Str]) {
  sense = words[words.size - 2]
  at_most = Inequality {
    factors: read_terms(words[..words.size - 2]),
    limit: Fraction.parse(words[words.size - 1]),
  }

  if sense != "<=" { @inequalities.push(at_most.reversed()) }
  if sense != ">=" { @inequalities.push(at_most) }
}

fn read_terms(words: [Str]) -> Map<Text, Fraction> {
  var factors = Map<Text, Fraction>(), factor = one
  for word in words {
    if word == "-" {
      factor = one.negated()
    } else if word[0].is_digit() {
      factor = factor.times(Fraction.parse(word))
    } else if word != "+" {
      if factors.has(word) { panic("{word} is in a row twice") }
      factors[word] = replace(edit factor, one)
    }
  }

  factors.retain((_, each) => each != zero)
  factors
}

// Turns "at most" into "at least".
fn Inequality.reversed(self) -> Inequality { combine([(one.negated(), self)]) }

// Adds up multiples of inequalities.
fn combine(parts: [(Fraction, Inequality)]) -> Inequality {
  var factors = Map<Text, Fraction>(), limit = zero
  for (multiple, part) in parts {
    limit = limit.plus(multiple.times(part.limit))
    for name, factor in part.factors {
      factors[name] = multiple.times(factor).plus(factors.get(name) else zero)
    }
  }

  factors.retain((_, factor) => factor != zero)
  Inequality { factors, limit }
}

// Says whether the variables that the plan leaves out have values that satisfy the file.
pub fn Judge.allows(self, plan: Map<Text, Fraction>) -> Bool {
  @generals.all(name => plan[name].is_whole())
    and @binaries.all(name => not plan.has(name) or plan[name] == zero or plan[name] == one)
    and search(substitute(@inequalities, plan), @binaries.filter(name => not plan.has(name)))
}

// Says whether the file allows the plan with an objective that's as good as the target, or better.
pub fn Judge.reaches(self, plan: Map<Text, Fraction>, target: Fraction) -> Bool {
  at_most = Inequality { factors: @objective, limit: target }
  var stricter = copy self
  stricter.inequalities.push(if @is_minimized { at_most } else { at_most.reversed() })
  stricter.allows(plan)
}

// This leaves out the inequalities that the plan alone satisfies.
fn substitute(inequalities: [Inequality], plan: Map<Text, Fraction>) -> List<Inequality> {
  inequalities.filter_map(inequality => {
    var rest = Inequality { factors: Map(), limit: inequality.limit }
    for name, factor in inequality.factors {
      if plan.get(name) is some(value) {
        rest.limit = rest.limit.minus(factor.times(value))
      } else {
        rest.factors[name] = factor
      }
    }

    if rest.factors.is_empty() and rest.limit.sign() >= 0 { none } else { some(rest) }
  })
}

// Tries both values of each open binary, for as long as the rows without one can be satisfied.
fn search(inequalities: [Inequality], open: [Text]) -> Bool {
  settled = inequalities.filter(inequality => not open.any(name => inequality.factors.has(name)))
  if not has_real_solution(settled) { return false }

  next = open.first() else return true
  [zero, one].any(
    value => search(substitute(inequalities, Map.of_pairs([(next, value)])), open[1..])
  )
}

// This is Fourier-Motzkin elimination.
fn has_real_solution(inequalities: [Inequality]) -> Bool {
  if inequalities.any(each => each.factors.is_empty() and each.limit.sign() < 0) { return false }

  open = inequalities.filter(each => not each.factors.is_empty())
  first = open.first() else return true
  name = first.factors.keys()[0]
  var rest = open.filter(each => not each.factors.has(name))
  for ceiling in open.filter(each => each.factors.get(name)?.sign() == 1) {
    for floor in open.filter(each => each.factors.get(name)?.sign() == -1) {
      rest.push_unique(combine([
        (floor.factors[name].abs(), ceiling),
        (ceiling.factors[name], floor),
      ]))
    }
  }

  has_real_solution(rest)
}

test "the judge finds values for a hand-written file's helpers exactly when there are some" {
  // This says that x is at least 2 away from 0.
  judge = Judge("""
    Minimize
     objective: 0 x
    Subject To
     far: 0.5 t = 1
     right: t - x + 10 z <= 10
     left: t + x
       - 10 z <= 0
    Bounds
     -3 <= x <= 4
     t free
    Binaries
     z
    End
    """)

  halves = each(-10..=10)
  is_allowed = -6 <= halves <= -4 or 4 <= halves <= 8
  expect judge.allows(Map.of_pairs([("x", Fraction(halves, 2))])) == is_allowed
}
