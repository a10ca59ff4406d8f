// A slow, exact judge of which plans an LP file allows. It reads only the text, as a solver would,
// and shares no code with the package.

// Numbers are held as whole millionths.
pub const unit = 1_000_000

// Says that the sum of each factor times its variable is at most the limit.
data Inequality { factors: Map<Text, Int>, limit: Int }

pub type Judge {
  inequalities: List<Inequality> = [],
  // The objective's words, and then the comparison that a better value would pass.
  objective: List<Text> = [],
  generals: List<Text> = [],
  binaries: List<Text> = [],
}

// Reads a file, and panics if it repeats a name, or a variable in a row.
pub fn Judge.new(text: Str) -> Judge {
  var judge = Judge {}, heading = "", names = List<Text>()
  for line in text.replace("\n   ", " ").lines() {
    if not line.starts_with(" ") {
      heading = line
    } else {
      names.push(judge.read_line(heading, line.words().list()))
    }
  }

  if Set.of(names).size < names.size { panic("a name is repeated") }
  judge
}

// Returns the name that the line introduces.
fn Judge.read_line(edit self, heading: Str, words: [Str]) -> Text {
  match (heading, words) {
    ("Minimize" | "Maximize", [name, ..]) => {
      @objective =
        words[1..].map(word => Text(word)) + [if heading == "Minimize" { "<=" } else { ">=" }]
      name.trim_suffix(":")
    }
    ("Subject To", [name, ..]) => {
      @add(words[1..])
      name.trim_suffix(":")
    }
    ("Bounds", [name, "free"]) => name
    ("Bounds", [name, ">=", _]) => {
      @add(words)
      name
    }
    ("Bounds", [lower, "<=", name, "<=", upper]) => {
      if lower != "-inf" { @add([name, ">=", lower]) }
      @add([name, "<=", upper])
      name
    }
    ("Generals", [name]) => {
      @generals.push(name)
      "general {name}"
    }
    ("Binaries", [name]) => {
      @binaries.push(name)
      name
    }
    else => panic("can't read {words} under {heading}")
  }
}

// Adds a comparison such as `- 2 x + y >= 3`.
fn Judge.add(edit self, words: [Str]) {
  var factors = Map<Text, Int>(), factor = unit
  for word in words[..words.size - 2] {
    if word == "-" {
      factor = -unit
    } else if word[0].is_digit() {
      factor = factor.sign() * millionths(word)
    } else if word != "+" {
      if factors.has(word) { panic("{word} is in a row twice") }
      factors[word] = replace(edit factor, unit)
    }
  }

  sense = words[words.size - 2]
  at_most = Inequality { factors, limit: millionths(words[words.size - 1]) }
  if sense != ">=" { @inequalities.push(combine([(1, at_most)])) }
  if sense != "<=" { @inequalities.push(combine([(-1, at_most)])) }
}

fn millionths(number: Str) -> Int {
  (whole, after_point) = number.cut('.')
  fraction = after_point else ""
  if fraction.size > 6 { panic("{number} is too fine for the judge") }
  (whole + fraction.pad_end(6, '0')).to_int() else panic("{number} isn't a number")
}

// Adds up multiples of inequalities, in lowest terms.
fn combine(parts: [(Int, Inequality)]) -> Inequality {
  var factors = Map<Text, Int>(), limit = 0
  for (multiple, part) in parts {
    limit += multiple * part.limit
    for name, factor in part.factors { factors.get_or_insert(name, 0) += multiple * factor }
  }

  factors.retain((_, factor) => factor != 0)
  var divisor = limit.abs()
  for _, factor in factors { divisor = divisor.gcd(factor) }
  if divisor == 0 { return Inequality { factors, limit } }

  Inequality {
    factors: Map.of_pairs(factors.map((name, factor) => (name, factor / divisor))),
    limit: limit / divisor,
  }
}

// Says whether the variables that the plan leaves out have values that satisfy the file.
pub fn Judge.allows(self, plan: Map<Text, Int>) -> Bool {
  @generals.all(name => plan[name] % unit == 0)
    and @binaries.all(name => not plan.has(name) or plan[name] == 0 or plan[name] == unit)
    and search(substitute(@inequalities, plan), @binaries.filter(name => not plan.has(name)))
}

// Says whether the file allows the plan with an objective that's as good as the target, or better.
pub fn Judge.reaches(self, plan: Map<Text, Int>, target: Int) -> Bool {
  words = @objective + ["{F64(target) / F64(unit)}"]
  var stricter = copy self
  stricter.add(words.map(word => word[..]))
  stricter.allows(plan)
}

fn substitute(inequalities: [Inequality], plan: Map<Text, Int>) -> List<Inequality> {
  inequalities.map(inequality => {
    var rest = Inequality { factors: Map(), limit: inequality.limit * unit }
    for name, factor in inequality.factors {
      if plan.get(name) is some(value) {
        rest.limit -= factor * value
      } else {
        rest.factors[name] = factor * unit
      }
    }

    combine([(1, rest)])
  })
}

// Tries both values of each open binary, for as long as the rows without one can be satisfied.
fn search(inequalities: [Inequality], open: [Text]) -> Bool {
  settled = inequalities.filter(inequality => not open.any(name => inequality.factors.has(name)))
  if not has_real_solution(settled) { return false }

  next = open.first() else return true
  [0, unit].any(value => search(substitute(inequalities, Map.of_pairs([(next, value)])), open[1..]))
}

// This is Fourier-Motzkin elimination.
fn has_real_solution(inequalities: [Inequality]) -> Bool {
  if inequalities.any(each => each.factors.is_empty() and each.limit < 0) { return false }

  open = inequalities.filter(each => not each.factors.is_empty())
  first = open.first() else return true
  name = first.factors.keys()[0]
  var rest = open.filter(each => not each.factors.has(name))
  for ceiling in open.filter(each => (each.factors.get(name) else 0) > 0) {
    for floor in open.filter(each => (each.factors.get(name) else 0) < 0) {
      rest.push_unique(combine([(-floor.factors[name], ceiling), (ceiling.factors[name], floor)]))
    }
  }

  has_real_solution(rest)
}

test "the judge finds values for a hand-written file's helpers exactly when there are some" {
  // This says that x is at least 2 away from 0.
  judge = Judge("""
    Minimize
     objective: 0 x
    Subject To
     far: 0.5 t = 1
     right: t - x + 10 z <= 10
     left: t + x
       - 10 z <= 0
    Bounds
     -3 <= x <= 4
     t free
    Binaries
     z
    End
    """)

  halves = each(-10..=10)
  is_allowed = -6 <= halves <= -4 or 4 <= halves <= 8
  expect judge.allows(Map.of_pairs([("x", halves * unit / 2)])) == is_allowed
}
