// Checks generated plans the slow way, from the rules' own wording, and compares the two reports.

import lpmodel { Finding, Model }
import ./dice { Dice, Numbers }
import ./fraction { Fraction }
import ./judge { Judge }
import ./rules { Amount, Name, Plan, Range, Relation, Rule, declare_all, exact }

fn is_below(left: Fraction, right: Fraction) -> Bool { left.compare(right) < 0 }
fn distance(left: Fraction, right: Fraction) -> Fraction { left.minus(right).abs() }

// Tries the value itself, the bounds, and the whole numbers on each side of those.
fn nearest_allowed(value: F64, range: Range) -> Fraction {
  landmarks = [some(value), range.lower, range.upper].filter_map(number => number)
  var allowed = landmarks
    .flat_map(number => [number, number.floor(), number.ceil()].map(near => exact(near)))
    .filter(candidate => range.has(candidate))
  allowed.sort_with((a, b) => is_below(distance(a, exact(value)), distance(b, exact(value))))
  allowed[0]
}

table opposite(relation: Relation) -> Relation {
  :at_most    => :above
  :above      => :at_most
  :at_least   => :below
  :below      => :at_least
  :equal_to   => :unequal_to
  :unequal_to => :equal_to
}

data Auditor { plan: Plan, tolerance: Fraction }

fn Auditor.miss(self, rule: Rule) -> Fraction? {
  match rule {
    :compare(left, relation, right) => {
      gap = distance(left.value(@plan), right.value(@plan))
      is_let_off = relation is :at_most | :at_least | :equal_to and not is_below(@tolerance, gap)
      if rule.holds(@plan) or is_let_off { none } else { gap }
    }
    :all_of(rules) => @rising_misses(rules).last()
    :any_of([]) => Fraction(0)
    :any_of(rules) => {
      misses = @rising_misses(rules)
      if misses.size < rules.size { none } else { misses[0] }
    }
    :implies(first, second) => if @miss(:negated(first)) is none { none } else { @miss(second) }
    :exactly_when(first, second) => @miss(both_ways(first, second))
    :negated(inner) => @miss(negation(inner))
  }
}

fn Auditor.rising_misses(self, rules: [Rule]) -> List<Fraction> {
  var misses = rules.filter_map(rule => @miss(rule))
  misses.sort_with(is_below)
  misses
}

fn both_ways(first: Rule, second: Rule) -> Rule {
  :all_of([:implies(first, second), :implies(second, first)])
}

// Carries a negation down by one level.
fn negation(rule: Rule) -> Rule {
  match rule {
    :compare(left, relation, right) => :compare(left, opposite(relation), right)
    :all_of(rules) => :any_of(rules.map(part => Rule.negated(part)))
    :any_of(rules) => :all_of(rules.map(part => Rule.negated(part)))
    :implies(first, second) => :all_of([first, :negated(second)])
    :exactly_when(first, second) => :negated(both_ways(first, second))
    :negated(inner) => inner
  }
}

fn is_in_amount(name: Name, amount: Amount) -> Bool {
  match amount {
    :variable(variable) => variable == name
    :number(_) => false
    :plus(left, right) => is_in_amount(name, left) or is_in_amount(name, right)
    :times(inner, _) | :abs(inner) => is_in_amount(name, inner)
    :maximum(amounts) | :minimum(amounts) => amounts.any(inner => is_in_amount(name, inner))
  }
}

fn is_in_rule(name: Name, rule: Rule) -> Bool {
  match rule {
    :compare(left, _, right) => is_in_amount(name, left) or is_in_amount(name, right)
    :all_of(rules) | :any_of(rules) => rules.any(part => is_in_rule(name, part))
    :negated(inner) => is_in_rule(name, inner)
    :implies(first, second) | :exactly_when(first, second) =>
      is_in_rule(name, first) or is_in_rule(name, second)
  }
}

data Entry { subject: Text, miss: F64, values: List<(Text, F64)> }

fn entry_of(finding: Finding) -> Entry {
  match finding {
    :variable(found, miss) => Entry {
      subject: found.name,
      miss,
      values: [(found.label, found.value)],
    }
    :constraint(name, number, miss, variables) => Entry {
      subject: "{name} {number}",
      miss,
      values: variables.map(found => (found.label, found.value)),
    }
  }
}

fn Auditor.entry(self, subject: Str, miss: Fraction, names: [Name]) -> Entry {
  values = names.map(name => (Text(name.name), @plan[name.name].to_float()))
  Entry { subject, miss: miss.to_float(), values }
}

// Returns the cleaned plan and the findings.
fn audit(
  given: [F64],
  ranges: [Range],
  rules: [(Text, Rule)],
  tolerance: F64,
) -> (Plan, List<Entry>) {
  var auditor = Auditor { plan: Map(), tolerance: exact(tolerance) }, entries = List<Entry>()
  for at, name in Name.all {
    (value, nearest) = (exact(given[at]), nearest_allowed(given[at], ranges[at]))
    stays = is_below(auditor.tolerance, distance(value, nearest))
    auditor.plan[name.name] = if stays { value } else { nearest }
    if stays {
      entries.push(auditor.entry(name.name, distance(value, nearest), [name]))
    }
  }

  for at, (title, rule) in rules {
    miss = auditor.miss(rule) else continue
    number = rules[..at + 1].count(earlier => earlier.0 == title)
    names = Name.all.filter(name => is_in_rule(name, rule))
    entries.push(auditor.entry("{title} {number}", miss, names))
  }

  (auditor.plan, entries)
}

// Nudges and the quarters that plans are made of often miss by exactly one of the tolerances.
const tolerances: List<F64> = [0.0, 0.00001, 0.25, 0.49]
const nudges: List<F64> = [0.0000001, 0.00001, 0.000011, 0.25, 0.5, 3.0]

fn nudged(value: Fraction, edit dice: Dice) -> F64 {
  if dice.roll(1, 4) > 1 { return value.to_float() }

  nudge = exact(nudges[dice.roll(0, nudges.size - 1)]).times(Fraction(dice.roll(-1, 1)))
  value.plus(nudge).to_float()
}

type Outcome = allowed | tolerated | out_of_domain | broke_a_rule

fn run_trial(seed: u64, numbers: Numbers) -> List<Outcome> {
  var dice = Dice(seed, numbers), model = Model(), rules = List<(Text, Rule)>()
  ranges = dice.ranges()
  variables = declare_all(ranges, edit model)
  for _ in 0..dice.roll(1, 4) {
    (title, rule) = ("rule {dice.roll(1, 2)}", dice.rule(dice.roll(0, 3)))
    model.add(title, rule.stated(variables)) catch _ { continue }
    rules.push((title, rule))
  }

  file = model.to_lp()
  judge = Judge(file.text)
  var outcomes = List<Outcome>()
  for _ in 0..5 {
    drawn = dice.plan(ranges)
    given = Name.all.map(name => nudged(drawn[name.name], edit dice))
    plan = file.plan(Name.all.map(name => (variables[Int(name)], given[Int(name)])))
    is_allowed = judge.allows(Map.of(Name.all, name => (Text(name.name), exact(given[Int(name)]))))

    for tolerance in tolerances {
      report = file.check(plan, tolerance)
      values = variables.map(variable => report.cleaned.value(variable))
      (cleaned, entries) = audit(given, ranges, rules, tolerance)
      expect report.findings.map(entry_of) == entries
      expect values == cleaned.values().map(value => value.to_float())

      // The file's own text is a second opinion.
      if is_allowed { expect entries.is_empty() and values == given }
      if tolerance == 0.0 { expect entries.is_empty() == is_allowed }

      outcomes.push(match report.findings.last() {
        none => if is_allowed { :allowed } else { :tolerated }
        some(:variable(_, _)) => :out_of_domain
        some(:constraint(_, _, _, _)) => :broke_a_rule
      })
    }
  }

  outcomes
}

test "a report is the same as the auditor's" (seed: u64, numbers: Numbers) {
  _ = run_trial(seed, numbers)
}

test "reports match the auditor's for a thousand fixed seeds, with many outcomes of each kind" {
  set_time_limit(120s)
  numbers = each(Numbers.all)
  outcomes = List.filled_by(1000, seed => u64(seed)).flat_map(seed => run_trial(seed, numbers))
  for kind in Outcome.all { expect outcomes.count(outcome => outcome == kind) > 500 }
}
