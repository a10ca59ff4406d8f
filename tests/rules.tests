// Rules as plain data, which can be worked out directly for a plan, or stated to the package.

import lpmodel {
  Condition, Expr, Model, Side, all_of, any_of, constant, continuous, infinity, integer, maximum,
  minimum,
}
import ./fraction { Fraction }

pub type Name = x | y | count | spare | open | busy
pub type Relation = at_most | equal_to | at_least | below | above | unequal_to

pub type Amount =
  | variable(Name)
  | number(F64)
  | plus(Amount, Amount)
  | times(Amount, F64)
  | abs(Amount)
  | maximum(List<Amount>)
  | minimum(List<Amount>)

pub type Rule =
  | compare(Amount, Relation, Amount)
  | all_of(List<Rule>)
  | any_of(List<Rule>)
  | negated(Rule)
  | implies(Rule, Rule)
  | exactly_when(Rule, Rule)

pub type Statement = constraint(Rule) | minimize(Amount) | maximize(Amount)

pub data Range { is_whole: Bool, lower: F64?, upper: F64? }

// The value of each variable, by name.
pub type Plan = Map<Text, Fraction>

pub fn exact(number: F64) -> Fraction { Fraction.parse("{number}") }

pub fn Amount.value(self, plan: Plan) -> Fraction {
  match self {
    :variable(variable) => plan[variable.name]
    :number(number) => exact(number)
    :plus(left, right) => left.value(plan).plus(right.value(plan))
    :times(amount, number) => amount.value(plan).times(exact(number))
    :abs(amount) => amount.value(plan).abs()
    :maximum(amounts) => rising_values(amounts, plan)[amounts.size - 1]
    :minimum(amounts) => rising_values(amounts, plan)[0]
  }
}

fn rising_values(amounts: [Amount], plan: Plan) -> List<Fraction> {
  var values = amounts.map(amount => amount.value(plan))
  values.sort_with((first, second) => first.compare(second) < 0)
  values
}

pub fn Rule.holds(self, plan: Plan) -> Bool {
  match self {
    :compare(left, :at_most, right) => left.value(plan).compare(right.value(plan)) <= 0
    :compare(left, :equal_to, right) => left.value(plan).compare(right.value(plan)) == 0
    :compare(left, :at_least, right) => left.value(plan).compare(right.value(plan)) >= 0
    :compare(left, :below, right) => left.value(plan).compare(right.value(plan)) < 0
    :compare(left, :above, right) => left.value(plan).compare(right.value(plan)) > 0
    :compare(left, :unequal_to, right) => left.value(plan).compare(right.value(plan)) != 0
    :all_of(rules) => rules.all(rule => rule.holds(plan))
    :any_of(rules) => rules.any(rule => rule.holds(plan))
    :negated(rule) => not rule.holds(plan)
    :implies(first, second) => not first.holds(plan) or second.holds(plan)
    :exactly_when(first, second) => first.holds(plan) == second.holds(plan)
  }
}

pub fn Range.has(self, value: Fraction) -> Bool {
  if @lower is some(lower) and value.compare(exact(lower)) < 0 { return false }
  if @upper is some(upper) and value.compare(exact(upper)) > 0 { return false }
  not @is_whole or value.is_whole()
}

pub fn Range.lacks(self, side: Side) -> Bool {
  (if side == :lower { @lower } else { @upper }) is none
}

pub fn is_in_range(plan: Plan, ranges: [Range]) -> Bool {
  Name.all.all(name => ranges[Int(name)].has(plan[name.name]))
}

pub fn Amount.stated(self, variables: [Expr]) -> Expr {
  match self {
    :variable(variable) => variables[Int(variable)]
    :number(number) => constant(number)
    :plus(left, right) => left.stated(variables).plus(right.stated(variables))
    :times(amount, number) => amount.stated(variables).times(number)
    :abs(amount) => amount.stated(variables).abs()
    :maximum(amounts) => maximum(amounts.map(amount => amount.stated(variables)))
    :minimum(amounts) => minimum(amounts.map(amount => amount.stated(variables)))
  }
}

pub fn Rule.stated(self, variables: [Expr]) -> Condition {
  match self {
    :compare(first, relation, second) => {
      (left, right) = (first.stated(variables), second.stated(variables))
      match relation {
        :at_most => left.at_most(right)
        :equal_to => left.equal_to(right)
        :at_least => left.at_least(right)
        :below => left.below(right)
        :above => left.above(right)
        :unequal_to => left.unequal_to(right)
      }
    }
    :all_of(rules) => all_of(rules.map(rule => rule.stated(variables)))
    :any_of(rules) => any_of(rules.map(rule => rule.stated(variables)))
    :negated(rule) => rule.stated(variables).negated()
    :implies(first, second) => first.stated(variables).implies(second.stated(variables))
    :exactly_when(first, second) => first.stated(variables).exactly_when(second.stated(variables))
  }
}

// Returns the text of the model with this constraint or goal.
pub fn Statement.written(self, variables: [Expr], take model: Model) -> Text {
  match self {
    :constraint(rule) => {
      model.add("rule", rule.stated(variables))
      model.to_lp().text
    }
    :minimize(cost) => model.to_lp(:minimize(cost.stated(variables))).text
    :maximize(gain) => model.to_lp(:maximize(gain.stated(variables))).text
  }
}

pub fn Range.declare(self, name: Str, edit model: Model) -> Expr {
  lower = @lower else -infinity
  upper = @upper else infinity
  model.variable(name, if @is_whole { integer(lower, upper) } else { continuous(lower, upper) })
}

// Declares a variable for each name, with the range that stands in its place.
pub fn declare_all(ranges: [Range], edit model: Model) -> List<Expr> {
  Name.all.map(name => ranges[Int(name)].declare(name.name, edit model))
}
