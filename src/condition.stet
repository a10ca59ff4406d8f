// Conditions as the planner wrote them. They share their parts, so one of any size is cheap to copy
// or negate.

import ./collisions { Legend, terms_follow }
import ./expr { Expr }
import ./plans { Plan }
import ./ratio { Ratio, whole }

pub type Condition {
  internal form: Form,
  // An if-then is an `any_of` whose last part is its then, which gives a broken one its miss. Its
  // negation keeps the mark, so that negating that gives the if-then back.
  internal is_from_if_then: Bool = false,
  // A negation is only carried down to the parts when they're asked for.
  internal are_parts_negated: Bool = false,
}

internal type Relation = below | at_most | equal | at_least | above | unequal

// A comparison is between its expression and zero.
internal type Form =
  | comparison(Expr, Relation)
  | all_of(Frozen<List<Condition>>)
  | any_of(Frozen<List<Condition>>)

internal spec fn Condition.holds(self, plan: Plan) -> Bool {
  match @form {
    :comparison(difference, relation) => relation.holds(difference.value(plan))
    :all_of(parts) => every part in parts { part.holds(plan) != @are_parts_negated }
    :any_of(parts) => any part in parts { part.holds(plan) != @are_parts_negated }
  }
}

internal spec fn Condition.has_no_collision(self) -> Bool {
  any legend: Legend { @follows(legend) }
}

internal spec fn Condition.follows(self, legend: Legend) -> Bool {
  match @form {
    :comparison(difference, _) => terms_follow(difference.terms, legend)
    :all_of(parts) | :any_of(parts) => parts_follow(parts, legend)
  }
}

internal spec fn parts_follow(parts: [Condition], legend: Legend) -> Bool {
  every part in parts { part.follows(legend) }
}

// Says that the condition would mean the same with these parts.
internal spec fn Condition.is_made_of(self, parts: [Condition], plan: Plan) -> Bool {
  match @form {
    :comparison(_, _) => parts.size == 0
    :all_of(_) => @holds(plan) == every part in parts { part.holds(plan) }
    :any_of(_) => @holds(plan) == any part in parts { part.holds(plan) }
  }
}

internal spec fn Relation.holds(self, difference: Ratio) -> Bool {
  match self {
    :below => difference.below(whole(0))
    :at_most => difference.at_most(whole(0))
    :equal => difference == whole(0)
    :at_least => whole(0).at_most(difference)
    :above => whole(0).below(difference)
    :unequal => difference != whole(0)
  }
}

pub fn all_of(take parts: List<Condition>) -> Condition {
  Condition { form: :all_of(Frozen.of(parts)) }
}

pub fn any_of(take parts: List<Condition>) -> Condition {
  Condition { form: :any_of(Frozen.of(parts)) }
}

// If this condition holds, then the consequence has to.
pub fn Condition.implies(take self, take consequence: Condition) -> Condition {
  claim every plan: Plan {
    result.holds(plan) == (not @holds(plan) or consequence.holds(plan))
  }

  Condition { ..any_of([@negated(), consequence]), is_from_if_then: true }
}

// Both conditions hold, or neither does.
pub fn Condition.exactly_when(take self, take other: Condition) -> Condition {
  claim every plan: Plan { result.holds(plan) == (@holds(plan) == other.holds(plan)) }

  all_of([@implies(other), other.implies(self)])
}

// Holds exactly when this condition doesn't.
pub fn Condition.negated(self) -> Condition {
  claim every plan: Plan { result.holds(plan) == not @holds(plan) }
  claim every legend: Legend { result.follows(legend) == @follows(legend) }

  form: Form = match @form {
    :comparison(difference, relation) => :comparison(difference, relation.negated())
    :all_of(parts) => :any_of(parts)
    :any_of(parts) => :all_of(parts)
  }

  Condition { form, is_from_if_then: @is_from_if_then, are_parts_negated: not @are_parts_negated }
}

// Returns the parts, with each that only adds to the same list replaced by its own. So a rule
// that's extended one part at a time isn't deep.
internal fn Condition.merged_parts(self) -> List<Condition> {
  claim every plan: Plan { @is_made_of(result, plan) }
  claim every legend: Legend {
    if @follows(legend) { parts_follow(result, legend) }
  }

  var merged = List<Condition>(), pending = @parts()
  while pending.pop() is some(last) {
    invariant every plan: Plan { @is_made_of(merged + pending, plan) }
    invariant every legend: Legend {
      if @follows(legend) {
        parts_follow(merged, legend) and parts_follow(pending, legend)
      }
    }

    if @can_merge(last) { pending.append(last.parts()) } else { merged.push(last) }
  }

  merged.reverse()
  merged
}

// An if-then and an empty `any_of` have their own ways to miss, which merging would lose.
fn Condition.can_merge(self, part: Condition) -> Bool {
  match part.form {
    :comparison(_, _) => false
    :all_of(_) => @form is :all_of(_)
    :any_of(options) =>
      @form is :any_of(_) and not (@is_from_if_then or part.is_from_if_then or options.is_empty())
  }
}

// A comparison has no parts.
fn Condition.parts(self) -> List<Condition> {
  claim every plan: Plan { @is_made_of(result, plan) }
  claim every legend: Legend {
    if @follows(legend) { parts_follow(result, legend) }
  }

  match @form {
    :comparison(_, _) => []
    :all_of(parts) | :any_of(parts) =>
      parts.map(part => if @are_parts_negated { part.negated() } else { part })
  }
}

table Relation.negated(self) -> Relation {
  :below    => :at_least
  :at_most  => :above
  :equal    => :unequal
  :at_least => :below
  :above    => :at_most
  :unequal  => :equal
}
