// Cleans a plan, and checks it against a model as the planner stated it.

import ./allowed { obeys_constraints, obeys_domains }
import ./domains { Domain }
import ./misses { is_fair, miss_of }
import ./number { Number }
import ./plans { Plan }
import ./ratio { whole }
import ./refusal { Refusal }
import ./report { Finding, Report, VariableValue }
import ./rule { Constraint }
import ./sheet { Calculation, Sheet }
import ./solution { Solution }
import ./variables { Declaration }

// A file's own copy of its model. Each declaration stands at its variable's position.
internal data Checker {
  declarations: List<Declaration>,
  constraints: List<Constraint>,
  goal: Calculation?,
}

// Refuses a plan unless it has a value for each declared variable, and for nothing else.
internal fn Checker.check_variables(self, given: Solution) fails Refusal {
  for variable, _ in given.numbers {
    if not (@declarations.get(variable.position) is some(own) and own.variable == variable) {
      fail :unknown_variable(variable.label)
    }
  }

  // Each of those has a position of its own, so one can only be missing if there are too few.
  if given.numbers.size == @declarations.size { return }

  for declaration in @declarations {
    if not given.numbers.has(declaration.variable) {
      fail :missing_from_plan(declaration.variable.label)
    }
  }
}

internal fn Checker.check(self, given: Solution, tolerance: Number) -> Report fails Refusal {
  proved require whole(0).at_most(tolerance.value())

  @check_variables(given)
  (cleaned, out_of_domain) = @clean(given, tolerance)
  findings = out_of_domain + @broken_constraints(cleaned, tolerance)
  goal_value = if @goal is some(amount) {
    some(reported(cleaned.value_of_calculation(amount)))
  } else {
    none
  }

  Report { cleaned, goal_value, findings }
}

// Returns the cleaned plan, and a finding for each value that's too far from its domain to move.
fn Checker.clean(self, given: Solution, tolerance: Number) -> (Solution, List<Finding>) {
  proved require whole(0).at_most(tolerance.value())
  claim if succeeds { result.0.is_near(given, tolerance.value()) }
  claim every plan: Plan {
    if succeeds and given.is_part_of(plan) {
      is_fair(result.1.is_empty(), obeys_domains(plan, @declarations), tolerance)
        and if obeys_domains(plan, @declarations) { result.0.is_part_of(plan) }
    }
  }

  var cleaned = given, findings = List<Finding>()
  for at, declaration in @declarations {
    invariant every plan: Plan {
      if given.is_part_of(plan) {
        is_fair(findings.is_empty(), obeys_domains(plan, @declarations[..at]), tolerance)
          and if obeys_domains(plan, @declarations[..at]) { cleaned.is_part_of(plan) }
      }
    }

    value = given.number_of(declaration.variable)
    nearest = nearest_allowed(value, declaration.domain)
    distance = value.distance_to(nearest)
    proof ratio.sign_of_distance(value.value(), nearest.value())
    if tolerance.is_below(distance) {
      findings.push(:variable(described(declaration, value), reported(distance)))
    } else if not distance.is_zero() {
      cleaned.numbers[declaration.variable] = nearest
    }
  }

  (cleaned, findings)
}

// An integer's bounds are whole, so rounding a value that's between them can't pass one.
fn nearest_allowed(value: Number, domain: Domain) -> Number {
  claim (result.value() == value.value()) == domain.has(value.value())

  if domain.lower is some(least) and value.is_below(least) { return least }
  if domain.upper is some(most) and most.is_below(value) { return most }
  if domain.is_integer { value.round() } else { value }
}

fn Checker.broken_constraints(self, cleaned: Solution, tolerance: Number) -> List<Finding> {
  proved require whole(0).at_most(tolerance.value())
  claim every plan: Plan {
    if succeeds and cleaned.is_part_of(plan) {
      is_fair(result.is_empty(), obeys_constraints(plan, @constraints), tolerance)
    }
  }

  var findings = List<Finding>(), counts = Map<Text, Int>()
  for constraint in @constraints {
    counts.increment(constraint.name)
    miss =
      miss_of(constraint.rule, cleaned.values_of_cells(constraint.sheet), tolerance) else continue
    variables = @values_in(constraint.sheet, cleaned)
    findings.push(:constraint(constraint.name, counts[constraint.name], reported(miss), variables))
  }

  findings
}

fn Checker.values_in(self, sheet: Sheet, cleaned: Solution) -> List<VariableValue> {
  sheet.variables().map(each => described(@declarations[each.position], cleaned.number_of(each)))
}

fn described(declaration: Declaration, value: Number) -> VariableValue {
  Declaration { variable, name, key, .. } = declaration
  VariableValue { name, key, label: variable.label, value: reported(value) }
}

// A plan that's wildly wrong still gets its report, so this overflows as float arithmetic would.
fn reported(number: Number) -> F64 { number.to_float() else (F64(number.sign()) * F64.infinity()) }
