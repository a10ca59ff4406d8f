// A value for each of a file's variables, which the planner reads by her own keys and expressions.

import ./expr { Expr }
import ./layout { lay_out_expression }
import ./linear { add_up }
import ./number { Number, greatest }
import ./plans { Plan }
import ./ratio { Ratio }
import ./refusal { Refusal }
import ./sheet { Calculation, Sheet }
import ./variables { Family, Variable }

// The values are as they were given, unless this is a report's cleaned plan.
pub type Solution {
  internal numbers: Map<Variable, Number>,
  // The status that CBC's text began with, or none if the plan was given in another way.
  pub status: Text? = none,
}

// Works out an expression from the declared variables' values, and returns the nearest float.
pub fn Solution.value(self, expression: Expr) -> F64 fails Refusal {
  claim if succeeds { identical(some(result), @exact_value(expression).to_float()) }

  nearest_float(@exact_value(expression))
}

fn nearest_float(number: Number) -> F64 fails Refusal {
  number.to_float() else fail :too_large("the expression", "{number}")
}

// Returns the value for each of a family's keys, in the order that they were declared.
pub fn Solution.values<K: Key + Copy>(self, family: Family<K>) -> Map<K, F64> fails Refusal {
  // Each key gets the value of its own variable.
  claim if succeeds {
    every key, variable in family.members {
      result.has(key)
        and @numbers.get(variable) is some(number)
        and identical(result.get(key), number.to_float())
    }
  }

  var values = Map<K, F64>()
  for key, variable in family.members { values[key] = nearest_float(@number_of(variable)) }
  values
}

internal fn Solution.number_of(self, variable: Variable) -> Number fails Refusal {
  @numbers.get(variable) else fail :unknown_variable(variable.label)
}

// Says that each of the other's variables has a value here, no further from it than the limit.
internal spec fn Solution.is_near(self, other: Solution, limit: Ratio) -> Bool {
  every variable, number in other.numbers {
    @numbers.get(variable) is some(own) and number.value().distance_to(own.value()).at_most(limit)
  }
}

internal spec fn Solution.is_part_of(self, plan: Plan) -> Bool {
  every variable, number in @numbers { plan.at(variable.position) == number.value() }
}

internal fn Solution.exact_value(self, expression: Expr) -> Number fails Refusal {
  claim every plan: Plan {
    if succeeds and @is_part_of(plan) and expression.has_no_collision() {
      result.value() == expression.value(plan)
    }
  }

  @value_of_calculation(lay_out_expression(expression))
}

// This is for an expression that's already been laid out, as a file's goal has.
internal fn Solution.value_of_calculation(self, calculation: Calculation) -> Number fails Refusal {
  claim every plan: Plan {
    if succeeds and @is_part_of(plan) { result.value() == calculation.value(plan) }
  }

  calculation.amount.sum.evaluate(@values_of_cells(calculation.sheet))
}

internal fn Solution.values_of_cells(self, sheet: Sheet) -> List<Number> fails Refusal {
  claim every plan: Plan {
    if succeeds and @is_part_of(plan) { sheet.values(plan).starts_with(result) }
  }

  var numbers = List<Number>()
  for cell in sheet.cells {
    number = match cell {
      :variable(variable) => @number_of(variable)
      :maximum(arguments) => greatest(arguments.map(sum => sum.evaluate(numbers)))
        else panic("a maximum has an argument")
      :subtotal(terms) => add_up(terms, numbers)
    }

    numbers.push(number)
  }

  numbers
}
