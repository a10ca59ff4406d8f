// Everything that the package fails with.

pub type Side = lower | upper

internal table Side.opposite(self) -> Side {
  :lower => :upper
  :upper => :lower
}

// What's wrong with a line of a solver's text.
pub type LineFault = malformed | not_finite(number: Text) | repeated(name: Text)

// `within` is the name of the constraint or the variable that was refused, or "objective".
pub type Refusal =
  | missing_bound(within: Text, variable: Text, side: Side)
  | strict_on_continuous(within: Text, variable: Text)
  | step_too_fine(within: Text, step: Text)
  | not_finite(number: Text)
  | too_large(within: Text, number: Text)
  | too_long(within: Text, characters: Int)
  | too_deep(within: Text, limit: Int)
  | no_arguments
  | empty_domain(variable: Text)
  | declared_twice(name: Text)
  | unknown_variable(variable: Text)
  | missing_value(variable: Text)
  | bad_line(line: Int, fault: LineFault)
  | no_plan(status: Text)
  | missing_from_plan(variable: Text)
  | repeated_in_plan(variable: Text)
  | not_a_variable(entry: Int)
  | bad_tolerance(tolerance: Text)
  | bounds_on_expression

pub Refusal is Shown {
  fn text(self) -> Text {
    match self {
      :missing_bound(within, variable, side) => "{within} needs a finite {side} bound on {variable}"
      :strict_on_continuous(within, variable) => {
        "{within} needs a strict comparison on {variable}, which is continuous. "
          + "Use above or below in an if, and at_most or at_least in what's required"
      }
      :step_too_fine(within, step) => {
        "{within} needs a strict comparison with a step of {step}, which is too fine for solvers. "
          + "Restate the rule in other units or with rounder numbers"
      }
      :not_finite(number) => "{number} isn't a finite number"
      :too_large(within, number) => "{within} needs {number}, which solvers would read as infinity"
      :too_long(within, characters) => {
        "{within} needs a number of {characters} characters, which is too long for some solvers. "
          + "Multiply your factors together first, and apply the result once"
      }
      :too_deep(within, limit) => {
        "{within} has conditions nested more than {limit} deep. "
          + "Give an inner one a binary and a constraint of its own"
      }
      :no_arguments => "an empty list has no maximum or minimum"
      :empty_domain(variable) => "no value is within the bounds of {variable}"
      :declared_twice(name) => "{name} is declared twice"
      :unknown_variable(variable) => "the model has no variable {variable}"
      :missing_value(variable) => "the solver's answer has no value for {variable}"
      :bad_line(line, :malformed) => "line {line} doesn't fit this form of answer"
      :bad_line(line, :not_finite(number)) => "line {line} has {number} in place of a finite number"
      :bad_line(line, :repeated(name)) => "line {line} gives {name} a second value"
      :no_plan(status) => "the solver's status is \"{status}\", so its answer has no plan"
      :missing_from_plan(variable) => "the plan has no value for {variable}"
      :repeated_in_plan(variable) => "the plan gives {variable} a second value"
      :not_a_variable(entry) => "entry {entry} of the plan isn't a variable"
      :bad_tolerance(tolerance) => "a tolerance has to be at least 0 and below 0.5, not {tolerance}"
      :bounds_on_expression => "only a variable can be given bounds, and this expression isn't one"
    }
  }
}
