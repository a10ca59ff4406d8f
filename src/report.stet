// What checking a plan found, in the planner's own names.

import ./solution { Solution }

pub data Report {
  // The plan, with each value that was within the tolerance of its domain moved into it.
  cleaned: Solution,
  // The goal's value at the cleaned plan, or none if the file has no goal.
  goal_value: F64?,
  // All that's broken: variables in the order declared, and then constraints in the order added.
  findings: List<Finding>,
}

pub type Finding =
  // The miss is the distance to the nearest value that the variable allows.
  | variable(variable: VariableValue, miss: F64)
  // The number counts the accepted constraints of this name, from 1. Each of the constraint's
  // variables is listed once, in the order declared.
  | constraint(name: Text, number: Int, miss: F64, variables: List<VariableValue>)

// A variable with its cleaned value. The key is as it prints, and the label is the name and the key
// together, such as make(chair).
pub data VariableValue { name: Text, key: Text?, label: Text, value: F64 }

pub VariableValue is Shown {
  fn text(self) -> Text { "{on_one_line(@label)} = {@value}" }
}

pub Finding is Shown {
  fn text(self) -> Text {
    match self {
      :variable(variable, miss) => "variable {variable} misses its allowed values by {miss}"
      :constraint(name, number, miss, variables) =>
        "constraint \"{on_one_line(name)}\" {number} misses by {miss}{listing(variables)}"
    }
  }
}

const most_shown = 10

fn listing(variables: [VariableValue]) -> Text {
  if variables.is_empty() { return "" }

  shown = variables.first_items(most_shown).map(variable => variable.text())
  hidden = variables.size - shown.size
  ", with {shown.join(", ")}{if hidden > 0 { " and {hidden} more" } else { "" }}"
}

// A name or a key may hold any character, such as a line break.
fn on_one_line(name: Str) -> Text {
  var line = ""
  for character in name.chars {
    if character.is_unsafe_to_print() {
      line.add("\\u\{{Int(character).hex(1)}}")
    } else {
      line.push_char(character)
    }
  }

  line
}
