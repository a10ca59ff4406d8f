// Picks out the parts of a file or a report that tests compare.

import lpmodel { Goal, Model, Report }

// Returns the rows of a model's file, one on each line.
pub fn rows_of(model: Model, goal: Goal = :any_feasible) -> Text { rows_in(model.to_lp(goal).text) }

pub fn rows_in(text: Str) -> Text {
  joined = text.replace("\n   ", " ")
  var rows = List<Str>(), heading: Str = ""
  for line in joined.lines() {
    if not line.starts_with(" ") {
      heading = line
    } else if heading == "Subject To" {
      rows.push(line.trim())
    }
  }

  rows.join("\n")
}

// Returns what each finding is about, with its miss.
pub fn misses(report: Report) -> List<(Text, F64)> {
  report.findings.map(finding => match finding {
    :variable(variable, miss) => (variable.label, miss)
    :constraint(name, number, miss, _) => ("{name} {number}", miss)
  })
}
