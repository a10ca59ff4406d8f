// Reads the names and values in a solver's text. It knows nothing of the model.

import ./refusal { Refusal }

pub type AnswerForm =
  // Each line has a name and a value, or is a comment that starts with #.
  | plain
  // CBC's solution file: a status line, and then a line for each variable that isn't 0.
  | cbc

// A line that isn't blank. Its number counts the blank ones too.
data Line { number: Int, fields: List<Str> }

fn filled_lines(text: Str) -> List<Line> {
  var lines = List<Line>()
  for at, line in text.lines() {
    if not line.is_blank() {
      lines.push(Line { number: at + 1, fields: line.words().list() })
    }
  }

  lines
}

internal fn parse_plain(text: Str) -> Map<Text, F64> fails Refusal {
  var values = Map<Text, F64>()
  for line in filled_lines(text) {
    if line.fields[0].starts_with("#") { continue }
    [name, value] = line.fields else fail :bad_line(line.number, :malformed)
    line.add_value(name, value, edit values)
  }

  values
}

// Returns the status and the values.
internal fn parse_cbc(text: Str) -> (Text, Map<Text, F64>) fails Refusal {
  lines = filled_lines(text)
  status = (lines.first() else fail :bad_line(1, :malformed)).cbc_status()

  var values = Map<Text, F64>()
  for line in lines[1..] {
    // CBC marks a value that's out of its bounds.
    fields = if line.fields[0] == "**" { line.fields[1..] } else { line.fields[..] }
    [index, name, value, reduced_cost] = fields else fail :bad_line(line.number, :malformed)
    if not index.bytes.all(byte => byte.is_digit()) { fail :bad_line(line.number, :malformed) }
    line.add_value(name, value, edit values)
    _ = line.finite_number(reduced_cost)
  }

  (status, values)
}

// CBC lists values even when it has found no plan, so only the status can tell.
fn Line.cbc_status(self) -> Text fails Refusal {
  [_, "-", "objective", "value", objective] =
    @fields.last_items(5) else fail :bad_line(@number, :malformed)
  status = @fields[..@fields.size - 4].join(" ")
  if not gives_plan(status) { fail :no_plan(status) }
  _ = @finite_number(objective)
  status
}

fn gives_plan(status: Str) -> Bool {
  (status.starts_with("Optimal") or status.starts_with("Stopped"))
    and not status.contains("no integer solution")
}

fn Line.add_value(self, name: Str, value: Str, edit values: Map<Text, F64>) fails Refusal {
  if values.has(name) { fail :bad_line(@number, :repeated(name)) }
  values[name] = @finite_number(value)
}

// Solvers print floats, so 0.10000000000000001 stands for the same number as 0.1.
fn Line.finite_number(self, field: Str) -> F64 fails Refusal {
  field.to_float() else fail :bad_line(@number, :not_finite(field))
}
