// Reads the names and values in a solver's text. It knows nothing of the model.

import ./refusal { Refusal }

pub type AnswerForm =
  // Each line has a name and a value, or is a comment that starts with #.
  | plain

// A line that isn't blank. Its number counts the blank ones too.
data Line { number: Int, fields: List<Str> }

fn filled_lines(text: Str) -> List<Line> {
  var lines = List<Line>()
  for at, line in text.lines() {
    if not line.is_blank() {
      lines.push(Line { number: at + 1, fields: line.words().list() })
    }
  }

  lines
}

internal fn parse_plain(text: Str) -> Map<Text, F64> fails Refusal {
  var values = Map<Text, F64>()
  for line in filled_lines(text) {
    if line.fields[0].starts_with("#") { continue }
    [name, value] = line.fields else fail :bad_line(line.number, :malformed)
    line.add_value(name, value, edit values)
  }

  values
}

fn Line.add_value(self, name: Str, value: Str, edit values: Map<Text, F64>) fails Refusal {
  if values.has(name) { fail :bad_line(@number, :repeated(name)) }
  values[name] = @finite_number(value)
}

// Solvers print floats, so 0.10000000000000001 stands for the same number as 0.1.
fn Line.finite_number(self, field: Str) -> F64 fails Refusal {
  field.to_float() else fail :bad_line(@number, :not_finite(field))
}
