// Writes columns and rows in the CPLEX LP format, keeping to what other solvers' readers take too.

import ./columns { Column }
import ./domains { Domain }
import ./linear { Linear, Term }
import ./names { are_distinct, are_legal, is_legal }
import ./number { Number, one, zero }
import ./program { Program, Row, Sense }
import ./ratio
import ./words { add_blank, add_heading, add_word }

part lp_words

// The names are in the order of the program's columns and rows.
internal data Written {
  text: Text,
  column_names: List<Text>,
  row_names: List<Text>,
  objective_name: Text,
}

internal fn write_program(program: Program) -> Written {
  require program.is_portable()
  claim result.column_names.size == program.columns.size
    and result.row_names.size == program.rows.size
  claim are_distinct(result.column_names + result.row_names + [result.objective_name])
  claim are_legal(result.column_names + result.row_names + [result.objective_name])
  claim result.text.word_list() == program_words(
    program,
    program.objective.mentioning(program.unconstrained()),
    result.objective_name,
    result.row_names,
    result.column_names,
  )

  var column_names = program.names()
  var row_names = column_names.split_off(program.columns.size)
  objective_name = row_names.remove(program.rows.size)

  var text = ""
  add_heading(edit text, program.direction.heading)
  add_sum(
    edit text,
    objective_name,
    program.objective.mentioning(program.unconstrained()),
    column_names,
  )
  add_heading(edit text, "Subject")
  add_word(edit text, "To")
  add_rows(edit text, program.rows, row_names, column_names)
  add_section(edit text, :bounds, program.columns, column_names)
  add_section(edit text, :generals, program.columns, column_names)
  add_section(edit text, :binaries, program.columns, column_names)
  add_heading(edit text, "End")
  add_blank(edit text, '\n')
  Written { text, column_names, row_names, objective_name }
}

fn add_rows(edit text: Text, rows: [Row], row_names: [Text], column_names: [Text]) {
  proved require are_distinct(column_names), are_legal(column_names), are_legal(row_names)
  claim text.word_list()
    == (old text).word_list() + row_words(rows, rows.size, row_names, column_names)

  for at, row in rows {
    add_sum(edit text, row_names[at], row.sum, column_names)
    add_limit(edit text, row.sense, row.limit())
  }
}

// Some readers allow no more characters on a line.
const longest_line = 510

// The format keeps a comparison's sign and its number on one line.
fn add_limit(edit text: Text, sense: Sense, limit: Number) {
  claim text.word_list() == (old text).word_list() + [sense.symbol] + [limit.spelling()]

  digits = limit.text()
  (_, line) = text.cut_last('\n')
  if (line else text).size + sense.symbol.size + digits.size + 2 > longest_line {
    continue_line(edit text)
  }

  add_word(edit text, sense.symbol)
  add_word(edit text, digits)
}

fn continue_line(edit text: Text) {
  claim text.word_list() == (old text).word_list()

  add_blank(edit text, '\n')
  add_blank(edit text, ' ')
  add_blank(edit text, ' ')
}

fn add_number(edit text: Text, number: Number) {
  claim text.word_list() == (old text).word_list() + [number.spelling()]

  add_word(edit text, number.text())
}

data NamedTerm { name: Text, coefficient: read Number }

// The format has no empty sum, so that's written as 0 times a column.
fn named_terms(sum: Linear, column_names: [Text]) -> List<NamedTerm> {
  proved require are_distinct(column_names)
  claim are_distinct(result.map(term => term.name))

  if sum.terms.is_empty() {
    return [NamedTerm { name: column_names[0], coefficient: zero }]
  }

  sum.terms.map(term => NamedTerm { name: column_names[term.index], coefficient: term.coefficient })
}

// A sum moves to a new line after this many characters, which leaves room for the longest term.
const line_width = 72

fn add_sum(edit text: Text, row_name: Str, sum: Linear, column_names: [Text]) {
  proved require are_distinct(column_names), are_legal(column_names), is_legal(row_name)
  claim text.word_list() == (old text).word_list() + sum_words(row_name, sum, column_names)

  add_blank(edit text, '\n')
  var line_start = text.size
  add_word(edit text, "{row_name}:")
  spec before = text.word_list()
  for at, term in named_terms(sum, column_names) {
    invariant text.word_list() == before + first_term_words(sum, at, column_names)

    if text.size - line_start > line_width {
      line_start = text.size + 1
      continue_line(edit text)
    }

    add_term(edit text, term, is_first: at == 0)
  }
}

fn add_term(edit text: Text, term: NamedTerm, is_first: Bool) {
  proved require is_legal(term.name)
  claim text.word_list()
    == (old text).word_list() + factor_words(term.coefficient, is_first) + [term.name]

  if term.coefficient.sign() < 0 {
    add_word(edit text, "-")
  } else if not is_first {
    add_word(edit text, "+")
  }

  magnitude = term.coefficient.abs().text()
  if magnitude != "1" { add_word(edit text, magnitude) }
  add_word(edit text, term.name)
}

table Section | heading: Str {
  bounds      | "Bounds"
  generals    | "Generals"
  binaries    | "Binaries"
}

fn Section.lists(self, column: Column) -> Bool {
  claim result == is_listed(column, self)

  domain = column.domain()
  match self {
    :bounds => not domain.is_binary()
    :generals => domain.is_integer and not domain.is_binary()
    :binaries => domain.is_binary()
  }
}

fn add_section(edit text: Text, section: Section, columns: [Column], column_names: [Text]) {
  proved require are_legal(column_names)
  claim text.word_list() == (old text).word_list() + section_words(section, columns, column_names)

  if columns.any(column => section.lists(column)) { add_heading(edit text, section.heading) }
  spec before = text.word_list()
  for at, column in columns {
    invariant text.word_list() == before + entry_words(section, columns, at, column_names)

    if not section.lists(column) { continue }
    add_blank(edit text, '\n')
    name = column_names[at]
    if section == :bounds {
      add_bounds(edit text, column.domain(), name)
    } else {
      add_word(edit text, name)
    }
  }
}

// The lower bound is always written, since a reader would assume 0.
fn add_bounds(edit text: Text, domain: Domain, name: Str) {
  proved require is_legal(name)
  claim text.word_list() == (old text).word_list() + bound_words(domain, name)

  match (domain.lower, domain.upper) {
    (lower, some(upper)) => {
      if lower is some(least) { add_number(edit text, least) } else { add_word(edit text, "-inf") }
      add_word(edit text, "<=")
      add_word(edit text, name)
      add_limit(edit text, :at_most, upper)
    }
    (some(lower), none) => {
      add_word(edit text, name)
      add_word(edit text, ">=")
      add_number(edit text, lower)
    }
    (none, none) => {
      add_word(edit text, name)
      add_word(edit text, "free")
    }
  }
}
