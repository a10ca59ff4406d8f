// Writes columns and rows in the CPLEX LP format, keeping to what other solvers' readers take too.

import ./expr { Variable }
import ./feasibility { rows_fit, solves }
import ./linear { Linear, Term }
import ./names { are_distinct, is_legal, unique_names }
import ./number { Number, one, zero }
import ./plans { Plan }
import ./ratio
import ./refusal { Refusal }
import ./words { add_blank, add_heading, add_word, is_word }

part lp_words

// What a name in a file stands for.
pub type Meaning =
  // A declared variable. The key is as it prints, or none if the variable has no key.
  | variable(family: Text, key: Text?)
  // A variable that was added to rewrite a constraint.
  | helper(constraint: Text)
  // One of the rows that a constraint became.
  | row(constraint: Text)
  | objective
  // The column that's always 1, or the row that keeps it there.
  | constant

// A label is in the planner's words. It becomes a name when the file is written.
internal data Column {
  label: Text,
  meaning: Meaning,
  // A declared variable's position. Any other column leaves this out.
  position: Size = 0,
  is_integer: Bool = false,
  lower: Number? = none,
  upper: Number? = none,
  // A helper whose rows are gone is left out of the text. It keeps its column and its label, since
  // those decide the columns and the names of the variables that were declared after it.
  is_retired: Bool = false,
}

internal table Sense | symbol: Str {
  at_most            | "<="
  equal              | "="
  at_least           | ">="
}

// Compares a sum with zero.
internal data Row { label: Text, meaning: Meaning, sum: Linear, sense: Sense }

// The number that the text compares the row's terms with.
fn Row.limit(self) -> Number { @sum.constant.negated() }

internal table Direction | heading: Str {
  minimize               | "Minimize"
  maximize               | "Maximize"
}

internal data Program {
  columns: List<Column>,
  rows: List<Row>,
  direction: Direction,
  objective: Linear,
}

// The names are in the order of the program's columns and rows.
internal data Written {
  text: Text,
  column_names: List<Text>,
  row_names: List<Text>,
  objective_name: Text,
}

internal const objective_label = "objective"

internal fn Column.is_declared(self) -> Bool { @meaning is :variable(_, _) }
internal fn Column.is_binary(self) -> Bool { @is_integer and @lower == zero and @upper == one }

internal fn Column.retired(self) -> Column {
  Column { label: @label, meaning: @meaning, is_retired: true }
}

internal fn Column.variable(self) -> Variable { Variable { position: @position, label: @label } }

internal fn Column.declares(self, variable: Variable) -> Bool {
  @is_declared() and @position == variable.position and @label == variable.label
}

// Returns a variable's column. `declared` has the column for each position.
internal fn find_column(variable: Variable, columns: [Column], declared: [Size]) -> Size {
  claim if succeeds { result < columns.size and columns[result].declares(variable) }

  if declared.get(variable.position) is some(at) and columns[at].declares(variable) { return at }
  fail Refusal.unknown_variable(variable.label)
}

// CPLEX, HiGHS and SCIP read a number of this size as infinite, and would solve another model.
const solver_infinity = 1e20

// GLPK reads no longer word. Exact products get this long, as in discounting over many years.
const longest_number = 255

internal fn check_size(number: Number, within: Str) {
  fits = number.to_float() is some(float) and float.abs() < solver_infinity
  if not fits { fail Refusal.too_large(within, "{number}") }

  size = number.abs().text().size
  if size > longest_number { fail Refusal.too_long(within, size) }
}

internal fn Row.check_sizes(self) {
  for term in @sum.terms { check_size(term.coefficient, @label) }
  check_size(@limit(), @label)
}

internal fn check_objective_sizes(objective: Linear) {
  for term in objective.terms { check_size(term.coefficient, objective_label) }
  check_size(objective.constant, objective_label)
}

internal fn Column.check_bounds(self) {
  if @lower is some(least) { check_size(least, @label) }
  if @upper is some(most) { check_size(most, @label) }
}

internal spec fn Program.is_solved(self, solved: Plan, plan: Plan) -> Bool {
  solves(solved, plan, @columns, @rows)
}

// Some readers refuse a file with no column or no row, or drop an objective's constant. A column
// that a row fixes at 1 covers all three.
internal fn Program.make_portable(edit self) {
  proved require rows_fit(@rows, @columns.size), @objective.fits(@columns.size)
  claim @direction == old @direction, (old @columns).is_prefix_of(@columns)
  claim every solved: Plan {
    every plan: Plan {
      if @is_solved(solved, plan) {
        (old self).is_solved(solved, plan)
          and @objective.value(solved) == (old @objective).value(solved)
      }
    }
  }

  claim every start: Plan {
    every plan: Plan {
      if (old self).is_solved(start, plan) {
        any solved: Plan {
          @is_solved(solved, plan) and @objective.value(solved) == (old @objective).value(start)
        }
      }
    }
  }

  if @is_portable() { return }

  column = Column { label: "constant", meaning: :constant }
  row = Row {
    label: "constant.is_one",
    meaning: :constant,
    sum: Linear.of_column(@columns.size).minus(Linear.of_constant(one)),
    sense: :equal,
  }

  proof feasibility.unit_column_joins(@columns, @rows, column, row, @objective)
  @objective = @objective.with_constant_on(@columns.size)
  @columns.push(column)
  @rows.push(row)
}

fn Program.is_portable(self) -> Bool {
  @objective.constant.is_zero() and not @columns.is_empty() and not @rows.is_empty()
}

// Says that each retired column is a helper that no sum uses, so the text loses nothing with it.
fn Program.can_omit_retired(self) -> Bool {
  not @columns.any(column => column.is_retired and column.is_declared())
    and not @uses_retired(@objective)
    and not @rows.any(row => @uses_retired(row.sum))
}

// An empty sum is written with the first column.
fn Program.uses_retired(self, sum: Linear) -> Bool {
  if sum.terms.is_empty() { return @columns[0].is_retired }
  sum.terms.any(term => @columns[term.column].is_retired)
}

internal fn Program.write(self) -> Written {
  require @is_portable(), @can_omit_retired()
  claim result.column_names.size == @columns.size and result.row_names.size == @rows.size
  claim are_distinct(result.column_names + result.row_names + [result.objective_name])
  claim are_legal(result.column_names + result.row_names + [result.objective_name])
  claim result.text.word_list() == @words(
    @objective.mentioning(@unconstrained()),
    result.objective_name,
    result.row_names,
    result.column_names,
  )

  labels = @columns.map(column => column.label) + @rows.map(row => row.label) + [objective_label]
  var all_names = unique_names(labels)
  pass_on_names(edit all_names, @columns)
  column_names = all_names[..@columns.size]
  row_names = all_names[@columns.size..all_names.size - 1]
  objective_name = all_names[all_names.size - 1]

  var text = ""
  add_heading(edit text, @direction.heading)
  add_sum(edit text, objective_name, @objective.mentioning(@unconstrained()), column_names)
  add_heading(edit text, "Subject")
  add_word(edit text, "To")
  add_rows(edit text, @rows, row_names, column_names)
  add_section(edit text, :bounds, @columns, column_names)
  add_section(edit text, :generals, @columns, column_names)
  add_section(edit text, :binaries, @columns, column_names)
  add_heading(edit text, "End")
  add_blank(edit text, '\n')
  Written { text, column_names, row_names, objective_name }
}

// Gives the names of retired helpers to those that replace them, so that two files of one model
// don't differ in every helper.
fn pass_on_names(edit all_names: List<Text>, columns: [Column]) {
  proved require are_distinct(all_names), are_legal(all_names)
  claim all_names.size == old all_names.size, are_distinct(all_names), are_legal(all_names)

  // The retired columns for each label, in the order of the names that they hold.
  var retired = Map<Text, Deque<Size>>()
  for at, column in columns {
    if column.is_retired {
      retired.get_or_insert(column.label, Deque()).push_back(at)
    } else if column.meaning is :helper(_) {
      edit holders = retired.get(column.label) else continue
      holder = holders.pop_front() else panic("a label keeps its retired columns")
      all_names.swap(holder, at)

      // The name that it got in return goes to a later helper, so that no suffix is skipped.
      holders.push_back(holder)
    }
  }
}

fn add_rows(edit text: Text, rows: [Row], row_names: [Text], column_names: [Text]) {
  proved require are_distinct(column_names), are_legal(column_names), are_legal(row_names)
  claim text.word_list()
    == (old text).word_list() + row_words(rows, rows.size, row_names, column_names)

  for at, row in rows {
    add_sum(edit text, row_names[at], row.sum, column_names)
    add_limit(edit text, row.sense, row.limit())
  }
}

// Some readers allow no more characters on a line.
const longest_line = 510

// The format keeps a comparison's sign and its number on one line.
fn add_limit(edit text: Text, sense: Sense, limit: Number) {
  claim text.word_list() == (old text).word_list() + [sense.symbol] + [limit.spelling()]

  digits = limit.text()
  (_, line) = text.cut_last('\n')
  if (line else text).size + sense.symbol.size + digits.size + 2 > longest_line {
    continue_line(edit text)
  }

  add_word(edit text, sense.symbol)
  add_word(edit text, digits)
}

fn continue_line(edit text: Text) {
  claim text.word_list() == (old text).word_list()

  add_blank(edit text, '\n')
  add_blank(edit text, ' ')
  add_blank(edit text, ' ')
}

fn add_number(edit text: Text, number: Number) {
  claim text.word_list() == (old text).word_list() + [number.spelling()]

  add_word(edit text, number.text())
}

// Says of each column whether it's in the file but in no row. Some readers would leave such a
// column out of the solution, unless the objective mentions it.
fn Program.unconstrained(self) -> List<Bool> {
  var is_unconstrained = @columns.map(column => not column.is_retired)
  for row in @rows {
    for term in row.sum.terms { is_unconstrained[term.column] = false }
  }

  is_unconstrained
}

data NamedTerm { name: Text, coefficient: Number }

// The format has no empty sum, so that's written as 0 times a column.
fn named_terms(sum: Linear, column_names: [Text]) -> List<NamedTerm> {
  proved require are_distinct(column_names)
  claim are_distinct(result.map(term => term.name))

  if sum.terms.is_empty() {
    return [NamedTerm { name: column_names[0], coefficient: zero }]
  }

  sum.terms.map(term => NamedTerm {
    name: column_names[term.column],
    coefficient: term.coefficient,
  })
}

// A sum moves to a new line after this many characters, which leaves room for the longest term.
const line_width = 72

fn add_sum(edit text: Text, row_name: Str, sum: Linear, column_names: [Text]) {
  proved require are_distinct(column_names), are_legal(column_names), is_legal(row_name)
  claim text.word_list() == (old text).word_list() + sum_words(row_name, sum, column_names)

  add_blank(edit text, '\n')
  var line_start = text.size
  add_word(edit text, "{row_name}:")
  spec before = text.word_list()
  for at, term in named_terms(sum, column_names) {
    invariant text.word_list() == before + first_term_words(sum, at, column_names)

    if text.size - line_start > line_width {
      line_start = text.size + 1
      continue_line(edit text)
    }

    add_term(edit text, term, is_first: at == 0)
  }
}

fn add_term(edit text: Text, term: NamedTerm, is_first: Bool) {
  proved require is_legal(term.name)
  claim text.word_list()
    == (old text).word_list() + factor_words(term.coefficient, is_first) + [term.name]

  if term.coefficient.sign() < 0 {
    add_word(edit text, "-")
  } else if not is_first {
    add_word(edit text, "+")
  }

  magnitude = term.coefficient.abs().text()
  if magnitude != "1" { add_word(edit text, magnitude) }
  add_word(edit text, term.name)
}

table Section | heading: Str {
  bounds      | "Bounds"
  generals    | "Generals"
  binaries    | "Binaries"
}

fn Section.lists(self, column: Column) -> Bool {
  claim result == is_listed(column, self)

  if column.is_retired { return false }

  match self {
    :bounds => not column.is_binary()
    :generals => column.is_integer and not column.is_binary()
    :binaries => column.is_binary()
  }
}

fn add_section(edit text: Text, section: Section, columns: [Column], column_names: [Text]) {
  proved require are_legal(column_names)
  claim text.word_list() == (old text).word_list() + section_words(section, columns, column_names)

  if columns.any(column => section.lists(column)) { add_heading(edit text, section.heading) }
  spec before = text.word_list()
  for at, column in columns {
    invariant text.word_list() == before + entry_words(section, columns, at, column_names)

    if not section.lists(column) { continue }
    add_blank(edit text, '\n')
    name = column_names[at]
    if section == :bounds { add_bounds(edit text, column, name) } else { add_word(edit text, name) }
  }
}

// The lower bound is always written, since a reader would assume 0.
fn add_bounds(edit text: Text, column: Column, name: Str) {
  proved require is_legal(name)
  claim text.word_list() == (old text).word_list() + bound_words(column, name)

  match (column.lower, column.upper) {
    (lower, some(upper)) => {
      if lower is some(least) { add_number(edit text, least) } else { add_word(edit text, "-inf") }
      add_word(edit text, "<=")
      add_word(edit text, name)
      add_limit(edit text, :at_most, upper)
    }
    (some(lower), none) => {
      add_word(edit text, name)
      add_word(edit text, ">=")
      add_number(edit text, lower)
    }
    (none, none) => {
      add_word(edit text, name)
      add_word(edit text, "free")
    }
  }
}
