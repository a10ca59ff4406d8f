// The words that a file has to have, in order. Its text is proved to have these and no others, but
// where its lines break is only tested.

part of lp_text

type Words = List<List<u8>>

internal spec fn program_words(
  program: Program,
  objective: Linear,
  objective_name: [u8],
  row_names: [Text],
  column_names: [Text],
) -> Words {
  word(if program.direction == :minimize { "Minimize" } else { "Maximize" })
    + sum_words(objective_name, objective, column_names)
    + word("Subject")
    + word("To")
    + row_words(program.rows, program.rows.size, row_names, column_names)
    + section_words(:bounds, program.columns, column_names)
    + section_words(:generals, program.columns, column_names)
    + section_words(:binaries, program.columns, column_names)
    + word("End")
}

spec fn word(bytes: [u8]) -> Words { [bytes] }

spec fn name_at(list: [Text], at: Int) -> [u8] {
  if 0 <= at < list.size { list[at].bytes } else { [] }
}

spec fn row_words(rows: [Row], count: Int, row_names: [Text], column_names: [Text]) -> Words {
  if count <= 0 or count > rows.size { return [] }
  row = rows[count - 1]
  symbol = match row.sense {
    :at_most => word("<=")
    :equal => word("=")
    :at_least => word(">=")
  }

  row_words(rows, count - 1, row_names, column_names)
    + sum_words(name_at(row_names, count - 1), row.sum, column_names)
    + symbol
    + word(row.sum.constant.negated_spelling())
}

spec fn sum_words(row_name: [u8], sum: Linear, column_names: [Text]) -> Words {
  opaque

  word(row_name + [':']) + first_term_words(sum, max(sum.terms.size, 1), column_names)
}

// An empty sum is written as 0 times the first column.
spec fn first_term_words(sum: Linear, count: Int, column_names: [Text]) -> Words {
  if count <= 0 { return [] }
  term = sum.terms.get(count - 1) else Term { index: 0, coefficient: zero }
  first_term_words(sum, count - 1, column_names)
    + factor_words(term.coefficient, is_first: count == 1)
    + word(name_at(column_names, term.index))
}

spec fn factor_words(coefficient: Number, is_first: Bool) -> Words {
  opaque

  claim every each in result { not names.starts_like_a_name(each) }

  is_negative = coefficient.value().below(ratio.whole(0))
  sign: Words = if is_negative { word("-") } else if is_first { [] } else { word("+") }
  magnitude = if is_negative { coefficient.negated_spelling() } else { coefficient.spelling() }
  if magnitude == ['1'] { sign } else { sign + word(magnitude) }
}

spec fn section_words(section: Section, columns: [Column], column_names: [Text]) -> Words {
  opaque

  heading = match section {
    :bounds => word("Bounds")
    :generals => word("Generals")
    :binaries => word("Binaries")
  }

  entries = entry_words(section, columns, columns.size, column_names)
  if any column in columns { is_listed(column, section) } { heading + entries } else { entries }
}

spec fn is_listed(column: Column, section: Section) -> Bool {
  domain = column.domain()
  if domain.is_integer and domain.lower == zero and domain.upper == one {
    return section == :binaries
  }

  section == :bounds or (section == :generals and domain.is_integer)
}

spec fn entry_words(
  section: Section,
  columns: [Column],
  count: Int,
  column_names: [Text],
) -> Words {
  if count <= 0 or count > columns.size { return [] }
  earlier = entry_words(section, columns, count - 1, column_names)
  (column, name) = (columns[count - 1], name_at(column_names, count - 1))
  if not is_listed(column, section) { return earlier }
  earlier + if section == :bounds { bound_words(column.domain(), name) } else { word(name) }
}

spec fn bound_words(domain: Domain, name: [u8]) -> Words {
  opaque

  between = word("<=") + word(name) + word("<=")
  match (domain.lower, domain.upper) {
    (some(lower), some(upper)) => word(lower.spelling()) + between + word(upper.spelling())
    (none, some(upper)) => word("-inf") + between + word(upper.spelling())
    (some(lower), none) => word(name) + word(">=") + word(lower.spelling())
    (none, none) => word(name) + word("free")
  }
}

// No variable's name is printed twice in a row, or in the objective.
pub proof fn no_name_is_printed_twice(
  row_name: [u8],
  sum: Linear,
  column_names: [Text],
  column: Int,
) {
  require are_distinct(column_names), are_legal(column_names), 0 <= column < column_names.size
  claim sum_words(row_name, sum, column_names).count_of(name_at(column_names, column)) <= 1

  name_is_printed_for_its_term(sum, max(sum.terms.size, 1), column_names, column)
}

proof fn name_is_printed_for_its_term(sum: Linear, count: Int, column_names: [Text], column: Int) {
  require are_distinct(column_names), are_legal(column_names), 0 <= column < column_names.size
  require 0 <= count <= max(sum.terms.size, 1)
  decreases count

  spec printed = first_term_words(sum, count, column_names).count_of(name_at(column_names, column))
  claim printed <= min(count, 1)
  claim if printed > 0 and sum.terms.size > 0 {
    any at in 0..count { sum.terms[at].index == column }
  }

  if count > 0 {
    name_is_printed_for_its_term(sum, count - 1, column_names, column)
  }
}
