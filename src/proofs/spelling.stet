// Each part of a spelling can be read back in only one way, whatever comes after it.

part of spelling

proof fn int_ends_at_its_space(a: Int, b: Int, after_a: [u8], after_b: [u8]) {
  require int_spelling(a) + after_a == int_spelling(b) + after_b
  claim a == b, after_a == after_b
}

proof fn one_int_comes_first(a: Int, b: Int, bytes: [u8]) {
  require int_spelling(a).is_prefix_of(bytes), int_spelling(b).is_prefix_of(bytes)
  claim a == b
}

proof fn digits_read_back(a: Number, b: Number, after_a: [u8], after_b: [u8]) {
  require number_spelling(a) + after_a == number_spelling(b) + after_b
  claim a == b, after_a == after_b

  int_ends_at_its_space(
    a.digits.value(),
    b.digits.value(),
    int_spelling(a.places) + after_a,
    int_spelling(b.places) + after_b,
  )
  a.digits.equals_by_value(b.digits)
}

proof fn quantity_reads_back(a: Quantity, b: Quantity, after_a: [u8], after_b: [u8]) {
  require quantity_spelling(a) + after_a == quantity_spelling(b) + after_b
  claim quantities_match(a, b), after_a == after_b

  if a is :variable(x) and b is :variable(y) {
    (rest_a, rest_b) = (x.label.bytes + after_a, y.label.bytes + after_b)
    int_ends_at_its_space(
      x.position,
      y.position,
      int_spelling(x.label.size) + rest_a,
      int_spelling(y.label.size) + rest_b,
    )
    int_ends_at_its_space(x.label.size, y.label.size, rest_a, rest_b)
  }
}

proof fn terms_start_with_size(terms: [Multiple], count: Int) {
  decreases max(count, 0)
  claim int_spelling(terms.size).is_prefix_of(terms_spelling(terms, count))

  if count > 0 { terms_start_with_size(terms, count - 1) }
}

proof fn first_terms_read_back(
  a: [Multiple],
  b: [Multiple],
  count: Int,
  after_a: [u8],
  after_b: [u8],
) {
  require 0 <= count <= a.size, a.size == b.size
  require terms_spelling(a, count) + after_a == terms_spelling(b, count) + after_b
  decreases count
  claim after_a == after_b, every at in 0..count { multiples_match(a[at], b[at]) }

  if count == 0 { return }

  (x, y) = (a[count - 1], b[count - 1])
  (rest_a, rest_b) =
    (quantity_spelling(x.quantity) + after_a, quantity_spelling(y.quantity) + after_b)
  first_terms_read_back(
    a,
    b,
    count - 1,
    number_spelling(x.coefficient) + rest_a,
    number_spelling(y.coefficient) + rest_b,
  )
  digits_read_back(x.coefficient, y.coefficient, rest_a, rest_b)
  quantity_reads_back(x.quantity, y.quantity, after_a, after_b)
}

proof fn terms_read_back(a: [Multiple], b: [Multiple], after_a: [u8], after_b: [u8]) {
  require terms_spelling(a, a.size) + after_a == terms_spelling(b, b.size) + after_b
  claim a.size == b.size,
    after_a == after_b,
    every at in 0..a.size { multiples_match(a[at], b[at]) }

  // Both start with how many there are, so there are as many of each.
  terms_start_with_size(a, a.size)
  terms_start_with_size(b, b.size)
  one_int_comes_first(a.size, b.size, terms_spelling(a, a.size) + after_a)
  first_terms_read_back(a, b, a.size, after_a, after_b)
}

proof fn expression_reads_back(a: Expr, b: Expr, after_a: [u8], after_b: [u8]) {
  require expression_spelling(a) + after_a == expression_spelling(b) + after_b
  claim expressions_match(a, b), after_a == after_b

  digits_read_back(
    a.constant,
    b.constant,
    terms_spelling(a.terms, a.terms.size) + after_a,
    terms_spelling(b.terms, b.terms.size) + after_b,
  )
  terms_read_back(a.terms, b.terms, after_a, after_b)
}

proof fn arguments_start_with_size(arguments: [Expr], count: Int) {
  decreases max(count, 0)
  claim int_spelling(arguments.size).is_prefix_of(arguments_spelling(arguments, count))

  if count > 0 { arguments_start_with_size(arguments, count - 1) }
}

proof fn first_arguments_read_back(a: [Expr], b: [Expr], count: Int, after_a: [u8], after_b: [u8]) {
  require 0 <= count <= a.size, a.size == b.size
  require arguments_spelling(a, count) + after_a == arguments_spelling(b, count) + after_b
  decreases count
  claim after_a == after_b, every at in 0..count { expressions_match(a[at], b[at]) }

  if count == 0 { return }

  (x, y) = (a[count - 1], b[count - 1])
  first_arguments_read_back(
    a,
    b,
    count - 1,
    expression_spelling(x) + after_a,
    expression_spelling(y) + after_b,
  )
  expression_reads_back(x, y, after_a, after_b)
}

proof fn arguments_read_back(a: [Expr], b: [Expr], after_a: [u8], after_b: [u8]) {
  require arguments_spelling(a, a.size) + after_a == arguments_spelling(b, b.size) + after_b
  claim a.size == b.size,
    after_a == after_b,
    every at in 0..a.size { expressions_match(a[at], b[at]) }

  arguments_start_with_size(a, a.size)
  arguments_start_with_size(b, b.size)

  // So there are as many of each.
  one_int_comes_first(a.size, b.size, arguments_spelling(a, a.size) + after_a)
  first_arguments_read_back(a, b, a.size, after_a, after_b)
}
