// Refuses a number that a solver couldn't read from a file.

import ./number { Number }
import ./refusal { Refusal }

// CPLEX, HiGHS and SCIP read a number of this size as infinite, and would solve another model.
const solver_infinity = 1e20

// GLPK reads no longer word. Exact products get this long, as in discounting over many years.
const longest_number = 255

internal fn check_size(number: Number, within: Str) {
  fits = number.to_float() is some(float) and float.abs() < solver_infinity
  if not fits { fail Refusal.too_large(within, "{number}") }

  size = number.abs().text().size
  if size > longest_number { fail Refusal.too_long(within, size) }
}
