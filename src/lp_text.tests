import ./columns { Helper }
import ./domains { unbounded }
import ./retired { RetiredHelpers }
import ./variables { Declaration, Variable }

fn whole(value: Int) -> Number { Number.from_int(value) }

fn declared(
  label: Str,
  is_integer: Bool = false,
  lower: Number? = none,
  upper: Number? = none,
) -> Column {
  variable = Variable { position: 0, label }
  :declared(Declaration {
    variable,
    name: label,
    key: none,
    domain: Domain { is_integer, lower, upper },
  })
}

fn sum_of(factors: [Int], constant: Int = 0) -> Linear {
  terms = List.filled_by(factors.size, column => Term {
    index: column,
    coefficient: whole(factors[column]),
  })

  Linear(terms, whole(constant))
}

fn text_of(
  take columns: List<Column>,
  take rows: List<Row>,
  take objective: Linear,
  take retired: RetiredHelpers = RetiredHelpers.among([]),
) -> Text {
  var program = Program { columns, rows, direction: :minimize, objective, retired }
  program.make_portable()
  write_program(program).text
}

test "each kind of bound is written, and a column that's in no row is still mentioned" {
  columns: List<Column> = [
    declared("a"),
    declared("b", upper: whole(-4)),
    declared("c", is_integer: true, lower: zero),
    declared("d", is_integer: true, lower: zero, upper: one),
    declared("f", lower: zero, upper: one),
  ]

  rows: List<Row> = [
    Row { label: "a", meaning: :row("a"), sum: sum_of([-1, 1, -3], 7), sense: :at_least },
    Row { label: "objective", meaning: :row("objective"), sum: sum_of([], 1), sense: :at_most },
  ]

  expect text_of(columns, rows, sum_of([2, 0, 0, 5])) == """
    Minimize
     objective.2: 2 a + 5 d + 0 f
    Subject To
     a.2: - a + b - 3 c >= -7
     objective: 0 a <= -1
    Bounds
     a free
     -inf <= b <= -4
     c >= 0
     0 <= f <= 1
    Generals
     c
    Binaries
     d
    End

    """
}

test "an objective's constant multiplies a column that's fixed at 1" {
  expect text_of([], [], sum_of([], -8)) == """
    Minimize
     objective: - 8 constant
    Subject To
     constant.is_one: constant = 1
    Bounds
     constant free
    End

    """
}

test "a retired helper is left out, and a variable that it clashed with keeps its name" {
  helper = Column.helper(Helper { label: "gap.max", constraint: "gap", domain: unbounded })
  retired = RetiredHelpers.among([declared("x"), helper, declared("gap.max")])
  row = Row { label: "gap", meaning: :row("gap"), sum: sum_of([1, 1]), sense: :at_most }

  expect text_of([declared("x"), declared("gap.max")], [row], sum_of([1]), retired) == """
    Minimize
     objective: x
    Subject To
     gap: x + gap.max.2 <= 0
    Bounds
     x free
     gap.max.2 free
    End

    """
}

test "a long sum is spread over short lines" {
  columns = List.filled(100, declared("x".repeat(200)))
  text = text_of(columns, [], sum_of(List.filled(100, Int.max_value())))
  expect text.lines().all(line => line.size < 255)
  expect text.count("{Int.max_value()} x") == 100
}
