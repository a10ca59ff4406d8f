# lpmodel

A Stet package that turns indexed variables, linear expressions and logical conditions into CPLEX LP text for an outside solver. It rewrites maximums, absolute values and if-then conditions as linear rows, with constants that it derives from your bounds, and reads the solver's answer back by your own keys.

Add it to your program with `stet add PATH planning/lpmodel`, where PATH is this folder.

```stet
import planning/lpmodel { Model, binary, continuous, sum }

fn main() {
  products = ["chair", "desk"]
  var model = Model()
  make = model.variables("make", products, continuous(0, 80))
  open = model.variable("open", binary)

  total = sum(products, product => make.at(product))
  model.add("setup", total.above(0).implies(open.equal_to(1)))
  model.add("balance", make.at("chair").minus(make.at("desk")).abs().at_most(10))

  profit = total.times(2.5).minus(open.times(100))
  file = model.to_lp(:maximize(profit))
  Console.print(file.text)  // Give this to a solver.

  answer: List<(Text, F64)> = [("make(chair)", 80.0), ("make(desk)", 80.0), ("open", 1.0)]
  solution = file.read(Map.of_pairs(answer))
  Console.print("{solution.value(make.at("desk"))} desks, profit {solution.value(profit)}")
}
```
```text
Maximize
 objective: 2.5 make(chair) + 2.5 make(desk) - 100 open
Subject To
 setup: make(chair) + make(desk) - 160 open <= 0
 balance: balance.max <= 10
 balance.2: make(chair) - make(desk) - balance.max <= 0
 balance.3: - make(chair) + make(desk) - balance.max <= 0
Bounds
 0 <= make(chair) <= 80
 0 <= make(desk) <= 80
 0 <= balance.max <= 80
Binaries
 open
End

80 desks, profit 300
```

demo/main.stet is a larger example, with tuples for keys.

## What you can write
| For | Use |
|-|-|
| Domains | `continuous(lower, upper)`, `integer(lower, upper)` and `binary`. `infinity` or `-infinity` leaves a bound out. |
| Variables | `model.variable(name, domain)`, `model.variables(name, keys, domain)` and `model.variables_by(name, keys, key => domain)`. Get one of a family by `at(key)`. |
| Expressions | `plus`, `minus`, `times`, `negated` and `abs`, and the functions `constant`, `sum`, `maximum` and `minimum` |
| Comparisons | `at_most`, `at_least`, `equal_to`, `below`, `above` and `unequal_to`, with an expression or a number |
| Logic | `implies`, `exactly_when` and `negated`, and the functions `all_of` and `any_of` |
| Constraints | `model.add(name, condition)` |
| The file | `model.to_lp(:minimize(cost))`, `:maximize(gain)` or no goal. It has `text`, and `meanings`, a table of what each name in the text stands for. |
| Solutions | `file.read(answer)`, or `read_sparse` if your solver leaves out zeros. Then `value(expression)` and `values(family)`. You run the solver, and put its values in a Map by name. |

A number is an Int, an F64 or a Decimal. It stands for the decimal that it prints as, and the package's arithmetic never rounds, so `0.1 x + 0.2 x - 0.3 x` cancels. A solver still has tolerances, so keep bounds tight and coefficients of similar sizes.

For a large model, give `sum`, `maximum`, `all_of` and `any_of` whole lists. In a loop, write `total.plus(term)`, since `term.plus(total)` copies the total. `exactly_when` states both of its sides twice, so a chain of them doubles at each link. Give each link a binary and a constraint of its own.

## What's refused
A call fails with a `Refusal`. Apart from slips such as an unknown key, there are five:
- **`:missing_bound`** names the variable and the side. A comparison that only applies some of the time needs bounds on how far it can be broken. So does a maximum or an absolute value that the solver would like to be larger, or a minimum that it would like to be smaller. Limiting or minimizing a maximum needs none.
- **`:strict_on_continuous`** names the variable. No LP file can say `x < 5` of a continuous x, and "if x >= 5 then …" needs just that. Use `above` or `below` in the if, and `at_most`, `at_least` or `equal_to` in what's required.
- **`:step_too_fine`** names the constraint and gives the step of a strict comparison over integer variables, if that's too fine for a solver. See below.
- **`:too_large`** means that the file would hold a number of 1e20 or more, which solvers read as infinity.
- **`:too_long`** means that it would hold a number of more than 255 characters, which some solvers can't read. Nothing is rounded, so each `times(1.0 / 1.05)` adds 16 digits. Work out such a factor as a float, and multiply by it once.

### Steps that are too fine
Over integer variables, a strict comparison has a *step*, the spacing of the values that its terms can take. It's written by moving its limit to the last step before it, so `20 chairs + 60 desks < 480` has a step of 20, and becomes `<= 460`. A solver has tolerances and reads numbers as 64-bit floats, so it would miss a very small move. **A step is refused if it's below 0.00001, or below a trillionth (1e-12) of the size of the constant that the terms are compared with.** So `n < 1e12` is accepted, and `n < 1e17` isn't.

That goes for `below`, `above` and `unequal_to`, whether you state them or they come from an if, a negation or `exactly_when`, and also around maximums, minimums and absolute values. A comparison that the bounds decide, or make irrelevant, is accepted. So is one that isn't strict, and a solver's tolerance still applies to that: it may let 8 pass `n >= 8.0000000001`.

The way around it is to use other units or rounder numbers. If a chair takes 20 minutes and a desk an hour, count in minutes:

```stet
// This is refused, since 0.3333333333333333 chairs + desks has a step of 1e-16.
hours = chairs.times(20.0 / 60.0).plus(desks)
model.add("shift", hours.at_least(8).implies(overtime.equal_to(1)))

// This is accepted, with a step of 20.
minutes = chairs.times(20).plus(desks.times(60))
model.add("shift", minutes.at_least(480).implies(overtime.equal_to(1)))
```

## What's proved and what's tested
A *plan* gives a value to each variable. The proofs cover every plan whose values are fractions, which includes all finite floats. They're about calls that return, and they rely on the claims of Stet's `std` and `big`. What they say about families is proved for Int keys and the demo's.

Proved:
- **Rewriting keeps exactly the feasible plans.** Once a constraint is accepted, the helpers can satisfy the rows for just those plans that were allowed before and that the condition is true of. That takes in the totals of like terms, the bounds of sums, the constants derived from them, maximums, and moving a strict comparison's limit. The claim is on `Model.add`.
- **The objective keeps its value.** Adding a goal loses no plan and lets none in, and the best that the helpers can make of a plan is its true value.
- **A declaration limits just its own variables,** each to its domain, and no constraint is lost. That `variables_by` passes on the domains that your closure returns is only tested.
- Expressions, comparisons and logic mean what their names say, with no rounding, and rounding an integer's bounds inward changes none of its values. Reading your numbers as decimals is only tested, as are the one-line functions in lpmodel.stet.
- **A strict comparison is never written with too fine a step.** A plan that it forbids misses the moved limit by at least 0.00001, and by at least 1e-12 of the size of the constant. That's with each maximum at its true value, and the rows that hold a maximum there may be missed by less.
- **The text has just the words of those rows,** the objective and the domains, in order: each heading, name, sign, number and comparison. This stops short of whether a number's printed digits read back as its value, and of where lines break.
- The names of a file's columns, rows and objective are all different, and no variable's name is printed twice in a row or the objective. Each starts with a letter or `_`, and has only letters, digits and `_(),.`.
- **A value is read back under the right key.** Each key has a column of its own, and gets the value that the answer has for that column's printed name. An expression is worked out exactly from those values. Converting them from and to floats is only tested.
- A declaration or a constraint that's refused leaves the model as it was.

Only tested:
- **What's accepted and what's refused.** The proofs would hold if too much were refused. In thousands of generated models, a refusal has to name a variable that lacks a bound, or a step, that the condition's wording needs. With every other fault mended it's still refused, and with that one mended too, the rows depend on it. A bound that's one of several which would do only has to matter while some of the others stay missing.
- A strict comparison's step is the largest one that fits, so it's refused no sooner than it has to be. One that's accepted allows the same plans when its rows are read as floats, with a tolerance. That's tried on thousands of generated rules, whose variables have narrow ranges and whose maximums aren't scaled. It can fail for others, which NOTES.md lists.
- The whole way from your numbers to the text, including what the proofs leave out. For thousands of generated models, with decimals of many sizes and with constraints, a goal or both, an exact judge reads the text and searches for helper values at sampled plans. It shares only `big` with the package.
- `meanings` describes each name, a refusal tells apart keys that print differently, and another model's variable is refused unless it has the same name and position as one of yours.
- No name is a keyword, reads as an exponent or an infinity, or is too long. No line is too long, and no number is too long or too large.
- Extending an expression doesn't copy it, and a file's size keeps in step with a wide or deep mix of `all_of` and `any_of`.

No real solver has read these files yet.

To read the claims, start with src/model.stet, and then src/feasibility.stet and src/lp_words.stet for their words. The lemmas are in src/proofs/.
