# lpmodel

This is a Stet package for planners who give their optimization models to an outside solver. You declare variables by your own keys, and state your rules with sums, maximums, absolute values and if-thens. The package writes them as text in the CPLEX LP format, which solvers read. It doesn't solve the model, but it reads the solver's answer back by your keys, and checks that or any other plan against your rules. A *plan* is a value for each of your variables.

A solver only takes linear comparisons, which are called *rows*. To say anything else in rows, the package derives constants from your variables' bounds, and may add variables of its own, which are called *helpers*. A helper holds a maximum or an absolute value, or chooses which part of a condition applies. You'll see helpers in the text, but you never have to give or read their values.

## A first model
The package is for Stet programs, and exports nothing to other languages. It needs no trust and no permissions. These commands start a program that uses it, where PATH is this folder:

```sh
stet new planner tool empty
cd planner
stet add PATH planning/lpmodel
```

Put this in src/main.stet, and run it with `stet run`:

```stet
import planning/lpmodel { Model, binary, continuous, sum }

fn main() {
  products = ["chair", "desk"]
  var model = Model()
  make = model.variables("make", products, continuous(0, 1e9))
  open = model.variable("open", binary)

  total = sum(products, product => make.at(product))
  model.add("setup", total.above(0).implies(open.equal_to(1)))
  model.add("demand", total.at_least(800))
  model.add("balance", make.at("chair").minus(make.at("desk")).abs().at_most(250))

  file = model.to_lp(:minimize(total.times(2.5).plus(open.times(1000))))
  Console.print(file.text)  // Give this to a solver, which writes an answer like the one below.

  answer = """
    Optimal - objective value 2000.00040000
          0 make(chair)     400     2.5
          1 make(desk)      400     2.5
          2 open          4e-07    1000
    """
  report = file.check(file.read_text(answer, :cbc))
  Console.print("{report.cleaned.value(make.at("desk"))} desks")
  if report.goal_value is some(cost) { Console.print("cost {cost}") }
  for finding in report.findings { Console.print("solver: {finding}") }

  last_week = file.plan([(make.at("chair"), 600), (make.at("desk"), 300), (open, 1)])
  for finding in file.check(last_week).findings { Console.print("last week: {finding}") }
}
```

It prints this:

```text
Minimize
 objective: 2.5 make(chair) + 2.5 make(desk) + 1000 open
Subject To
 setup: make(chair) + make(desk) - 2000000000 open <= 0
 demand: make(chair) + make(desk) >= 800
 balance: balance.max <= 250
 balance.2: make(chair) - make(desk) - balance.max <= 0
 balance.3: - make(chair) + make(desk) - balance.max <= 0
Bounds
 0 <= make(chair) <= 1000000000
 0 <= make(desk) <= 1000000000
 0 <= balance.max <= 1000000000
Binaries
 open
End

400 desks
cost 2000
solver: constraint "setup" 1 misses by 1, with make(chair) = 400, make(desk) = 400, open = 0
last week: constraint "balance" 1 misses by 50, with make(chair) = 600, make(desk) = 300
```

Here `balance.max` is a helper, which stands for the absolute value. With bounds this wide, open = 0.0000004 satisfies the setup row, and a solver counts that as a whole number. The check shows that it's running a closed factory.

demo/main.stet is a larger example, with tuples for keys.

## What you can write
| For | Use |
|-|-|
| Domains | `continuous(lower, upper)`, `integer(lower, upper)` and `binary`. `infinity` or `-infinity` leaves a bound out. |
| Variables | `model.variable(name, domain)`, `model.variables(name, keys, domain)` and `model.variables_by(name, keys, key => domain)`. Get one of a family by `at(key)`. |
| Expressions | `plus`, `minus`, `times`, `negated` and `abs`, and the functions `constant`, `sum`, `maximum` and `minimum` |
| Comparisons | `at_most`, `at_least`, `equal_to`, `below`, `above` and `unequal_to`, with an expression or a number |
| Logic | `implies`, `exactly_when` and `negated`, and the functions `all_of` and `any_of` |
| Constraints | `model.add(name, condition)` |
| New bounds | `model.set_bounds(variable, lower, upper)` |
| The file | `model.to_lp(:minimize(cost))`, `:maximize(gain)` or no goal. It has `text`, and `meanings`, a table of what each name in the text stands for. |
| A solver's answer | You run the solver. Then call `file.read_text(text, :plain)` or `:cbc`. For a Map of values by name, call `file.read(answer)`, or `read_sparse` if it leaves out zeros. |
| Your own plan | `file.plan([(variable, number), …])`, with each variable once. For a family, that list is `keys.map(key => (make.at(key), amounts[key]))`. |
| Values | Each of those gives a `Solution`, which has `value(expression)`, `values(family)` and CBC's `status`. Its values are as given, and unchecked. |
| Checking | `file.check(solution)`, or `file.check(solution, tolerance: 0)` |

A number is an Int, an F64 or a Decimal, except that a tolerance has to be an F64. Each stands for the decimal that it prints as, and the package's arithmetic never rounds, so `0.1 x + 0.2 x - 0.3 x` cancels. A solver still has tolerances, so keep bounds tight and coefficients of similar sizes.

## Large models
An expression shares what it's made from, so you can use one as often as you like, and extending one costs the same however much it holds. A total can be kept in a list, in a table by key, or in a loop that catches a refusal. The compiler may warn that it's copied there, but that's 32 terms at most.

```stet
for job in jobs {
  load = loads.get(job % 3) else constant(0)
  loads[job % 3] = load.plus(x.at(job)) catch :unknown_variable(_) { continue }
}
```

Each constraint, and each call of `value`, goes once through all that its expressions are made from. **So reading or limiting every step of a long running total can take the square of its length.** Twice as many steps then take four times as long, and if each has a constraint, four times the memory. To avoid that, declare a variable for each step, with a constraint that ties it to the step before.

For the same reason, if thousands of comparisons share something large, such as a year's peak, put them in one `all_of`. Separate constraints would each get its rows again.

A condition is written out wherever it's used. `exactly_when` states both of its sides twice, so a chain of them doubles at each link. Give each link a binary and a constraint of its own.

## Asking what if
`set_bounds` replaces the bounds of one variable, or one key of a family, as often as you like. What if the line could make 150 chairs in place of 100?

```stet
import planning/lpmodel { Model, binary, continuous }

fn main() {
  var model = Model()
  chairs = model.variable("chairs", continuous(0, 100))
  open = model.variable("open", binary)
  model.add("setup", chairs.above(0).implies(open.equal_to(1)))
  today = model.to_lp(:maximize(chairs))

  model.set_bounds(chairs, 0, 150)
  what_if = model.to_lp(:maximize(chairs))
  Console.print(what_if.text)

  busy = what_if.plan([(chairs, 150), (open, 1)])
  Console.print("what if: {what_if.check(busy).findings.size} findings")
  for finding in today.check(busy).findings { Console.print("today: {finding}") }
}
```

It prints this:

```text
Maximize
 objective: chairs
Subject To
 setup: chairs - 150 open <= 0
Bounds
 0 <= chairs <= 150
Binaries
 open
End

what if: 0 findings
today: variable chairs = 150 misses its allowed values by 50
```

Bounds are given, rounded and refused as in a declaration. Equal ones fix the variable, and `infinity` or `-infinity` leaves a side open. A continuous variable stays continuous, and an integer or a binary stays an integer. An expression such as `chairs.times(2)` is refused with `:bounds_on_expression`, and a variable that the model doesn't have with `:unknown_variable`. NOTES.md says when another model's variable is taken for this model's own.

The next file has your constraints rewritten with the new bounds, as the 150 in setup shows. If one can't be, it's `to_lp` that refuses. Here, leaving chairs with no upper bound would give `:missing_bound` until you set one again. Files that you've already made stay as they were.

## Reading a solver's text
- **`:plain`** has a name and a value on each line, and skips lines that start with #. Every declared variable has to appear.
- **`:cbc`** starts with `STATUS - objective value NUMBER`. Each other line has an index, a name, a value and another number, perhaps after `**`. Variables that are left out are 0. A status that starts with "Optimal" or "Stopped" gives a plan, unless it says "no integer solution". Any other is refused with `:no_plan`, which quotes it.

Spaces or tabs separate fields, blank lines are skipped, and Windows line ends are fine. Values are read as floats. A line that doesn't fit, a value that isn't finite or a repeated name is refused with `:bad_line`, which has the line's number, counting every line from 1.

**A solver's text belongs only to the file that it answers.** Keys such as A+ and A- are told apart there only by their order, as `stock(A_)` and `stock(A_).2`. A file that has them the other way round would read the text with their values swapped, and no refusal. So read a text with its own file. Another file can check the `Solution` that you get, but only if its model declared the same variables in the same order. The file with the keys the other way round refuses it with `:unknown_variable`. To carry a plan over to that one, read the values by key with `values(family)`, and give them to its `plan`.

## Checking a plan
A plan fits any file whose model declared the same variables in the same order, whatever its constraints and bounds.

`check` uses your constraints as you'd stated them when the file was made, even those that the bounds decided. It ignores helpers, and its arithmetic is exact. The tolerance is 0.00001 unless you give another, which has to be a float that's at least 0 and below 0.5. You can write it as `0`, and it stands for the decimal that it prints as.

1. A value within the tolerance of one that its variable allows moves to the nearest such value. Any other stays, and is reported with that distance as its *miss*.
2. Each constraint is judged on that *cleaned* plan. An if-then holds if its negated if or its then does, `exactly_when` is two if-thens, and negations are carried down to the comparisons. There, `at_most`, `at_least` and `equal_to` may miss by the tolerance, and the strict ones have to hold exactly.
3. A broken comparison's miss is the distance between its sides. `all_of` takes the largest among its broken parts, `any_of` the smallest (0 if it's empty), and an if-then that of its then.

The `Report` has `cleaned`, which is a `Solution`, the `goal_value` there if the file has a goal, and `findings`: variables in the order declared, and then constraints in the order added. A finding prints as one line with ten variables at most, or you can match on it:
- **`:variable(variable, miss)`**, where the variable has its `name`, its `key` as that prints, a `label` with both, and its `value`.
- **`:constraint(name, number, miss, variables)`**, where the number counts the accepted constraints of that name from 1, and the variables have their cleaned values.

**Passing doesn't mean that a plan is the best.** It only means that the plan keeps your rules, within the tolerance.

## What's refused
A call fails with a `Refusal`. Apart from slips such as an unknown key, a model can be refused in six ways:
- **`:missing_bound`** names the variable and the side. A comparison that only applies some of the time needs bounds on how far it can be broken. So does a maximum or an absolute value that the solver would like to be larger, or a minimum that it would like to be smaller. Limiting or minimizing a maximum needs none.
- **`:strict_on_continuous`** names the variable. No LP file can say `x < 5` of a continuous x, and "if x >= 5 then …" needs just that. Use `above` or `below` in the if, and `at_most`, `at_least` or `equal_to` in what's required.
- **`:step_too_fine`** names the constraint and gives the step of a strict comparison over integer variables, if that's too fine for a solver. See below.
- **`:too_large`** means that the file would hold a number of 1e20 or more, which solvers read as infinity.
- **`:too_long`** means that it would hold a number of more than 255 characters, which some solvers can't read. Nothing is rounded, so each `times(1.0 / 1.05)` adds 16 digits. Work out such a factor as a float, and multiply by it once.
- **`:too_deep`** means that a constraint has conditions nested more than 20,000 deep. Each `all_of`, `any_of` or `implies` is one level, and `exactly_when` is two. But an `all_of` directly inside another adds no level, and nor does an `any_of` inside an `any_of`, so you can extend either one as often as you like. Expressions have no limit on depth, so a running backlog can cover any number of hours.

### Steps that are too fine
Over integer variables, a strict comparison has a *step*, the spacing of the values that its terms can take. It's written by moving its limit to the last step before it, so `20 chairs + 60 desks < 480` has a step of 20, and becomes `<= 460`. A solver has tolerances and reads numbers as 64-bit floats, so it would miss a very small move. **A step is refused if it's below 0.00001, or below a trillionth (1e-12) of the size of the constant that the terms are compared with.** So `n < 1e12` is accepted, and `n < 1e17` isn't.

That goes for `below`, `above` and `unequal_to`, whether you state them or they come from an if, a negation or `exactly_when`, and also around maximums, minimums and absolute values. A comparison that the bounds decide, or make irrelevant, is accepted. So is one that isn't strict, and a solver's tolerance still applies to that: it may let 8 pass `n >= 8.0000000001`.

The way around it is to use other units or rounder numbers. If a chair takes 20 minutes and a desk an hour, count in minutes:

```stet
// This is refused, since 0.3333333333333333 chairs + desks has a step of 1e-16.
hours = chairs.times(20.0 / 60.0).plus(desks)
model.add("shift", hours.at_least(8).implies(overtime.equal_to(1)))

// This is accepted, with a step of 20.
minutes = chairs.times(20).plus(desks.times(60))
model.add("shift", minutes.at_least(480).implies(overtime.equal_to(1)))
```

## What's proved and what's tested
The proofs cover every plan whose values are fractions, which includes all finite floats. They're about calls that return, and they rely on the claims of Stet's `std` and `big`. What they say about families is proved for two types of key: Ints, and the pairs in the demo.

They also trust SHA-256, by which the package recognizes a maximum, minimum, absolute value or long sum that you use again. Wherever a proof speaks of a constraint, a goal or an expression as you wrote it, it supposes that SHA-256 gives no two different inputs from there the same digest.

### Proved
- **Rewriting keeps exactly the feasible plans.** Once a constraint is accepted, the helpers can satisfy the rows for just those plans that were allowed before and that the condition is true of. That takes in the totals of like terms, the bounds of sums, the constants derived from them, maximums, and moving a strict comparison's limit.
- **The objective keeps its value.** Adding a goal loses no plan and lets none in, and the best that the helpers can make of a plan is its true value.
- **Different parts of an expression give SHA-256 different inputs.** An input spells out the part's operation, every number and variable in it, and the digest of each part inside it. So one part can only be mistaken for another through a collision in SHA-256 itself.
- **A declaration limits just its own variables,** each to its domain, and no constraint is lost. A variable's position counts only the variables that were declared before it.
- **New bounds change just their own variable.** It takes the values that it would if it had been declared with them, keeps its key, and stays integer or continuous. No constraint is lost, and the next file's rows allow exactly the plans that are within the new bounds and keep every constraint.
- **Arithmetic and logic are exact.** `plus`, `minus`, `times`, `negated`, `abs`, the comparisons, `implies` and `exactly_when` mean what their names say. So does the code behind `constant`, `sum`, `maximum`, `minimum` and the domains. Rounding an integer's bounds inward changes none of its values.
- **A strict comparison is never written with too fine a step.** A plan that it forbids misses the moved limit by at least 0.00001, and by at least 1e-12 of the size of the constant that its terms are compared with.
- **The text states the rows, the objective and the domains, and nothing else.** Each heading, name, sign, number and comparison is there, in order.
- **The names in a file are all different,** and no variable's name is printed twice in a row or the objective. Each starts with a letter or `_`, and has only letters, digits and `_(),.`.
- **A value is read back under the right key.** Each key has a variable of its own, and gets the value that the answer has for that variable's name in the text. An expression is worked out exactly from those values. In your own plan, each variable gets the value that you list it with.
- **With a tolerance of 0, a report is empty exactly when the model allowed the plan** at the time that the file was made. So a file's rows and its reports agree with each other, and that doesn't rest on SHA-256.
- **Checking moves no value by more than the tolerance,** and a plan that the model allows passes unchanged at every tolerance.
- **A refusal leaves the model as it was,** whether it's of a declaration, a constraint or a change of bounds.

### Only tested
- **The right models are accepted and refused.** The proofs would hold if too much were refused. In thousands of generated models, each refusal has to name a bound or a step that the condition really needs. If any one of several bounds would do, it may name any of them.
- **Your calls reach the proved code as you meant them.** That covers the one-line functions by which you call `constant`, `sum`, `maximum`, `minimum` and the domains. It also covers that `all_of` means all, that `any_of` means any, and that `variables_by` passes on the domains that your closure returns.
- **Numbers are read and printed correctly.** Yours are read as decimals, a solver's text is parsed, values are converted from and to floats, and a number's printed digits read back as its value.
- **The whole way from your numbers to the text is right.** For thousands of generated models, with decimals of many sizes and with constraints, a goal or both, an exact judge reads the text and searches for helper values at sampled plans. It shares only `big` with the package.
- **A strict comparison is refused no sooner than it has to be, and one that's accepted survives being read as floats.** That's tried, with a tolerance, on thousands of generated rules whose variables have narrow ranges and whose maximums aren't scaled. A solver may still let in a forbidden plan if a maximum is scaled up, if a large constant is inside one, or if an if-then has wide bounds, so check its answer. NOTES.md has examples.
- **The rest of a report is right.** That means which other plans pass at a tolerance above 0, where their values move to, each finding's miss, order, number, variables and printed line, and the goal's value. For thousands of generated models, a slow auditor works out the cleaned plan and the findings from the rules' wording. Examples show which texts, plans and tolerances are refused.
- **A plan fits any file that has the same variables in the same order.** That's tried on generated pairs of models. Examples show when another model's variable is refused.
- **A file that you've made keeps its text and its reports** when bounds change. That's tried on thousands of generated changes. If the variables were declared first, such changes also have to give the very text, or the refusal, that building the model again would. Examples show which bounds are refused, and that a variable keeps its name in the text.
- **A name spells out your own name and key,** as `make(chair)` does. `meanings` describes each name, and a refusal tells apart keys that print differently.
- **The text keeps to the format's limits.** No name is a keyword, reads as an exponent or an infinity, or is too long. Lines break where they may, and none is too long. No number is too long or too large, and one that's refused as too large has the sign that the file would have given it.
- **Another program can use the package with no trust and no permissions.** test/other_program.sh adds it to a new program, and from there runs the first example above, the what-if, the demo and everything in tests/. Both examples have to print just what's shown.
- **Using an expression again is cheap,** and so is extending an expression or a condition. A file's size keeps in step with a wide or deep mix of `all_of` and `any_of`.
- **A deep model gets an answer or a refusal.** test/deep.stet nests each kind of expression and condition 400,000 deep, and writes and checks conditions that are just within the limit.

No real solver has read these files yet, and the tests' answers weren't taken from one.

### Reading the claims
1. Start with `obeys` in src/allowed.stet. It defines which plans a model allows, and the main claims rest on it.
2. The claims in src/model.stet say how each call changes those plans. The ones on `Model.program` say that the rows allow just the same plans, in the words of src/feasibility.stet.
3. src/lp_words.stet says what the text has to hold, and `write_program` in src/lp_text.stet claims that it does.
4. The claims on reading and checking a plan are in src/lp_file.stet and src/solution.stet.
5. src/collisions.stet says what's supposed of SHA-256, and src/spelling.stet shows that its inputs differ.

Most of the lemmas are in src/proofs/. DESIGN.md explains how the code fits together.
