# How the package works
This is for whoever changes the code. README.md says how to use the package, and where its claims are.

## From a constraint to its rows
Take a binary `on`, an x from -5 to 5, and a constraint named near: `on.equal_to(1).implies(x.abs().at_most(4))`. It goes through five stages.

### 1. `Expr` and `Condition`: what the planner wrote
```text
any_of([on - 1 != 0, node - 4 <= 0])        where node is abs(x)
```
She builds these a step at a time, with no model in sight, so they have to be cheap to extend and to use again. An `Expr` is a short list of multiples of variables and *nodes*. A node is a maximum, an absolute value or a *subtotal*, which holds a sum that grew too long. Expressions share their nodes, and conditions share their parts. Each node has a *fingerprint*, so that the next stage can recognize it without looking inside.

See expr.stet and condition.stet, and then node.stet, subtotals.stet and fingerprint.stet. All of these files are in src/.

### 2. `Amount` and `Rule`: the same, laid out on a `Sheet`
```text
cell 0 is on, cell 1 is x, and cell 2 is maximum([cell 1, -cell 1])
any_of([cell 0 - 1 != 0, cell 2 - 4 <= 0])
```
Following every path through shared nodes could take exponential time, or overflow the stack. So each variable and node is given one *cell*, which refers only to earlier cells, and later stages go through those once. An `Expr` becomes an `Amount`, which is a sum of cells, and a `Condition` becomes a `Rule` over amounts. A rule with its sheet is a `Constraint`, and an amount with its sheet is a `Calculation`.

No bound has been used yet. That's why a model keeps this form: it's rewritten again when bounds change, and it's what plans are checked against.

See layout.stet, sheet.stet and rule.stet.

### 3. `Formula`: what's left once the bounds are known
```text
any_of([on <= 0, near.max - 4 <= 0])
```
A `Scope` turns sums of cells into sums of the model's *columns*. It multiplies out the subtotals, gives each maximum a helper, and works out what the bounds say of a sum. Both kinds of sum are a `Linear`. A `Formula` then has just one kind of comparison, with strict ones moved by their step, and drops the parts that the bounds decide. That has to happen before any row is written, or a part that doesn't matter could be refused for a missing bound.

A plain `at_most`, `at_least` or `equal_to` that always applies needs no formula, and goes straight to its row.

See scope.stet and formula.stet.

### 4. `Row`: what a solver can take
```text
near: on + near.max <= 5
near.2: x - near.max <= 0
near.3: - x - near.max <= 0
```
A `Rewriter` turns each `any_of` into binaries and constants from the bounds, and adds the rows that tie each maximum's helper to its arguments. The model only takes the new helpers and rows once all of them are accepted.

See rewrite.stet.

### 5. `Program` and its text
`Model.to_lp` rewrites the goal in the same way, and gathers the columns, the rows and the objective in a `Program`. Each of those has a *label* in the planner's words, which becomes a unique *name* in the text.

See program.stet, names.stet and lp_text.stet. retired.stet says how names stay steady after a change of bounds.

## The way back
An `LpFile` turns a solver's names into a `Solution`, which has a number for each declared variable (lp_file.stet, answer.stet and solution.stet). Its `Checker` cleans that plan, and judges the rules of stage 2 on it, so a report never depends on rows or helpers (checker.stet and misses.stet).

## A declared variable
| Type | What it is | Who holds it |
|-|-|-|
| `Declaration` | All that's known of the variable, including its key and its `Domain` | A model, as one kind of `Column` in its `ColumnTable`, and each file's `Checker` |
| `Variable` | Just its position and its label, which refer to it | Expressions, families, sheets and solutions |

A variable's *position* counts only declared variables, and is the same in every file. Its *column* counts helpers too, and can differ from one file to the next.
