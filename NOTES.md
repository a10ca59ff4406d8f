# Notes
These rules are in the planner's voice. README.md explains their terms, such as *helper* and *step*.

## Rules that must always hold
1. The file allows exactly the plans that my model allows: none is lost, and none is let in.
2. If my condition needs a bound that I didn't give, it's refused, and I'm told which variable lacks it. No constant is ever guessed, and no edge is moved by an epsilon.
3. No variable appears twice in a row.
4. No two things in the file have the same name, and no name or key of mine can break the file.
5. The value that I read back for a key, without checking, is the one that the solver gave to that key's variable.
6. Something that's refused leaves my model as it was.
7. A strict comparison is never written with a step below 0.00001, or below 1e-12 of the size of the constant that its terms are compared with. It's refused, and my numbers are never rounded.
8. With a tolerance of 0, the report is empty exactly when my model, as it was when the file was made, allows the plan.
9. Checking never changes the plan that I gave. Its cleaned copy has no value moved by more than the tolerance, and a plan that my model allows passes unchanged at every tolerance.
10. A file that I've already made keeps its text and gives the same reports, whatever I check or change afterward.
11. Changing one variable's bounds changes those of none of my other variables.
12. Whether a plan fits a file depends only on the variables that I declared, and never on constraints or bounds. One that doesn't fit is refused, naming a variable that's missing or extra.
13. However deep my model is, I get an answer or a refusal that I can catch.
14. Another program can add the package and use all that README.md describes, without trusting it or granting it anything.

## Other rules
### Variables and bounds
- An integer variable's bounds are rounded inward, and bounds that leave no value are refused.
- A variable's or family's name can be declared once, and a key once in its family. Constraints may share a name.
- Every call, including `set_bounds`, refuses another model's variable, unless this model declared one in the same position whose name prints the same with its key. Then it's taken for this model's own, whatever its domain was, as when one function builds both models. A position counts only the variables that I declared, and a helper is never taken for one.
- Only bounds from a declaration or `set_bounds` count. A constraint such as `x <= 10` doesn't supply a missing one.
- A constraint is accepted or refused by the bounds at the time that I add it. One that was refused isn't brought back by new bounds.
- After a change of bounds, a file's helpers may differ from an earlier file's, and a part that the old bounds decided comes back. My variables' names never change, and the order in which I change several variables doesn't matter.

### Constraints
- A plain linear constraint is always written as one row. Parts of other conditions that the bounds decide are dropped, and a condition that can never hold becomes a row that can't, such as `0 x >= 1`.
- If a maximum needs a lower bound, one argument's is enough, and the refusal names a variable of the first argument. The same goes for a minimum's upper bound.
- A maximum that a solver would like to be larger needs bounds on each argument, even for a term that they share, such as t in `maximum([t + a, t + b])`.
- Helpers are shared within a constraint, and not between constraints.
- A part that takes several rows, and is let off by any of more than 32 binaries, gets one binary of its own, so that those aren't repeated in each row.
- A value that shares its parts, such as a maximum or an `all_of`, can't be a Stet `const`. A function can return it instead.

### Steps and other numbers
- A strict comparison's step and constant are taken after like terms are collected, and before its limit is moved. A maximum's step counts its arguments' constants too, so `maximum([n, 2.5])` has a step of 0.5.
- The bounds make a strict comparison irrelevant only if it's dropped. Each part of a constraint's outermost `all_of` is written, and so can be refused, even if another part can never hold.
- A fine step is refused even if it only tests one binary, as in "if 0.000001 open >= 0.000001 then …".
- A helper is written without a bound that a file can't hold. It's only refused if a row's constant has to be derived from that bound.
- A number that's too large is given as the file would have held it. For a row's limit, that's with the terms on the left and the limit on the right.
- The limits on fine numbers look only at a strict comparison's step and its own constant. These are accepted and written exactly, though a solver may blur them:
  - A maximum that's scaled up. `1e7 * maximum([1e-7 n, 1e-7 k]) < 10` has a step of 1, but n = 10 only breaks a row by 1e-7.
  - A constant that's derived from very wide bounds. If n goes up to the largest Int, "if on then n < 5" is `n + 9223372036854775803 on <= 9223372036854775807`, and those two numbers are the same float.
  - A large constant inside a maximum, as in `abs(n - 1e17) < 1`.
  - A number as small as 1e-600, which reads as 0.

### The text
- The text uses no indicator constraints or other extensions of the CPLEX LP format, and no line has more than 510 characters.
- A name keeps ASCII letters, digits and `_(),.`, loses its quotation marks, has `_` for anything else, and is cut at 80 characters before any suffix. One that a reader could take for a number or for one of that format's keywords, such as `end`, `energy` or `inflow`, begins with `_`.
- A key is put in parentheses, unless every key of its family prints with its own, as tuples do.
- A variable that's in no row and not in the objective is written there with a coefficient of 0, so that solvers report it.
- An objective's constant, or a model with no variable or no row, adds a column `constant` that a row fixes at 1.

### Answers and plans
- A solver's text is refused at its first bad line, even if that's a helper's. Next comes a name that isn't in the file, and then a missing variable.
- In plain text, a comment's # may be indented. CBC text has no comments.
- CBC's status is on the first line that isn't blank, and is given with one space between its words. One that has no plan is refused before any number is read. A text with no such line is refused as line 1.
- CBC's index has to be digits, and its objective value and last column finite numbers. None of them is used.
- A value in a solver's text is read as the nearest float, and stands for the decimal that this prints as: 0.10000000000000001 is 0.1, and 1e-999 is 0. An Int or a Decimal in my own plan keeps every digit.
- My own plan gives values to variables. Any other expression there, such as `2 x`, is refused with its position in the list, from 1.

### Reports
- A strict comparison whose sides are equal is broken, with a miss of 0.
- A negated if-then is an all-of: its if, and its negated then. Negating anything twice gives it back, so an if-then still has its then's miss.
- A finding lists every variable that its constraint mentions, even one that cancels or is in a part that holds.
- A report's numbers are the floats nearest to the exact ones, so a miss or a goal's value that's too large for a float is infinite. Asking a plan for such a `value` is refused with `:too_large`.
- A printed finding escapes line breaks and other control characters in names and keys. Its fields have them as I wrote them.
