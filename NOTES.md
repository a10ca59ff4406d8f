# Notes

## Open questions about the spec
- **What should "if x >= 5 then …" do when x is continuous?** It allows every x below 5 and not 5 itself, which no LP file can say. Other tools move the edge by a small epsilon, but SPEC.md says that rewriting is exact. So it's refused, naming x. "If x > 5 then …" is exact and is accepted, as is either form over integer variables, if its step isn't too fine.
- **Should other numbers that a solver may blur be refused too?** The limits look only at a strict comparison's step and its own constant. These are still accepted and written exactly, though they'd mean something else to a solver:
  - A maximum that's scaled up. `1e7 * maximum([1e-7 n, 1e-7 k]) < 10` has a step of 1, but n = 10 only breaks a row by 1e-7.
  - A constant that's derived from very wide bounds. If n goes up to the largest Int, "if on then n < 5" is `n + 9223372036854775803 on <= 9223372036854775807`, and those two numbers are the same float.
  - A large constant inside a maximum, as in `abs(n - 1e17) < 1`.
  - A comparison that isn't strict, such as `n >= 8.0000000001`, which a solver lets 8 pass.
  - A number as small as 1e-600, which reads as 0.
- **May a very long number be written as its nearest float?** A solver that uses floats would read the same model, and discounting by `times(1.0 / 1.05)` each year wouldn't be refused after 16 years. But the text would no longer be exact, so it's refused.
- **Are long chains of `exactly_when` needed?** Each link doubles the file. Avoiding that would take binaries that the parts of a condition share, and would change the rows. README.md gives the way around it.
- **Is a fine step refused if it only tests one binary,** as in "if 0.000001 open >= 0.000001 then …"? Yes, to keep the rule simple, though that could be written with the binary alone.
- **Which LP text?** SPEC.md names no solver. It's the CPLEX LP format, which most solvers read, with no indicator constraints or other extensions. Names avoid that format's keywords, and a solver that reserves others would need them added.
- **Which "other programs"?** Stet programs. Keys are generic, so nothing is exported to other languages.

## Rules that must always hold
1. The file allows exactly the plans that my model allows: none is lost, and none is let in.
2. If my condition needs a bound that I didn't give, it's refused, and I'm told which variable lacks it. No constant is ever guessed.
3. No variable appears twice in a row.
4. No two things in the file have the same name, and no name or key of mine can break the file.
5. The value that I read back for a key is the one that the solver gave to that key's variable.
6. Something that's refused leaves my model as it was.
7. A strict comparison is never written with a step below 0.00001, or below 1e-12 of the size of the constant that its terms are compared with. It's refused, and my numbers are never rounded.

## Other rules
- An integer variable's bounds are rounded inward, and bounds that leave no value are refused.
- A variable's or family's name can be declared once, and a key once in its family. Constraints may share a name.
- A variable from another model is refused, unless this model declared one in the same position whose name prints the same with its key, as a copy of that model has. A helper never counts.
- A plain linear constraint is always written as one row. Parts of other conditions that the bounds decide are dropped, and a condition that can never hold becomes a row that can't, such as `0 x >= 1`.
- A strict comparison's step and constant are taken after like terms are collected, and before its limit is moved. A maximum's step counts its arguments' constants too, so `maximum([n, 2.5])` has a step of 0.5.
- The bounds make a strict comparison irrelevant only if it's dropped. Each part of a constraint's outermost `all_of` is written, and so can be refused, even if another part can never hold.
- If a maximum needs a lower bound, one argument's is enough, and the refusal names a variable of the first argument. The same goes for a minimum's upper bound.
- A maximum that a solver would like to be larger needs bounds on each argument, even for a term that they share, such as t in `maximum([t + a, t + b])`.
- Only declared bounds count. A constraint such as `x <= 10` doesn't supply a missing one.
- Helpers are shared within a constraint, and not between constraints.
- A part that takes several rows, and is let off by any of more than 32 binaries, gets one binary of its own, so that those aren't repeated in each row.
- A helper is written without a bound that a file can't hold. It's only refused if a row's constant has to be derived from that bound.
- A name keeps ASCII letters, digits and `_(),.`, loses its quotation marks, has `_` for anything else, and is cut at 80 characters before any suffix. One that a reader could take for a keyword or a number, such as `end`, `energy` or `inflow`, begins with `_`.
- A key is put in parentheses, unless every key of its family prints with its own, as tuples do.
- No line has more than 510 characters.
- A variable that's in no row and not in the objective is written there with a coefficient of 0, so that solvers report it.
- An objective's constant, or a model with no variable or no row, adds a column `constant` that a row fixes at 1.
