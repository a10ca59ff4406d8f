# Notes

## Open questions about the spec
- **What should "if x >= 5 then …" do when x is continuous?** It allows every x below 5 and not 5 itself, which no LP file can say. Other tools move the edge by a small epsilon, but SPEC.md says that rewriting is exact. So it's refused, naming x. "If x > 5 then …" is exact and is accepted, as is either form over integer variables.
- **Which LP text?** SPEC.md names no solver. It's the CPLEX LP format, which most solvers read, with no indicator constraints or other extensions.

## Rules that must always hold
1. The file allows exactly the plans that my model allows: none is lost, and none is let in.
2. If my condition needs a bound that I didn't give, it's refused, and I'm told which variable lacks it. No constant is ever guessed.
3. No variable appears twice in a row.
4. No two things in the file have the same name, and no name or key of mine can break the file.
5. The value that I read back for a key is the one that the solver gave to that key's variable.
6. Something that's refused leaves my model as it was.
