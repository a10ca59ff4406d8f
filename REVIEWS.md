# Reviews

## 2027-01-08, at c8e3624
Tried from a separate program, with no real solver:
- 300 generated models of integer variables, with maximums and logic, and with declarations, constraints and changes of bounds mixed in order. A separate search of their 1,287 files agreed with the stated rules on all 70,160 plans.
- New bounds that are infinite, NaN, -0, tiny, just under 1e20, crossed or fractional, on a continuous variable and a binary.
- Names and keys that are empty, keywords, not ASCII or alike, and solvers' texts that are odd, doubled or cut short.
- 50,000 long keys that all give the same name, 50,000 tied arguments, and a maximum nested 105,120 deep. Each took about 2 s or less.

No wrong file, value or report turned up.

### Bug: using an expression again takes gigabytes, even for a tiny model
Each week I sell what I have, up to a demand of 60, and keep the rest:

```stet
weeks = List.filled_by(24, at => at + 1)
var model = Model()
make = model.variables("make", weeks, continuous(0, 100))
var stock = constant(0), profit = constant(0)
for week in weeks {
  on_hand = stock.plus(make.at(week))
  sold = minimum([on_hand, constant(60)])
  stock = on_hand.minus(sold)
  profit = profit.plus(sold.times(5)).minus(make.at(week).times(2))
}
file = model.to_lp(:maximize(profit))
```

**The right answer** is a file of some 25 KB, at once. There are 24 variables and 24 minimums, and nothing in README.md or NOTES.md warns against this. It isn't the settled case of `exactly_when`, where the file itself doubles. With the equal rule `stock = maximum([on_hand.minus(60), constant(0)])`, 52 weeks take 0.02 s and 13 MB.

**What it did,** built with `stet build`. Time and memory double with each week, so half a year is out of reach:

| Weeks | Time | Memory | File |
|-|-|-|-|
| 16 | 0.3 s | 92 MB | 12 KB |
| 20 | 5.5 s | 1.5 GB | 17 KB |
| 22 | 23 s | 5.8 GB | 20 KB |
| 24 | stopped by the reviewer | over 7.6 GB | none |

Two other models that use an expression more than once also grow far faster than their files:
- **No hour is below half of the peak.** x is continuous from 0 to 10, `peak = maximum(hours.map(h => x.at(h)))`, and the one constraint is `all_of(hours.map(h => x.at(h).at_least(peak.times(0.5))))`. 2,000 hours took 4.6 s and 1.6 GB. 4,000 took 20 s and 6.5 GB, for a file of 396 KB. A year's 8,760 were stopped at 7.6 GB.
- **Jobs pass through 10 machines in order.** done(job, machine) is the maximum of done(job - 1, machine) and done(job, machine - 1), plus a variable time from 1 to 10, and the goal is to minimize the last. 15 jobs took 7 s and 2 GB, for a file of 26 KB. 20 jobs were stopped at 7.6 GB.

### For the owner to decide
README.md or NOTES.md allows each of these, and each could hurt a planner.
1. **Another model's variable can change this model's bounds.** north declares trucks first, as an integer from 0 to 3. south declares its own trucks first, as continuous from 0 to 50. `north.set_bounds(south_trucks, 0, 10)` is accepted, and north's file has `0 <= trucks <= 10`. The ticket says that another model's variable is refused. This is an open question in NOTES.md, and is likeliest when one function builds both models.
2. **A solver's text that's cut short can pass as another plan.** Maximize x + y, with x + y at most 900. Take a CBC text that says `Optimal - objective value 900` and gives x 400, but has lost y's line. It reads y as 0, and passes as "Optimal" with a goal of 400. Nothing says that this isn't the text's own 900. A plain text whose last line is cut from `y 500` to `y 5` passes too.
3. **A solver's tolerance for whole numbers can undo a step of 1.** For an integer n from 0 to 1,000,000, "if n >= 5 then on = 1" is `n - 999996 on <= 4`. That holds at n = 5 and on = 0.000002, which a solver with a tolerance of 0.00001 counts as 0. Such bounds are far narrower than those in the settled case in NOTES.md. It's left to `check` to find this afterward.
4. **Keys with no ASCII letters are told apart only by their order.** The keys 東京 and 大阪 become `ship(__)` and `ship(__).2`. If a later run lists them the other way round, a saved answer is read with their values swapped, and no refusal.
