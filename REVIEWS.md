# Reviews

## 2027-01-08, at c8e3624
Tried from a separate program, with no real solver:
- 300 generated models of integer variables, with maximums and logic, and with declarations, constraints and changes of bounds mixed in order. A separate search of their 1,287 files agreed with the stated rules on all 70,160 plans.
- New bounds that are infinite, NaN, -0, tiny, just under 1e20, crossed or fractional, on a continuous variable and a binary.
- Names and keys that are empty, keywords, not ASCII or alike, and solvers' texts that are odd, doubled or cut short.
- 50,000 long keys that all give the same name, 50,000 tied arguments, and a maximum nested 105,120 deep. Each took about 2 s or less.

No wrong file, value or report turned up.

### Bug: using an expression again takes gigabytes, even for a tiny model
Each week I sell what I have, up to a demand of 60, and keep the rest:

```stet
weeks = List.filled_by(24, at => at + 1)
var model = Model()
make = model.variables("make", weeks, continuous(0, 100))
var stock = constant(0), profit = constant(0)
for week in weeks {
  on_hand = stock.plus(make.at(week))
  sold = minimum([on_hand, constant(60)])
  stock = on_hand.minus(sold)
  profit = profit.plus(sold.times(5)).minus(make.at(week).times(2))
}
file = model.to_lp(:maximize(profit))
```

**The right answer** is a file of some 25 KB, at once. There are 24 variables and 24 minimums, and nothing in README.md or NOTES.md warns against this. It isn't the settled case of `exactly_when`, where the file itself doubles. With the equal rule `stock = maximum([on_hand.minus(60), constant(0)])`, 52 weeks take 0.02 s and 13 MB.

**What it did,** built with `stet build`. Time and memory double with each week, so half a year is out of reach:

| Weeks | Time | Memory | File |
|-|-|-|-|
| 16 | 0.3 s | 92 MB | 12 KB |
| 20 | 5.5 s | 1.5 GB | 17 KB |
| 22 | 23 s | 5.8 GB | 20 KB |
| 24 | stopped by the reviewer | over 7.6 GB | none |

Two other models that use an expression more than once also grow far faster than their files:
- **No hour is below half of the peak.** x is continuous from 0 to 10, `peak = maximum(hours.map(h => x.at(h)))`, and the one constraint is `all_of(hours.map(h => x.at(h).at_least(peak.times(0.5))))`. 2,000 hours took 4.6 s and 1.6 GB. 4,000 took 20 s and 6.5 GB, for a file of 396 KB. A year's 8,760 were stopped at 7.6 GB.
- **Jobs pass through 10 machines in order.** done(job, machine) is the maximum of done(job - 1, machine) and done(job, machine - 1), plus a variable time from 1 to 10, and the goal is to minimize the last. 15 jobs took 7 s and 2 GB, for a file of 26 KB. 20 jobs were stopped at 7.6 GB.

### For the owner to decide
README.md or NOTES.md allows each of these, and each could hurt a planner.
1. **Another model's variable can change this model's bounds.** north declares trucks first, as an integer from 0 to 3. south declares its own trucks first, as continuous from 0 to 50. `north.set_bounds(south_trucks, 0, 10)` is accepted, and north's file has `0 <= trucks <= 10`. The ticket says that another model's variable is refused. This is an open question in NOTES.md, and is likeliest when one function builds both models.
2. **A solver's text that's cut short can pass as another plan.** Maximize x + y, with x + y at most 900. Take a CBC text that says `Optimal - objective value 900` and gives x 400, but has lost y's line. It reads y as 0, and passes as "Optimal" with a goal of 400. Nothing says that this isn't the text's own 900. A plain text whose last line is cut from `y 500` to `y 5` passes too.
3. **A solver's tolerance for whole numbers can undo a step of 1.** For an integer n from 0 to 1,000,000, "if n >= 5 then on = 1" is `n - 999996 on <= 4`. That holds at n = 5 and on = 0.000002, which a solver with a tolerance of 0.00001 counts as 0. Such bounds are far narrower than those in the settled case in NOTES.md. It's left to `check` to find this afterward.
4. **Keys with no ASCII letters are told apart only by their order.** The keys 東京 and 大阪 become `ship(__)` and `ship(__).2`. If a later run lists them the other way round, a saved answer is read with their values swapped, and no refusal.

## 2027-01-08, a second review, at 7101d86
Tried from a separate program, built with `stet build`, with no real solver. The solvers' texts were written by hand.
- Plans and answers carried between the files of one model, and of a model that's built again with other data.
- Totals kept in a local, a parameter, a field, a list and a Map. Deep expressions and conditions, also in two tasks.
- The whole trip from model to report with a million variables (5 s), and with 500,000 if-thens and changes of bounds (7 s).
- Some 200,000 random floats of every size, through a solver's text and my own plan. All came back the same.
- Negative and extreme Decimals and Ints, keys that are dates, records or variants or that print alike, constraints named objective and constant, and constraints that come before any variable.

No wrong file turned up. There are three bugs, worst first.

### Bug: a plan is refused for a variable that the model does have
I build my model again with this week's data, and check last week's plan against it:

```stet
fn build(most_hours: Int) -> LpFile {
  var model = Model()
  hours = model.variable("hours", continuous(0, most_hours))
  model.add("overtime", maximum([hours.minus(40), constant(0)]).at_most(5))
  _ = model.variable("crews", integer(0, 3))
  model.to_lp()
}

last_week = build(40).read_text("hours 40\ncrews 1", :plain)
report = build(60).check(last_week)
```

**The right answer** is a report with no findings. NOTES.md says that a plan from another file can be checked if it has just this file's variables. Both files have just hours and crews, declared in the same order.

**What it did:** it failed with "the model has no variable crews". So it does from 60 to 40. From 50 to 60, the same plan passes.

### Bug: totals that are kept in a Map take minutes
I add up each machine's load in one pass over 100,000 jobs. x is continuous from 0 to 10, and jobs are the Ints from 0:

```stet
var loads = Map<Int, Expr>()
for job in jobs { loads[job % 3] = (loads.get(job % 3) else constant(0)).plus(x.at(job)) }
for _, load in loads { model.add("cap", load.at_most(1000)) }
file = model.to_lp()
```

**The right answer** is the file within a second. README.md says to write `total.plus(term)` in a loop, and that extending an expression doesn't copy it. With the three totals in a List, the very same text takes 0.2 s.

**What it did:** it took 68 s. Other ways to follow that advice are slow too, for 100,000 terms:

| In the loop | Time |
|-|-|
| `loads[k] = loads[k].plus(x.at(job))`, in a Map | 62 s |
| `edit load = loads.get_or_insert(k, constant(0))`, and then `load = load.plus(x.at(job).times(2.5))` | 100 s |
| `total = total.plus(x.at(job).times(2.5)) catch _ { continue }`, with one local total, to skip unknown keys | 256 s |

The compiler warns the caller of a `repeated-copy`, but it does that for the fast List too.

### Bug: a long running backlog crashes the program
x is continuous from 0 to 10, for each of the 131,400 hours in 15 years:

```stet
var backlog = constant(0)
for hour in hours { backlog = maximum([backlog.plus(x.at(hour)).minus(5), constant(0)]) }
file = model.to_lp(:minimize(backlog))
```

**The right answer** is a file of some 24 MB, or at worst a `Refusal`. README.md gives no limit on depth, and 105,120 hours, where the first review stopped, take 1 s.

**What it did:** the program ended inside `to_lp` with "stopped: Depth" and exit code 101, in spite of a `catch`. `check` ends it in the same way for a constraint that's built by `rule = all_of([rule, part])` 500,000 times, though that one's file is written. Few models are this long.

### For the owner to decide
README.md or NOTES.md allows each of these, and each could hurt a planner.
1. **The usual tolerance hides the finest step that's accepted.** Both are 0.00001. Over integers, take "if 0.66667 chairs + desks is above 8 then overtime = 1". 3 chairs, 6 desks and no overtime break it, at 8.00001. That plan passes `check`, though all of its values are whole. It's found with a tolerance of 0.
2. **A right answer is reported as broken if the solver prints few digits.** Maximize x, with 3 x at most 20000. A CBC text that gives x to 8 digits, as 6666.6667, has a finding that misses by 0.0001. The tolerance doesn't grow with the numbers, and a wider one also loosens the test for whole numbers.
3. **A solver's value, used as a bound, can move an integer by 1.** If the text gives crews 2.0000001, then `set_bounds(crews, solution.value(crews), 3)` writes `3 <= crews <= 3`, which rules out last week's 2. README.md's what-if doesn't say to use the cleaned value.
4. **An older answer's row can be read as a variable.** A file has a constraint named overtime, and its CBC text lists that row as 8. I then declare a variable overtime, and make a new file. That file accepts the old text, and reads the variable as 8.
