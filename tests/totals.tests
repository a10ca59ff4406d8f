// Builds totals that are long enough to be kept in shared subtotals.

import lpmodel { Expr, Model, constant, continuous, infinity, sum }
import ./dice { Dice, Numbers }
import ./excerpts { misses, rows_of }
import ./rules { Statement, declare_all }
import ./scale { cheaply, counting_to }

test "two long totals that differ only in their last term are told apart" {
  keys = counting_to(34)
  var model = Model()
  x = model.variables("x", keys, continuous(0, 10))
  totals = [34, 33].map(left_out => sum(keys.filter(key => key != left_out), key => x.at(key)))
  model.add("lead", totals[0].minus(totals[1]).at_least(1))
  expect rows_of(model) == "lead: x(33) - x(34) >= 1"

  file = model.to_lp()
  plan = file.plan(keys.map(key => (x.at(key), if key == 33 { 2 } else { 1 })))
  expect file.check(plan).findings.is_empty()
}

test "terms that cancel between long totals leave the row, and stay in the finding" {
  keys = counting_to(40)
  var model = Model()
  x = model.variables("x", keys, continuous(0, 10))
  model.add("net", sum(keys, key => x.at(key)).minus(sum(keys[1..], key => x.at(key))).at_least(5))
  expect rows_of(model) == "net: x(1) >= 5"

  file = model.to_lp()
  report = file.check(file.plan(keys.map(key => (x.at(key), 1))))
  expect misses(report) == [("net 1", 4.0)]
  expect report.findings[0] is :constraint(_, _, _, variables) and variables.size == 40
  expect "{report.findings[0]}".ends_with("x(10) = 1 and 30 more")
}

// In this test and the next, the compiler has to copy a total before it's added to.
test "100,000 jobs are added to three loads, in a list and in a table by key" {
  set_time_limit(120s)
  cheaply(() => {
    jobs = counting_to(100_000)
    var model = Model(), listed = List.filled(3, constant(0)), keyed = Map<Int, Expr>()
    x = model.variables("x", jobs, continuous(0, 10))
    for job in jobs {
      listed[job % 3] = listed[job % 3].plus(x.at(job))
      keyed[job % 3] = (keyed.get(job % 3) else constant(0)).plus(x.at(job))
    }

    var other = copy model
    for machine in 0..3 {
      model.add("cap", listed[machine].at_most(1000))
      other.add("cap", keyed[machine].at_most(1000))
    }

    file = model.to_lp()
    expect file.text == other.to_lp().text
    expect misses(file.check(file.plan(jobs.map(job => (x.at(job), 1)))))
      == [("cap 1", 32333.0), ("cap 2", 32334.0), ("cap 3", 32333.0)]
  })
}

test "100,000 jobs are added to a total, in a loop that skips an unknown key" {
  set_time_limit(120s)
  cheaply(() => {
    jobs = counting_to(100_000)
    var model = Model(), total = constant(0)
    x = model.variables("x", jobs, continuous(0, 10))
    for job in 0..=100_000 {
      total = total.plus(x.at(job).times(2.5)) catch :unknown_variable(_) { continue }
    }

    file = model.to_lp(:minimize(total))
    report = file.check(file.plan(jobs.map(job => (x.at(job), 1))))
    expect report.findings.is_empty() and report.goal_value == 250_000.0
  })
}

fn Statement.outcome(self, variables: [Expr], model: Model) -> Text {
  @written(variables, model) catch refusal { "{refusal}" }
}

test "a long total that comes to one variable gives the same text and values as that variable" (
  seed: u64,
  numbers: Numbers,
) {
  var dice = Dice(seed, numbers), model = Model()
  ranges = dice.ranges()
  plain = declare_all(ranges, edit model)
  filler = model.variables("filler", counting_to(70), continuous(-infinity, infinity))
  padded = plain.map(variable => {
    keys = counting_to(dice.roll(0, 70))
    there = sum(keys, key => filler.at(key).times(key).plus(variable).plus(key))
    back = sum(keys.reversed(), key => filler.at(key).plus(1).times(2 * key))
    there.minus(variable.times(keys.size - 1)).minus(back.times(0.5))
  })

  statement = dice.statement()
  expect statement.outcome(padded, model) == statement.outcome(plain, model)

  file = model.to_lp()
  plan = file.read(Map.of(file.meanings.keys(), name => (name, F64(dice.roll(-9, 9)))))
  amount = dice.amount(3)
  expect plan.value(amount.stated(padded)) == plan.value(amount.stated(plain))
}
