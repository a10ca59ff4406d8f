// Adds to totals in places where the compiler has to copy them first.

import lpmodel { Expr, Model, constant, continuous, infinity, sum }
import ./dice { Dice, Numbers }
import ./helpers { cheaply, counting_to, misses }
import ./rules { Name, Statement }

test "100,000 jobs are added to three loads, in a list and in a table by key" {
  set_time_limit(120s)
  cheaply(() => {
    jobs = counting_to(100_000)
    var model = Model(), listed = List.filled(3, constant(0)), keyed = Map<Int, Expr>()
    x = model.variables("x", jobs, continuous(0, 10))
    for job in jobs {
      listed[job % 3] = listed[job % 3].plus(x.at(job))
      keyed[job % 3] = (keyed.get(job % 3) else constant(0)).plus(x.at(job))
    }

    var other = copy model
    for machine in 0..3 {
      model.add("cap", listed[machine].at_most(1000))
      other.add("cap", keyed[machine].at_most(1000))
    }

    file = model.to_lp()
    expect file.text == other.to_lp().text
    expect misses(file.check(file.plan(jobs.map(job => (x.at(job), 1)))))
      == [("cap 1", 32333.0), ("cap 2", 32334.0), ("cap 3", 32333.0)]
  })
}

test "100,000 jobs are added to a total, in a loop that skips an unknown key" {
  set_time_limit(120s)
  cheaply(() => {
    jobs = counting_to(100_000)
    var model = Model(), total = constant(0)
    x = model.variables("x", jobs, continuous(0, 10))
    for job in 0..=100_000 {
      total = total.plus(x.at(job).times(2.5)) catch :unknown_variable(_) { continue }
    }

    file = model.to_lp(:minimize(total))
    report = file.check(file.plan(jobs.map(job => (x.at(job), 1))))
    expect report.findings.is_empty() and report.goal_value == 250_000.0
  })
}

fn Statement.outcome(self, variables: [Expr], model: Model) -> Text {
  @written(variables, model) catch refusal { "{refusal}" }
}

test "a long total that comes to one variable gives the same text and values as that variable" (
  seed: u64,
  numbers: Numbers,
) {
  var dice = Dice(seed, numbers), model = Model()
  ranges = dice.ranges()
  plain = Name.all.map(name => ranges[Int(name)].declare(name.name, edit model))
  filler = model.variables("filler", counting_to(70), continuous(-infinity, infinity))
  padded = plain.map(variable => {
    keys = counting_to(dice.roll(0, 70))
    there = sum(keys, key => filler.at(key).times(key).plus(variable).plus(key))
    back = sum(keys.reversed(), key => filler.at(key).plus(1).times(2 * key))
    there.minus(variable.times(keys.size - 1)).minus(back.times(0.5))
  })

  statement = dice.statement()
  expect statement.outcome(padded, model) == statement.outcome(plain, model)

  file = model.to_lp()
  plan = file.read(Map.of(file.meanings.keys(), name => (name, F64(dice.roll(-9, 9)))))
  amount = dice.amount(3)
  expect plan.value(amount.stated(padded)) == plan.value(amount.stated(plain))
}
