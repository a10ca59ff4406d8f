// Adds to totals in places where the compiler has to copy them first.

import lpmodel { Expr, Model, constant, continuous }
import ./helpers { cheaply, counting_to, misses }

test "100,000 jobs are added to three loads, in a list and in a table by key" {
  set_time_limit(120s)
  cheaply(() => {
    jobs = counting_to(100_000)
    var model = Model(), listed = List.filled(3, constant(0)), keyed = Map<Int, Expr>()
    x = model.variables("x", jobs, continuous(0, 10))
    for job in jobs {
      listed[job % 3] = listed[job % 3].plus(x.at(job))
      keyed[job % 3] = (keyed.get(job % 3) else constant(0)).plus(x.at(job))
    }

    var other = copy model
    for machine in 0..3 {
      model.add("cap", listed[machine].at_most(1000))
      other.add("cap", keyed[machine].at_most(1000))
    }

    file = model.to_lp()
    expect file.text == other.to_lp().text
    expect misses(file.check(file.plan(jobs.map(job => (x.at(job), 1)))))
      == [("cap 1", 32333.0), ("cap 2", 32334.0), ("cap 3", 32333.0)]
  })
}

test "100,000 jobs are added to a total, in a loop that skips an unknown key" {
  set_time_limit(120s)
  cheaply(() => {
    jobs = counting_to(100_000)
    var model = Model(), total = constant(0)
    x = model.variables("x", jobs, continuous(0, 10))
    for job in 0..=100_000 {
      total = total.plus(x.at(job).times(2.5)) catch :unknown_variable(_) { continue }
    }

    file = model.to_lp(:minimize(total))
    report = file.check(file.plan(jobs.map(job => (x.at(job), 1))))
    expect report.findings.is_empty() and report.goal_value == 250_000.0
  })
}
