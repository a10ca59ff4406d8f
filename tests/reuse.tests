// Uses expressions again and again. Written out in full, most of these would fill any memory.

import lpmodel { Model, all_of, constant, continuous, maximum, minimum }
import ./helpers { cheaply, counting_to, misses }

test "a year of selling what I have and keeping the rest" {
  cheaply(() => {
    weeks = counting_to(52)
    var model = Model(), stock = constant(0), profit = constant(0)
    make = model.variables("make", weeks, continuous(0, 100))
    for week in weeks {
      on_hand = stock.plus(make.at(week))
      sold = minimum([on_hand, constant(60)])
      stock = on_hand.minus(sold)
      profit = profit.plus(sold.times(5)).minus(make.at(week).times(2))
    }

    file = model.to_lp(:maximize(profit))
    expect file.text.size < 200_000

    uneven = file.check(file.plan(weeks.map(week => (make.at(week), 10 + 90 * (week % 2)))))
    expect uneven.findings.is_empty() and uneven.goal_value == 8580.0

    full = file.check(file.plan(weeks.map(week => (make.at(week), 100))))
    expect full.findings.is_empty() and full.goal_value == 5200.0
    expect full.cleaned.value(stock) == 2080.0
  })
}

test "each hour of a year is compared with their peak" {
  cheaply(() => {
    hours = counting_to(8760)
    var model = Model()
    x = model.variables("x", hours, continuous(0, 10))
    peak = maximum(hours.map(hour => x.at(hour)))
    model.add("level", all_of(hours.map(hour => x.at(hour).at_least(peak.times(0.5)))))

    file = model.to_lp()
    reports = [5, 3].map(dip => {
      file.check(file.plan(hours.map(hour => (x.at(hour), if hour == 7 { dip } else { 10 }))))
    })

    expect reports[0].findings.is_empty()
    expect misses(reports[1]) == [("level 1", 2.0)]
  })
}

test "fifty jobs pass through ten machines" {
  cheaply(() => {
    visits = counting_to(50).flat_map(job => counting_to(10).map(machine => (job, machine)))
    var model = Model(), done = List.filled(11, constant(0))
    time = model.variables("time", visits, continuous(1, 10))
    for (job, machine) in visits {
      done[machine] = time.at((job, machine)).plus(maximum([done[machine], done[machine - 1]]))
    }

    file = model.to_lp(:minimize(done[10]))
    report = file.check(file.plan(visits.map(visit => (time.at(visit), 2))))
    expect report.findings.is_empty() and report.goal_value == 118.0
  })
}
