// Uses expressions again and again. Written out in full, most of these would fill any memory.

import lpmodel { Expr, Model, all_of, constant, continuous, maximum, minimum }
import ./excerpts { misses }
import ./scale { cheaply, counting_to }

test "a year of selling what I have and keeping the rest" {
  cheaply(() => {
    weeks = counting_to(52)
    var model = Model(), stock = constant(0), profit = constant(0)
    make = model.variables("make", weeks, continuous(0, 100))
    for week in weeks {
      on_hand = stock.plus(make.at(week))
      sold = minimum([on_hand, constant(60)])
      stock = on_hand.minus(sold)
      profit = profit.plus(sold.times(5)).minus(make.at(week).times(2))
    }

    file = model.to_lp(:maximize(profit))
    expect file.text.size < 200_000

    uneven = file.check(file.plan(weeks.map(week => (make.at(week), 10 + 90 * (week % 2)))))
    expect uneven.findings.is_empty() and uneven.goal_value == 8580.0

    full = file.check(file.plan(weeks.map(week => (make.at(week), 100))))
    expect full.findings.is_empty() and full.goal_value == 5200.0
    expect full.cleaned.value(stock) == 2080.0
  })
}

test "each hour of a year is compared with their peak" {
  cheaply(() => {
    hours = counting_to(8760)
    var model = Model()
    x = model.variables("x", hours, continuous(0, 10))
    peak = maximum(hours.map(hour => x.at(hour)))
    model.add("level", all_of(hours.map(hour => x.at(hour).at_least(peak.times(0.5)))))

    file = model.to_lp()
    reports = [5, 3].map(dip => {
      file.check(file.plan(hours.map(hour => (x.at(hour), if hour == 7 { dip } else { 10 }))))
    })

    expect reports[0].findings.is_empty()
    expect misses(reports[1]) == [("level 1", 2.0)]
  })
}

test "fifty jobs pass through ten machines" {
  cheaply(() => {
    visits = counting_to(50).flat_map(job => counting_to(10).map(machine => (job, machine)))
    var model = Model(), done = List.filled(11, constant(0))
    time = model.variables("time", visits, continuous(1, 10))
    for (job, machine) in visits {
      done[machine] = time.at((job, machine)).plus(maximum([done[machine], done[machine - 1]]))
    }

    file = model.to_lp(:minimize(done[10]))
    report = file.check(file.plan(visits.map(visit => (time.at(visit), 2))))
    expect report.findings.is_empty() and report.goal_value == 118.0
  })
}

test "a tank that's filled by a daily schedule is limited in each hour of a year" {
  set_time_limit(120s)
  is_capped = each(false, true)
  cheaply(() => {
    var model = Model(), level = constant(0)
    pump = model.variables("pump", counting_to(4), continuous(0, 10))
    for hour in 0..8760 {
      rate = pump.at(hour % 24 / 6 + 1)
      level = level.plus(if is_capped { minimum([rate, constant(4)]) } else { rate }).minus(3)
      model.add("wet", level.at_least(0))
    }

    file = model.to_lp()
    report = file.check(file.plan(counting_to(4).map(shift => (pump.at(shift), 5))))
    expect report.findings.is_empty()
    expect report.cleaned.value(level) == if is_capped { 8760.0 } else { 17_520.0 }
  })
}

// None of these makes a value larger in size, so no number outgrows a file.
type Blend = mean | half_gap | there_and_back | maximum | minimum

fn Blend.stated(self, first: Expr, second: Expr) -> Expr {
  match self {
    :mean => first.plus(second).times(0.5)
    :half_gap => first.minus(second).abs().times(0.5)
    :there_and_back => second.minus(first).minus(second)
    :maximum => maximum([first, second])
    :minimum => minimum([first, second])
  }
}

fn Blend.value(self, first: F64, second: F64) -> F64 {
  match self {
    :mean => (first + second) / 2.0
    :half_gap => (first - second).abs() / 2.0
    :there_and_back => -first
    :maximum => max(first, second)
    :minimum => min(first, second)
  }
}

// A move replaces one of three running amounts with a blend of it and another, or of it and itself.
type Which = Int where 0 <= it <= 2
data Move { target: Which, blend: Blend, other: Which }

const rounds = 40

fn stated_after(moves: [Move], take amounts: List<Expr>) -> List<Expr> {
  for _ in 0..rounds {
    for move in moves {
      amounts[move.target] = move.blend.stated(amounts[move.target], amounts[move.other])
    }
  }

  amounts
}

fn values_after(moves: [Move], take values: List<F64>) -> List<F64> {
  for _ in 0..rounds {
    for move in moves {
      values[move.target] = move.blend.value(values[move.target], values[move.other])
    }
  }

  values
}

test "any rule that feeds on its own results is cheap, even if I build it twice" (
  moves: [Move; 4],
) {
  set_time_limit(120s)
  cheaply(() => {
    var model = Model()
    variables = ["a", "b", "c"].map(name => model.variable(name, continuous(-9, 9)))
    (amounts, twins) = (stated_after(moves, variables), stated_after(moves, variables))
    for at, amount in amounts { model.add("low", amount.plus(twins[at]).at_most(-20)) }
    file = model.to_lp(:maximize(amounts[0]))

    start: List<F64> = [7.0, -3.0, 1.0]
    report = file.check(file.plan(List.filled_by(3, at => (variables[at], start[at]))))
    for at, value in values_after(moves, start) {
      // The test's own floats are rounded at each move.
      expect (report.cleaned.value(amounts[at]) - value).abs() < 1e-12
      expect (misses(report)[at].1 - (2.0 * value + 20.0)).abs() < 1e-12
    }
  })
}

test "parts that differ in any one way aren't taken for each other" {
  var model = Model(), other = Model()
  x = model.variable("x(1)", continuous(-9, 9))
  namesake = model.variables("x", [1], continuous(-9, 9)).at(1)
  plan = model.to_lp().plan([(x, -2), (namesake, -3)])

  parts = [
    x.abs(),
    namesake.abs(),
    x.times(2).abs(),
    x.times(0.2).abs(),
    x.plus(1).abs(),
    x.minus(1).abs(),
    x.plus(namesake).abs(),
    maximum([x]),
    maximum([x.plus(namesake)]),
    maximum([x, namesake]),
    maximum([x, constant(0)]),
    maximum([x.abs()]),
    maximum([x.abs().times(3)]),
    maximum([namesake.abs()]),
  ]

  for first in parts {
    for second in parts {
      expect plan.value(first.minus(second)) == plan.value(first.minus(plan.value(second)))
    }
  }

  stranger = other.variable("y(1)", continuous(-9, 9))
  expect plan.value(x.abs().plus(stranger.abs())) fails :unknown_variable("y(1)")
}
