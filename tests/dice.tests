// Draws ranges, rules and plans from a seed.

import random
import ./fraction { Fraction }
import ./rules { Amount, Name, Plan, Range, Relation, Rule, Statement, exact }

// Halves often tie and cancel. Decimals have many sizes and lengths, and none is over 60.
pub type Numbers = halves | decimals

pub type Dice { source: random.Rng, numbers: Numbers, pub readonly anchor: Plan = Map() }

pub fn Dice.new(seed: u64, numbers: Numbers) -> Dice { Dice { source: random.new(seed), numbers } }

pub fn Dice.roll(edit self, least: Int, most: Int) -> Int {
  least + @source.below(most - least + 1)
}

fn Dice.number(edit self, least_halves: Int, most_halves: Int) -> F64 {
  if @numbers == :halves { return F64(@roll(least_halves, most_halves)) / 2.0 }

  match @roll(1, 12) {
    1..=4 => F64(@roll(-30, 30)) / 10.0
    5..=7 => F64(@roll(-3000, 3000)) / 1000.0
    8..=10 => F64(@roll(-60, 60))
    11 => F64(@roll(-9, 9)) / 3.0
    else => F64(@roll(-99, 99)) / 1e9
  }
}

// Draws each variable's range, and then the anchor: a plan at which many comparisons will tie.
pub fn Dice.ranges(edit self) -> List<Range> {
  ranges = Name.all.map(name => @range(name))
  @anchor = Map.of(Name.all, name => (Text(name.name), @value(ranges[Int(name)])))
  ranges
}

// Draws another range for one variable, in which a binary is like any integer.
pub fn Dice.changed_range(edit self, name: Name) -> Range {
  range = @range(if name is :open | :busy { :count } else { name })
  @anchor[name.name] = @value(range)
  range
}

fn Dice.range(edit self, name: Name) -> Range {
  if name is :open | :busy { return Range { is_whole: true, lower: 0.0, upper: 1.0 } }

  is_whole = name is :count | :spare
  lower = @number(-5, 1)
  upper = max(lower + @number(1, 8).abs(), if is_whole { lower.ceil() } else { lower })
  Range {
    is_whole,
    lower: if @roll(1, 8) == 1 { none } else { lower },
    upper: if @roll(1, 8) == 1 { none } else { upper },
  }
}

pub fn Dice.amount(edit self, depth: Int) -> Amount {
  match @roll(1, if depth == 0 { 3 } else { 9 }) {
    1 | 2 => :variable(Name.all[@roll(0, Name.all.size - 1)])
    3 => :number(@number(-3, 3))
    4 | 5 => :plus(@amount(depth - 1), @amount(depth - 1))
    6 => :abs(@amount(depth - 1))
    7 => {
      amounts = List.filled_by(@roll(1, 3), _ => @amount(depth - 1))
      if @roll(0, 1) == 0 { :maximum(amounts) } else { :minimum(amounts) }
    }
    else => :times(@amount(depth - 1), @number(-4, 4))
  }
}

pub fn Dice.rule(edit self, depth: Int) -> Rule {
  match @roll(1, if depth == 0 { 1 } else { 7 }) {
    1 => @comparison()
    2 => :all_of(List.filled_by(@roll(0, 3), _ => @rule(depth - 1)))
    3 => :negated(@rule(depth - 1))
    4 => :implies(@rule(depth - 1), @rule(depth - 1))
    5 => :exactly_when(@rule(depth - 1), @rule(depth - 1))
    else => :any_of(List.filled_by(@roll(0, 3), _ => @rule(depth - 1)))
  }
}

pub fn Dice.statement(edit self) -> Statement {
  match @roll(1, 6) {
    1 => :minimize(@amount(3))
    2 => :maximize(@amount(3))
    else => :constraint(@rule(@roll(0, 3)))
  }
}

// Decimals would seldom tie by chance, so their two sides are made to meet at the anchor.
fn Dice.comparison(edit self) -> Rule {
  (left, relation, right) = (@amount(2), Relation.all[@roll(0, Relation.all.size - 1)], @amount(1))
  if @numbers == :halves { return :compare(left, relation, right) }

  gap = left.value(@anchor).minus(right.value(@anchor))
  :compare(left, relation, :plus(right, :number(gap.to_float())))
}

// Values are quarters or thousandths. Many are on a bound, and a few are out of range.
fn Dice.value(edit self, range: Range) -> Fraction {
  lower = range.lower else min(-6.0, (range.upper else 0.0) - 1.0)
  upper = range.upper else max(6.0, lower + 1.0)
  if @roll(1, 40) == 1 {
    return Fraction(@roll(rounded_down(lower * 4.0) - 2, rounded_down(upper * 4.0) + 2), 4)
  }

  if @numbers == :decimals and not range.is_whole and @roll(1, 3) == 1 {
    return exact(if @roll(0, 1) == 0 { lower } else { upper })
  }

  parts = if range.is_whole { 1 } else if @numbers == :halves { 4 } else { 1000 }
  last = rounded_down(upper * F64(parts))
  first = min(-rounded_down(-lower * F64(parts)), last)
  Fraction(@roll(first - 1, last + 1).clamp(first, last), parts)
}

fn rounded_down(number: F64) -> Int { number.floor().to_int() else panic("a bound is small") }

// With decimals, a plan keeps most of the anchor's values, and misses some by a hair.
pub fn Dice.plan(edit self, ranges: [Range]) -> Plan {
  Map.of(Name.all, name => {
    range = ranges[Int(name)]
    value = match if @numbers == :halves { 0 } else { @roll(1, 6) } {
      1..=3 => @anchor[name.name]
      4 if not range.is_whole => Fraction(@roll(-1, 1), 3_000_000_000_000).plus(@anchor[name.name])
      else => @value(range)
    }

    (Text(name.name), value)
  })
}
