// The arithmetic of waivers and flags.

part of rewrite

// Says that a part of a condition either holds or is waived.
spec fn is_met(holds: Bool, waiver: Ratio) -> Bool {
  (holds and whole(0).at_most(waiver)) or whole(1).at_most(waiver)
}

spec fn any_holds(options: [Formula], plan: Plan, unknown: Bool) -> Bool {
  any option in options { option.holds(plan, unknown) }
}

// Says that `row <= 0` stands for `sum <= 0`, unless that's waived.
spec fn is_relaxation(row: Ratio, sum: Ratio, waiver: Ratio) -> Bool {
  (if row.at_most(whole(0)) and waiver.at_most(whole(0)) { sum.at_most(whole(0)) })
    and if is_met(sum.at_most(whole(0)), waiver) { row.at_most(whole(0)) }
}

// Says that the flag has to be 0 unless the option holds, and is meant to be 1 when it does.
spec fn Rewriter.is_flag(self, flag: Linear, option: Formula, plan: Plan) -> Bool {
  (if @accepts(plan) {
    flag.value(plan) == whole(0) or option.holds(plan, unknown: false)
  }) and if @intends(plan) { flag.value(plan) == truth_of(option, plan) }
}

proof fn constant_is_enough(most: Ratio) {
  require whole(0).at_most(most)
  claim every sum: Ratio {
    every waiver: Ratio {
      if sum.at_most(most) { is_relaxation(sum.minus(waiver.times(most)), sum, waiver) }
    }
  } by {
    ratio.sign_of_difference(sum, waiver.times(most))
    ratio.order_of_multiples(most, waiver, whole(0))
    ratio.order_of_multiples(most, whole(0), waiver)
    ratio.order_of_multiples(most, whole(1), waiver)
  }
}

proof fn one_more_flag(flags: [Linear], flag: Linear) {
  claim every plan: Plan {
    (before, added, after) =
      (total_of_sums(flags, plan), flag.value(plan), total_of_sums(flags + [flag], plan))
    (if added.at_most(whole(0)) { after.at_most(before) })
      and (if whole(0).at_most(added) { before.at_most(after) })
      and if whole(0).at_most(before) { added.at_most(after) }
  } by {
    ratio.plus_keeps_order(flag.value(plan), whole(0), total_of_sums(flags, plan))

    // The earlier flags can only add to this one.
    ratio.plus_keeps_order(whole(0), total_of_sums(flags, plan), flag.value(plan))
  }
}
