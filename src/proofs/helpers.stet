// Adding a helper keeps all that's known of the earlier columns.

part of scope

internal proof fn binaries_are_bits(scope: Scope, column: Int) {
  require 0 <= column < scope.count(), is_zero_or_one((scope.known.all + scope.helpers)[column])
  claim every plan: Plan {
    if scope.admits(plan) { is_bit(plan.at(column)) }
  } by {
    prove is_in_domain(plan.at(column), (scope.known.all + scope.helpers)[column])
  }
}

proof fn earlier_columns_stay(before: Scope, after: Scope, helper: Column) {
  require after.known == before.known, after.helpers == before.helpers + [helper]
  claim every plan: Plan {
    if after.admits(plan) {
      before.admits(plan) and is_in_domain(plan.at(before.count()), helper)
    }
  }

  claim every count in 0..=before.count() {
    (after.known.all + after.helpers)[..count] == (before.known.all + before.helpers)[..count]
  }
}

proof fn choice_keeps_validity(before: Scope, after: Scope, helper: Column) {
  require before.is_valid(), after.known == before.known, after.helpers == before.helpers + [helper]
  require after.sheet == before.sheet, after.cell_sums == before.cell_sums
  require helper is :helper(_), is_zero_or_one(helper)
  require identical(after.maximums, before.maximums)
  require identical(after.maximum_columns, before.maximum_columns)
  claim after.extends(before)

  earlier_columns_stay(before, after, helper)
}

proof fn maximum_keeps_validity(before: Scope, after: Scope, helper: Column, added: Maximum) {
  require before.is_valid(), after.known == before.known, after.helpers == before.helpers + [helper]
  require after.sheet == before.sheet, after.cell_sums == before.cell_sums
  require helper is :helper(_), not helper.domain().is_integer
  require helper.domain().lower == added.lower.value(), helper.domain().upper == added.upper.value()
  require after.maximums.get(before.count()) == added
  require every other: Size {
    other == before.count() or after.maximums.get(other) == before.maximums.get(other)
  }

  require every arguments, column in after.maximum_columns {
    before.maximum_columns.get(arguments) == column
      or (arguments == added.arguments and column == before.count())
  }

  require added.arguments.size > 0, all_fit(added.arguments, before.count())
  require every plan: Plan {
    most = greatest_of_sums(added.arguments, plan)
    (if before.admits(plan) {
      added.lower.limits(most, :lower) and added.upper.limits(most, :upper)
    }) and if before.is_true_to(plan) { added.step.reaches(most) }
  }

  claim after.extends(before)

  earlier_columns_stay(before, after, helper)
  prove not before.maximums.has(before.count())
  prove every column, earlier in before.maximums { after.maximums.get(column) == earlier }
  prove every plan: Plan {
    if are_settled(after.maximums, plan) {
      are_settled(before.maximums, plan)
        and plan.at(before.count()) == greatest_of_sums(added.arguments, plan)
    }
  }

  prove can_hold(helper, added.arguments, before.known.all + before.helpers)
  prove after.is_sound()
  prove after.is_indexed()
  prove after.is_well_formed()
}
