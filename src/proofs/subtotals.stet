// Collecting like terms changes no total.

part of subtotals

proof fn like_terms_add(
  before: [Multiple],
  term: Multiple,
  like: Int,
  after: [Multiple],
  count: Int,
) {
  require 0 <= like < before.size, after.size == before.size, 0 <= count <= before.size
  require every at in 0..before.size { at == like or after[at] == before[at] }
  require before[like].quantity == term.quantity, after[like].quantity == term.quantity
  require after[like].coefficient.value()
    == before[like].coefficient.value().plus(term.coefficient.value())
  decreases count
  claim every plan: Plan {
    earlier = total_of_first(before, count, plan)
    total_of_first(after, count, plan)
      == if count > like { earlier.plus(term.value(plan)) } else { earlier }
  } by {
    if count > 0 {
      like_terms_add(before, term, like, after, count - 1)
      rest = total_of_first(before, count - 1, plan)
      ratio.plus_regroups(rest, before[count - 1].value(plan), term.value(plan))
      ratio.addends_swap(rest, before[count - 1].value(plan), term.value(plan))
      ratio.times_distributes(
        before[like].coefficient.value(),
        term.coefficient.value(),
        term.quantity.value(plan),
      )
    }
  }
}
