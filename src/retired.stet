// Keeps a model's names steady when its bounds change.
//
// Helpers are derived from bounds. So once a bound has changed, `Model.rewritten` makes new ones
// for each file, after all of the variables, and those that the model holds are *retired*. A
// retired helper is in no program and no text. It only still counts in choosing names:
//
// 1. It keeps its turn. If the helper `load.max` made a later variable `load.max.2`, that variable
//    is still `load.max.2`, so an earlier file's answer is read the same way.
// 2. It passes its name on to a new helper with the same label. Otherwise `gap.max` would become
//    `gap.max.2`, and two files of one model would differ in every helper.

import ./columns { Column }
import ./names { are_distinct, are_legal, unique_names }

internal type RetiredHelpers {
  // Each one's label, by the column that it had in the model.
  labels: Map<Size, Text> = Map(),
}

// Retires each helper among a model's columns.
internal fn RetiredHelpers.among(columns: [Column]) -> RetiredHelpers {
  var retired = RetiredHelpers {}
  for at, column in columns {
    if column is :helper(helper) { retired.labels[at] = helper.label }
  }

  retired
}

// Returns a name for each of a program's labels, which begin with those of its columns.
internal fn RetiredHelpers.names_for(
  self,
  take labels: List<Text>,
  columns: [Column],
) -> List<Text> {
  claim result.size == labels.size, are_distinct(result), are_legal(result)

  if @labels.is_empty() { return unique_names(labels) }

  count = labels.size
  var all_names = unique_names(@put_back_into(labels))
  @pass_on(edit all_names, columns)
  @move_to_end(edit all_names)
  all_names.truncate(count)
  all_names
}

fn RetiredHelpers.put_back_into(self, take labels: List<Text>) -> List<Text> {
  claim result.size >= labels.size

  var all_labels = List<Text>()
  all_labels.reserve(labels.size + @labels.size)
  for label in take labels {
    while @labels.get(all_labels.size) is some(retired) { all_labels.push(retired) }
    all_labels.push(label)
  }

  all_labels
}

fn RetiredHelpers.pass_on(self, edit all_names: List<Text>, columns: [Column]) {
  proved require are_distinct(all_names), are_legal(all_names)
  claim all_names.size == old all_names.size, are_distinct(all_names), are_legal(all_names)

  // Where each label's spare names are, in the order that they were given out.
  var spares = Map<Text, Deque<Size>>()
  for at, label in @labels { spares.get_or_insert(label, Deque()).push_back(at) }

  for at, column in columns {
    :helper(helper) = column else continue
    edit places = spares.get(helper.label) else continue
    spare = places.pop_front() else panic("a label keeps its spare names")

    // A new helper comes after all of the retired ones.
    all_names.swap(spare, @labels.size + at)

    // The name that it gave up goes to a later helper, so that no suffix is skipped.
    places.push_back(spare)
  }
}

// The names that don't belong to retired helpers keep their order.
fn RetiredHelpers.move_to_end(self, edit all_names: List<Text>) {
  proved require are_distinct(all_names), are_legal(all_names)
  claim all_names.size == old all_names.size, are_distinct(all_names), are_legal(all_names)

  var kept = 0
  for at in 0..all_names.size {
    if @labels.has(at) { continue }
    all_names.swap(kept, at)
    kept += 1
  }
}
