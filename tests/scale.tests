// What the tests of large models share.

import tasks

pub fn counting_to(last: Size) -> List<Int> { List.filled_by(last, at => at + 1) }

// Fails if the work takes 10 seconds or 500 MB.
pub fn cheaply<E: Copy>(work: fn() fails E) {
  tasks.isolated(limits: tasks.Limits { cpu: :total(10s), memory: 500_000_000 }, () => work())
}
