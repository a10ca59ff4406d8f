// The time limit that the scripts beside this file share.

pub fn within_ten_seconds<E>(job: Str, work: fn() fails E) {
  start = Clock.monotonic()
  work()
  elapsed = Clock.monotonic() - start
  if elapsed >= 10s { panic("{job} took {elapsed}") }
}
