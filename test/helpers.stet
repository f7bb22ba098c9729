// What the scripts for large graphs share.

pub fn timed<T, E>(job: Str, work: fn() -> T fails E) -> T fails E {
  start = Clock.monotonic()
  answer = work()
  Console.print("{job}: {Clock.monotonic() - start}")
  answer
}

pub fn timed_within<T, E>(limit: Duration, job: Str, work: fn() -> T fails E) -> T fails E {
  start = Clock.monotonic()
  answer = timed(job, work)
  if Clock.monotonic() - start >= limit { panic("{job} should take under {limit}") }
  answer
}

pub fn confirm(what: Str, holds: Bool) {
  if not holds { panic("wrong {what}") }
}

pub fn labels(node_count: Size, kind_count: Int) -> List<Text?> {
  List.filled_by(node_count, node => some("kind {node % kind_count}"))
}
