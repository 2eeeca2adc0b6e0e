// What the benchmarks share.

// The shortest of several runs, which is the one that other programs disturbed least.
internal fn best_time<E>(rounds: Int, work: fn() fails E) -> Duration fails E {
  var best = 1h
  for _ in 0..rounds {
    start = Clock.monotonic()
    work()
    best = min(best, Clock.monotonic() - start)
  }

  best
}
