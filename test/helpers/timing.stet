// Prints how long a run took, and panics unless that's under the limit.
pub fn timed(name: Str, limit: Duration, run: fn()) {
  start = Clock.monotonic()
  run()
  took = Clock.monotonic() - start
  Console.print("{name}: {took.ms()} ms")
  if took >= limit { panic("that was too slow") }
}
