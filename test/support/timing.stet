// How every script times a call.

// Makes the call, and prints how long it took.
pub fn timed<T, E>(title: Str, call: fn() -> T fails E) -> (T, Duration) {
  began = Clock.monotonic()
  answer = call()
  taken = Clock.monotonic() - began
  Console.print("{title}: {taken}")
  (answer, taken)
}

// The same, but it panics if the call took longer than the limit.
pub fn timed_within<T, E>(limit: Duration, title: Str, call: fn() -> T fails E) -> T {
  (answer, taken) = timed(title, call)
  if taken > limit { panic("it took too long") }
  answer
}
