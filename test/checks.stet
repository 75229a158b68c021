// What the large scripts share: their size, and how they check and time each part.

pub const n = 1_000_000

// This is many times what any part needs, and far less than a quadratic step would.
const time_limit = 30s

pub fn check(holds: Bool, what: Str) {
  if not holds { panic("wrong: {what}") }
}

pub fn check_time(part: Str, start: MonotonicTime) {
  if Clock.monotonic() - start >= time_limit { panic("too slow: {part}") }
}

pub fn report(part: Str, start: MonotonicTime) {
  Console.print("{part}: {(Clock.monotonic() - start).ms()} ms")
  check_time(part, start)
}
