// What the scripts beside this file measure and check with.

import unix { Process }

data UsageUnknown {}
data Failed { what: Text }

pub fn check(holds: Bool, what: Str) {
  if not holds { fail Failed { what } }
}

// The most memory that the process has held so far.
pub fn peak_bytes() -> Int {
  :ok(_, _, peak) = Process.resource_usage() else fail UsageUnknown {}
  peak
}

// The processor time that some work takes, which other programs disturb less than they do a clock.
pub fn time_of<F>(work: fn() fails F) -> Duration {
  before = time_used()
  work()
  time_used() - before
}

// Does some work, and prints how long it took.
pub fn print_time<F>(what: Str, work: fn() fails F) {
  took = time_of(work)
  Console.print("{what.pad_end(36)}{took.ms()} ms")
}

// Does the same for many rounds of work, but gives up as soon as the clock passes a limit.
pub fn print_time_within<F>(limit: Duration, what: Str, count: Size, round: fn(Size) fails F) {
  start = Clock.monotonic()
  print_time(what, () => {
    for n in 0..count {
      round(n)
      if n % 1000 == 0 { check(Clock.monotonic() - start < limit, "{what} is quick") }
    }
  })
}

fn time_used() -> Duration {
  :ok(user, system, _) = Process.resource_usage() else fail UsageUnknown {}
  1us * (user + system)
}
