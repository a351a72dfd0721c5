// What the scripts beside this file measure and check with.

import unix { Process }

data UsageUnknown {}
data Failed { what: Text }

pub fn check(holds: Bool, what: Str) {
  if not holds { fail Failed { what } }
}

// The most memory that the process has held so far.
pub fn peak_bytes() -> Int {
  :ok(_, _, peak) = Process.resource_usage() else fail UsageUnknown {}
  peak
}

// The processor time that some work takes, which other programs disturb less than they do a clock.
pub fn time_of<F>(work: fn() fails F) -> Duration {
  before = time_used()
  work()
  time_used() - before
}

fn time_used() -> Duration {
  :ok(user, system, _) = Process.resource_usage() else fail UsageUnknown {}
  1us * (user + system)
}
