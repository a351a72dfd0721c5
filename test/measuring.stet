// What the scripts beside this file measure and check with.

import unix { Process }

data UsageUnknown {}
data Failed { what: Text }

pub fn check(holds: Bool, what: Str) {
  if not holds { fail Failed { what } }
}

// The most memory that the process has held so far.
pub fn peak_bytes() -> Int {
  :ok(_, _, peak) = Process.resource_usage() else fail UsageUnknown {}
  peak
}
