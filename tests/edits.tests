import random
import ./model { Call, Trial }

// Each check asks about every handle so far, so a longer list is too much for the test runner. The
// second test makes the long runs.
type Calls = List<Call> where it.size <= 64

test "a graph agrees with the plain one after each call" (calls: Calls) {
  var trial = Trial {}
  for call in calls {
    trial.apply(call)
    trial.expect_agreement()
  }
}

test "a graph agrees with the plain one through a long run of edits" (seed: u64) {
  var trial = Trial {}, rng = random.new(seed)
  for _ in 0..15 {
    for _ in 0..10 { trial.apply(model.random_call(edit rng)) }
    trial.expect_agreement()
  }
}
