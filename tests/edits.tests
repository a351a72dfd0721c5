import random
import ./model { Step, Trial }

// Each check asks about every handle so far, so a longer list is too much for the test runner. The
// second test makes the long runs.
type Steps = List<Step> where it.size <= 64

test "a graph agrees with the plain one after each step" (steps: Steps) {
  var trial = Trial {}
  for step in steps {
    trial.apply(step)
    trial.expect_agreement()
  }
}

test "a graph agrees with the plain one through a long run of edits" (seed: u64) {
  var trial = Trial {}, rng = random.new(seed)
  for _ in 0..15 {
    for _ in 0..10 { trial.apply(model.random_step(edit rng)) }
    trial.expect_agreement()
  }
}
