import system { FakeLog, FakeStdout }

test "the demo tells its story" {
  var stdout = FakeStdout.new()
  code = with Console = edit stdout, Log = FakeLog.new() { main() }
  expect code == 0
  expect stdout.out.utf8_lossy().lines() == [
    "The well feeds: farm, pump, town",
    "With the pump off: farm",
    "By wide pipes alone: pump, town",
    "Upstream of the town: booster, pump, valve, well",
    "The town absorbs the farm",
    "Pipes into the town: 2",
    "Asking about the farm: node 3 isn't in the graph",
    "After compacting, the main starts at the booster",
  ]
}
