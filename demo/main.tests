import system { FakeLog, FakeStdout }

// A search of a fine grid gives the same reaction curve, and 0.34 as the motor's least error.
test "it fits the reaction and tunes the motor" {
  var stdout = FakeStdout.new()
  code = with Console = edit stdout, Log = FakeLog.new() { main() }
  expect code == 0
  expect stdout.out.utf8_lossy().lines() == [
    "Reaction: 2.50 mmol/L at 0.30 per minute",
    "Motor: P = 5.3, I = 3.5, error 0.35, after 40 trials",
  ]
}
