import system { FakeLog, FakeStdout }

import ../tests/recording { Recording, record }

// A search of a fine grid gives the same reaction curve, and 0.34 as the motor's least error.
test "it fits the reaction and tunes the motor" {
  var stdout = FakeStdout.new()
  code = with Console = edit stdout, Log = FakeLog.new() { main() }
  expect code == 0
  expect stdout.out.utf8_lossy().lines() == [
    "Reaction: 2.50 mmol/L at 0.30 per minute",
    "Motor: P = 5.0, I = 3.5, error 0.35, after 25 trials",
  ]
}

fn motor_trials(start: F64, options: Options = Options {}) -> Recording {
  record([Parameter { ..gain, start }; 2], gains => run_motor(gains[0], gains[1]), options)
}

test "the motor settles at gains that can be set, having tried each of their neighbours" {
  Recording { points, outcome } = motor_trials(gain.start)
  expect outcome.stop_reason == :settled and outcome.best.point == [5.0, 3.5]
  expect outcome.best.score?.to_fixed(4) == "0.3466" and points.size <= 40
  for (p, i) in [(4.5, 3.5), (5.5, 3.5), (5.0, 3.0), (5.0, 4.0)] { expect points.has([p, i]) }
}

test "guesses rescue the motor from a start where the cutout always trips" {
  expect motor_trials(8.0).outcome.stop_reason == :no_valid_score

  Recording { points, outcome } = motor_trials(8.0, Options { guesses: [[2.0, 6.0], [4.0, 3.0]] })
  expect points[..5] == [[8.0, 8.0], [2.0, 6.0], [4.0, 3.0], [5.0, 3.0], [4.0, 4.0]]
  expect outcome.stop_reason == :settled and outcome.best.point == [5.0, 3.5] and points.size <= 30
}
