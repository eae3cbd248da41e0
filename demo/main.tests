import system { FakeLog, FakeStdout }

import neldermead { Outcome }

// A search of a fine grid gives the same reaction curve, and 0.34 as the motor's least error.
test "it fits the reaction and tunes the motor" {
  var stdout = FakeStdout.new()
  code = with Console = edit stdout, Log = FakeLog.new() { main() }
  expect code == 0
  expect stdout.out.utf8_lossy().lines() == [
    "Reaction: 2.50 mmol/L at 0.30 per minute",
    "Motor: P = 5.0, I = 3.5, error 0.35, after 25 trials",
  ]
}

test "the motor settles at gains that can be set, having tried each of their neighbours" {
  var points = List<List<F64>>()
  outcome = minimise([gain, gain], gains => {
    points.push(gains)
    run_motor(gains[0], gains[1])
  })

  expect outcome.stop_reason == :settled and outcome.best.point == [5.0, 3.5]
  expect outcome.best.score?.to_fixed(4) == "0.3466" and points.size <= 40
  for (p, i) in [(4.5, 3.5), (5.5, 3.5), (5.0, 3.0), (5.0, 4.0)] { expect points.has([p, i]) }

  var search = Search([gain, gain])
  for gains in points {
    expect search.ask() == gains
    search.tell(run_motor(gains[0], gains[1]))
  }

  expect search.stop_reason() == :settled
}

fn motor_trials(options: Options) -> (List<List<F64>>, Outcome) {
  too_high = Parameter { ..gain, start: 8.0 }
  var points = List<List<F64>>()
  outcome = minimise([too_high, too_high], gains => {
    points.push(gains)
    run_motor(gains[0], gains[1])
  }, options)

  var search = Search([too_high, too_high], options)
  for gains in points {
    expect search.ask() == gains
    search.tell(run_motor(gains[0], gains[1]))
  }

  expect search.best == outcome.best and search.stop_reason() == outcome.stop_reason
  (points, outcome)
}

test "guesses rescue the motor from a start where the cutout always trips" {
  expect motor_trials(Options {}).1.stop_reason == :no_valid_score

  (points, outcome) = motor_trials(Options { guesses: [[2.0, 6.0], [4.0, 3.0]] })
  expect points[..5] == [[8.0, 8.0], [2.0, 6.0], [4.0, 3.0], [5.0, 3.0], [4.0, 4.0]]
  expect outcome.stop_reason == :settled and outcome.best.point == [5.0, 3.5] and points.size <= 30
}
