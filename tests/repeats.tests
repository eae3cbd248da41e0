// A search that varies a notched parameter only asks for new points, and ends when there are none.
import neldermead { Options, Parameter, Stop }
import ./inputs { speed, whole }
import ./recording { record }
import ./scores { basin }

const switch = Parameter { ..whole, low: 0.0, high: 1.0 }
const notched_speed = Parameter { ..speed, notch: 25.0 }

const endless = Options {
  tolerance: 0.0,
  max_evaluations: 1_000_000_000,
  max_restarts: 1_000_000_000,
}

fn bowl_at_410(point: [F64]) -> F64 { basin(:bowl, point, [410.0]) }

test "it finds a speed in steps of 25, and the tolerance makes no difference" {
  run = record([notched_speed], bowl_at_410)
  expect run.points[1] == [1600.0] and not run.has_repeats()
  expect run.points.has([375.0]) and run.points.has([425.0])
  expect run.outcome.best.point == [400.0] and run.outcome.best.score == 100.0
  expect run.outcome.stop_reason == :settled
  expect record([notched_speed], bowl_at_410, Options { tolerance: each(0.0, 0.05, 0.9) }) == run
  expect record([notched_speed], bowl_at_410, Options { max_restarts: 0 }).outcome.best.point
    == [400.0]
}

test "it's only out of evaluations if it had a new point to ask for" {
  run = record([notched_speed], bowl_at_410)
  expect record([notched_speed], bowl_at_410, Options { max_evaluations: run.points.size }) == run

  max_evaluations = each(1..run.points.size)
  short = record([notched_speed], bowl_at_410, Options { max_evaluations })
  expect short.outcome.stop_reason == :out_of_evaluations
  expect short.points == run.points[..max_evaluations]
}

test "an overflow on the last evaluation leaves no new point to ask for" {
  run = record([whole], at => -at[0])
  expect run.outcome.stop_reason == :overflowed and not run.has_repeats()
  expect record([whole], at => -at[0], Options { max_evaluations: run.points.size }) == run
}

test "a restart that overflows at once is counted, even after the last evaluation" {
  parameter = Parameter {
    start: -1e308,
    step: F64.min_value(),
    low: -1.5e308,
    high: 1e308,
    notch: 5e307,
  }

  options = Options { max_evaluations: each(5, 6) }
  outcome = record([parameter], at => (at[0] / 4.0 + 1e307 / 4.0).abs(), options).outcome
  expect outcome.stop_reason == :overflowed and outcome.evaluations == 5 and outcome.restarts == 1
}

test "a restart that needs a new point isn't counted if there's no evaluation left for it" {
  parameters = [Parameter { ..whole, step: 7.0 }]
  needed = record(parameters, bowl_at_410, Options { max_restarts: 0 }).points.size
  spare = each(0, 1)
  outcome = record(parameters, bowl_at_410, Options { max_evaluations: needed + spare }).outcome
  expect outcome.stop_reason == :out_of_evaluations and outcome.restarts == spare
}

test "two switches end at once, whatever the limits" {
  (score, reason) = each((1.0, Stop.settled), (F64.nan(), Stop.no_valid_score))
  run = record([switch, switch], _ => score, endless)
  expect run.outcome.stop_reason == reason and run.outcome.best.point == [0.0, 0.0]
  expect 3 <= run.points.size <= 4 and not run.has_repeats()
}

test "no point is repeated beside a smooth parameter, after a restart or an invalid score" {
  smooth = Parameter { start: 0.0, step: 1.0, low: each(0.0, -F64.infinity()) }
  run = record([switch, smooth], at => {
    if at[1] > 3.0 { F64.nan() } else { at[0] + (at[1] - 2.75).abs() }
  }, endless)

  expect run.outcome.restarts > 0 and run.points.any(at => at[1] > 3.0)
  expect not run.has_repeats()
}
