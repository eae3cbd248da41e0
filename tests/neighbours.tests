// A search with notches looks one notch each way before it stops, and carries on if that's better.
import random

import neldermead { Options, Parameter, Stop }
import ./inputs { free, whole }
import ./recording { record }
import ./scores { basin }

test "a count and a smooth parameter are tuned together" {
  turns = Parameter { start: 3.0, step: 2.0, low: 1.0, high: 20.0, notch: 1.0 }
  smooth = Parameter { start: 1.0, step: 0.5, low: 0.0, high: 10.0 }
  run = record([turns, smooth], at => basin(:bowl, at, [7.3, 2.345]))
  x = run.outcome.best.point[1]
  expect run.outcome.best.point[0] == 7.0 and x.is_near(2.345, 0.001)
  expect run.points.has([6.0, x]) and run.points.has([8.0, x]) and not run.has_repeats()
}

test "it carries on from a better neighbour, and that isn't a restart" {
  options = Options { max_restarts: each(0, 3) }
  run = record([whole, whole], at => if at == [-1.0, 0.0] { 0.0 } else { 1.0 }, options)
  expect run.outcome.best.point == [-1.0, 0.0]
  expect run.outcome.stop_reason == :settled and run.outcome.restarts == 0
  expect [[-2.0, 0.0], [-1.0, -1.0], [-1.0, 1.0]].all(point => run.points.has(point))
}

test "it hasn't settled until the last neighbour has been tried" {
  needed = record([whole, whole], _ => 1.0).points.size
  run = record([whole, whole], _ => 1.0, Options { max_evaluations: needed - 1 })
  expect run.outcome.stop_reason == :out_of_evaluations
}

test "it finds a valid score that's one notch from an invalid start" {
  run = record([whole, whole], at => if at == [0.0, -1.0] { 5.0 } else { F64.nan() })
  expect run.outcome.best.score == 5.0 and run.outcome.stop_reason == :settled
}

// One simplex for all three collapses at the edge of a setting, with x still 10 from its best.
test "a smooth parameter isn't left behind when the settings have been chosen" {
  parameters = [
    Parameter { ..whole, start: 8.0, low: -20.0, high: 20.0 },
    Parameter { start: 1.0, step: 0.3 },
    Parameter { ..whole, start: -17.0 },
  ]

  targets = [-1.6572786491008173, -4.7874350805089385, 19.1788596050146]
  weights = [5.497882989047975, 0.10207932475698797, 5.712484716809017]
  options = Options { max_restarts: each(0, 3) }
  point = record(parameters, at => basin(:bowl, at, targets, weights), options).outcome.best.point
  expect point[0] == -2.0 and point[1].is_near(-4.787435, 1e-5) and point[2] == 19.0
}

test "with both kinds, it hasn't settled until a fresh simplex confirms the smooth parameter" {
  (max_restarts, reason) = each((0, Stop.collapsed), (1, Stop.settled))
  options = Options { max_restarts }
  outcome = record([whole, free], at => at[0].abs() + (at[1] - 0.4).powi(2), options).outcome
  expect outcome.stop_reason == reason and outcome.restarts == max_restarts
}

// No better setting can hide diagonally, since each parameter adds its own term.
test "it finds the bottom of any bowl of whole numbers and smooth ones" (seed: u16) {
  var rng = random.new(seed)
  parameters = List.filled_by(1 + rng.below(3), i => {
    bound = [20.0, F64.infinity()][rng.below(2)]
    Parameter {
      start: F64(rng.below(41) - 20),
      step: [0.3, 1.0, -2.0, 7.0][rng.below(4)],
      low: -bound,
      high: bound,
      notch: if i > 0 and rng.below(3) == 0 { none } else { 1.0 },
    }
  })

  targets = parameters.map(_ => 40.0 * rng.float() - 20.0)
  weights = parameters.map(_ => F64.pow(10.0, 2.0 * rng.float() - 1.0))
  outcome = record(parameters, at => basin(:bowl, at, targets, weights)).outcome
  expect outcome.stop_reason == :settled
  for i, target in targets {
    if parameters[i].notch is none {
      expect outcome.best.point[i].is_near(target, 1e-4)
    } else {
      expect outcome.best.point[i] == target.round()
    }
  }
}
