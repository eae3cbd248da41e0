// A search that mixes notched and smooth parameters doesn't waste its trials.
import random

import neldermead { Options, Parameter, minimise }
import ./inputs { free, up_to_10 }
import ./recording { record }
import ./scores { Shape, any_bowl_or_funnel, basin, rosenbrock }

fn long_bowl(at: [F64], best_count: F64, distance: F64) -> F64 {
  basin(:bowl, [at[0], at[1] / distance, at[2]], [best_count, 1.0, 2.5])
}

test "one of two smooth parameters goes a million steps" {
  run = record([up_to_10, free, free], at => long_bowl(at, 0.0, 1e6))
  best = run.outcome.best.point
  expect run.outcome.stop_reason == :settled and run.points.size <= 2000
  expect best[0] == 0.0 and best[1].is_near(1e6, 1.0) and best[2].is_near(2.5, 0.001)
}

test "it goes 10,000 steps, at a tight tolerance or a loose one" {
  options = Options { tolerance: each(1e-6, 0.01) }
  run = record([up_to_10, free, free], at => long_bowl(at, 5.0, 1e4), options)
  best = run.outcome.best.point
  expect run.outcome.stop_reason == :settled and run.points.size <= 2000
  expect best[0] == 5.0 and best[1].is_near(1e4, 1.0)
}

test "it finds the bottom of a long bowl, whatever the count's start, step and best setting" {
  set_time_limit(120s)
  first = Parameter { ..up_to_10, start: F64(each(0..=10)), step: F64(each(1..=3)) }
  best_count = F64(each(0..=10))
  distance = each(1e4, 1e6)
  run = record([first, free, free], at => long_bowl(at, best_count, distance))
  expect run.outcome.stop_reason == :settled and run.points.size <= 2000
  expect run.outcome.best.score is some(score) and score < 1e-9
}

// A simplex often crawls along Rosenbrock's valley, and is replaced by a larger one.
test "it hasn't settled until it has tried one step from the answer in each smooth parameter" {
  x = Parameter { ..free, start: F64(each(-8..=8)) }
  y = Parameter { ..free, start: F64(each(-8..=8)) }
  run = record([up_to_10, x, y], at => at[0].powi(2) + rosenbrock(at[1..]), Options {
    tolerance: 0.01,
    max_restarts: 100,
  })

  expect run.outcome.stop_reason == :settled
  var stepped = run.outcome.best.point
  stepped[each(1, 2)] += 1.0
  expect run.points.any(point => [0, 1, 2].all(i => point[i].is_near(stepped[i], 0.01)))
}

// One parameter's part of a score, which is 0 at `bottom`, and 1 at `width` from there.
data Term { parameter: Parameter, bottom: F64, width: F64 }

// The numbers are round, since those are the ones that lead a simplex into a cycle of moves.
test "it doesn't crawl to the bottom of any bowl or funnel" (seed: u16) {
  set_time_limit(120s)
  var rng = random.new(seed)
  for _ in 0..5 {
    smooth_count = 1 + rng.below(3)
    var terms = List.filled_by(smooth_count + 1 + rng.below(2), i => {
      distance = [10.0, 10.0, 1e4, 1e6][rng.below(4)]
      reach = [2.0 * distance, F64.infinity()][rng.below(2)]
      parameter = Parameter {
        start: F64(rng.below(6)),
        step: [0.5, 1.0, 2.0, -3.0][rng.below(4)],
        low: -reach,
        high: reach,
        notch: if i < smooth_count { none } else { 1.0 },
      }

      bottom = distance * [-1.0, 0.0, 0.5, 1.0][rng.below(4)]
      Term { parameter, bottom, width: [1.0, distance][rng.below(2)] }
    })

    rng.shuffle(edit terms)

    // In a funnel of three smooth parameters, the method can stall, with or without notches.
    shape = if smooth_count == 3 { Shape.bowl } else { any_bowl_or_funnel(edit rng) }
    bottom = terms.map(term => term.bottom)
    widths = terms.map(term => term.width)
    outcome =
      minimise(terms.map(term => term.parameter), at => basin(shape, at, bottom, widths: widths))
    expect outcome.stop_reason == :settled and outcome.evaluations <= 250 * terms.size.pow(2)
    expect outcome.best.score is some(score) and score < shape.height(1e-5)
  }
}
