// A search that mixes notched and smooth parameters doesn't refine far past its tolerance. Each
// minimum here is at 0, where floats are so fine that a simplex could be halved a thousand times.
import random

import neldermead { Options, Parameter, minimise }
import ./inputs { free, up_to_10 }
import ./recording { record }
import ./scores { Shape, any_bowl_or_funnel, basin }

test "it stops soon after it finds the bottom, when the count's best setting is on a bound" {
  (tolerance, distance, trials) = each((0.1, 0.1, 150), (1e-6, 0.001, 400))
  shape = each(Shape.bowl, Shape.funnel)
  parameters = [Parameter { ..up_to_10, start: 7.0 }, Parameter { ..free, start: 5.0 }]
  run = record(parameters, at => basin(shape, at, [10.0, 0.0]), Options { tolerance })
  best = run.outcome.best.point
  expect run.outcome.stop_reason == :settled and run.points.size <= trials
  expect best[0] == 10.0 and best[1].is_near(0.0, distance)
}

test "it stops soon, wherever it starts and whichever setting is best" {
  set_time_limit(120s)
  (tolerance, distance, trials) = each((0.1, 0.1, 250), (1e-6, 0.001, 600))
  shape = each(Shape.bowl, Shape.funnel)
  first = Parameter { ..up_to_10, start: F64(each(0..=10)) }
  for start in 1..=10 {
    for best_count in 0..=10 {
      parameters = [first, Parameter { ..free, start: F64(start) }]
      run = record(parameters, at => basin(shape, at, [F64(best_count), 0.0]), Options {
        tolerance,
      })

      best = run.outcome.best.point
      expect run.outcome.stop_reason == :settled and run.points.size <= trials
      expect best[0] == F64(best_count) and best[1].is_near(0.0, distance)
    }
  }
}

// A simplex stays wide in any parameter whose values tie: at a bound, on either side of the bottom,
// or because the parameter has no effect.
test "it doesn't keep refining one parameter while the scores tie in another" (seed: u16) {
  set_time_limit(120s)
  var rng = random.new(seed)
  for _ in 0..10 {
    kinds = [free, up_to_10] + List.filled_by(rng.below(2), _ => [free, up_to_10][rng.below(2)])
    parameters = kinds.map(kind => {
      Parameter { ..kind, start: F64(rng.below(11)), step: [0.5, 1.0, 2.0, -3.0][rng.below(4)] }
    })

    bottoms = kinds.map(kind => if kind == free { 0.0 } else { 0.5 * F64(rng.below(21)) })
    weights = List.filled_by(kinds.size, i => if i > 0 and rng.below(4) == 0 { 0.0 } else { 1.0 })
    shape = any_bowl_or_funnel(edit rng)
    tolerance = [0.1, 0.01, 1e-6][rng.below(3)]
    outcome = minimise(parameters, at => basin(shape, at, bottoms, weights), Options { tolerance })

    // A smooth parameter with no effect can drift, and so use up the restarts.
    expect outcome.stop_reason is :settled | :collapsed and outcome.evaluations <= 300 * kinds.size
    expect outcome.best.point[0].is_near(0.0, max(10.0 * tolerance, 0.001))
  }
}

// x's step is 100,000 times too long, so the valley is far narrower than the tolerance.
test "it still follows a narrow valley between two smooth parameters" {
  run = record(
    [up_to_10, free, free],
    at => {
      at[0].powi(2) + 100.0 * (1e5 * at[1] - at[2]).powi(2) + (at[2] - 8.0).powi(2)
    },
    Options { tolerance: 0.01 },
  )

  expect run.outcome.stop_reason == :settled and run.outcome.best.point[2].is_near(8.0, 0.1)
}
