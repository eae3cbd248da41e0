// A search that mixes notched and smooth parameters doesn't waste its trials.
import neldermead { Options, Parameter }
import ./recording { record }

const count = Parameter { start: 0.0, step: 1.0, low: 0.0, high: 10.0, notch: 1.0 }
const free = Parameter { start: 0.0, step: 1.0 }

fn long_bowl(at: [F64], best_count: F64, distance: F64) -> F64 {
  (at[0] - best_count).powi(2) + (at[1] / distance - 1.0).powi(2) + (at[2] - 2.5).powi(2)
}

test "one of two smooth parameters goes a million steps" {
  run = record([count, free, free], at => long_bowl(at, 0.0, 1e6))
  best = run.outcome.best.point
  expect run.outcome.stop_reason == :settled and run.points.size <= 2000
  expect best[0] == 0.0 and best[1].is_near(1e6, 1.0) and best[2].is_near(2.5, 0.001)
}

test "it goes 10,000 steps, at a tight tolerance or a loose one" {
  options = Options { tolerance: each(1e-6, 0.01) }
  run = record([count, free, free], at => long_bowl(at, 5.0, 1e4), options)
  best = run.outcome.best.point
  expect run.outcome.stop_reason == :settled and run.points.size <= 2000
  expect best[0] == 5.0 and best[1].is_near(1e4, 1.0)
}
