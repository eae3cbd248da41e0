// A search that mixes notched and smooth parameters doesn't refine far past its tolerance. Each
// minimum here is at 0, where floats are so fine that a simplex could be halved a thousand times.
import neldermead { Options, Parameter }
import ./recording { record }

const count = Parameter { start: 0.0, step: 1.0, low: 0.0, high: 10.0, notch: 1.0 }
const free = Parameter { start: 0.0, step: 1.0 }

// A power of 2 makes a bowl, and a power of 1 makes a funnel.
fn dip(at: [F64], best_count: F64, power: Int) -> F64 {
  (at[0] - best_count).abs().powi(power) + at[1].abs().powi(power)
}

test "it stops soon after it finds the bottom, when the count's best setting is on a bound" {
  (tolerance, distance, trials) = each((0.1, 0.1, 150), (1e-6, 0.001, 400))
  power = each(2, 1)
  parameters = [Parameter { ..count, start: 7.0 }, Parameter { ..free, start: 5.0 }]
  run = record(parameters, at => dip(at, 10.0, power), Options { tolerance })
  best = run.outcome.best.point
  expect run.outcome.stop_reason == :settled and run.points.size <= trials
  expect best[0] == 10.0 and best[1].is_near(0.0, distance)
}
