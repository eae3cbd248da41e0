// Searches whose parameters are all of one kind ask for exactly the points that were recorded.
import random

import neldermead { Options, Parameter, Search }

fn any_parameter(edit rng: random.Rng) -> Parameter {
  start = 20.0 * rng.float() - 10.0
  Parameter {
    start,
    step: [0.1, -1.0, 3.0, 1e307][rng.below(4)],
    low: start - [0.0, rng.float(), 9.0, F64.infinity()][rng.below(4)],
    high: start + [0.0, rng.float(), 9.0, F64.infinity()][rng.below(4)],
  }
}

fn mix(hash: u64, number: u64) -> u64 { (hash ^ number ^ (hash >> 29)) *% 0x100000001b3 }

// The hash covers every point, answer and stop reason.
fn hash_of_500_searches(has_notches: Bool) -> u64 {
  var rng = random.new(1), hash: u64 = 0
  for _ in 0..500 {
    parameters = List.filled_by(1 + rng.below(4), _ => {
      notch = if has_notches { [0.1, 0.5, 2.0][rng.below(3)] } else { none }
      Parameter { ..any_parameter(edit rng), notch }
    })

    options = Options {
      tolerance: [0.0, 1e-6, 0.05, 0.9][rng.below(4)],
      max_evaluations: 1 + rng.below([20, 600][rng.below(2)]),
      max_restarts: rng.below(4),
    }

    target = 10.0 * rng.float()
    noise = [0.0, 0.5][rng.below(2)]
    cutout = 600.0 * rng.float()
    var search = Search(parameters, options)
    outcome = search.run(point => {
      for value in point { hash = mix(hash, value.bits()) }
      score = point.sum(value => (value - target) * (value - target)) + noise * rng.float()
      if score > cutout { F64.nan() } else { score }
    })

    for value in outcome.best.point { hash = mix(hash, value.bits()) }
    hash = mix(mix(hash, u64(Int(outcome.stop_reason))), u64(outcome.restarts))
  }

  hash
}

// This was recorded before notches were added.
test "500 smooth searches go as they always have" {
  expect hash_of_500_searches(has_notches: false) == 15432988066557749428
}

// No rule holds these points fixed. This is here so that they don't change by accident.
test "500 searches with a notch in every parameter go as they were recorded" {
  expect hash_of_500_searches(has_notches: true) == 4305634347118115793
}
