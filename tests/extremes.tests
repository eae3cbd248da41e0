// The rules in NOTES.md, under extreme setups and scores that follow no function.
import random
import sim

import neldermead { Options, Parameter, Search, Trial }

const sizes = [0.0, 5e-324, 1e-300, 0.1, 1.0, 1.0000000000000002, 3.0, 1e16, 1e308, F64.max_value()]
const odd_scores = [F64.nan(), F64.infinity(), -F64.infinity(), 0.0, -0.0, F64.max_value()]

fn any_number() -> F64 { sim.one_of(sizes) * sim.one_of([1.0, -1.0]) }

fn any_sound_parameter() -> Parameter {
  ordered = [any_number(), any_number(), any_number()].sorted()
  start = ordered[1]
  Parameter {
    start,
    step: max(sim.one_of(sizes), max(start.abs() * 1e-15, 5e-324)) * sim.one_of([1.0, -1.0]),
    low: sim.one_of([ordered[0], -F64.infinity()]),
    high: sim.one_of([ordered[2], F64.infinity()]),
  }
}

test "every point is within bounds, and the answer is always the best so far" (seed: u16) {
  parameters = List.filled_by(1 + Sim.below(4), _ => any_sound_parameter())
  options = Options { tolerance: sim.one_of([0.0, 0.01, 0.5]), max_evaluations: 1 + Sim.below(150) }
  var search = Search(parameters, options), rng = random.new(seed), trials = List<Trial>()
  while search.ask() is some(point) {
    expect point.size == parameters.size
    for i, value in point {
      expect value.is_finite() and parameters[i].low <= value <= parameters[i].high
    }

    // The scores drift down, so that the best point keeps changing after a restart.
    is_odd = rng.below(4) == 0
    score = if is_odd { odd_scores[rng.below(6)] } else { F64(rng.below(20) - trials.size) }
    search.tell(score)
    trials.push(Trial { point, score: if score.is_finite() { score } else { none } })

    lowest = trials.filter_map(trial => trial.score).min()
    expect search.best == trials.first_where(trial => trial.score == lowest)
  }

  expect search.evaluations == trials.size and 1 <= trials.size <= options.max_evaluations
  expect search.restarts <= options.max_restarts

  // Only numbers near the largest float have an excuse for overflowing this soon.
  if parameters.all(each => each.start.abs() < 1e300 and each.step.abs() < 1e300) {
    expect search.stop_reason() != :overflowed
  }
}
