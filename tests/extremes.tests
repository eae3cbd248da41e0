// The rules in NOTES.md, under extreme setups and scores that follow no function.
import random
import sim

import neldermead { Options, Parameter, minimise }
import ./inputs { any_number, sizes }
import ./recording { second_value }
import ./rules { checked_run }

const odd_scores = [F64.nan(), F64.infinity(), -F64.infinity(), 0.0, -0.0, F64.max_value()]

fn any_sound_parameter() -> Parameter {
  ordered = [any_number(), any_number(), any_number()].sorted()
  start = ordered[1]
  Parameter {
    start,
    step: max(sim.one_of(sizes), max(start.abs() * 1e-15, 5e-324)) * sim.one_of([1.0, -1.0]),
    low: sim.one_of([ordered[0], -F64.infinity()]),
    high: sim.one_of([ordered[2], F64.infinity()]),
  }
}

test "every point is within bounds, and the answer is always the best so far" (seed: u16) {
  parameters = List.filled_by(1 + Sim.below(4), _ => any_sound_parameter())
  options = Options { tolerance: sim.one_of([0.0, 0.01, 0.5]), max_evaluations: 1 + Sim.below(150) }
  var rng = random.new(seed)

  // The scores drift down, so that the best point keeps changing after a restart.
  run = checked_run(parameters, options, turn => {
    if rng.below(4) == 0 { odd_scores[rng.below(6)] } else { F64(rng.below(20) - turn) }
  })

  // Only numbers near the largest float have an excuse for overflowing this soon.
  if parameters.all(each => each.start.abs() < 1e300 and each.step.abs() < 1e300) {
    expect run.outcome.stop_reason != :overflowed
  }
}

// Returns the float that's `count` floats above `value`, or below it if `count` is negative.
fn floats_from(value: F64, count: Int) -> F64 {
  var reached = value
  for _ in 0..count.abs() {
    reached = reached.nextafter(F64.infinity().copysign(F64(count)))
  }

  reached
}

test "no setup that's accepted stops at the top of a slope" {
  start = each(sizes) * each(1.0, -1.0)
  downhill = each(1, -1)
  bottom = floats_from(start, 40 * downhill)
  gap = (floats_from(start, downhill) - start).abs()
  step = each(0.6, 1.0, 1.4, 2.0, 3.0, 30.0) * gap * each(1.0, -1.0)
  behind = each(start, -F64(downhill) * F64.infinity())
  ahead = each(bottom, F64(downhill) * F64.infinity())
  parameter = Parameter { start, step, low: min(behind, ahead), high: max(behind, ahead) }

  // Beside the largest float, a search may stop as `:overflowed`.
  if parameter.fault() is not none or start.abs() == F64.max_value() { return }

  outcome = minimise([parameter], point => (point[0] - bottom).abs())
  expect outcome.best.point[0].is_near(bottom, 2.0 * gap)
}

// A simplex of neighbouring floats counts as collapsed, so it would stop without searching.
test "the first step goes further than the next float, wherever the bounds leave room" {
  start = each(sizes) * each(1.0, -1.0)
  step = each(sizes[..] + [start * F64.epsilon()]) * each(1.0, -1.0)
  for low in [start, floats_from(start, -8), F64.min_value(), -F64.infinity()] {
    for high in [start, floats_from(start, 8), F64.max_value(), F64.infinity()] {
      parameter = Parameter { start, step, low, high }
      has_room = [-8, 8].any(count => parameter.allows(floats_from(start, count)))
      if parameter.fault() is not none or not has_room { continue }

      match second_value(parameter) {
        some(value) => expect not (floats_from(start, -1) <= value <= floats_from(start, 1))
        none => expect max(start.abs(), step.abs()) >= 1e308
      }
    }
  }
}

test "a step of one float from 1e16 is lengthened to two" {
  expect second_value(Parameter { start: 1e16, step: 2.0 }) == 1e16 + 4.0
}

// The nudge puts some starts on each side of a power of two, where the gap between floats changes.
test "a tiny step is lengthened to between two and four floats" (drawn: F64) {
  set_time_limit(120s)
  size = each(drawn.abs(), 0.0, F64.smallest_normal(), 1.0, 1.9, 1e16, 1e308)
  nudge = each(-3, -1, 0, 1)
  start = floats_from(size, nudge) * each(1.0, -1.0)
  direction = each(1, -1)
  if not (floats_from(start.abs(), 4) < F64.infinity()) { return }

  gap = floats_from(start.abs(), 1) - start.abs()
  reached = second_value(Parameter { start, step: gap * F64(direction) })
  expect [2, 3, 4].any(count => reached == floats_from(start, count * direction))
}

test "a step of 1e308 with no room to land is shortened, and still goes up" {
  reached = second_value(Parameter { start: 1.2e308, step: 1e308, low: 1e308 })
  expect reached is some(value) and 1.598e308 < value < 1.599e308
}
