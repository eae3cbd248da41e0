// The rules in NOTES.md for searches with notches, under scores that follow no function.
import random

import neldermead { Options, Parameter, Stop }
import ./inputs { any_number, sizes }
import ./recording { Recording }
import ./rules { checked_run, count_to, setting }

fn varies_notches(parameters: [Parameter]) -> Bool {
  parameters.any(each => {
    each.low < each.high
      and each.notch is some(notch)
      and [-1.0, 1.0].any(k => setting(each, notch, k) is some(value) and value != each.start)
  })
}

// The scores may drift down, and most of them may be invalid.
fn run_on_noise(parameters: [Parameter], options: Options, seed: Int) -> Recording {
  var rng = random.new(seed)
  drift = rng.below(2)
  invalid_tenths = [0, 3, 9][rng.below(3)]
  checked_run(parameters, options, turn => {
    is_valid = rng.below(10) >= invalid_tenths
    score = F64(rng.below(20) - drift * turn)
    if is_valid { score } else { F64.nan() }
  })
}

fn expect_rules(parameters: [Parameter], options: Options, seed: Int) -> Stop {
  run = run_on_noise(parameters, options, seed)
  reason = run.outcome.stop_reason
  if not varies_notches(parameters) { return reason }
  expect not run.has_repeats()

  // One more evaluation is used exactly when the search said that it was out of them.
  longer =
    run_on_noise(parameters, Options { ..options, max_evaluations: run.points.size + 1 }, seed)
  expect (longer.points.size > run.points.size) == (reason == :out_of_evaluations)
  if reason is not :settled | :collapsed { return reason }

  best = run.outcome.best.point
  for i, parameter in parameters {
    notch = parameter.notch else continue
    k = count_to(best[i], parameter, notch) else continue
    for value in [k - 1.0, k + 1.0].filter_map(other => setting(parameter, notch, other)) {
      expect run.points.has(best[..i] + [value] + best[i + 1..])
    }
  }

  reason
}

// Any point that one search asks for has to be a usable guess for another, and be tried unchanged.
fn expect_rules_with_guesses(parameters: [Parameter], edit rng: random.Rng) -> Stop {
  earlier = run_on_noise(parameters, any_options(edit rng), rng.below(1_000_000)).points
  guesses = List.filled_by(1 + rng.below(8), _ => earlier[rng.below(earlier.size)])
  var opening: List<List<F64>> = [earlier[0]]
  for guess in guesses {
    if not (varies_notches(parameters) and opening.has(guess)) { opening.push(guess) }
  }

  options = Options { ..any_options(edit rng), guesses }
  seed = rng.below(1_000_000)
  run = run_on_noise(parameters, options, seed)
  expect run.points.first_items(opening.size) == opening.first_items(options.max_evaluations)
  if run.points.size < opening.size { expect run.outcome.stop_reason == :out_of_evaluations }
  expect_rules(parameters, options, seed)
}

fn any_options(edit rng: random.Rng) -> Options {
  Options {
    tolerance: [0.0, 0.01, 0.9][rng.below(3)],
    max_evaluations: 1 + rng.below([15, 120][rng.below(2)]),
    max_restarts: [0, 1, 1_000_000_000][rng.below(3)],
  }
}

test "the rules hold for ordinary dials" (seed: u16) {
  var rng = random.new(seed)
  parameters = List.filled_by(1 + rng.below(4), _ => {
    notch = [0.1, 1.0, 25.0, rng.float() + 0.01][rng.below(4)]
    start = notch * [0.0, 3.0, 100.0 * rng.float()][rng.below(3)]
    reaches = [0.0, 0.5, 0.9999995, 1.0, 3.0000005, 9.0 * rng.float(), F64.infinity()]
    Parameter {
      start,
      step: notch * [0.01, 1.0, 2.5, 40.0][rng.below(4)] * [1.0, -1.0][rng.below(2)],
      low: start - notch * reaches[rng.below(7)],
      high: start + notch * reaches[rng.below(7)],
      notch: if rng.below(4) == 0 { none } else { notch },
    }
  })

  expect expect_rules(parameters, any_options(edit rng), rng.below(1_000_000)) != :overflowed
  expect expect_rules_with_guesses(parameters, edit rng) != :overflowed
}

test "the rules hold for extreme dials" (seed: u16) {
  var rng = random.new(seed)
  parameters = List.filled_by(1 + rng.below(3), _ => {
    ordered = List.filled_by(3, _ => any_number()).sorted()
    least = max(ordered[1].abs() * F64.epsilon(), 5e-324)
    step = any_number()
    Parameter {
      start: ordered[1],
      step: max(step.abs(), least).copysign(step),
      low: [ordered[0], -F64.infinity()][rng.below(2)],
      high: [ordered[2], F64.infinity()][rng.below(2)],
      notch: if rng.below(4) == 0 { none } else { max(sizes[rng.below(10)], least) },
    }
  })

  reason = expect_rules(parameters, any_options(edit rng), rng.below(1_000_000))
  reason_with_guesses = expect_rules_with_guesses(parameters, edit rng)

  // Only numbers near the largest float have an excuse for overflowing this soon.
  if parameters.all(
    each => [each.start, each.step, each.notch else 0.0].all(x => x.abs() < 1e300)
  ) {
    expect reason != :overflowed and reason_with_guesses != :overflowed
  }
}
