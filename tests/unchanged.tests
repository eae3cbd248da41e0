// Searches ask for exactly the points that were recorded. No rule fixes those points, so these
// tests are only here to stop them from changing by accident. A new draw would change a hash, so
// add a new recording instead of editing an old one.
import random

import neldermead { Options, Outcome, Parameter, Search }
import ./inputs { whole }
import ./scores { any_bowl_or_funnel, basin }

fn recorded_parameter(edit rng: random.Rng) -> Parameter {
  start = 20.0 * rng.float() - 10.0
  Parameter {
    start,
    step: [0.1, -1.0, 3.0, 1e307][rng.below(4)],
    low: start - [0.0, rng.float(), 9.0, F64.infinity()][rng.below(4)],
    high: start + [0.0, rng.float(), 9.0, F64.infinity()][rng.below(4)],
  }
}

fn mix(hash: u64, number: u64) -> u64 { (hash ^ number ^ (hash >> 29)) *% 0x100000001b3 }

fn mix_point(hash: u64, point: [F64]) -> u64 {
  var mixed = hash
  for value in point { mixed = mix(mixed, value.bits()) }
  mixed
}

// Runs a search, and adds its points, answer, stop reason and count of restarts to the hash.
fn hashed_run(
  edit hash: u64,
  parameters: [Parameter],
  options: Options,
  score_of: fn([F64]) -> F64,
) -> Outcome {
  var search = Search(parameters, options)
  outcome = search.run(point => {
    hash = mix_point(hash, point)
    score_of(point)
  })

  hash = mix_point(hash, outcome.best.point)
  hash = mix(mix(hash, u64(Int(outcome.stop_reason))), u64(outcome.restarts))
  outcome
}

type Kind = smooth | notched | mixed

// Each guess is a few whole notches from the start, so some are repeats.
fn any_guesses(parameters: [Parameter], edit rng: random.Rng) -> List<List<F64>> {
  List.filled_by(1 + rng.below(5), _ => parameters.map(parameter => {
    value = parameter.start + F64(rng.below(7) - 3) * (parameter.notch else 0.7)
    if parameter.allows(value) { value } else { parameter.start }
  }))
}

fn hash_of_500_searches(kind: Kind, has_guesses: Bool = false) -> u64 {
  var rng = random.new(1), hash: u64 = 0
  for _ in 0..500 {
    parameters = List.filled_by(rng.below(4) + if kind == :mixed { 2 } else { 1 }, _ => {
      has_notch = kind == :notched or (kind == :mixed and rng.below(2) == 0)
      notch = if has_notch { [0.1, 0.5, 2.0][rng.below(3)] } else { none }
      Parameter { ..recorded_parameter(edit rng), notch }
    })

    options = Options {
      tolerance: [0.0, 1e-6, 0.05, 0.9][rng.below(4)],
      max_evaluations: 1 + rng.below([20, 600][rng.below(2)]),
      max_restarts: rng.below(4),
      guesses: if has_guesses { any_guesses(parameters, edit rng) } else { [] },
    }

    target = 10.0 * rng.float()
    noise = [0.0, 0.5][rng.below(2)]
    cutout = 600.0 * rng.float()
    _ = hashed_run(edit hash, parameters, options, point => {
      score = point.sum(value => (value - target) * (value - target)) + noise * rng.float()
      if score > cutout { F64.nan() } else { score }
    })
  }

  hash
}

test "500 smooth searches go as they were recorded" {
  expect hash_of_500_searches(:smooth) == 15432988066557749428
}

test "500 searches with a notch in every parameter go as they were recorded" {
  expect hash_of_500_searches(:notched) == 4305634347118115793
}

test "500 searches that mix notched and smooth parameters go as they were recorded" {
  expect hash_of_500_searches(:mixed) == 1121392804224595384
}

test "500 smooth searches with guesses go as they were recorded" {
  expect hash_of_500_searches(:smooth, has_guesses: true) == 17338537094707734536
}

test "500 notched searches with guesses go as they were recorded" {
  expect hash_of_500_searches(:notched, has_guesses: true) == 5800208869998381444
}

test "500 mixed searches with guesses go as they were recorded" {
  expect hash_of_500_searches(:mixed, has_guesses: true) == 383843606549139728
}

// Round numbers and distant bottoms make a simplex crawl, leap and refine too far, which the
// searches above seldom do.
test "200 long mixed searches go as they were recorded" {
  set_time_limit(120s)
  var rng = random.new(1), hash: u64 = 0
  for _ in 0..200 {
    parameters = List.filled_by(2 + rng.below(3), i => Parameter {
      start: F64(rng.below(4)),
      step: [0.5, 1.0, 2.0, -3.0][rng.below(4)],
      notch: if i == 0 or (i > 1 and rng.below(3) == 0) { 1.0 } else { none },
    })

    bottom = parameters.map(_ => [0.0, 2.5, -1e4, 5e5, 1e6][rng.below(5)])
    widths = bottom.map(value => [1.0, max(1.0, value.abs())][rng.below(2)])
    shape = any_bowl_or_funnel(edit rng)
    options = Options { tolerance: [1e-6, 0.01][rng.below(2)] }
    _ = hashed_run(edit hash, parameters, options, at => basin(shape, at, bottom, widths: widths))
  }

  expect hash == 2722481144680575976
}

// In some of these, a thin simplex creeps sideways until it has made too many moves.
test "searches of a funnel of equal slopes go as they were recorded" {
  var hash: u64 = 0
  for start in [0.0, 1.0, 2.0, 3.0] {
    for far in [1e5, 5e5, -1e6] {
      parameters = [whole, Parameter { start, step: 1.0 }]
      _ = hashed_run(edit hash, parameters, Options {}, at => {
        basin(:funnel, at, [far, far / 2.0])
      })
    }
  }

  expect hash == 14825922620751243201
}

// The last evaluation then falls on each guess, collapse, restart and overflow. A step of 1e307
// overflows within a few trials.
test "200 short searches go as they were recorded, under every limit on evaluations" {
  set_time_limit(120s)
  var rng = random.new(1), hash: u64 = 0
  for _ in 0..200 {
    parameters = List.filled_by(rng.below(3), _ => {
      notch = if rng.below(2) == 0 { 2.0 } else { none }
      Parameter { ..recorded_parameter(edit rng), notch }
    })

    guesses = if rng.below(2) == 0 { any_guesses(parameters, edit rng) } else { [] }
    options = Options { tolerance: 0.3, max_restarts: rng.below(3), guesses }
    slope = [1.0, -1.0, F64.nan()][rng.below(3)]
    for max_evaluations in 1..=60 {
      outcome = hashed_run(edit hash, parameters, Options { ..options, max_evaluations }, point => {
        slope * point.sum(value => (value - 3.0).abs() / 4.0)
      })

      if outcome.evaluations < max_evaluations { break }
    }
  }

  expect hash == 10034870708623416403
}
