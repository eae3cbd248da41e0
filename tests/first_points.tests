// A simplex is built by stepping along one parameter at a time, and the others stay exactly put.
import random

import neldermead { Options, Parameter, Search }
import ./inputs { free }
import ./scores { basin }

// Returns the points after the start that build the first simplex.
fn first_steps(parameters: [Parameter]) -> List<List<F64>> {
  var search = Search(parameters), points = List<List<F64>>()
  while points.size <= parameters.size and search.ask() is some(point) {
    points.push(point)
    search.tell(1.0)
  }

  points[1..]
}

test "a parameter that's within a step of a bound stays put while another moves" {
  parameters = [
    Parameter { start: 1.0, step: 0.5, low: 0.0, high: 3.0 },
    Parameter { start: 2.0, step: 3.0, low: 0.0, high: 10.0 },
  ]

  expect first_steps(parameters) == [[1.5, 2.0], [1.0, 5.0]]
}

test "a start that's tiny beside its step isn't rounded to the bound" {
  parameters = [free, Parameter { start: 1e-40, step: 1.0, low: 0.0 }]
  expect first_steps(parameters) == [[1.0, 1e-40], [0.0, 1.0]]
}

test "a step may land on a bound" {
  step = each(2.0, -2.0)
  expect first_steps([Parameter { start: step, step, low: -4.0, high: 4.0 }]) == [[2.0 * step]]
}

// Its step is often long enough to reach a bound, or to be cut. Some have no bound, or are fixed.
fn any_parameter(edit rng: random.Rng) -> Parameter {
  start = 20.0 * rng.float() - 10.0
  Parameter {
    start,
    step: (0.01 + 3.0 * rng.float()) * [1.0, -1.0][rng.below(2)],
    low: start - [0.0, rng.float(), 5.0 * rng.float(), F64.infinity()][rng.below(4)],
    high: start + [0.0, rng.float(), 5.0 * rng.float(), F64.infinity()][rng.below(4)],
  }
}

// Where NOTES.md says that a step from `value` ends.
fn stepped(value: F64, parameter: Parameter) -> F64 {
  Parameter { step, low, high, .. } = parameter
  half = (high - low) / 2.0
  cut = step.clamp(-half, half)
  if low <= value + cut <= high { value + cut } else { value - cut }
}

// Scores the points that build a simplex around `origin`, and checks each one.
fn expect_steps_from(origin: [F64], edit search: Search) {
  for moved, parameter in copy search.parameters {
    if parameter.low == parameter.high { continue }
    point = search.ask() else panic("the simplex isn't built yet")
    for i, value in point {
      if i == moved {
        expect value.is_near(stepped(origin[i], parameter), 1e-13)
      } else {
        expect value == origin[i]
      }
    }

    search.tell(bowl_at_ones(point))
  }
}

fn bowl_at_ones(point: [F64]) -> F64 { basin(:bowl, point, point.map(_ => 1.0)) }

test "each simplex begins with a step along each free parameter, in order" (seed: u16) {
  var rng = random.new(seed)
  parameters = List.filled_by(1 + rng.below(4), _ => any_parameter(edit rng))
  var search = Search(parameters, Options { tolerance: 0.05 })
  start = search.ask() else panic("a search begins with its start")
  expect start == parameters.map(parameter => parameter.start)
  search.tell(bowl_at_ones(start))
  expect_steps_from(start, edit search)

  while search.ask() is some(point) {
    restarts = search.restarts
    search.tell(bowl_at_ones(point))
    if search.restarts > restarts and search.best is some(best) {
      expect_steps_from(best.point, edit search)
    }
  }
}
