import neldermead { Options, Parameter, Search, minimise }
import ./inputs { free }
import ./scores { basin }

fn one_dip(point: [F64]) -> F64 { basin(:bowl, point, [3.3]) }

// A sharp, bent valley whose lowest score is 0. A simplex tends to collapse partway along it.
fn crease(point: [F64]) -> F64 {
  var total = (point[0] - 2.0).abs()
  for i in 1..point.size { total += 10.0 * (point[i] - point[i - 1].sin()).abs() }
  total
}

// Returns a search that has just rebuilt its simplex for the first time.
fn restarted() -> Search {
  var search = Search([free])
  while search.restarts == 0 and search.ask() is some(point) { search.tell(one_dip(point)) }
  search
}

test "restarts get past a stall" {
  parameters = [Parameter { start: -1.0, step: 1.0 }; 4]
  stalled = minimise(parameters, crease, Options { max_restarts: 0 })
  expect stalled.stop_reason == :collapsed and stalled.restarts == 0
  expect stalled.best.score is some(score) and score > 0.1

  rescued = minimise(parameters, crease)
  expect rescued.restarts > 0 and rescued.best.score is some(score) and score < 1e-4
}

test "a restart begins a full step from the best point, and doesn't evaluate that again" {
  var search = restarted()
  best = search.best else panic("points were evaluated")
  expect search.ask() == [best.point[0] + 1.0]
}

test "a restart that finds only worse scores leaves the answer alone, and is the last" {
  var search = restarted()
  before = search.best
  score = each(100.0, F64.nan())
  outcome = search.run(_ => score)
  expect outcome.best == before and outcome.stop_reason == :settled and outcome.restarts == 1
}

test "it restarts no more often than it's allowed to" {
  // The minimum moves at each restart, so the search never settles.
  max_restarts = each(0, 1, 5)
  var search = Search([free], Options { max_restarts })
  while search.ask() is some(point) {
    search.tell(one_dip([point[0] - 2.0 * F64(search.restarts)]) - 100.0 * F64(search.restarts))
  }

  expect search.restarts == max_restarts and search.stop_reason() == :collapsed
}

test "a restart isn't counted if there's no evaluation left for it" {
  outcome = minimise([free], one_dip, Options { max_evaluations: restarted().evaluations })
  expect outcome.restarts == 0 and outcome.stop_reason == :out_of_evaluations
}

test "on a flat function, it settles at the start without a restart" {
  outcome = minimise([free, free], _ => 7.0)
  expect outcome.best.point == [0.0, 0.0]
  expect outcome.stop_reason == :settled and outcome.restarts == 0
}

// The first simplex stalls near 1e21, where adding a step of 1 changes nothing.
test "a restart gets past a stall that's too far away for the first step to matter" {
  parameters = [Parameter { start: 1.0, step: 1.0, low: 0.0 }; 2]
  outcome = minimise(parameters, point => {
    (point[0].ln() - F64.ln(6e23)).powi(2) + (point[1].ln() - F64.ln(1e18)).powi(2)
  })

  expect outcome.best.point[0].is_near(6e23, 6e17) and outcome.best.point[1].is_near(1e18, 1e12)
}
