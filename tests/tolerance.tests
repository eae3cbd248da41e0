// Which tolerances are accepted, and that those leave room for a search.
import neldermead { Options, Parameter, Search, minimise }

const free = Parameter { start: 0.0, step: 1.0 }
const speed = Parameter { start: 1500.0, step: 100.0, low: 0.0, high: 3000.0 }

fn speed_score(point: [F64]) -> F64 { (point[0] - 400.0).powi(2) }

test "a tolerance of 5 rpm is refused before anything is tried" {
  options = Options { tolerance: 5.0 }
  expect Search([speed], options) fails :bad_tolerance

  var calls = 0
  expect minimise([speed], point => {
    calls += 1
    speed_score(point)
  }, options) fails :bad_tolerance

  expect calls == 0
}

test "a tolerance of exactly one step is refused" {
  options = Options { tolerance: 1.0 }
  expect Search([free, free], options) fails :bad_tolerance
  expect minimise(
    [free, free],
    at => at.sum(value => (value + 30.0).powi(2)),
    options,
  ) fails :bad_tolerance
}
