import ../tests/inputs { infinity, nan }

test "bounds may be missing, one-sided or touching the start" {
  (low, high) = each((-infinity, infinity), (1.0, infinity), (-infinity, 1.0), (0.0, 2.0))
  expect Parameter { start: 1.0, step: each(0.5, -0.5, 1e9), low, high }.fault() is none
}

test "bounds that hold no finite number are impossible" {
  (low, high) = each(
    (2.0, 0.0),
    (nan, 2.0),
    (0.0, nan),
    (infinity, infinity),
    (-infinity, -infinity),
    (infinity, -infinity),
  )

  expect Parameter { start: 1.0, step: 1.0, low, high }.fault() == :impossible_bounds
}

test "the start has to be finite and within the bounds" {
  expect Parameter { start: each(-0.1, 2.1), step: 1.0, low: 0.0, high: 2.0 }.fault() == :bad_start
  expect Parameter { start: each(nan, infinity, -infinity), step: 1.0 }.fault() == :bad_start
}

test "the step has to be finite and change the start" {
  step = each(0.0, -0.0, 1e-17, nan, infinity, -infinity)
  expect Parameter { start: 1.0, step }.fault() == :bad_step
}

test "a fixed parameter needs no step" {
  expect Parameter { start: 1.0, step: each(0.0, nan), low: 1.0, high: 1.0 }.fault() is none
}

// Floats are twice as far apart above 1 as below it.
test "the step has to change the start in both directions" {
  expect Parameter { start: 1.0, step: each(1e-16, -1e-16) }.fault() == :bad_step
  expect Parameter { start: 1.0, step: each(2e-16, -2e-16) }.fault() is none
}
