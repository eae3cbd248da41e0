import ../tests/inputs { infinity }

fn axis_for(low: F64, high: F64, step: F64 = 1.0) -> Axis {
  Axis.new(Parameter { start: F64.clamp(0.0, low, high), step, low, high })
}

test "away from the bounds, a coordinate is its own value" {
  axis =
    axis_for(each(0.0, -1e300, F64.min_value(), -infinity), each(10.0, F64.max_value(), infinity))
  value = each(1.0, 3.3, 9.0)
  expect axis.value_at(value) == value and axis.coordinate_of(value) == value
}

test "the value slows, touches a bound and turns back" {
  low_side = axis_for(0.0, each(10.0, infinity))
  expect [1.0, 0.0, -1.0, -2.0, -3.0, -5.0].filter_map(at => low_side.value_at(at))
    == [1.0, 0.25, 0.0, 0.25, 1.0, 3.0]

  high_side = axis_for(each(0.0, -infinity), 10.0)
  expect [9.0, 10.0, 11.0, 12.0, 13.0, 15.0].filter_map(at => high_side.value_at(at))
    == [9.0, 9.75, 10.0, 9.75, 9.0, 7.0]
}

test "the value never jumps, however many times it turns" {
  axis = axis_for(-1.0, 2.0, each(0.1, -1.0, 50.0))
  values = List.filled_by(4000, i => F64(i - 2000) / 100.0).filter_map(at => axis.value_at(at))
  expect values.size == 4000
  for i in 1..values.size { expect values[i].is_near(values[i - 1], 0.010001) }
}

test "every value within the bounds has a coordinate" {
  axis = axis_for(-1.0, 2.0, each(0.1, -1.0, 50.0))
  for i in -100..=200 {
    value = F64(i) / 100.0
    expect axis.value_at(axis.coordinate_of(value)) is some(back) and back.is_near(value, 1e-14)
  }
}

test "a coordinate that has overflowed has no value" {
  axis = axis_for(each(0.0, -infinity), each(10.0, infinity))
  expect axis.value_at(each(infinity, -infinity, F64.nan())) is none
}

test "a step keeps its direction where there's room, and is cut to half of the range" {
  expect axis_for(0.0, 10.0, 2.0).step_from(5.0) == 7.0
  expect axis_for(0.0, 10.0, -2.0).step_from(5.0) == 3.0
  expect axis_for(0.0, 10.0, 2.0).step_from(9.0) == 7.0
  expect axis_for(0.0, 10.0, -2.0).step_from(0.0) == 2.0
  expect axis_for(0.0, 10.0, 99.0).step_from(1.0) == 6.0
}

test "a step is at least a billionth of the way from the start" {
  axis = Axis.new(Parameter { start: 1e10, step: -1.0 })
  expect axis.step_from(1e10) == 1e10 - 1.0 and axis.step_from(1.05e10) == 1.05e10 - 1.0
  expect axis.step_from(2e10) == 2e10 - 10.0 and axis.step_from(-1e10) == -1e10 - 20.0
}

test "a step turns back if it would overflow" {
  expect axis_for(-infinity, infinity, 1e308).step_from(1e308) == 0.0
}

// The numbers are in units of 1e307, so that the test's own arithmetic can't overflow.
test "a huge step is shortened to half of the finite range, and only turns back if it must" {
  unit = 1e307
  largest = F64.max_value() / unit
  low = each(-infinity, -17.0, -5.0, 0.0, 10.0)
  high = each(-10.0, 0.0, 5.0, 17.0, infinity)
  bottom = max(low, -largest)
  top = min(high, largest)
  if bottom >= top { return }

  for fraction in [0.01, 0.27, 0.49, 0.51, 0.73, 0.99] {
    start = bottom + fraction * (top - bottom)
    for step in [3.0, -3.0, 10.0, -10.0, 17.9, -17.9] {
      axis = Axis.new(Parameter {
        start: start * unit,
        step: step * unit,
        low: low * unit,
        high: high * unit,
      })

      shortened = step.clamp((bottom - top) / 2.0, (top - bottom) / 2.0)
      expected = if bottom <= start + shortened <= top {
        start + shortened
      } else {
        start - shortened
      }

      expect (axis.step_from(start * unit) / unit).is_near(expected, 1e-12)
    }
  }
}

test "the widest range still cuts a step" {
  expect axis_for(-1e308, 1e308, F64.max_value()).scale == 1e308
}

test "a step stays in bounds when rounding leaves no room for it either way" {
  expect axis_for(-1.7, 0.5, 9.0).step_from(-0.6) == -1.7
  expect axis_for(-1.7, 0.5, -9.0).step_from(-0.6) == 0.5
}
