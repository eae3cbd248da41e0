import ../tests/inputs { free }

const bounded = Parameter { ..free, low: 0.0, high: 10.0 }

test "a smooth value is tried as it is, even on a bound" {
  guess = [each(-1e308, 5e-324, 0.3), each(0.0, 0.3, 10.0)]
  expect point_for(guess, [free, bounded]) == guess
}

test "a guess needs one value for each parameter, and that's checked first" {
  expect point_for(List.filled(each(0, 1, 3), F64.nan()), [free, free]) fails :wrong_size
}

test "a value has to be finite and within the bounds" {
  not_finite = each(F64.nan(), F64.infinity(), -F64.infinity())
  notch: F64? = each(none, 0.5)
  expect point_for([not_finite], [Parameter { ..free, notch }]) fails :bad_value(0)

  outside = each(-5e-324, F64.nextafter(10.0, 11.0), 10.5)
  expect point_for([1.0, outside], [free, Parameter { ..bounded, notch }]) fails :bad_value(1)
}

test "the first value at fault is reported" {
  halves = Parameter { ..bounded, notch: 0.5 }
  expect point_for([1.0, 0.3, 11.0], [halves; 3]) fails :not_a_setting(1)
  expect point_for([1.0, 11.0, 0.3], [halves; 3]) fails :bad_value(1)
}

test "settings are counted from the start, and a bound needn't be one" {
  odd = Parameter { ..bounded, start: 1.0, notch: 2.0 }
  expect point_for([1.0, 9.0], [odd, odd]) == [1.0, 9.0]
  expect point_for([each(0.0, 2.0, 3.5, 10.0)], [odd]) fails :not_a_setting(0)
}

test "a value within a millionth of a notch of a setting is that setting" {
  hundreds = Parameter { ..free, notch: 100.0 }
  side = each(1.0, -1.0)
  expect point_for([300.0 + side * 0.00009], [hundreds]) == [300.0]
  expect point_for([300.0 + side * 0.00011], [hundreds]) fails :not_a_setting(0)
}

// From the larger starts, a millionth of a notch is less than the gap between floats.
test "tenths that are written as decimals are settings" {
  first = each(0, 7, 24_000_000_001, -24_000_000_003)
  tenths = Parameter { start: F64(first) / 10.0, step: 1.0, notch: 0.1 }
  for count in -50..=50 {
    setting = if first + count == 0 { 0.0 } else { tenths.start + F64(count) * 0.1 }
    expect point_for([F64(first + count) / 10.0], [tenths]) == [setting]
  }
}

test "a fixed parameter takes only its one value" {
  fixed = Parameter { start: 2.0, step: 0.0, low: 2.0, high: 2.0, notch: F64.nan() }
  one_setting = Parameter { start: 1.0, step: 1.0, low: 0.0, high: 2.5, notch: 2.0 }
  expect point_for([2.0, 1.0], [fixed, one_setting]) == [2.0, 1.0]
  expect point_for([2.5, 1.0], [fixed, one_setting]) fails :bad_value(0)
  expect point_for([2.0, 2.5], [fixed, one_setting]) fails :not_a_setting(1)
}
