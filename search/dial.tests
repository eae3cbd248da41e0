import random

import ../tests/inputs { infinity }

fn unbounded(start: F64, notch: F64) -> Dial {
  Dial { start, notch, low: -infinity, high: infinity }
}

fn Dial.first_settings(self) -> List<F64> {
  List.filled_by(21, i => F64(i - 10)).filter_map(count => @setting(count))
}

test "the settings are whole notches from the start, and a bound needn't be one" {
  expect Dial { start: 1.0, notch: 2.0, low: 0.0, high: 10.0 }.first_settings()
    == [1.0, 3.0, 5.0, 7.0, 9.0]
}

test "rounding doesn't cost the end of a dial" {
  expect Dial { start: 0.0, notch: 0.1, low: 0.0, high: 0.3 }.first_settings()
    == [0.0, 0.1, 0.2, 0.3]
  expect Dial { start: 0.3, notch: 0.1, low: 0.0, high: 0.3 }.first_settings()
    == [0.0, 0.3 - 0.2, 0.3 - 0.1, 0.3]
}

test "a sum within a millionth of a notch of a bound, on either side, is that bound" {
  (bound, last) =
    each((199.99991, 199.99991), (200.00009, 200.00009), (199.99989, 100.0), (200.00011, 200.0))
  settings = Dial { start: 0.0, notch: 100.0, low: -bound, high: bound }.first_settings()
  expect settings.first() == -last and settings.last() == last
}

// Floats are 2 apart here.
test "a sum that's one float outside a bound is that bound, but not two, or one inside" {
  (reach, last) = each((98.0, 98.0), (96.0, 0.0), (102.0, 100.0))
  dial = Dial { start: 1e16, notch: 100.0, low: 1e16 - reach, high: 1e16 + reach }
  expect dial.first_settings().first() == 1e16 - last
  expect dial.first_settings().last() == 1e16 + last
}

test "a sum that overflows isn't one float outside the largest bound" {
  dial = Dial { start: 0.0, notch: 1e308, low: F64.min_value(), high: F64.max_value() }
  expect dial.first_settings() == [-1e308, 0.0, 1e308]
}

// Floats are 2 apart above this start, and 1 apart below it.
test "a sum that comes back to the start isn't a second setting" {
  start = F64.ldexp(1.0, 53)
  expect Dial { start, notch: 2.9, low: start - 1.0, high: start }.has_one_setting()
}

test "a sum within a millionth of a notch of 0, on either side, is 0" {
  side = each(1.0, -1.0)
  expect unbounded(100.0 + side * 0.00009, 100.0).setting(-1.0) == 0.0
  expect unbounded(100.0 + side * 0.00011, 100.0).setting(-1.0) != 0.0
}

test "the start stays as it was given, even beside a bound" {
  dial = Dial { start: 1e-9, notch: 1.0, low: 0.0, high: 0.5 }
  expect dial.first_settings() == [1e-9] and dial.nearest(0.0) == 1e-9 and dial.has_one_setting()
}

test "a setting on either side of the start is enough to vary" {
  (low, high) = each((-1.0, 0.0), (0.0, 1.0), (0.0, 0.9999999))
  expect not Dial { start: 0.0, notch: 1.0, low, high }.has_one_setting()
}

test "a dial reaches across the whole range of floats" {
  dial = unbounded(-1e308, 1e308)
  expect dial.first_settings() == [-1e308, 0.0, 1e308]
  expect dial.nearest(F64.max_value()) == 1e308 and dial.beside(1e308) == [0.0]
}

test "a notch that's too fine to count makes every float a setting" {
  dial = Dial { start: 0.0, notch: 5e-324, low: -1.0, high: 1.0 }
  expect dial.nearest(0.3) == 0.3 and dial.beside(1.0) == [F64.nextafter(1.0, 0.0)]
  expect dial.beside(0.0) == [-5e-324, 5e-324]
}

test "the nearest settings are the ones that a list of them all gives" (seed: u16) {
  var rng = random.new(seed)
  notch = [0.1, 1.0, 25.0, 1e-7, 0.1 + rng.float()][rng.below(5)]
  start = notch * [0.0, 3.0, 1e6 * rng.float(), -rng.float()][rng.below(4)]
  low = start - notch * [F64(rng.below(9)), 9.0 * rng.float()][rng.below(2)]
  high = start + notch * [F64(rng.below(9)), 9.0 * rng.float()][rng.below(2)]
  dial = Dial { start, notch, low, high }
  all = dial.first_settings()

  value = low + (high - low) * rng.float()
  expect dial.nearest(value) == all.min_by(setting => (setting - value).abs())
  for i, setting in all {
    expect dial.nearest(setting) == setting
    expect dial.beside(setting) == [i - 1, i + 1].filter_map(j => all.get(j))
  }
}

// The notch is about one float at the start, and the counts are where floats stop holding them all.
test "where settings round together, the next different ones are found" (seed: u16) {
  // With 38970, the count of notches crosses a power of two and doesn't come out whole.
  var rng = random.new(each(seed, 38970))
  start = [1.0, 1.9999999999, -1e16, 3e-300, 1e290][rng.below(5)]
  notch = (start.nextafter(2.0 * start) - start).abs() * (0.51 + 2.0 * rng.float())
  dial = unbounded(start, notch)

  var count = F64.ldexp([1.0, 1.0 + rng.float()][rng.below(2)], 48 + rng.below(12)).round()
    * [1.0, -1.0][rng.below(2)]
  var all = List<F64>()
  for _ in 0..60 {
    all.push(start + count * notch)
    count = max(count + 1.0, count.nextafter(infinity))
  }

  all.dedup()
  for i in 1..all.size - 1 {
    expect dial.nearest(all[i]) == all[i] and dial.beside(all[i]) == [all[i - 1], all[i + 1]]
  }
}
