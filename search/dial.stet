// The settings of a parameter that has a notch.
//
// A setting is worked out from its count of notches from the start, so it's the very same number
// however a search came to it. A count is a whole float, since it may not fit in an Int.

import ./floats { is_within, is_within_one_float }

pub data Dial { start: F64, notch: F64, low: F64, high: F64 }

// The allowance for rounding. A sum this near to a bound or to 0 counts as that, and a guess this
// near to a setting counts as the setting.
fn Dial.slack(self) -> F64 { @notch / 1e6 }

// Returns the setting that's `count` notches from the start, or none if that's out of bounds.
pub fn Dial.setting(self, count: F64) -> F64? {
  claim identical(result, @setting_by_rule(count))

  // No setting is nearly 0, or -0, unless the caller gave it as the start or a bound.
  claim if result is some(value) and value.is_near(0.0, @notch / 1e6) {
    [0.0, @start, @low, @high].any(each => identical(value, each))
  }

  // One float of rounding doesn't cost a setting.
  spec sum = @start + count * @notch
  claim if sum.is_finite() and (@notch / 1e6).is_finite() and @low <= @start <= @high {
    inside = sum.clamp(@low, @high)
    if inside.is_finite() and (sum == inside or sum.nextafter(inside) == inside) {
      result is not none
    }
  }

  if count == 0.0 { return @start }

  // The product can overflow where the sum wouldn't.
  offset = count * @notch
  value = try @fit(if offset.is_finite() { @start + offset } else { count.mul_add(@notch, @start) })

  // In tenths from 0.3, the sum that should be 0 is -5.6e-17.
  if @low < value < @high and value.is_near(0.0, @slack()) { 0.0 } else { value }
}

// A notch from a start that's on a bound can be only one float, and so count as that bound again.
pub fn Dial.has_one_setting(self) -> Bool {
  (@setting(-1.0) else @start) == @start and (@setting(1.0) else @start) == @start
}

// Returns the setting that's nearest to a value within the bounds, or the lower of two that tie.
pub fn Dial.nearest(self, value: F64) -> F64? {
  claim if result is some(setting) { @has(setting) }

  @settings_around(value).min_by(setting => (setting - value).abs())
}

// Returns the nearest setting, or none if the value is further from it than rounding could explain.
pub fn Dial.setting_meant_by(self, value: F64) -> F64? {
  setting = try @nearest(value)
  if is_within(value, setting, @slack()) { setting } else { none }
}

// Returns the next setting below this one and the next above it, where there are any.
pub fn Dial.beside(self, setting: F64) -> List<F64> {
  claim every other in result { @has(other) }

  around = @settings_around(setting)
  var found = List<F64>()
  if around.last_where(other => other < setting) is some(below) { found.push(below) }
  if around.first_where(other => other > setting) is some(above) { found.push(above) }
  found
}

// Returns the setting that's a step away, and at least one notch. It steps the other way if there
// isn't room.
pub fn Dial.step_from(self, setting: F64, step: F64) -> F64? {
  stride = max(step.abs(), @notch).copysign(step)
  target = @fit(setting + stride) else (setting - stride).clamp(@low, @high)
  others = @settings_around(target).filter(other => other != setting)
  others.min_by(other => (other - target).abs())
}

// Returns none for a sum that's out of bounds. One that only rounding could have parted from a
// bound becomes that bound.
fn Dial.fit(self, sum: F64) -> F64? {
  if not sum.is_finite() { return none }

  // On a dial of ten digits, one float can be more than the slack.
  slack = @slack()
  value = if sum.is_near(@low, slack) or (sum < @low and is_within_one_float(sum, @low)) {
    @low
  } else if sum.is_near(@high, slack) or (sum > @high and is_within_one_float(sum, @high)) {
    @high
  } else {
    sum
  }

  if value.is_finite() and @low <= value <= @high { value } else { none }
}

// Returns a few settings on each side of a value, lowest first, and perhaps with repeats.
fn Dial.settings_around(self, value: F64) -> List<F64> {
  claim every setting in result { @has(setting) }

  middle = @count_to(value).round()

  // With too many notches to count, they're so much finer than floats that every float is a
  // setting.
  if not middle.is_finite() {
    floats = [value.nextafter(-F64.infinity()), value, value.nextafter(F64.infinity())]
    return floats.filter(float => @is_uncounted_setting(float))
  }

  // Far from the start, whole floats are more than 1 apart, and up to six counts in a row can round
  // to the same setting. Eight each way reaches past those.
  gap = max(1.0, middle.abs() * F64.epsilon() / 2.0)
  var settings = List<F64>()
  for i in -8..=8 {
    invariant every setting in settings { @has(setting) }

    count = (middle + F64(i) * gap).round()
    if not count.is_finite() { continue }
    if @setting(count) is some(setting) { settings.push(setting) }
  }

  settings
}

fn Dial.is_uncounted_setting(self, value: F64) -> Bool {
  value.is_finite() and @low <= value <= @high and not @count_to(value).is_finite()
}

// Roughly how many notches a value is from the start. Each is halved first, since their difference
// could overflow.
fn Dial.count_to(self, value: F64) -> F64 { (value / 2.0 - @start / 2.0) / @notch * 2.0 }

// The claims are written in these terms, which are kept apart from the code that they check.

// Whether a value is one of the settings. More than 1e308 notches from the start, every float is.
pub spec fn Dial.has(self, value: F64) -> Bool {
  opaque

  (any k: F64 {
    k == k.floor() and @setting_by_rule(k) is some(setting) and identical(setting, value)
  })
    or (value.is_finite()
      and @low <= value <= @high
      and not ((value / 2.0 - @start / 2.0) / @notch * 2.0).is_finite())
}

pub spec fn Dial.setting_by_rule(self, k: F64) -> F64? {
  opaque

  if k == 0.0 { return @start }
  sum = if (k * @notch).is_finite() { @start + k * @notch } else { k.mul_add(@notch, @start) }
  value = if sum.is_near(@low, @notch / 1e6) or (sum < @low and sum.nextafter(@low) == @low) {
    @low
  } else if sum.is_near(@high, @notch / 1e6) or (sum > @high and sum.nextafter(@high) == @high) {
    @high
  } else if sum.is_near(0.0, @notch / 1e6) {
    0.0
  } else {
    sum
  }

  if sum.is_finite() and value.is_finite() and @low <= value <= @high { value } else { none }
}
