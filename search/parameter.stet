// What the caller says about each number to be tuned, and whether a search can start from that.

import ./dial { Dial }

pub data Parameter {
  // The first value to try. It has to be within the bounds.
  start: F64,
  // How far to move at first, and in which direction. The tolerance is a fraction of this too.
  step: F64,
  // Both bounds are inclusive. If they're equal, the parameter is fixed and its step and
  // notch are unused.
  low: F64 = -F64.infinity(),
  high: F64 = F64.infinity(),
  // The distance between its settings, which are counted from the start. Without one, it's smooth.
  // On a dial of ten digits or more, rounding may hide a setting, or refuse a guess.
  notch: F64? = none,
}

pub table Fault     | description: Str {
  impossible_bounds | "no finite number lies within its bounds"
  bad_start         | "its start must be a finite number within its bounds"
  bad_step          | "its step must be finite, and large enough to change its start"
  bad_notch         | "its notch must be finite, above zero, and large enough to change its start"
}

// Whether the bounds allow this value, which has to be finite. It needn't be a setting.
pub fn Parameter.allows(self, value: F64) -> Bool {
  claim result == bounds_allow(value, self)

  value.is_finite() and @low <= value <= @high
}

// Whether the start is the only value that it can take.
pub fn Parameter.is_fixed(self) -> Bool {
  claim result == is_fixed_by_rule(self)

  @low == @high or (@dial()?.has_one_setting() else false)
}

// Returns none if the parameter is smooth, or if its notch is ignored.
internal fn Parameter.dial(self) -> Dial? {
  claim identical(result, dial_of(self))

  if @low == @high { return none }
  Dial { start: @start, notch: try @notch, low: @low, high: @high }
}

// Returns the first reason why a search can't start from this parameter, if there is one.
pub fn Parameter.fault(self) -> Fault? {
  claim (result == :impossible_bounds) == not any value: F64 { bounds_allow(value, self) }
  claim (result is none) == is_sound(self)

  // If any finite number is within the bounds, then the one nearest to 0 is.
  prove if @low <= @high and @low < F64.infinity() and @high > -F64.infinity() {
    bounds_allow(F64.clamp(0.0, @low, @high), self)
  }

  // The tests are worded so that a NaN fails them.
  if not (@low <= @high and @low < F64.infinity() and @high > -F64.infinity()) {
    return :impossible_bounds
  }

  if not @allows(@start) { return :bad_start }
  if @low == @high { return none }
  if not @can_move_by(@step) { return :bad_step }
  if @notch is some(notch) and not (notch > 0.0 and @can_move_by(notch)) { return :bad_notch }
  none
}

// A distance that's lost in rounding would leave the parameter unsearched, with no sign of that.
fn Parameter.can_move_by(self, distance: F64) -> Bool {
  distance.is_finite() and @start + distance != @start and @start - distance != @start
}

// The claims are written in these terms, which are kept apart from the code that they check.

pub spec fn bounds_allow(value: F64, parameter: Parameter) -> Bool {
  parameter.low <= value <= parameter.high and -F64.infinity() < value < F64.infinity()
}

pub spec fn dial_of(parameter: Parameter) -> Dial? {
  Parameter { start, low, high, .. } = parameter
  if parameter.notch is some(notch) and low != high {
    Dial { start, notch, low, high }
  } else {
    none
  }
}

// Whether the bounds allow a value, and it's a setting if the parameter has a notch.
pub spec fn is_settable(value: F64, parameter: Parameter) -> Bool {
  bounds_allow(value, parameter) and if dial_of(parameter) is some(dial) { dial.has(value) }
}

pub spec fn is_point_settable(point: [F64], parameters: [Parameter]) -> Bool {
  point.size == parameters.size and every i, value in point { is_settable(value, parameters[i]) }
}

pub spec fn is_fixed_by_rule(parameter: Parameter) -> Bool {
  parameter.low == parameter.high
    or (dial_of(parameter) is some(dial)
      and (dial.setting_by_rule(-1.0) else dial.start) == dial.start
      and (dial.setting_by_rule(1.0) else dial.start) == dial.start)
}

pub spec fn varies_notches(parameters: [Parameter]) -> Bool {
  any parameter in parameters {
    parameter.notch is not none and not is_fixed_by_rule(parameter)
  }
}

pub spec fn is_neighbour(other: [F64], point: [F64], parameters: [Parameter]) -> Bool {
  any i in 0..parameters.size { is_neighbour_in(i, other, point, parameters) }
}

// Whether `other` is at the next setting in parameter i, and the same as `point` in the rest.
pub spec fn is_neighbour_in(i: Int, other: [F64], point: [F64], parameters: [Parameter]) -> Bool {
  0 <= i < parameters.size
    and other.size == parameters.size
    and point.size == parameters.size
    and dial_of(parameters[i]) is some(dial)
    and dial.beside(point[i]).has(other[i])
    and every j, value in point { j == i or other[j] == value }
}

pub spec fn are_sound(parameters: [Parameter]) -> Bool {
  every parameter in parameters { is_sound(parameter) }
}

pub spec fn is_sound(parameter: Parameter) -> Bool {
  Parameter { start, step, low, high, notch } = parameter
  bounds_allow(start, parameter)
    and (low == high or (step.is_finite() and start + step != start and start - step != start))
    and (low == high
      or if notch is some(gap) {
        0.0 < gap < F64.infinity() and start + gap != start and start - gap != start
      })
}

// The size of the step, but at most half of the range.
pub spec fn cut_step(parameter: Parameter) -> F64 {
  min(parameter.step.abs(), parameter.high / 2.0 - parameter.low / 2.0)
}

// Whether two points are within the tolerance of each other, in every parameter that can vary. A
// notched one has to be at the same setting.
pub spec fn are_near(a: [F64], b: [F64], parameters: [Parameter], tolerance: F64) -> Bool {
  a.size == parameters.size and b.size == parameters.size and every i, parameter in parameters {
    parameter.low == parameter.high
      or if parameter.notch is none {
        a[i].is_near(b[i], tolerance * cut_step(parameter)) or a[i].nextafter(b[i]) == b[i]
      } else {
        a[i] == b[i]
      }
  }
}
