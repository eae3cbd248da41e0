// Keeps a parameter within its bounds, by a change of coordinates.
//
// The simplex moves freely along an endless axis, and each coordinate on it stands for a value
// within the bounds. More than a step from a bound, the two are equal. Closer in, the value slows
// along a parabola, touches the bound and turns back:
//
//     value
//       |\             /
//       | \           /
//       |  `.       .'
//   low |    `-._.-'
//       +-------+------- coordinate
//          low - step
//
// So a minimum on a bound looks like any other smooth minimum. Don't replace this with clamping,
// which flattens the simplex against the bound and then misses minima that lie just inside it.
//
// If the parameter has a notch, the value is then rounded to the nearest setting.

import ./parameter { Parameter, cut_step, is_settable, is_sound }

pub type Axis {
  pub readonly parameter: Parameter,
  // The size of the step, but at most half of the range, so that the two parabolas don't overlap.
  pub readonly scale: F64,
}
  claim identical(@scale, cut_step(@parameter))

pub fn Axis.new(parameter: Parameter) -> Axis {
  // Each bound is halved first, since their difference could overflow.
  Axis { parameter, scale: min(parameter.step.abs(), parameter.high / 2.0 - parameter.low / 2.0) }
}

// Returns the value that a coordinate stands for, or none if the arithmetic has overflowed.
pub fn Axis.value_at(self, coordinate: F64) -> F64? {
  claim if result is some(value) and is_sound(@parameter) { is_settable(value, @parameter) }

  value = @bend(@fold(coordinate))
  if not value.is_finite() { return none }

  // This only corrects rounding.
  inside = value.clamp(@parameter.low, @parameter.high)
  if @parameter.dial() is some(dial) { dial.nearest(inside) } else { inside }
}

// Returns a coordinate that stands for a value, give or take rounding.
pub fn Axis.coordinate_of(self, value: F64) -> F64 {
  Parameter { low, high, .. } = @parameter
  if value < low + @scale {
    low + @scale * (2.0 * ((value - low) / @scale).sqrt() - 1.0)
  } else if value > high - @scale {
    high - @scale * (2.0 * ((high - value) / @scale).sqrt() - 1.0)
  } else {
    value
  }
}

// The size of a step, which is at least one notch.
pub fn Axis.step_size(self) -> F64 { max(@scale, @parameter.notch else 0.0) }

// Returns the value that's some steps away. It steps the other way if there isn't room.
pub fn Axis.step_from(self, value: F64, steps: F64 = 1.0) -> F64 {
  step = @stride_at(value, steps).copysign(@parameter.step)
  if @parameter.dial()?.step_from(value, step) is some(setting) { return setting }
  if @parameter.allows(value + step) { return value + step }

  // Where a step is half of the range, rounding can put it just outside in both directions.
  (value - step).clamp(@parameter.low, @parameter.high)
}

// How long a step from this value is. One that's lost in rounding, here or in the caller's
// function, would leave the parameter unsearched, and the simplex would seem to confirm where it
// began.
fn Axis.stride_at(self, value: F64, steps: F64) -> F64 {
  Parameter { start, low, high, .. } = @parameter

  // A billionth of the way from the start. Each end is scaled first, so that this can't overflow.
  for_distance = (value * 1e-9 - start * 1e-9).abs()

  // Two to four floats, since a simplex of neighbouring floats counts as collapsed.
  for_rounding = 2.0 * F64.epsilon() * max(value.abs(), F64.smallest_normal())

  // Half of the finite range always fits on one side of the value or the other.
  room = min(high, F64.max_value()) / 2.0 - max(low, F64.min_value()) / 2.0
  min(max(steps * @step_size(), max(for_distance, for_rounding)), room)
}

// Mirrors a coordinate back and forth until it's between the two turning points.
fn Axis.fold(self, coordinate: F64) -> F64 {
  bottom = @parameter.low - @scale
  top = @parameter.high + @scale
  if coordinate < bottom {
    bottom + bounce(bottom - coordinate, top - bottom)
  } else if coordinate > top {
    top - bounce(coordinate - top, top - bottom)
  } else {
    coordinate
  }
}

// How far from one wall something ends up, if it travels a distance between walls `width` apart.
fn bounce(distance: F64, width: F64) -> F64 {
  if distance <= width { return distance }
  width - (distance.floor_mod(2.0 * width) - width).abs()
}

fn Axis.bend(self, coordinate: F64) -> F64 {
  Parameter { low, high, .. } = @parameter
  if coordinate < low + @scale {
    low + @parabola(coordinate - low)
  } else if coordinate > high - @scale {
    high - @parabola(high - coordinate)
  } else {
    coordinate
  }
}

// This is 0 with no slope at -scale, and meets the identity with a slope of 1 at +scale.
fn Axis.parabola(self, depth: F64) -> F64 {
  fraction = (depth / @scale + 1.0) / 2.0
  @scale * fraction * fraction
}
