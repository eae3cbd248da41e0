// One run of the simplex, from a point that has been evaluated until it collapses. This translates
// between the caller's points and the simplex's positions, which leave out the fixed parameters.

import ./axis { Axis }
import ./floats { is_within }
import ./parameter { Parameter, are_near, are_sound, is_fixed_by_rule, is_point_settable }
import ./simplex { Simplex, Vertex }
import ./trial { Trial }

// A parameter that the simplex moves, its place in a point, and the origin's coordinate on its
// axis.
pub data Dimension { index: Size, axis: Axis, home: F64 }

pub type Descent {
  pub readonly parameters: List<Parameter>,
  pub readonly origin: List<F64>,
  pub readonly dimensions: List<Dimension>,
  pub readonly simplex: Simplex,
}
  claim @simplex.proposal.size == @dimensions.size
  claim are_sound(@parameters) and is_point_settable(@origin, @parameters)
  claim any parameter in @parameters { not is_fixed_by_rule(parameter) }
  claim @dimensions.size > 0
    and every each in @dimensions { not is_fixed_by_rule(each.axis.parameter) }
  claim every each in @dimensions {
    each.index < @parameters.size and identical(each.axis.parameter, @parameters[each.index])
  }

// Builds a simplex from `origin` and one step along each axis. Returns none if every parameter is
// fixed, since there's then nothing to search.
pub fn Descent.around(origin: Trial, parameters: [Parameter]) -> Descent? {
  proved require are_sound(parameters) and is_point_settable(origin.point, parameters)

  Descent.moving(origin, parameters, 1.0, _ => true)
}

// Builds a simplex that's some steps wide, and only moves the parameters that `may_move` accepts.
pub fn Descent.moving(
  origin: Trial,
  parameters: [Parameter],
  steps: F64,
  may_move: pure fn(Parameter) -> Bool,
) -> Descent? {
  proved require are_sound(parameters) and is_point_settable(origin.point, parameters)

  claim match result {
    some(descent) => identical(descent.origin, origin.point)
      and identical(descent.parameters, parameters)
      and any parameter in parameters { not is_fixed_by_rule(parameter) and may_move(parameter) }
    none => every parameter in parameters { is_fixed_by_rule(parameter) or not may_move(parameter) }
  }

  var dimensions = List<Dimension>()
  for index, parameter in parameters {
    if parameter.is_fixed() or not may_move(parameter) { continue }
    axis = Axis(parameter)
    dimensions.push(Dimension { index, axis, home: axis.coordinate_of(origin.point[index]) })
  }

  if dimensions.is_empty() { return none }

  first = dimensions.map(each => each.home)
  corners = List.filled_by(dimensions.size, i => {
    Dimension { index, axis, .. } = dimensions[i]
    var corner = copy first
    corner[i] = axis.coordinate_of(axis.step_from(origin.point[index], steps))
    corner
  })

  simplex = Simplex(Vertex { position: first, cost: origin.cost() }, corners)
  Descent { parameters, origin: origin.point, dimensions, simplex }
}

// Returns the point to evaluate next, or none if the arithmetic has overflowed.
pub fn Descent.proposal(self) -> List<F64>? {
  claim if result is some(point) { is_point_settable(point, @parameters) }

  var point = copy @origin
  for i, dimension in @dimensions {
    // Near a bound, a value can come back from its coordinate a little changed, so a parameter that
    // hasn't moved keeps the origin's own value.
    coordinate = @simplex.proposal[i]
    if coordinate == dimension.home { continue }
    point[dimension.index] = try dimension.axis.value_at(coordinate)
  }

  point
}

pub fn Descent.tell(edit self, cost: F64) { @simplex.tell(cost) }

// Stops the simplex moving in one dimension, where it should already be thin.
pub fn Descent.flatten(edit self, dimension: Size) {
  proved require dimension < @dimensions.size

  @simplex.flatten(dimension)
}

// This doesn't ask the scores to agree as well, since noisy ones never would.
pub fn Descent.has_collapsed(self, tolerance: F64) -> Bool {
  @simplex.has_collapsed(@dimensions.map(each => tolerance * each.axis.scale))
}

pub fn Descent.began_near(self, point: [F64], tolerance: F64) -> Bool {
  proved require point.size == @origin.size

  claim result == are_near(@origin, point, @parameters, tolerance)

  for i, parameter in @parameters {
    if parameter.low == parameter.high { continue }
    is_near = if parameter.notch is none {
      is_within(@origin[i], point[i], tolerance * Axis(parameter).scale)
    } else {
      @origin[i] == point[i]
    }

    if not is_near { return false }
  }

  true
}
