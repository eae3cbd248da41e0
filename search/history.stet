// The points that have been scored, so that a search with notches needn't ask for one twice.

import ./parameter { Parameter, are_sound, is_neighbour, is_neighbour_in, is_point_settable }
import ./trial { Trial }

pub type History { costs: Map<List<u64>, F64> }

pub fn History.new() -> History {
  claim every point: List<F64> { not result.has(point) }

  History { costs: Map() }
}

pub fn History.add(edit self, trial: Trial) {
  proved require every value in trial.point { value.is_finite() }

  claim every point: List<F64> {
    @has(point) == ((old self).has(point) or point == trial.point)
  }

  @costs[key_of(trial.point)] = trial.cost()
}

// Returns none if the point hasn't been tried.
pub fn History.cost_of(self, point: [F64]) -> F64? {
  claim (result is not none) == @has(point)

  @costs.get(key_of(point))
}

// Returns a point that's one notch from this one and hasn't been tried, if there is one.
pub fn History.untried_neighbour(self, point: [F64], parameters: [Parameter]) -> List<F64>? {
  proved require are_sound(parameters) and is_point_settable(point, parameters)

  claim match result {
    some(neighbour) => is_point_settable(neighbour, parameters) and not @has(neighbour)
    none => @has_neighbours_of(point, parameters)
  }

  for index, parameter in parameters {
    invariant every other: List<F64> {
      every i in 0..index {
        if is_neighbour_in(i, other, point, parameters) { @has(other) }
      }
    }

    dial = parameter.dial() else continue
    settings = dial.beside(point[index])
    for done, setting in settings {
      invariant every other: List<F64> {
        if is_neighbour_in(index, other, point, parameters) and settings[..done].has(other[index]) {
          @has(other)
        }
      }

      var neighbour = copy point
      neighbour[index] = setting
      if @cost_of(neighbour) is none { return neighbour }
      prove every other: List<F64> {
        if is_neighbour_in(index, other, point, parameters) and other[index] == setting {
          other == neighbour and key_of(other) == key_of(neighbour) and @has(other)
        }
      }
    }
  }

  none
}

// Leaves out each point that's the same as an earlier one.
pub fn without_repeats(points: [List<F64>]) -> List<List<F64>> {
  proved require every point in points {
    every value in point { value.is_finite() }
  }

  claim are_distinct(result) and result.size <= points.size
  claim every point in result {
    any each in points { identical(each, point) }
  }

  claim every point in points {
    any each in result { each == point }
  }

  claim if points.size > 0 { result.size > 0 and identical(result[0], points[0]) }

  var seen = Set<List<u64>>(), kept = List<List<F64>>()
  for done, point in points {
    invariant every key: List<u64> {
      seen.has(key) == any each in kept { key_of(each) == key }
    }

    invariant are_distinct(kept) and kept.size <= done

    invariant every other in points[..done] {
      any each in kept { each == other }
    }

    if seen.add(key_of(point)) { kept.push(point) }
  }

  kept
}

// A float can't be a key. The two zeros have different bits, but are the same value to the caller.
fn key_of(point: [F64]) -> List<u64> {
  point.map(value => if value == 0.0 { 0 } else { value.bits() })
}

pub spec fn History.has(self, point: List<F64>) -> Bool {
  opaque

  @costs.has(key_of(point))
}

pub spec fn History.has_neighbours_of(self, point: [F64], parameters: [Parameter]) -> Bool {
  every other: List<F64> {
    if is_neighbour(other, point, parameters) { @has(other) }
  }
}

pub spec fn are_distinct(points: [List<F64>]) -> Bool {
  every i, point in points {
    every j in 0..i { points[j] != point }
  }
}
