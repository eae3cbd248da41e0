// The points that have been scored, so that a search with notches needn't ask for one twice.

import ./parameter { Parameter }
import ./trial { Trial }

pub type History { costs: Map<List<u64>, F64> }

pub fn History.new() -> History { History { costs: Map() } }

pub fn History.add(edit self, trial: Trial) { @costs[key_of(trial.point)] = trial.cost() }

// Returns none if the point hasn't been tried.
pub fn History.cost_of(self, point: [F64]) -> F64? { @costs.get(key_of(point)) }

// Returns a point that's one notch from this one and hasn't been tried, if there is one.
pub fn History.untried_neighbour(self, point: [F64], parameters: [Parameter]) -> List<F64>? {
  proved require point.size == parameters.size

  for index, parameter in parameters {
    dial = parameter.dial() else continue
    for setting in dial.beside(point[index]) {
      var neighbour = copy point
      neighbour[index] = setting
      if @cost_of(neighbour) is none { return neighbour }
    }
  }

  none
}

// A float can't be a key. The two zeros have different bits, but are the same value to the caller.
fn key_of(point: [F64]) -> List<u64> {
  point.map(value => if value == 0.0 { 0 } else { value.bits() })
}
