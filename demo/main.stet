// Two uses of the package: fitting a curve with one call, and tuning a motor one trial at a time.
import neldermead { Options, Parameter, Search, minimise }

// Minutes since a reaction began, and the concentration of its product in mmol/L.
const readings = [(1.0, 0.66), (2.0, 1.11), (4.0, 1.76), (6.0, 2.07), (10.0, 2.39), (15.0, 2.46)]

fn squared_error(plateau: F64, rate: F64) -> F64 {
  var total = 0.0
  for (minutes, measured) in readings {
    total += (plateau * (1.0 - (-rate * minutes).exp()) - measured).powi(2)
  }

  total
}

fn fit_reaction() {
  plateau = Parameter { start: 1.0, step: 0.5, low: 0.0 }
  rate = Parameter { start: 1.0, step: 0.2, low: 0.0 }
  best = minimise([plateau, rate], point => squared_error(point[0], point[1])).best
  if best.score is none { return Console.print("No curve could be scored") }

  Console.print(
    "Reaction: {best.point[0].to_fixed(2)} mmol/L at {best.point[1].to_fixed(2)} per minute"
  )
}

// This stands in for a physical trial. It runs a motor up to speed under a PI controller, and
// returns the total speed error, or NaN if the overspeed cutout trips.
fn run_motor(proportional: F64, integral: F64) -> F64 {
  tick = 0.01
  var speed = 0.0, torque = 0.0, accumulated = 0.0, total = 0.0
  for _ in 0..500 {
    error = 1.0 - speed
    accumulated += error * tick
    torque += (proportional * error + integral * accumulated - torque) * tick / 0.2
    speed += (torque - speed) * tick
    if speed > 1.1 { return F64.nan() }
    total += error.abs() * tick
  }

  total
}

// The controller's gains go in halves.
const gain = Parameter { start: 1.0, step: 1.0, low: 0.0, high: 10.0, notch: 0.5 }

fn tune_motor() {
  // Physical trials are slow, so try at most 40.
  var search = Search([gain, gain], Options { max_evaluations: 40 })
  while search.ask() is some(gains) { search.tell(run_motor(gains[0], gains[1])) }

  if search.best is some(best) and best.score is some(error) {
    gains = "P = {best.point[0].to_fixed(1)}, I = {best.point[1].to_fixed(1)}"
    Console.print("Motor: {gains}, error {error.to_fixed(2)}, after {search.evaluations} trials")
  } else {
    Console.print("The cutout tripped in every trial")
  }
}

fn main() {
  fit_reaction()
  tune_motor()
}
