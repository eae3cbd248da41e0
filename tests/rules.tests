// Checks the rules in NOTES.md that hold at every trial, against a model of the settings.
import neldermead { Options, Parameter, Search, Trial }
import ./recording { Recording }

// The setting that's a whole k notches from the start, as README.md and NOTES.md define it.
pub fn setting(parameter: Parameter, notch: F64, k: F64) -> F64? {
  if k == 0.0 { return parameter.start }
  sum = parameter.start + k * notch
  if not sum.is_finite() { return none }
  is_inside = parameter.low <= sum <= parameter.high
  for bound in [parameter.low, parameter.high] {
    if (sum - bound).abs() <= notch / 1e6 { return bound }
    if not is_inside and sum.nextafter(bound) == bound { return bound }
  }

  if not is_inside { return none }
  if sum.abs() <= notch / 1e6 { 0.0 } else { sum }
}

// Returns none if the value is so far from the start that rounding could put the count out.
pub fn count_to(value: F64, parameter: Parameter, notch: F64) -> F64? {
  if max(value.abs(), parameter.start.abs()) > min(1e12 * notch, 1e307) { return none }
  ((value - parameter.start) / notch).round()
}

// Runs a search by hand, and checks each point and each answer along the way. A score only depends
// on the turn, which counts from 0.
pub fn checked_run(
  parameters: [Parameter],
  options: Options,
  score_on: fn(Int) -> F64,
) -> Recording {
  var search = Search(parameters, options), trials = List<Trial>()
  while search.ask() is some(point) {
    expect point.size == parameters.size
    for i, parameter in parameters {
      expect point[i].is_finite() and parameter.low <= point[i] <= parameter.high
      if parameter.notch is some(notch) and count_to(point[i], parameter, notch) is some(k) {
        expect point[i] == setting(parameter, notch, k)
      }
    }

    score = score_on(trials.size)
    search.tell(score)
    trials.push(Trial { point, score: if score.is_finite() { score } else { none } })

    lowest = trials.filter_map(trial => trial.score).min()
    expect search.best == trials.first_where(trial => trial.score == lowest)
  }

  expect search.evaluations == trials.size and 1 <= trials.size <= options.max_evaluations
  expect search.restarts <= options.max_restarts
  Recording { points: trials.map(trial => trial.point), outcome: search.run(_ => panic("stopped")) }
}
