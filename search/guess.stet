// Whether a guess can be used, and which point to try for it.

import ./parameter { Parameter }
import ./simplex { is_within }

// An index says which parameter's value is at fault, and counts from 0.
pub type GuessFault = wrong_size | bad_value(Int) | not_a_setting(Int)

GuessFault is Shown {
  fn text(self) -> Text {
    match self {
      :wrong_size => "it must have one value for each parameter"
      :bad_value(index) =>
        "its value for parameters[{index}] must be a finite number within the bounds"
      :not_a_setting(index) => "its value for parameters[{index}] must be one of the settings"
    }
  }
}

// Returns the guess, with each notched value exactly at its setting. The caller can't be expected
// to write that: in tenths, the setting for 0.3 is 0.30000000000000004.
pub fn point_for(guess: [F64], parameters: [Parameter]) -> List<F64> fails GuessFault {
  if guess.size != parameters.size { fail :wrong_size }

  var point = List<F64>()
  for index, parameter in parameters {
    value = guess[index]
    if not parameter.allows(value) { fail :bad_value(index) }
    point.push(value_for(value, parameter) else fail :not_a_setting(index))
  }

  point
}

// Returns none if the value is further from a setting than rounding could have put it.
fn value_for(guessed: F64, parameter: Parameter) -> F64? {
  dial = parameter.dial() else return guessed
  setting = try dial.nearest(guessed)
  if is_within(guessed, setting, dial.notch / 1e6) { setting } else { none }
}
