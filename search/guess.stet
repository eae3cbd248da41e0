// Whether a guess can be used, and which point to try for it.

import ./parameter { Parameter, are_sound, bounds_allow, dial_of, is_point_settable, is_settable }

// An index says which parameter's value is at fault, and counts from 0.
pub type GuessFault = wrong_size | bad_value(Int) | not_a_setting(Int)

GuessFault is Shown {
  fn text(self) -> Text {
    match self {
      :wrong_size => "it must have one value for each parameter"
      :bad_value(index) =>
        "its value for parameters[{index}] must be a finite number within the bounds"
      :not_a_setting(index) => "its value for parameters[{index}] must be one of the settings"
    }
  }
}

// Returns the guess, with each notched value exactly at its setting. The caller can't be expected
// to write that: in tenths, the setting for 0.3 is 0.30000000000000004.
pub fn point_for(guess: [F64], parameters: [Parameter]) -> List<F64> fails GuessFault {
  proved require are_sound(parameters)

  claim succeeds == is_usable(guess, parameters)
  claim if succeeds {
    is_point_settable(result, parameters) and stands_for(result, guess, parameters)
  }

  if guess.size != parameters.size { fail :wrong_size }

  var point = List<F64>()
  for index, parameter in parameters {
    invariant point.size == index and every i, value in point {
      is_usable_value(guess[i], parameters[i])
        and is_settable(value, parameters[i])
        and is_as_guessed(value, guess[i], parameters[i])
    }

    value = guess[index]
    if not parameter.allows(value) { fail :bad_value(index) }
    point.push(value_for(value, parameter) else fail :not_a_setting(index))
  }

  point
}

// Returns none if the parameter has a notch, and the value isn't a setting.
fn value_for(guessed: F64, parameter: Parameter) -> F64? {
  dial = parameter.dial() else return guessed
  dial.setting_meant_by(guessed)
}

// The claims are written in these terms, which are kept apart from the code that they check.

pub spec fn is_usable(guess: [F64], parameters: [Parameter]) -> Bool {
  guess.size == parameters.size
    and every i, value in guess { is_usable_value(value, parameters[i]) }
}

spec fn is_usable_value(guessed: F64, parameter: Parameter) -> Bool {
  bounds_allow(guessed, parameter)
    and if dial_of(parameter) is some(dial) {
      dial.nearest(guessed) is some(setting) and is_as_guessed(setting, guessed, parameter)
    }
}

// Whether a point is the guess, but for rounding in its notched values.
pub spec fn stands_for(point: [F64], guess: [F64], parameters: [Parameter]) -> Bool {
  point.size == parameters.size
    and guess.size == parameters.size
    and every i, value in point { is_as_guessed(value, guess[i], parameters[i]) }
}

spec fn is_as_guessed(value: F64, guessed: F64, parameter: Parameter) -> Bool {
  dial = dial_of(parameter) else return value == guessed
  guessed.is_near(value, dial.notch / 1e6) or guessed.nextafter(value) == value
}

// Equal points can differ in the sign of a zero.
pub proof fn equal_points_stand_alike(point: List<F64>, guess: [F64], parameters: [Parameter]) {
  require stands_for(point, guess, parameters)

  claim every other: List<F64> {
    if other == point { stands_for(other, guess, parameters) }
  }
}
