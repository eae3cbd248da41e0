// What a search assumes when it isn't told, and what it says about a setup that it refuses.
import neldermead { Fault, Options, Parameter, Search, SetupError, minimise }
import ./inputs { free }

test "the defaults are the ones that README.md gives" {
  documented = Options { tolerance: 1e-6, max_evaluations: 10_000, max_restarts: 3, guesses: [] }
  expect Options {} == documented and Search([free]).options == documented
  expect free.low == -F64.infinity() and free.high == F64.infinity() and free.notch is none
}

// The simplex lies between 0 and a step. Each halving takes a reflection, a contraction and a
// shrink, and it takes 20 halvings to get below 1e-6.
test "by default, minimise stops at a millionth of a step" {
  expect minimise([free], _ => 0.0).evaluations == 2 + 3 * 20
}

test "the first parameter at fault is reported, with its first fault" {
  (faulty, fault) = each(
    (Parameter { start: 9.0, step: 0.0, low: 1.0, high: -1.0 }, Fault.impossible_bounds),
    (Parameter { start: 9.0, step: 0.0, low: -1.0, high: 1.0 }, Fault.bad_start),
    (Parameter { start: 0.0, step: 0.0, low: -1.0, high: 1.0 }, Fault.bad_step),
  )

  position = each(0, 2)
  parameters = List.filled(position, free) + [faulty, Parameter { ..free, step: 0.0 }]
  expect Search(parameters) fails :bad_parameter(index, found)
    and index == position
    and found == fault
}

test "a refusal says what to change" {
  expect "{SetupError.bad_parameter(0, :bad_start)}"
    == "parameters[0]: its start must be a finite number within its bounds"
  expect "{SetupError.bad_parameter(2, :bad_step)}"
    == "parameters[2]: its step must be finite, and large enough to change its start"
  expect "{SetupError.bad_parameter(1, :bad_notch)}"
    == "parameters[1]: its notch must be finite, above zero, and large enough to change its start"
  expect "{SetupError.bad_tolerance}"
    == "tolerance is a fraction of the step, and must be at least 0 and less than 1"
  expect "{SetupError.no_evaluations_allowed}" == "max_evaluations must be at least 1"
  expect "{SetupError.bad_guess(1, :wrong_size)}"
    == "guesses[1]: it must have one value for each parameter"
  expect "{SetupError.bad_guess(0, :bad_value(2))}"
    == "guesses[0]: its value for parameters[2] must be a finite number within the bounds"
  expect "{SetupError.bad_guess(3, :not_a_setting(1))}"
    == "guesses[3]: its value for parameters[1] must be one of the settings"
}
