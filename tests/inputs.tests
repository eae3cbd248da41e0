// Parameters and numbers that several files of tests use.
import sim

import neldermead { Parameter }

pub const infinity = F64.infinity()
pub const nan = F64.nan()

pub const free = Parameter { start: 0.0, step: 1.0 }
pub const whole = Parameter { ..free, notch: 1.0 }
pub const up_to_10 = Parameter { ..whole, low: 0.0, high: 10.0 }
pub const speed = Parameter { start: 1500.0, step: 100.0, low: 0.0, high: 3000.0 }

pub const sizes = [
  0.0,
  5e-324,
  1e-300,
  0.1,
  1.0,
  1.0000000000000002,
  3.0,
  1e16,
  1e308,
  F64.max_value(),
]

pub fn any_number() -> F64 { sim.one_of(sizes) * sim.one_of([1.0, -1.0]) }
