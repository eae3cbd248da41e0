// Comparing floats that may differ by rounding.

// Whether two floats are equal or adjacent.
pub fn is_within_one_float(a: F64, b: F64) -> Bool { a.nextafter(b) == b }

// Adjacent floats always count, since they can't get any closer without being equal.
pub fn is_within(a: F64, b: F64, distance: F64) -> Bool {
  a.is_near(b, distance) or is_within_one_float(a, b)
}
