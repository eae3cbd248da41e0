// Scores that several files of tests use.
import random

// How a score rises with the distance from the bottom.
pub type Shape = bowl | funnel | cusp

pub fn Shape.height(self, distance: F64) -> F64 {
  match self {
    :bowl => distance.powi(2)
    :funnel => distance
    :cusp => distance.sqrt()
  }
}

pub fn any_bowl_or_funnel(edit rng: random.Rng) -> Shape {
  [Shape.funnel, Shape.bowl][rng.below(2)]
}

// This is 0 at `bottom`, and each parameter adds its own term. That term is the parameter's weight
// when it's one width from the bottom. Weights and widths that aren't given are all 1.
pub fn basin(
  shape: Shape,
  at: [F64],
  bottom: [F64],
  weights: [F64] = [],
  widths: [F64] = [],
) -> F64 {
  var total = 0.0
  for i, value in at {
    weight = if weights.is_empty() { 1.0 } else { weights[i] }
    width = if widths.is_empty() { 1.0 } else { widths[i] }
    total += weight * shape.height(((value - bottom[i]) / width).abs())
  }

  total
}

pub fn plain_bowl(at: [F64]) -> F64 { basin(:bowl, at, [3.0, -2.0]) }

// A curved valley, whose bottom is where every parameter is 1.
pub fn rosenbrock(at: [F64]) -> F64 {
  var total = 0.0
  for i in 1..at.size {
    total += 100.0 * (at[i] - at[i - 1].powi(2)).powi(2) + (1.0 - at[i - 1]).powi(2)
  }

  total
}

// What a score fails with, when a trial can't be carried out.
pub data Jammed {}
