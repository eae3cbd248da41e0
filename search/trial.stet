// A point that was evaluated, and how such points rank.

pub data Trial {
  // There's one value for each parameter, in the order that they were given.
  point: List<F64>,
  // This is none if the score that was reported was NaN or infinite.
  score: F64?,
}

pub fn Trial.new(take point: List<F64>, reported: F64) -> Trial {
  Trial { point, score: if reported.is_finite() { reported } else { none } }
}

pub fn Trial.beats(self, other: Trial) -> Bool { @cost() < other.cost() }

// What trials are ranked by. Lower is better, and invalid scores tie for last place.
internal fn Trial.cost(self) -> F64 { @score else F64.infinity() }
