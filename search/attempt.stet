// What a search does from its first steps, or from a restart, until it collapses.

import ./descent { Descent }
import ./history { History }
import ./notched { NotchedDescent }
import ./parameter { is_point_settable }
import ./trial { Trial }

// A search is only notched if a notched parameter varies.
pub type Attempt = smooth(Descent) | notched(NotchedDescent)

// Returns the descent that's under way.
pub fn Attempt.descent(self) -> read Descent {
  match self {
    :smooth(descent) => descent
    :notched(notched) => notched.descent
  }
}

// Returns the point to evaluate next, or none if the arithmetic has overflowed.
pub fn Attempt.proposal(self) -> List<F64>? {
  match self {
    :smooth(descent) => descent.proposal()
    :notched(notched) => notched.proposal()
  }
}

pub fn Attempt.has_collapsed(self, tolerance: F64) -> Bool {
  match self {
    :smooth(descent) => descent.has_collapsed(tolerance)
    :notched(notched) => notched.has_collapsed(tolerance)
  }
}

// Takes the trial of the proposal, which `best` and `history` already include.
pub fn Attempt.tell(edit self, latest: Trial, best: Trial, history: History, tolerance: F64) {
  proved require is_point_settable(best.point, @descent().parameters)

  match edit self {
    :smooth(descent) => descent.tell(latest.cost())
    :notched(notched) => notched.tell(latest.cost(), best, history, tolerance)
  }
}
