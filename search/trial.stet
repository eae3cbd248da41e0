// A point that was evaluated, and how such points rank.

pub data Trial {
  // There's one value for each parameter, in the order that they were given.
  point: List<F64>,
  // This is none if the score that was reported was NaN or infinite.
  score: F64?,
}

pub fn Trial.new(take point: List<F64>, reported: F64) -> Trial {
  Trial { point, score: if reported.is_finite() { reported } else { none } }
}

pub fn Trial.beats(self, other: Trial) -> Bool { @cost() < other.cost() }

// What trials are ranked by. Lower is better, and invalid scores tie for last place.
internal fn Trial.cost(self) -> F64 { @score else F64.infinity() }

// A point and the score that the caller gave it, exactly as it was reported. Only proofs use this.
pub data Report { point: List<F64>, score: F64 }

// Whether `best` is one of the reports, and no report has a better score.
pub spec fn is_best_of(best: Trial, reports: [Report]) -> Bool {
  (any report in reports { is_trial_of(best, report) }) and every report in reports {
    if report.score.is_finite() { best.score is some(score) and score <= report.score }
  }
}

// Whether `best` is a report that did better than every report before it.
pub spec fn is_earliest_of(best: Trial, reports: [Report]) -> Bool {
  any i, report in reports {
    is_trial_of(best, report) and every earlier in reports[..i] {
      best.score is some(score) and (not earlier.score.is_finite() or score < earlier.score)
    }
  }
}

pub spec fn is_trial_of(trial: Trial, report: Report) -> Bool {
  identical(trial.point, report.point) and match trial.score {
    some(score) => report.score.is_finite() and identical(score, report.score)
    none => not report.score.is_finite()
  }
}

pub spec fn was_tried(point: [F64], reports: [Report]) -> Bool {
  any report in reports { report.point == point }
}
