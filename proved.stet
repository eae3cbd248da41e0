// Rules about whole searches. This file is only here for its proofs, and users can't import it.
import ./neldermead { Options, Outcome, Parameter, Search, minimise }
import ./search/guess { stands_for }
import ./search/parameter { is_neighbour, is_point_settable, varies_notches }

// The scores come from a list, so that these rules hold for any function, even one whose answers
// change from call to call. All three versions note each point that they're asked to evaluate.
pub fn by_function(
  parameters: [Parameter],
  options: Options,
  scores: [F64],
  edit asked: List<List<F64>>,
) -> Outcome {
  claim same as by_run

  minimise(parameters, point => evaluate(point, scores, edit asked), options)
}

// This links the other two, which the prover can't compare in one go.
fn by_run(
  parameters: [Parameter],
  options: Options,
  scores: [F64],
  edit asked: List<List<F64>>,
) -> Outcome {
  claim same as by_hand

  var search = Search(parameters, options)
  search.run(point => evaluate(point, scores, edit asked))
}

pub fn by_hand(
  parameters: [Parameter],
  options: Options,
  scores: [F64],
  edit asked: List<List<F64>>,
) -> Outcome {
  claim terminates
  claim if (old asked).is_empty() {
    every point in asked { is_point_settable(point, parameters) }
  }

  // With notches, no point is asked for twice, and the answer's neighbours have all been asked for.
  claim if (old asked).is_empty() and varies_notches(parameters) {
    every i, point in asked {
      every j in 0..i { asked[j] != point }
    }
  }

  claim if succeeds
      and (old asked).is_empty()
      and varies_notches(parameters)
      and result.stop_reason is :settled | :collapsed {
    every point: List<F64> {
      if is_neighbour(point, result.best.point, parameters) {
        any each in asked { each == point }
      }
    }
  }

  // Every guess is asked for, unless the evaluations run out.
  claim if succeeds and (old asked).is_empty() and result.stop_reason != :out_of_evaluations {
    every each in options.guesses {
      any point in asked { stands_for(point, each, parameters) }
    }
  }

  // Without notches, they follow the start in order.
  claim if (old asked).is_empty() and not varies_notches(parameters) {
    every i, each in options.guesses {
      if i + 1 < asked.size { stands_for(asked[i + 1], each, parameters) }
    }
  }

  // A setup that's refused has had nothing tried.
  claim if fails { asked.size == old asked.size }

  claim if succeeds { 1 <= asked.size - old asked.size <= options.max_evaluations }
  claim if succeeds { result.evaluations == asked.size - old asked.size }

  var search = Search(parameters, options)
  while search.ask() is some(point) {
    decreases options.max_evaluations - search.evaluations
    invariant search.keeps_notch_rules() and search.opens_with_guesses()
    invariant if (old asked).is_empty() { search.has_scored(asked) }

    search.tell(evaluate(point, scores, edit asked)) catch _ { never }
  }

  Outcome {
    best: search.best else never,
    stop_reason: search.stop_reason() else never,
    evaluations: search.evaluations,
    restarts: search.restarts,
  }
}

pub data Interrupted {}

// `run` is only proved for the functions that it's given here, so this gives it one that can fail.
pub fn run_until_interrupted(edit search: Search, scores: [F64], edit asked: List<List<F64>>) {
  // The call that failed is not counted, and the search can go on.
  claim if fails { search.stop_reason() is none }
  claim search.evaluations - old search.evaluations == asked.size - old asked.size

  _ = search.run(point => {
    if asked.size >= scores.size { fail Interrupted {} }
    evaluate(point, scores, edit asked)
  })
}

fn evaluate(point: [F64], scores: [F64], edit asked: List<List<F64>>) -> F64 {
  asked.push(point)
  scores.get(asked.size - 1) else F64.nan()
}
