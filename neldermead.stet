// Minimises a function of a few numbers without derivatives, by the Nelder-Mead simplex search.
//
// Call `minimise` with a function, or make a Search, `ask` it for each point and `tell` it the
// score.

pub module

must not panic

part course

import ./search/attempt { Attempt }
import ./search/descent { Descent }
import ./search/guess { equal_points_stand_alike, is_usable, point_for, stands_for }
import ./search/history { History, are_distinct, without_repeats }
import ./search/notched { NotchedDescent }
import ./search/parameter {
  are_near, are_sound, is_fixed_by_rule, is_neighbour, is_point_settable, is_sound, varies_notches,
}
import ./search/trial { Report, is_best_of, is_earliest_of, was_tried }

pub type Parameter = parameter.Parameter
pub type Fault = parameter.Fault
pub type GuessFault = guess.GuessFault
pub type Trial = trial.Trial

pub data Options {
  // The simplex has collapsed when, in every parameter, it's within this fraction of a step of its
  // best point. It has to be at least 0 and less than 1, and only applies to smooth parameters.
  // For slow trials, try 0.01 to 0.02. At 0.05 or more, it can settle early in a curved valley.
  tolerance: F64 = 1e-6,
  // This covers the whole search, restarts included.
  max_evaluations: Int = 10_000,
  // How often a simplex that has collapsed may be rebuilt around the best point, at its first size.
  max_restarts: Size = 3,
  // Points to try after the start, in order, each with a value for every parameter. The search then
  // takes its first steps from the best point so far.
  guesses: List<List<F64>> = [],
}

// An index counts from 0.
pub type SetupError =
  | bad_parameter(Int, Fault)
  | bad_tolerance
  | no_evaluations_allowed
  | bad_guess(Int, GuessFault)

SetupError is Shown {
  fn text(self) -> Text {
    match self {
      :bad_parameter(index, fault) => "parameters[{index}]: {fault.description}"
      :bad_tolerance =>
        "tolerance is a fraction of the step, and must be at least 0 and less than 1"
      :no_evaluations_allowed => "max_evaluations must be at least 1"
      :bad_guess(index, fault) => "guesses[{index}]: {fault}"
    }
  }
}

// A score was reported when no point was waiting for one.
pub data NotAsked {}

NotAsked is Shown {
  fn text(self) -> Text { "a score was reported, but no point had been asked for" }
}

// Why a search has no more points to try. With notches, `:settled` and `:collapsed` also mean that
// every neighbour of the answer was tried, and none was better.
pub type Stop =
  // A fresh simplex collapsed back to where it began, so another restart would only repeat it. A
  // search with nothing to vary ends this way too.
  | settled
  // The simplex collapsed somewhere new, and no restart was left to confirm the point.
  | collapsed
  // The simplex collapsed, and every score was invalid.
  | no_valid_score
  | out_of_evaluations
  // The simplex grew too large for a float. Usually the function has no minimum, or the scores kept
  // improving whatever was tried.
  | overflowed

pub data Outcome { best: Trial, stop_reason: Stop, evaluations: Int, restarts: Int }

type State = ready(List<F64>) | asked(List<F64>) | stopped(Stop)

pub type Search {
  pub readonly parameters: List<Parameter>,
  pub readonly options: Options,
  // The best trial so far, or the earliest of those that tie. It's none until the first score.
  pub readonly best: Trial? = none,
  pub readonly evaluations: Int = 0,
  pub readonly restarts: Int = 0,
  state: State,
  course: Course,
  // Every score that `tell` has accepted, across all restarts.
  reports: ProofOnly<List<Report>> = proof_only([]),
}
  claim if @best is some(best) { is_best_of(best, @reports) } else { @reports.size == 0 }
  claim if @best is some(best) { is_earliest_of(best, @reports) }
  claim @evaluations == @reports.size and are_sound(@parameters)
  claim @evaluations <= @options.max_evaluations and 0 <= @restarts <= @options.max_restarts
  claim if @state is :stopped(_) {
    @best is not none
  } else {
    @evaluations < @options.max_evaluations
  }
  claim if @state is :ready(point) | :asked(point) { is_point_settable(point, @parameters) }
  claim if @evaluations == 0 and @state is :ready(point) | :asked(point) {
    every i, value in point { identical(value, @parameters[i].start) }
  }
  claim if @best is some(best) { is_point_settable(best.point, @parameters) }
  claim identical(@course.parameters, @parameters) and @course.restarts == @restarts
  claim if @is_opening() and @state is :ready(point) | :asked(point) {
    identical(point, @course.opening[@evaluations])
  }
  claim if @is_opening() { @course.attempt is none }
  claim every i, report in @reports {
    if i < @course.opening.size { identical(report.point, @course.opening[i]) }
  }
  // After the guesses, it only goes without a simplex if there's nothing to vary.
  claim if @course.attempt is none and not @is_opening() {
    @evaluations == @course.opening.size
      and @state is :stopped(_)
      and every parameter in @parameters { is_fixed_by_rule(parameter) }
  }
  claim if @state is :stopped(reason) and @best is some(best) {
    @course.is_true_reason(reason, best, @evaluations, @options)
  }
  // As a plain claim, this would have to be proved again by each project that adds the package.
  claim every pub method {
    if (old self).keeps_notch_rules() { @keeps_notch_rules() }
  }

// Runs a whole search, and calls `score_of` once for each point. If that can fail, and you'd still
// want the best point so far, use `Search.run`.
pub fn minimise<E>(
  parameters: [Parameter],
  score_of: fn([F64]) -> F64 fails E,
  options: Options = Options {},
) -> Outcome fails SetupError | E {
  claim if succeeds { is_point_settable(result.best.point, parameters) }
  claim if succeeds { 1 <= result.evaluations <= options.max_evaluations }

  var search = Search(parameters, options)
  search.run(score_of)
}

pub fn Search.new(parameters: [Parameter], options: Options = Options {}) -> Search
    fails SetupError {
  spec is_sound_but_for_guesses = parameters.all(parameter => is_sound(parameter))
    and 0.0 <= options.tolerance < 1.0
    and options.max_evaluations >= 1
  claim succeeds
    == (is_sound_but_for_guesses and every each in options.guesses { is_usable(each, parameters) })

  // A guess is blamed last, and it's the first one that can't be used.
  claim if fails { (fails :bad_guess(_, _)) == is_sound_but_for_guesses }
  claim if fails :bad_guess(index, _) {
    0 <= index < options.guesses.size
      and not is_usable(options.guesses[index], parameters)
      and every each in options.guesses[..index] { is_usable(each, parameters) }
  }

  // The tolerance is blamed after the parameters and before the limit, and only if it's at fault.
  claim (fails :bad_tolerance)
    == (parameters.all(parameter => is_sound(parameter)) and not (0.0 <= options.tolerance < 1.0))

  claim if succeeds {
    identical(result.parameters, parameters) and identical(result.options, options)
  }

  claim if succeeds { result.evaluations == 0 and result.stop_reason() is none }
  claim if succeeds { result.keeps_notch_rules() and result.opens_with_guesses() }

  for index, parameter in parameters {
    if parameter.fault() is some(fault) { fail :bad_parameter(index, fault) }
  }

  // At 1 or more, the first simplex could count as collapsed before it had made a move.
  if not (0.0 <= options.tolerance < 1.0) { fail :bad_tolerance }
  if options.max_evaluations < 1 { fail :no_evaluations_allowed }

  var opening = start_and_guesses(parameters, options.guesses)
  spec with_repeats = opening
  has_notches = parameters.any(each => each.notch is not none and not each.is_fixed())
  if has_notches { opening = without_repeats(opening) }
  prove every i, each in options.guesses {
    any point in opening { stands_for(point, each, parameters) }
  } by {
    equal_points_stand_alike(with_repeats[i + 1], each, parameters)
  }

  Search {
    parameters,
    options,
    state: :ready(opening[0]),
    course: Course { parameters, varies_notches: has_notches, opening, history: History() },
  }
}

fn start_and_guesses(parameters: [Parameter], guesses: [List<F64>]) -> List<List<F64>>
    fails SetupError {
  proved require are_sound(parameters)

  claim if succeeds {
    result.size == 1 + guesses.size
      and identical(result[0], parameters.map(parameter => parameter.start))
      and (every point in result { is_point_settable(point, parameters) })
      and every i, each in guesses {
        is_usable(each, parameters) and stands_for(result[i + 1], each, parameters)
      }
  }

  var points: List<List<F64>> = [parameters.map(parameter => parameter.start)]
  spec start = points[0]
  for index, values in guesses {
    invariant points.size == index + 1 and identical(points[0], start)
    invariant every point in points { is_point_settable(point, parameters) }
    invariant every i, each in guesses[..index] {
      is_usable(each, parameters) and stands_for(points[i + 1], each, parameters)
    }

    points.push(point_for(values, parameters) catch fault { fail :bad_guess(index, fault) })
  }

  points
}

// Returns the point to evaluate, or none if the search has stopped. Asking again returns the same
// point until it has a score.
pub fn Search.ask(edit self) -> List<F64>? {
  claim if result is some(point) { is_point_settable(point, @parameters) }
  claim (result is none) == ((old self).stop_reason() is not none)
  claim if result is some(point) { @state is :asked(asked) and identical(asked, point) }
  claim identical(self, Search { ..old self, state: @state })

  // Asking again changes nothing.
  claim if old @state is not :ready(_) { identical(self, old self) }

  if @state is :ready(point) { @state = :asked(point) }
  if @state is :asked(point) { point } else { none }
}

// Reports the score of the point that was asked for. Lower is better. For a trial that went wrong,
// report `F64.nan()`.
pub fn Search.tell(edit self, score: F64) fails NotAsked {
  claim if old @state is :asked(point) {
    succeeds and identical(@reports, old @reports + [Report { point, score }])
  } else {
    fails and identical(self, old self)
  }

  claim @state is not :asked(_)
  claim identical(@parameters, old @parameters) and identical(@options, old @options)
  claim identical(@course.opening, old @course.opening)

  // Each simplex begins at the best point so far. Only with notches does one begin without a
  // restart.
  claim if succeeds and @course.attempt is some(attempt) and @best is some(best) {
    if not (old self).is_opening()
        and old @course.attempt is some(before)
        and @restarts == old @restarts {
      identical(attempt.descent().origin, before.descent().origin)
        or (varies_notches(@parameters) and identical(attempt.descent().origin, best.point))
    } else {
      identical(attempt.descent().origin, best.point)
    }
  }

  // No more trials are spent on a simplex that has collapsed.
  claim if succeeds and @stop_reason() is none and @restarts == old @restarts {
    @is_opening() or not @course.is_collapsed(@options)
  }

  // Neither a guess nor the first steps from one count as a restart.
  claim if (old self).is_opening() { @restarts == old @restarts }

  // A score that's reported twice would otherwise be credited to a point that nobody tried.
  :asked(point) = @state else fail NotAsked {}

  latest = Trial(point, score)
  if @best.map(earlier => latest.beats(earlier)) else true { @best = latest }
  @evaluations += 1
  @reports = proof_only(@reports + [Report { point: latest.point, score }])

  best = @best else never
  @course.tell(latest, best, @evaluations, @options.tolerance)
  @state = @course.advance(best, @evaluations, @options)
  @restarts = @course.restarts
}

// Asks and tells until the search stops. If `score_of` fails, the search keeps all that it has
// learned, and asks for the same point when it's resumed.
pub fn Search.run<E>(edit self, score_of: fn([F64]) -> F64 fails E) -> Outcome fails E {
  claim terminates
  claim if succeeds {
    is_best_of(result.best, @reports) and result.evaluations == @reports.size
  }

  claim identical(@parameters, old @parameters) and identical(@options, old @options)

  // Keep this the same shape as the loop in proved.stet, or the proof that they agree may be lost.
  while @ask() is some(point) {
    decreases @options.max_evaluations - @evaluations

    score = score_of(point)
    @tell(score) catch _ { never }
  }

  @outcome()
}

// Returns why the search has stopped, or none if it has more points to try.
pub fn Search.stop_reason(self) -> Stop? {
  if @state is :stopped(reason) { reason } else { none }
}

fn Search.outcome(self) -> Outcome {
  proved require @state is :stopped(_)

  Outcome {
    best: @best else never,
    stop_reason: @stop_reason() else never,
    evaluations: @evaluations,
    restarts: @restarts,
  }
}

// The claims are written in these terms, which are kept apart from the code that they check.

// Whether the start or a guess is still to be tried.
spec fn Search.is_opening(self) -> Bool { @evaluations < @course.opening.size }

// After the start, the opening has a point for each guess. They're in order, unless repeats may
// have been left out.
internal spec fn Search.opens_with_guesses(self) -> Bool {
  guesses = @options.guesses
  if varies_notches(@parameters) {
    @course.opening.size <= 1 + guesses.size and every each in guesses {
      any point in @course.opening { stands_for(point, each, @parameters) }
    }
  } else {
    @course.opening.size == 1 + guesses.size
      and every i, each in guesses { stands_for(@course.opening[i + 1], each, @parameters) }
  }
}

// Whether these are the points that have been scored, in order.
internal spec fn Search.has_scored(self, points: [List<F64>]) -> Bool {
  points.size == @reports.size and every i, point in points { identical(point, @reports[i].point) }
}

internal spec fn Search.keeps_notch_rules(self) -> Bool {
  if not @course.varies_notches { return true }
  (every point: List<F64> { @course.history.has(point) == was_tried(point, @reports) })
    and are_distinct(@course.opening)
    and @never_repeats()
    and @has_looked_around()
}

// No point has been scored twice, and the one that's waiting hasn't been scored.
spec fn Search.never_repeats(self) -> Bool {
  (every i, report in @reports {
    every j in 0..i { @reports[j].point != report.point }
  }) and if @state is :ready(point) | :asked(point) { not was_tried(point, @reports) }
}

// None of the neighbours was better, since the answer is the best of all the reports.
spec fn Search.has_looked_around(self) -> Bool {
  if @state is :stopped(:settled | :collapsed) and @best is some(best) {
    every point: List<F64> {
      if is_neighbour(point, best.point, @parameters) { was_tried(point, @reports) }
    }
  }
}
