// Minimises a function of a few numbers without derivatives, by the Nelder-Mead simplex search.
//
// Call `minimise` with a function, or make a Search, `ask` it for each point and `tell` it the
// score.

pub module

must not panic

import ./search/attempt { Attempt }
import ./search/descent { Descent }
import ./search/guess { equal_points_stand_alike, is_usable, point_for, stands_for }
import ./search/history { History, are_distinct, without_repeats }
import ./search/notched { NotchedDescent }
import ./search/parameter {
  are_near, are_sound, is_held, is_neighbour, is_point_allowed, is_sound, varies_notches,
}
import ./search/trial { Report, is_best_of, is_earliest_of, was_tried }

pub type Parameter = parameter.Parameter
pub type Fault = parameter.Fault
pub type GuessFault = guess.GuessFault
pub type Trial = trial.Trial

pub data Options {
  // The simplex has collapsed when, in every parameter, it's within this fraction of a step of its
  // best point. It has to be at least 0 and less than 1, and only applies to smooth parameters.
  // For slow trials, try 0.01 to 0.02. At 0.05 or more, it can settle early in a curved valley.
  tolerance: F64 = 1e-6,
  // This covers the whole search, restarts included.
  max_evaluations: Int = 10_000,
  // How often a simplex that has collapsed may be rebuilt around the best point, at its first size.
  max_restarts: Size = 3,
  // Points to try after the start, in order, each with a value for every parameter. The search then
  // takes its first steps from the best point so far.
  guesses: List<List<F64>> = [],
}

// An index counts from 0.
pub type SetupError =
  | bad_parameter(Int, Fault)
  | bad_tolerance
  | no_evaluations_allowed
  | bad_guess(Int, GuessFault)

SetupError is Shown {
  fn text(self) -> Text {
    match self {
      :bad_parameter(index, fault) => "parameters[{index}]: {fault.description}"
      :bad_tolerance =>
        "tolerance is a fraction of the step, and must be at least 0 and less than 1"
      :no_evaluations_allowed => "max_evaluations must be at least 1"
      :bad_guess(index, fault) => "guesses[{index}]: {fault}"
    }
  }
}

// A score was reported when no point was waiting for one.
pub data NotAsked {}

NotAsked is Shown {
  fn text(self) -> Text { "a score was reported, but no point had been asked for" }
}

// Why a search has no more points to try. With notches, `:settled` and `:collapsed` also mean that
// every neighbour of the answer was tried, and none was better.
pub type Stop =
  // A fresh simplex collapsed back to where it began, so another restart would only repeat it. A
  // search with nothing to vary ends this way too.
  | settled
  // The simplex collapsed somewhere new, and no restart was left to confirm the point.
  | collapsed
  // The simplex collapsed, and every score was invalid.
  | no_valid_score
  | out_of_evaluations
  // The simplex grew too large for a float. Usually the function has no minimum, or the scores kept
  // improving whatever was tried.
  | overflowed

pub data Outcome { best: Trial, stop_reason: Stop, evaluations: Int, restarts: Int }

type State = ready(List<F64>) | asked(List<F64>) | stopped(Stop)

pub type Search {
  pub readonly parameters: List<Parameter>,
  pub readonly options: Options,
  // The best trial so far, or the earliest of those that tie. It's none until the first score.
  pub readonly best: Trial? = none,
  pub readonly evaluations: Int = 0,
  pub readonly restarts: Int = 0,
  state: State,
  // The points that come before the first simplex: the start, and then the guesses.
  opening: List<List<F64>>,
  // This is none until all of those have a score.
  attempt: Attempt? = none,
  varies_notches: Bool,
  // This stays empty unless a notched parameter varies.
  history: History,
  // Every score that `tell` has accepted, across all restarts.
  reports: ProofOnly<List<Report>> = proof_only([]),
}
  claim if @best is some(best) { is_best_of(best, @reports) } else { @reports.size == 0 }
  claim if @best is some(best) { is_earliest_of(best, @reports) }
  claim @evaluations == @reports.size and are_sound(@parameters)
  claim @evaluations <= @options.max_evaluations and 0 <= @restarts <= @options.max_restarts
  claim if @state is :stopped(_) {
    @best is not none
  } else {
    @evaluations < @options.max_evaluations
  }
  claim if @state is :ready(point) | :asked(point) { is_point_allowed(point, @parameters) }
  claim if @evaluations == 0 and @state is :ready(point) | :asked(point) {
    every i, value in point { identical(value, @parameters[i].start) }
  }
  claim if @best is some(best) { is_point_allowed(best.point, @parameters) }
  claim if @attempt is some(attempt) { identical(attempt.descent().parameters, @parameters) }
  claim @opening.size >= 1 and every point in @opening { is_point_allowed(point, @parameters) }
  claim if @is_opening() and @state is :ready(point) | :asked(point) {
    identical(point, @opening[@evaluations])
  }
  // The first simplex is built before the last guess is counted, partway through `tell`.
  claim if @evaluations + 1 < @opening.size { @attempt is none }
  claim every i, report in @reports {
    if i < @opening.size { identical(report.point, @opening[i]) }
  }
  // After the guesses, it only goes without a simplex if there's nothing to vary.
  claim if @attempt is none and not @is_opening() {
    @evaluations == @opening.size
      and @state is :stopped(_)
      and every parameter in @parameters { is_held(parameter) }
  }
  claim if @state is :stopped(reason) and @best is some(best) { @is_true_reason(reason, best) }
  claim @varies_notches == varies_notches(@parameters)
  claim if @attempt is some(attempt) { (attempt is :notched(_)) == @varies_notches }
  // This isn't true partway through `tell`, where the history is ahead of the reports.
  claim every pub method {
    if (old self).keeps_notch_rules() { @keeps_notch_rules() }
  }

// Runs a whole search, and calls `score_of` once for each point. If that can fail, and you'd still
// want the best point so far, use `Search.run`.
pub fn minimise<E>(
  parameters: [Parameter],
  score_of: fn([F64]) -> F64 fails E,
  options: Options = Options {},
) -> Outcome fails SetupError | E {
  claim if succeeds { is_point_allowed(result.best.point, parameters) }
  claim if succeeds { 1 <= result.evaluations <= options.max_evaluations }

  var search = Search(parameters, options)
  search.run(score_of)
}

pub fn Search.new(parameters: [Parameter], options: Options = Options {}) -> Search
    fails SetupError {
  spec is_sound_but_for_guesses = parameters.all(parameter => is_sound(parameter))
    and 0.0 <= options.tolerance < 1.0
    and options.max_evaluations >= 1
  claim succeeds
    == (is_sound_but_for_guesses and every each in options.guesses { is_usable(each, parameters) })

  // A guess is blamed last, and it's the first one that can't be used.
  claim if fails { (fails :bad_guess(_, _)) == is_sound_but_for_guesses }
  claim if fails :bad_guess(index, _) {
    0 <= index < options.guesses.size
      and not is_usable(options.guesses[index], parameters)
      and every each in options.guesses[..index] { is_usable(each, parameters) }
  }

  // The tolerance is blamed after the parameters and before the limit, and only if it's at fault.
  claim (fails :bad_tolerance)
    == (parameters.all(parameter => is_sound(parameter)) and not (0.0 <= options.tolerance < 1.0))

  claim if succeeds {
    identical(result.parameters, parameters) and identical(result.options, options)
  }

  claim if succeeds { result.evaluations == 0 and result.stop_reason() is none }
  claim if succeeds { result.keeps_notch_rules() and result.opens_with_guesses() }

  for index, parameter in parameters {
    if parameter.fault() is some(fault) { fail :bad_parameter(index, fault) }
  }

  // At 1 or more, the first simplex could count as collapsed before it had made a move.
  if not (0.0 <= options.tolerance < 1.0) { fail :bad_tolerance }
  if options.max_evaluations < 1 { fail :no_evaluations_allowed }

  var opening = start_and_guesses(parameters, options.guesses)
  spec with_repeats = opening
  needs_history = parameters.any(each => each.notch is not none and not each.is_fixed())
  if needs_history { opening = without_repeats(opening) }
  prove every i, each in options.guesses {
    any point in opening { stands_for(point, each, parameters) }
  } by {
    equal_points_stand_alike(with_repeats[i + 1], each, parameters)
  }

  Search {
    parameters,
    options,
    state: :ready(opening[0]),
    opening,
    varies_notches: needs_history,
    history: History(),
  }
}

fn start_and_guesses(parameters: [Parameter], guesses: [List<F64>]) -> List<List<F64>>
    fails SetupError {
  proved require are_sound(parameters)

  claim if succeeds {
    result.size == 1 + guesses.size
      and identical(result[0], parameters.map(parameter => parameter.start))
      and (every point in result { is_point_allowed(point, parameters) })
      and every i, each in guesses {
        is_usable(each, parameters) and stands_for(result[i + 1], each, parameters)
      }
  }

  var points: List<List<F64>> = [parameters.map(parameter => parameter.start)]
  spec start = points[0]
  for index, values in guesses {
    invariant points.size == index + 1 and identical(points[0], start)
    invariant every point in points { is_point_allowed(point, parameters) }
    invariant every i, each in guesses[..index] {
      is_usable(each, parameters) and stands_for(points[i + 1], each, parameters)
    }

    points.push(point_for(values, parameters) catch fault { fail :bad_guess(index, fault) })
  }

  points
}

// Returns the point to evaluate, or none if the search has stopped. Asking again returns the same
// point until it has a score.
pub fn Search.ask(edit self) -> List<F64>? {
  claim if result is some(point) { is_point_allowed(point, @parameters) }
  claim (result is none) == ((old self).stop_reason() is not none)
  claim if result is some(point) { @state is :asked(asked) and identical(asked, point) }
  claim identical(self, Search { ..old self, state: @state })

  // Asking again changes nothing.
  claim if old @state is not :ready(_) { identical(self, old self) }

  if @state is :ready(point) { @state = :asked(point) }
  if @state is :asked(point) { point } else { none }
}

// Reports the score of the point that was asked for. Lower is better. For a trial that went wrong,
// report `F64.nan()`.
pub fn Search.tell(edit self, score: F64) fails NotAsked {
  claim if old @state is :asked(point) {
    succeeds and identical(@reports, old @reports + [Report { point, score }])
  } else {
    fails and identical(self, old self)
  }

  claim @state is not :asked(_)
  claim identical(@parameters, old @parameters) and identical(@options, old @options)
  claim identical(@opening, old @opening)

  // Each simplex begins at the best point so far. Only with notches does one begin without a
  // restart.
  claim if succeeds and @attempt is some(attempt) and @best is some(best) {
    if not (old self).is_opening() and old @attempt is some(before) and @restarts == old @restarts {
      identical(attempt.descent().origin, before.descent().origin)
        or (varies_notches(@parameters) and identical(attempt.descent().origin, best.point))
    } else {
      identical(attempt.descent().origin, best.point)
    }
  }

  // No more trials are spent on a simplex that has collapsed.
  claim if succeeds and @stop_reason() is none and @restarts == old @restarts {
    @is_opening() or not @is_collapsed()
  }

  // Neither a guess nor the first steps from one count as a restart.
  claim if (old self).is_opening() { @restarts == old @restarts }

  // A score that's reported twice would otherwise be credited to a point that nobody tried.
  :asked(point) = @state else fail NotAsked {}

  latest = Trial(point, score)
  best = if @best is some(earlier) and not latest.beats(earlier) { earlier } else { latest }
  if @varies_notches { @history.add(latest) }
  if @evaluations + 1 == @opening.size {
    @attempt = @attempt_from(best)
  } else if edit @attempt is some(attempt) {
    attempt.tell(latest, best, @history, @options.tolerance)
  }

  @state = @advance(best, is_last: @evaluations + 1 == @options.max_evaluations)
  @best = best
  @evaluations += 1
  @reports = proof_only(@reports + [Report { point: latest.point, score }])
}

// Asks and tells until the search stops. If `score_of` fails, the search keeps all that it has
// learned, and asks for the same point when it's resumed.
pub fn Search.run<E>(edit self, score_of: fn([F64]) -> F64 fails E) -> Outcome fails E {
  claim terminates
  claim if succeeds {
    is_best_of(result.best, @reports) and result.evaluations == @reports.size
  }

  claim identical(@parameters, old @parameters) and identical(@options, old @options)

  // Keep this the same shape as the loop in proved.stet, or the proof that they agree may be lost.
  while @ask() is some(point) {
    decreases @options.max_evaluations - @evaluations

    score = score_of(point)
    @tell(score) catch _ { never }
  }

  @outcome()
}

// Returns why the search has stopped, or none if it has more points to try.
pub fn Search.stop_reason(self) -> Stop? {
  if @state is :stopped(reason) { reason } else { none }
}

fn Search.outcome(self) -> Outcome {
  proved require @state is :stopped(_)

  Outcome {
    best: @best else never,
    stop_reason: @stop_reason() else never,
    evaluations: @evaluations,
    restarts: @restarts,
  }
}

// Decides what follows an evaluation, and restarts if it's time to.
fn Search.advance(edit self, best: Trial, is_last: Bool) -> State {
  proved require @state is :asked(_) and is_point_allowed(best.point, @parameters)

  // On the last evaluation, only a search with notches can restart, if that needs no new point.
  spec can_restart =
    not is_last or (varies_notches(old @parameters) and result is not :stopped(:out_of_evaluations))
  claim @restarts
    == old @restarts + if (old self).wants_restart(best) and can_restart { 1 } else { 0 }

  // Only a restart replaces the simplex, and it begins at the best point.
  claim if @restarts == old @restarts {
    identical(@attempt, old @attempt)
  } else {
    @attempt is some(attempt) and identical(attempt.descent().origin, best.point)
  }

  // It never carries on with a simplex that has collapsed.
  claim if result is :ready(_) and (old self).is_collapsed() {
    @restarts > old @restarts or @evaluations + 1 < @opening.size
  }

  if @opening.get(@evaluations + 1) is some(next_guess) {
    return if is_last { :stopped(:out_of_evaluations) } else { :ready(next_guess) }
  }

  has_collapsed = @attempt?.has_collapsed(@options.tolerance) else true
  if has_collapsed and @reason_not_to_restart(best) is some(reason) { return :stopped(reason) }
  if is_last and not @varies_notches { return :stopped(:out_of_evaluations) }

  if has_collapsed {
    // Unless the restart needs a new point, it can be played out without another evaluation.
    fresh = @attempt_from(best) else never
    is_over = fresh.has_collapsed(@options.tolerance)
    if is_last and not is_over and fresh.proposal() is not none {
      return :stopped(:out_of_evaluations)
    }

    @attempt = fresh
    @restarts += 1
    if is_over { return :stopped(:settled) }
  }

  point = @attempt?.proposal() else return :stopped(:overflowed)
  if is_last { :stopped(:out_of_evaluations) } else { :ready(point) }
}

// Returns none if there's nothing to vary.
fn Search.attempt_from(self, best: Trial) -> Attempt? {
  proved require is_point_allowed(best.point, @parameters)

  if @varies_notches {
    :notched(try NotchedDescent.around(best, @parameters, @history, @options.tolerance))
  } else {
    :smooth(try Descent.around(best, @parameters))
  }
}

fn Search.reason_not_to_restart(self, best: Trial) -> Stop? {
  proved require best.point.size == @parameters.size

  if best.score is none { return :no_valid_score }
  attempt = @attempt else return :settled
  if attempt.descent().began_near(best.point, @options.tolerance) { return :settled }
  if @restarts >= @options.max_restarts { :collapsed } else { none }
}

// What each reason promises. The claims use these terms, which are kept apart from the code above.
spec fn Search.is_true_reason(self, reason: Stop, best: Trial) -> Bool {
  if @is_opening() {
    return reason == :out_of_evaluations and @evaluations == @options.max_evaluations
  }

  match reason {
    :no_valid_score => @is_collapsed() and best.score is none
    :settled => @is_collapsed() and best.score is not none and @is_where_it_began(best)
    :collapsed => @is_unconfirmed(best) and @restarts == @options.max_restarts
    :out_of_evaluations =>
      @evaluations == @options.max_evaluations and (not @is_collapsed() or @wants_restart(best))
    :overflowed => (@evaluations < @options.max_evaluations or varies_notches(@parameters))
      and @attempt is some(attempt)
      and attempt.proposal() is none
  }
}

// Whether the start or a guess is still to be tried.
spec fn Search.is_opening(self) -> Bool { @evaluations < @opening.size }

// After the start, the opening has a point for each guess. They're in order, unless repeats may
// have been left out.
internal spec fn Search.opens_with_guesses(self) -> Bool {
  guesses = @options.guesses
  if varies_notches(@parameters) {
    @opening.size <= 1 + guesses.size and every each in guesses {
      any point in @opening { stands_for(point, each, @parameters) }
    }
  } else {
    @opening.size == 1 + guesses.size
      and every i, each in guesses { stands_for(@opening[i + 1], each, @parameters) }
  }
}

spec fn Search.wants_restart(self, best: Trial) -> Bool {
  @is_unconfirmed(best) and @restarts < @options.max_restarts
}

spec fn Search.is_unconfirmed(self, best: Trial) -> Bool {
  @is_collapsed() and best.score is not none and not @is_where_it_began(best)
}

spec fn Search.is_collapsed(self) -> Bool {
  attempt = @attempt else return true
  attempt.has_collapsed(@options.tolerance)
}

spec fn Search.is_where_it_began(self, best: Trial) -> Bool {
  attempt = @attempt else return true
  are_near(attempt.descent().origin, best.point, @parameters, @options.tolerance)
}

// Whether these are the points that have been scored, in order.
internal spec fn Search.has_scored(self, points: [List<F64>]) -> Bool {
  points.size == @reports.size and every i, point in points { identical(point, @reports[i].point) }
}

internal spec fn Search.keeps_notch_rules(self) -> Bool {
  if not @varies_notches { return true }
  (every point: List<F64> { @history.has(point) == was_tried(point, @reports) })
    and are_distinct(@opening)
    and @never_repeats()
    and @has_looked_around()
}

// No point has been scored twice, and the one that's waiting hasn't been scored.
spec fn Search.never_repeats(self) -> Bool {
  (every i, report in @reports {
    every j in 0..i { @reports[j].point != report.point }
  }) and if @state is :ready(point) | :asked(point) { not was_tried(point, @reports) }
}

// None of the neighbours was better, since the answer is the best of all the reports.
spec fn Search.has_looked_around(self) -> Bool {
  if @state is :stopped(:settled | :collapsed) and @best is some(best) {
    every point: List<F64> {
      if is_neighbour(point, best.point, @parameters) { was_tried(point, @reports) }
    }
  }
}
