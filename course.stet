// Decides what follows each score. The opening comes first, which is the start and then the
// guesses. An attempt begins at the best of those, and when it collapses, the search restarts or
// stops.

part of neldermead

type Course {
  parameters: List<Parameter>,
  varies_notches: Bool,
  opening: List<List<F64>>,
  // This is none until the whole opening has been scored, and afterward if there's nothing to vary.
  attempt: Attempt? = none,
  restarts: Int = 0,
  // This stays empty unless a notched parameter varies.
  history: History,
}
  claim are_sound(@parameters) and @varies_notches == varies_notches(@parameters)
  claim @opening.size >= 1 and every point in @opening { is_point_settable(point, @parameters) }
  claim if @attempt is some(attempt) {
    identical(attempt.descent().parameters, @parameters)
      and (attempt is :notched(_)) == @varies_notches
  }

// What a search would do next if it had evaluations left. If that begins with a restart, `restart`
// is the new attempt.
type Plan { state: State, restart: Attempt? = none }

// Takes a trial, which `best` and `evaluations` already include.
fn Course.tell(edit self, latest: Trial, best: Trial, evaluations: Int, tolerance: F64) {
  proved require is_point_settable(latest.point, @parameters)
  proved require is_point_settable(best.point, @parameters)

  // Only with notches does an attempt move on to another simplex, which begins at the best point.
  claim if @attempt is some(attempt) {
    origin = attempt.descent().origin
    if evaluations != @opening.size and old @attempt is some(before) {
      identical(origin, before.descent().origin)
        or (@varies_notches and identical(origin, best.point))
    } else {
      identical(origin, best.point)
    }
  }

  claim @needs_only_untried(best, tolerance)
  claim if @varies_notches {
    every point: List<F64> {
      @history.has(point) == ((old @history).has(point) or point == latest.point)
    }
  }

  if @varies_notches { @history.add(latest) }
  if evaluations == @opening.size {
    @attempt = @attempt_from(best, tolerance)
  } else if edit @attempt is some(attempt) {
    attempt.tell(latest, best, @history, tolerance)
  }
}

// Carries out the plan, unless that needs an evaluation and none is left.
fn Course.advance(edit self, best: Trial, evaluations: Int, options: Options) -> State {
  proved require is_point_settable(best.point, @parameters)
  proved require if evaluations < @opening.size { @attempt is none }
  proved require 0 <= evaluations <= options.max_evaluations and @restarts <= options.max_restarts

  claim if result is :stopped(reason) { @is_true_reason(reason, best, evaluations, options) }

  // On the last evaluation, only a search with notches can restart, if that needs no new point.
  spec can_restart = evaluations != options.max_evaluations
    or (varies_notches(old @parameters) and result is not :stopped(:out_of_evaluations))
  claim @restarts
    == old @restarts + if (old self).wants_restart(best, options) and can_restart { 1 } else { 0 }

  // Only a restart replaces the simplex, and it begins at the best point.
  claim if @restarts == old @restarts {
    identical(@attempt, old @attempt)
  } else {
    @attempt is some(attempt) and identical(attempt.descent().origin, best.point)
  }

  // It never carries on with a simplex that has collapsed.
  claim if result is :ready(_) and (old self).is_collapsed(options) {
    @restarts > old @restarts or evaluations < @opening.size
  }

  claim if (old self).needs_only_untried(best, options.tolerance) {
    @agrees_with_history(result, best)
  }

  // The plan comes before the limit, so that a search which ends on its last evaluation keeps its
  // own reason. The restart comes after it, so that one isn't counted unless it can be used.
  Plan { state, restart } = take @plan(best, evaluations, options)
  if evaluations == options.max_evaluations and @needs_evaluation(state) {
    return :stopped(:out_of_evaluations)
  }

  if take restart is some(fresh) {
    @attempt = fresh
    @restarts += 1
  }

  state
}

fn Course.plan(self, best: Trial, evaluations: Int, options: Options) -> Plan {
  proved require is_point_settable(best.point, @parameters)
  proved require if evaluations < @opening.size { @attempt is none }

  claim (result.restart is not none) == @wants_restart(best, options)
  claim if @needs_only_untried(best, options.tolerance) { @agrees_with_history(result.state, best) }
  claim result.state is not :asked(_) | :stopped(:out_of_evaluations)
  claim if result.restart is not none and not @varies_notches {
    result.state is :ready(_) | :stopped(:overflowed)
  }

  if @opening.get(evaluations) is some(guess) { return Plan { state: :ready(guess) } }

  if @attempt is some(attempt) and not attempt.has_collapsed(options.tolerance) {
    return Plan { state: carry_on(attempt) }
  }

  if @reason_not_to_restart(best, options) is some(reason) {
    return Plan { state: :stopped(reason) }
  }

  // With notches, the scores that are already known can take a restart all the way to its collapse.
  fresh = @attempt_from(best, options.tolerance) else never
  if @varies_notches and fresh.has_collapsed(options.tolerance) {
    return Plan { state: :stopped(:settled), restart: fresh }
  }

  Plan { state: carry_on(fresh), restart: fresh }
}

fn carry_on(attempt: Attempt) -> State {
  if attempt.proposal() is some(point) { :ready(point) } else { :stopped(:overflowed) }
}

// A smooth search needs an evaluation for any move, even one that overflows. One with notches only
// needs it for a new point.
fn Course.needs_evaluation(self, state: State) -> Bool {
  state is :ready(_) or (state is :stopped(:overflowed) and not @varies_notches)
}

fn Course.reason_not_to_restart(self, best: Trial, options: Options) -> Stop? {
  proved require best.point.size == @parameters.size

  if best.score is none { return :no_valid_score }
  attempt = @attempt else return :settled
  if attempt.descent().began_near(best.point, options.tolerance) { return :settled }
  if @restarts >= options.max_restarts { :collapsed } else { none }
}

// Returns none if there's nothing to vary.
fn Course.attempt_from(self, best: Trial, tolerance: F64) -> Attempt? {
  proved require is_point_settable(best.point, @parameters)

  if @varies_notches {
    :notched(try NotchedDescent.around(best, @parameters, @history, tolerance))
  } else {
    :smooth(try Descent.around(best, @parameters))
  }
}

// The claims are written in these terms, which are kept apart from the code that they check.

// What each reason promises.
spec fn Course.is_true_reason(
  self,
  reason: Stop,
  best: Trial,
  evaluations: Int,
  options: Options,
) -> Bool {
  if evaluations < @opening.size {
    return reason == :out_of_evaluations and evaluations == options.max_evaluations
  }

  match reason {
    :no_valid_score => @is_collapsed(options) and best.score is none
    :settled =>
      @is_collapsed(options) and best.score is not none and @is_where_it_began(best, options)
    :collapsed => @is_unconfirmed(best, options) and @restarts == options.max_restarts
    :out_of_evaluations => evaluations == options.max_evaluations
      and (not @is_collapsed(options) or @wants_restart(best, options))
    :overflowed => (evaluations < options.max_evaluations or varies_notches(@parameters))
      and @attempt is some(attempt)
      and attempt.proposal() is none
  }
}

spec fn Course.needs_only_untried(self, best: Trial, tolerance: F64) -> Bool {
  if @attempt is some(:notched(notched)) { notched.needs_only_untried(best, @history, tolerance) }
}

// With notches, a point that it asks for is new, and it has only settled or collapsed if every
// neighbour of the best point has been tried.
spec fn Course.agrees_with_history(self, state: State, best: Trial) -> Bool {
  if @attempt is not some(:notched(_)) { return true }
  match state {
    :ready(point) => not @history.has(point)
    :stopped(:settled | :collapsed) => @history.has_neighbours_of(best.point, @parameters)
    else => true
  }
}

spec fn Course.wants_restart(self, best: Trial, options: Options) -> Bool {
  @is_unconfirmed(best, options) and @restarts < options.max_restarts
}

spec fn Course.is_unconfirmed(self, best: Trial, options: Options) -> Bool {
  @is_collapsed(options) and best.score is not none and not @is_where_it_began(best, options)
}

spec fn Course.is_collapsed(self, options: Options) -> Bool {
  attempt = @attempt else return true
  attempt.has_collapsed(options.tolerance)
}

spec fn Course.is_where_it_began(self, best: Trial, options: Options) -> Bool {
  attempt = @attempt else return true
  are_near(attempt.descent().origin, best.point, @parameters, options.tolerance)
}
