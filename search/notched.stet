// Steers the descents of a search that varies a notched parameter, and only proposes new points.
//
// The simplex still moves freely, so the scores that it sees are a staircase. It can collapse
// against the edge of a stair, while a better setting is one notch away or a smooth parameter is
// far from its best. So it takes several simplexes, each at one of the stages below.
//
// Whenever one collapses, the neighbours of the best point are probed. If one is better, the search
// leaps that way and chooses the settings again. If none is, it goes on to refining, or has ended
// if it was refining already or has no smooth parameter to refine.

import ./axis { Axis }
import ./crawl { CrawlWatch }
import ./descent { Descent }
import ./history { History }
import ./parameter { Parameter, are_sound, is_fixed_by_rule, is_point_settable }
import ./trial { Trial }

type Stage =
  // The simplex moves every parameter, until it's within half a notch in each notched one.
  | choosing_settings
  // The notches are held, and a simplex that began one step wide moves the smooth parameters.
  | refining
  // The notches are still held, but refining crawled, so this simplex began wider. It can step over
  // a curved valley and collapse back to where it began, which mustn't pass for settled.
  | travelling

// A point that's being tried while the simplex waits. It's a neighbour of `from`, or if that did
// better, a leap further along the same way.
type Probe { from: List<F64>, point: List<F64> }

// A simplex that carries on from another is this many times as wide as that one travelled.
const enlargement = 4.0

// A distance can be halved about this often on its way from the largest float to 0.
const most_halvings = 2100

pub type NotchedDescent {
  pub readonly descent: Descent,
  stage: Stage,
  probe: Probe? = none,
  watch: CrawlWatch,
  // The simplex keeps moving among points that were already tried, so it counts as collapsed.
  is_spent: Bool = false,
}
  claim @watch.marks.size == @descent.dimensions.size
  claim @stage == :choosing_settings or any parameter in @descent.parameters {
    parameter.notch is none and not is_fixed_by_rule(parameter)
  }
  claim if @probe is some(probe) {
    is_point_settable(probe.point, @descent.parameters)
      and probe.from.size == @descent.parameters.size
  }

// Begins to choose settings around the best point. Returns none if every parameter is fixed.
pub fn NotchedDescent.around(
  best: Trial,
  parameters: [Parameter],
  history: History,
  tolerance: F64,
) -> NotchedDescent? {
  proved require are_sound(parameters) and is_point_settable(best.point, parameters)

  claim match result {
    some(notched) => identical(notched.descent.origin, best.point)
      and identical(notched.descent.parameters, parameters)
      and notched.needs_only_untried(best, history, tolerance)
    none => every parameter in parameters { is_fixed_by_rule(parameter) }
  }

  var notched = try NotchedDescent.at_stage(:choosing_settings, best, parameters, steps: 1.0)
  notched.find_untried(best, history, tolerance)
  notched
}

// Builds a simplex for a stage. Returns none if that stage has no parameter to move.
fn NotchedDescent.at_stage(
  stage: Stage,
  origin: Trial,
  parameters: [Parameter],
  steps: F64,
) -> NotchedDescent? {
  proved require are_sound(parameters) and is_point_settable(origin.point, parameters)

  claim match result {
    some(notched) => identical(notched.descent.origin, origin.point)
      and identical(notched.descent.parameters, parameters)
      and notched.probe is none
    none => every parameter in parameters {
      is_fixed_by_rule(parameter) or (stage != :choosing_settings and parameter.notch is not none)
    }
  }

  descent = try Descent.moving(origin, parameters, steps, parameter => {
    stage == :choosing_settings or parameter.notch is none
  })

  watch = CrawlWatch(descent)
  NotchedDescent { descent, stage, watch }
}

// Returns the point to evaluate next, or none if the arithmetic has overflowed.
pub fn NotchedDescent.proposal(self) -> List<F64>? {
  claim if result is some(point) { is_point_settable(point, @descent.parameters) }
  claim if @probe is some(probe) { result is some(point) and identical(point, probe.point) }

  if @probe is some(probe) { probe.point } else { @descent.proposal() }
}

// This is asked several times for each trial, and is measurably quicker inline.
pub inline fn NotchedDescent.has_collapsed(self, tolerance: F64) -> Bool {
  if @probe is not none { return false }
  if @is_spent { return true }
  match @stage {
    // It doesn't matter how wide the simplex is in the smooth parameters.
    :choosing_settings => @descent.simplex.has_collapsed(
      @descent.dimensions.map(each => 0.5 * (each.axis.parameter.notch else F64.infinity()))
    )
    :refining | :travelling => @descent.has_collapsed(tolerance)
  }
}

// Takes the proposal's cost. `best` and `history` already include that trial.
pub fn NotchedDescent.tell(edit self, cost: F64, best: Trial, history: History, tolerance: F64) {
  proved require is_point_settable(best.point, @descent.parameters)

  claim @carries_on_from(old self, best) and @needs_only_untried(best, history, tolerance)

  match @probe.take() {
    none => @descent.tell(cost)
    some(probe) => if probe.from != best.point { @leap(probe.from, best, history) }
  }

  if @probe is none { @find_untried(best, history, tolerance) }
}

// Follows a neighbour of `from` that did better, in leaps that double. After one has failed, the
// next would repeat it, and a new simplex takes over.
fn NotchedDescent.leap(edit self, from: [F64], best: Trial, history: History) {
  proved require from.size == best.point.size and is_point_settable(best.point, @descent.parameters)

  claim @carries_on_from(old self, best)
  claim if @probe is some(probe) { not history.has(probe.point) }

  if twice_as_far(from, best.point, @descent.parameters) is some(point)
      and history.cost_of(point) is none {
    @probe = Probe { from, point }
  } else {
    self = NotchedDescent.at_stage(
      :choosing_settings,
      best,
      @descent.parameters,
      @enlarged_steps(best),
    ) else never
  }
}

// Returns the settings that are twice as far from `from` as `to` is, or as far as the bounds allow.
// It's none if the arithmetic has overflowed.
fn twice_as_far(from: [F64], to: [F64], parameters: [Parameter]) -> List<F64>? {
  proved require are_sound(parameters)
    and from.size == to.size
    and is_point_settable(to, parameters)

  claim if result is some(point) { is_point_settable(point, parameters) }

  var point = copy to
  for i, parameter in parameters {
    dial = parameter.dial() else continue
    further = to[i] + (to[i] - from[i])
    point[i] = try dial.nearest(further.clamp(parameter.low, parameter.high))
  }

  point
}

// Takes the first new point that the simplex proposes, or else an untried neighbour of the best
// point, or else goes on to refining.
fn NotchedDescent.find_untried(edit self, best: Trial, history: History, tolerance: F64) {
  proved require is_point_settable(best.point, @descent.parameters) and @probe is none

  claim @carries_on_from(old self, best) and @needs_only_untried(best, history, tolerance)

  @replay_tried(best, history, tolerance)
  if not @has_collapsed(tolerance) { return }

  if history.untried_neighbour(best.point, @descent.parameters) is some(point) {
    @probe = Probe { from: best.point, point }
  } else if @stage != :refining {
    self = NotchedDescent.at_stage(:refining, best, @descent.parameters, steps: 1.0) else return
    @replay_tried(best, history, tolerance)
  }
}

// Gives the simplex the scores that are already known, for as long as it proposes those points.
fn NotchedDescent.replay_tried(edit self, best: Trial, history: History, tolerance: F64) {
  proved require is_point_settable(best.point, @descent.parameters) and @probe is none

  claim @carries_on_from(old self, best) and @probe is none
  claim if not @has_collapsed(tolerance) and @proposal() is some(point) { not history.has(point) }

  // A halving takes a reflection, a contraction and a shrink. A simplex that needs more moves than
  // all of those, without finding a new point, is going round in circles.
  for _ in 0..most_halvings {
    for _ in 0..@descent.dimensions.size + 2 {
      @enlarge_if_crawling(best)
      @flatten_where_thin(tolerance)
      if @has_collapsed(tolerance) { return }
      point = @descent.proposal() else return
      cost = history.cost_of(point) else return
      @descent.tell(cost)
    }
  }

  @is_spent = true
}

fn NotchedDescent.enlarge_if_crawling(edit self, best: Trial) {
  proved require is_point_settable(best.point, @descent.parameters) and @probe is none

  claim @carries_on_from(old self, best) and @probe is none

  if not @watch.note_move(@descent) { return }

  steps = @enlarged_steps(best)
  stage: Stage = match @stage {
    :choosing_settings => :choosing_settings
    // If the notches were set free again, refining would then start over at one step.
    :refining | :travelling => if steps > 1.0 { :travelling } else { :refining }
  }

  self = NotchedDescent.at_stage(stage, best, @descent.parameters, steps) else never
}

// How many steps wide the next simplex is, which is more the further this one got. One that's only
// a few notches wide tends to collapse before it can grow, and a string of those would walk notch
// by notch.
fn NotchedDescent.enlarged_steps(self, best: Trial) -> F64 {
  proved require best.point.size == @descent.parameters.size

  var steps = 1.0
  for i, parameter in @descent.parameters {
    moved = (best.point[i] - @descent.origin[i]).abs()
    if moved > 0.0 {
      steps = max(steps, enlargement * moved / Axis(parameter).step_size())
    }
  }

  steps
}

// Where the scores tie in one parameter, the simplex can stay wide in that one, and be halved in
// another until the floats run out. So it stops moving a smooth one that's well past the tolerance.
// It can't stop at the tolerance, since it has to be much thinner than that to follow a narrow
// valley. The margins were found by experiment, and the last simplex's decides the answer.
fn NotchedDescent.flatten_where_thin(edit self, tolerance: F64) {
  margin = match @stage {
    :choosing_settings => 1e-3
    :refining | :travelling => 1e-6
  }

  for i in 0..@descent.dimensions.size {
    axis = @descent.dimensions[i].axis
    if axis.parameter.notch is not none { continue }
    if @descent.simplex.width(i) < margin * tolerance * axis.scale { @descent.flatten(i) }
  }
}

// The claims are written in these terms, which are kept apart from the code that they check.

// Whether it has the same parameters as before, and any new simplex began at the best point.
pub spec fn NotchedDescent.carries_on_from(self, before: NotchedDescent, best: Trial) -> Bool {
  identical(@descent.parameters, before.descent.parameters)
    and (identical(@descent.origin, before.descent.origin)
      or identical(@descent.origin, best.point))
}

// Whether any point that it proposes is new, and it has only collapsed if every neighbour of the
// best point has been tried.
pub spec fn NotchedDescent.needs_only_untried(
  self,
  best: Trial,
  history: History,
  tolerance: F64,
) -> Bool {
  if @has_collapsed(tolerance) {
    history.has_neighbours_of(best.point, @descent.parameters)
  } else if @proposal() is some(point) {
    not history.has(point)
  }
}
