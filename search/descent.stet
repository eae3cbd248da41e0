// One run of the simplex, from a point that has been evaluated until it collapses. This translates
// between the caller's points and the simplex's positions, which leave out the fixed parameters.
//
// With notches, the simplex still moves freely, so the scores that it sees are a staircase. It can
// collapse against the edge of a stair while a smooth parameter is far from its best. So where
// there are both kinds, it only runs until it has chosen the settings, and a second simplex then
// moves the smooth parameters alone.

import ./axis { Axis }
import ./crawl { CrawlWatch }
import ./floats { is_within }
import ./history { History }
import ./parameter { Parameter, are_near, are_sound, is_held, is_point_allowed }
import ./simplex { Simplex, Vertex }
import ./trial { Trial }

// A parameter that the simplex moves, its place in a point, and the origin's coordinate on its
// axis.
type Dimension { index: Size, axis: Axis, home: F64 }

// A point that's being tried while the simplex waits. It's a neighbour of `from`, or if that did
// better, a setting further along the same way.
type Probe { from: List<F64>, point: List<F64> }

// A distance can be halved about this often on its way from the largest float to 0.
const most_halvings = 2100

pub type Descent {
  pub readonly parameters: List<Parameter>,
  pub readonly origin: List<F64>,
  dimensions: List<Dimension>,
  simplex: Simplex,
  // The simplex began more than one step wide.
  is_enlarged: Bool,
  // The simplex keeps moving among points that were already tried, so it counts as collapsed.
  is_spent: Bool = false,
  probe: Probe? = none,
  watch: CrawlWatch,
}
  claim @simplex.proposal.size == @dimensions.size and @watch.marks.size == @dimensions.size
  claim are_sound(@parameters) and is_point_allowed(@origin, @parameters)
  claim any parameter in @parameters { not is_held(parameter) }
  claim @dimensions.size > 0 and every each in @dimensions { not is_held(each.axis.parameter) }
  claim if @probe is some(probe) {
    is_point_allowed(probe.point, @parameters) and probe.from.size == @parameters.size
  }
  claim every each in @dimensions {
    each.index < @parameters.size and identical(each.axis.parameter, @parameters[each.index])
  }

// Builds a simplex from `origin` and some steps along each axis. Returns none if every parameter is
// fixed or held, since there's then nothing to search.
pub fn Descent.around(
  origin: Trial,
  parameters: [Parameter],
  holds_notches: Bool = false,
  steps: F64 = 1.0,
) -> Descent? {
  proved require are_sound(parameters) and is_point_allowed(origin.point, parameters)

  claim if result is some(descent) { descent.probe is none }
  claim match result {
    some(descent) =>
      identical(descent.origin, origin.point) and identical(descent.parameters, parameters)
    none => every parameter in parameters {
      is_held(parameter) or (holds_notches and parameter.notch is not none)
    }
  }

  var dimensions = List<Dimension>()
  for index, parameter in parameters {
    if parameter.is_fixed() or (holds_notches and parameter.notch is not none) { continue }
    axis = Axis(parameter)
    dimensions.push(Dimension { index, axis, home: axis.coordinate_of(origin.point[index]) })
  }

  if dimensions.is_empty() { return none }

  first = dimensions.map(each => each.home)
  corners = List.filled_by(dimensions.size, i => {
    Dimension { index, axis, .. } = dimensions[i]
    var corner = copy first
    corner[i] = axis.coordinate_of(axis.step_from(origin.point[index], steps))
    corner
  })

  simplex = Simplex(Vertex { position: first, cost: origin.cost() }, corners)
  watch = CrawlWatch(first)
  Descent { parameters, origin: origin.point, dimensions, simplex, is_enlarged: steps > 1.0, watch }
}

// Returns the point to evaluate next, or none if the arithmetic has overflowed.
pub fn Descent.proposal(self) -> List<F64>? {
  claim if result is some(point) { is_point_allowed(point, @parameters) }
  claim if @probe is some(probe) { result is some(point) and identical(point, probe.point) }

  if @probe is some(probe) { return probe.point }

  var point = copy @origin
  for i, dimension in @dimensions {
    // Near a bound, a value can come back from its coordinate a little changed, so a parameter that
    // hasn't moved keeps the origin's own value.
    coordinate = @simplex.proposal[i]
    if coordinate == dimension.home { continue }
    point[dimension.index] = try dimension.axis.value_at(coordinate)
  }

  point
}

pub fn Descent.tell(edit self, trial: Trial) {
  if @probe is none { @simplex.tell(trial.cost()) }
}

// In a search with notches, this follows each score. It moves on until there's a new point to
// propose, or the simplex has collapsed and every neighbour of the best point has been tried.
pub fn Descent.find_untried(edit self, history: History, best: Trial, tolerance: F64) {
  proved require is_point_allowed(best.point, @parameters)

  claim identical(@parameters, old @parameters)
  claim identical(@origin, old @origin) or identical(@origin, best.point)
  claim if @has_collapsed(tolerance) {
    history.has_neighbours_of(best.point, @parameters)
  } else if @proposal() is some(point) {
    not history.has(point)
  }

  // A neighbour has done better. The search leaps on that way until a leap fails, and so would be
  // repeated, and then it carries on with a new simplex.
  if @probe.take() is some(probe) and probe.from != best.point {
    if @twice_as_far(probe.from, best.point) is some(point) and history.cost_of(point) is none {
      @probe = Probe { from: probe.from, point }
      return
    }

    @carry_on_from(best, holds_notches: false)
  }

  @skip_tried(history, best, tolerance)
  if not @has_collapsed(tolerance) { return }
  if history.untried_neighbour(best.point, @parameters) is some(point) {
    @probe = Probe { from: best.point, point }
    return
  }

  // The last simplex moves the smooth parameters alone, and begins one step wide. A larger one can
  // step over a curved valley and collapse back to where it began, which would pass for settled.
  if not (@moves_notches() or @is_enlarged) { return }
  self = Descent.around(best, @parameters, holds_notches: true) else return
  @skip_tried(history, best, tolerance)
}

// Returns the settings that are twice as far from `from` as `to` is, or as far as the bounds allow.
// It's none if the arithmetic has overflowed.
fn Descent.twice_as_far(self, from: [F64], to: [F64]) -> List<F64>? {
  proved require from.size == to.size and is_point_allowed(to, @parameters)

  claim if result is some(point) { is_point_allowed(point, @parameters) }

  var point = copy to
  for i, parameter in @parameters {
    dial = parameter.dial() else continue
    further = to[i] + (to[i] - from[i])
    point[i] = try dial.nearest(further.clamp(parameter.low, parameter.high))
  }

  point
}

// Starts a new simplex, which is larger the further the last one got. One that's only a few notches
// wide tends to collapse before it can grow, and a string of those would walk notch by notch.
fn Descent.carry_on_from(edit self, best: Trial, holds_notches: Bool) {
  proved require is_point_allowed(best.point, @parameters)
  proved require if holds_notches { not @moves_notches() }

  claim identical(@parameters, old @parameters) and identical(@origin, best.point)
  claim @probe is none

  var steps = 1.0
  for i, parameter in @parameters {
    moved = (best.point[i] - @origin[i]).abs()
    if moved > 0.0 {
      steps = max(steps, 4.0 * moved / Axis(parameter).step_size())
    }
  }

  self = Descent.around(best, @parameters, holds_notches, steps) else never
}

// Gives the simplex the scores that are already known, for as long as it proposes those points.
fn Descent.skip_tried(edit self, history: History, best: Trial, tolerance: F64) {
  proved require is_point_allowed(best.point, @parameters) and @probe is none

  claim identical(@parameters, old @parameters) and @probe is none
  claim identical(@origin, old @origin) or identical(@origin, best.point)
  claim if not @has_collapsed(tolerance) and @proposal() is some(point) { not history.has(point) }

  // A halving takes a reflection, a contraction and a shrink. A simplex that needs more moves than
  // all of those, without finding a new point, is going round in circles.
  for _ in 0..most_halvings {
    for _ in 0..@dimensions.size + 2 {
      @enlarge_if_crawling(best)
      @stop_refining(tolerance)
      if @has_collapsed(tolerance) { return }
      point = @proposal() else return
      cost = history.cost_of(point) else return
      @simplex.tell(cost)
    }
  }

  @is_spent = true
}

fn Descent.enlarge_if_crawling(edit self, best: Trial) {
  proved require is_point_allowed(best.point, @parameters)

  claim identical(@parameters, old @parameters) and (old @probe is not none or @probe is none)
  claim identical(@origin, old @origin) or identical(@origin, best.point)

  position = @simplex.best_position() else return
  is_crawling = @watch.note_move(position, i => {
    max(@simplex.width(i), @dimensions[i].axis.parameter.notch else 0.0)
  })

  // If the notches were set free again, the smooth simplex would then start over at one step.
  if is_crawling { @carry_on_from(best, holds_notches: not @moves_notches()) }
}

// Where the scores tie in one parameter, the simplex can stay wide in that one, and be halved in
// another until the floats run out. So it stops moving a smooth one that's well past the tolerance.
// It can't stop at the tolerance, since it has to be much thinner than that to follow a narrow
// valley. The margins were found by experiment, and the last simplex's decides the answer.
fn Descent.stop_refining(edit self, tolerance: F64) {
  margin = if @moves_notches() { 1e-3 } else { 1e-6 }
  for i, dimension in @dimensions {
    if dimension.axis.parameter.notch is not none { continue }
    if @simplex.width(i) < margin * tolerance * dimension.axis.scale { @simplex.flatten(i) }
  }
}

// This doesn't ask the scores to agree as well, since noisy ones never would.
pub fn Descent.has_collapsed(self, tolerance: F64) -> Bool {
  if @probe is not none { return false }
  if @is_spent { return true }
  if not @moves_notches() {
    return @simplex.has_collapsed(@dimensions.map(each => tolerance * each.axis.scale))
  }

  // The settings are chosen once it's within half a notch, however wide it is in the smooth ones.
  @simplex.has_collapsed(
    @dimensions.map(each => 0.5 * (each.axis.parameter.notch else F64.infinity()))
  )
}

fn Descent.moves_notches(self) -> Bool {
  @dimensions.any(each => each.axis.parameter.notch is not none)
}

pub fn Descent.began_near(self, point: [F64], tolerance: F64) -> Bool {
  proved require point.size == @origin.size

  claim result == are_near(@origin, point, @parameters, tolerance)

  for i, parameter in @parameters {
    if parameter.low == parameter.high { continue }
    is_near = if parameter.notch is none {
      is_within(@origin[i], point[i], tolerance * Axis(parameter).scale)
    } else {
      @origin[i] == point[i]
    }

    if not is_near { return false }
  }

  true
}
