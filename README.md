# neldermead

A Stet package for tuning a handful of numbers when all you can do is try them and see. It runs the
Nelder-Mead simplex search, with bounds and restarts, and you perform every evaluation.

Add it to your project with `stet add PATH/TO/THIS/FOLDER local/neldermead`.

## With a function

```stet
import local/neldermead { Parameter, minimise }

fn main() {
  x = Parameter { start: 0.0, step: 1.0 }
  y = Parameter { start: 1.0, step: 0.5, low: 0.0, high: 2.0 }
  outcome = minimise([x, y], point => (point[0] - 3.0).powi(2) + (point[1] - 5.0).powi(2))

  if outcome.best.score is some(score) {
    place = outcome.best.point.map(value => value.to_fixed(3)).join(", ")
    Console.print("{score.to_fixed(3)} at {place}")  // This prints "9.000 at 3.000, 2.000".
  }
}
```

## By hand

```stet
import local/neldermead { Options, Parameter, Search }

// Your trial goes here. Lower is better. If it goes wrong, return F64.nan().
fn measure(gain: F64) -> F64 { (gain - 4.2).abs() }

fn main() {
  gain = Parameter { start: 1.0, step: 1.0, low: 0.0, high: 10.0 }
  var search = Search([gain], Options { tolerance: 0.01, max_evaluations: 30 })

  // You can leave this loop at any time.
  while search.ask() is some(point) { search.tell(measure(point[0])) }

  if search.best is some(best) and best.score is not none {
    Console.print("use a gain of {best.point[0].to_fixed(1)}")  // This prints 4.2.
  }
}
```

## Your own guesses first

If you know some points that are worth a trial, give them as `guesses`, to `minimise` or to `Search`.
You're asked for the start and then for each guess in order, and the search takes its first steps
from the best of them.

```stet
import local/neldermead { Options, Parameter, minimise }

// There's a shallow dip at 1, and a deeper one at 20.25.
fn two_dips(at: [F64]) -> F64 { min((at[0] - 1.0).powi(2) + 1.0, (at[0] - 20.25).powi(2)) }

fn main() {
  x = Parameter { start: 0.0, step: 1.0 }
  best = minimise([x], two_dips, Options { guesses: [[-10.0], [20.0], [30.0]] }).best

  // This prints 20.25. Without the guesses, it would print 1.00.
  if best.score is not none { Console.print(best.point[0].to_fixed(2)) }
}
```

- A guess counts as an evaluation, and the answer is never worse than one that you've scored. Going
  on from a guess isn't a restart.
- A guess needs one finite value for each parameter, within the bounds. Otherwise the setup is refused
  with `:bad_guess(index, fault)`, which says which guess it was, counting from 0, and why.
- A notched value has to be one of the settings, which are counted from the start. If it's within a
  millionth of a notch or one float of a setting, you're asked for that setting. So in tenths, 0.3
  stands for 3 × 0.1. A guess between two settings is refused.
- A guess may repeat the start or an earlier guess. A search that varies a notched parameter passes
  over it, and any other search asks for it again.

## Whole numbers, and dials with notches

Give a parameter a `notch`, which is the distance between its settings, and you're only asked for
those. A whole start and a notch of 1 give exact whole numbers. A parameter without a notch is
smooth, and a search may mix both kinds.

```stet
import local/neldermead { Parameter, minimise }

fn main() {
  turns = Parameter { start: 3.0, step: 2.0, low: 1.0, high: 20.0, notch: 1.0 }
  gap = Parameter { start: 1.0, step: 0.5, low: 0.0, high: 10.0 }
  best = minimise([turns, gap], at => (at[0] - 7.3).powi(2) + (at[1] - 2.345).powi(2)).best

  if best.score is not none {
    // This prints "7 turns, 2.345 apart".
    Console.print("{best.point[0]} turns, {best.point[1].to_fixed(3)} apart")
  }
}
```

- The settings are start + k × notch, for each whole k, within the bounds. A bound needn't be one,
  but a sum within a millionth of a notch of a bound is exactly that bound, and so is a finite one
  that's just one float outside it. Any other sum within a millionth of a notch of 0 is exactly 0,
  with no minus sign. The start stays as you gave it, and if it's the only setting, the parameter is
  held fixed.
- On a dial of ten digits or more, such as 2400000000.3 in tenths, rounding may still hide a setting
  or refuse a guess.
- A notch must be finite, above zero, and large enough to change the start.
- A step goes to a setting, and is at least one notch.
- A search that varies a notched parameter never asks for the same point twice. To do that, it keeps
  every point in memory. It's only `:out_of_evaluations` if it had a new point to ask for.
- A point's neighbours are one notch up or down in one notched parameter. A search is only `:settled`
  or `:collapsed` once every neighbour of its answer has been tried, and none was better. If one is
  better, it carries on from there, even with no restarts left.

**A better setting may still lie diagonally, or further off.** That's likeliest when two parameters
only help if they're changed together.

demo/main.stet fits a reaction curve, and tunes a simulated motor controller whose gains go in halves.

## Reference

A `Parameter` has a `start`, a `step`, and optionally a `notch`, and `low` and `high`, which are
inclusive. Choose a step that makes a clear difference to the score. Equal bounds hold a parameter
fixed, and its step and notch are then ignored. A start outside its bounds is refused, and not moved
inside.

| Call | What it does |
|-|-|
| `minimise(parameters, score_of, options)` | Runs a whole search, and returns `best`, `stop_reason`, `evaluations` and `restarts`. |
| `Search(parameters, options)` | Starts a search. Like `minimise`, it fails with a `SetupError` for impossible bounds, a start outside them, an unusable step or notch, bad options, or an unusable guess. |
| `search.ask()` | Returns the next point, or none if the search has stopped. It returns the same point until that has a score. |
| `search.tell(score)` | Scores that point. It fails with `NotAsked` if no point is waiting. |
| `search.run(score_of)` | Asks and tells until the search stops. If `score_of` fails, the search keeps its best point and can be resumed. |
| `search.best` | The best `point` so far and its `score`. It's none before the first `tell`. |
| `search.stop_reason()` | Why the search stopped, or none if it hasn't. |

NaN and both infinities are invalid scores, and rank worst. `best.score` is none if every score so
far was invalid. Minus infinity counts because it usually comes from an overflow or `ln(0)`. So a
function with no minimum, such as -x², can end as `:settled` just before its score overflows.

| Option | Default | Meaning |
|-|-|-|
| `tolerance` | 1e-6 | The simplex has collapsed when it's within this fraction of a step of its best point. It must be at least 0 and less than 1, though it only applies to smooth parameters. For slow or noisy trials, try 0.01 to 0.02. |
| `max_evaluations` | 10,000 | The limit for the whole search, restarts included. |
| `max_restarts` | 3 | How often a collapsed simplex may be rebuilt around the best point. |
| `guesses` | `[]` | Points to try after the start, before the first steps. |

The tolerance isn't in your own units, so divide by the step. For "within 2 rpm, with a step of 100",
give 2 / 100, which is `Options { tolerance: 0.02 }`. If the step is more than half of the range
between the bounds, divide by that half instead. With several parameters, use the smallest of their
fractions. A tolerance below 1 that was meant in your own units can't be recognised, and is accepted.

**A tolerance of 0.05 or more can settle early in a curved valley.** At 0.1, a search of Rosenbrock's
valley from (0, 0) says `:settled` after 23 trials, at (0.04, 0.02). At 0.01, it finds the minimum at
(1, 1) in 151. At 0.9, a search can settle after a few trials even on a plain slope.

| Stop reason | Meaning |
|-|-|
| `:settled` | A fresh simplex collapsed back to where it began, or there was nothing to vary. |
| `:collapsed` | The simplex collapsed somewhere new, and no restart was left to confirm the point. |
| `:out_of_evaluations` | It reached `max_evaluations`. |
| `:no_valid_score` | The simplex collapsed, and every score was invalid. |
| `:overflowed` | The simplex grew too large for a float. Usually the function has no minimum, or the scores kept improving whatever was tried, which can happen within bounds too. The best point is kept. |

## The method and its limits

It uses Gao and Han's coefficients for expansion and contraction, 1 for reflection and 1/2 for
shrinking. Bounds are kept by a smooth change of coordinates within a step of each bound, so the
simplex isn't flattened against one. A smooth parameter's minimum on a bound is approached very
closely, but may not be hit exactly.

With notches, the simplex still moves freely, and each point is rounded to the nearest settings. Once
it's within half a notch, a second simplex moves any smooth parameters alone. A better neighbour is
followed in leaps that double, and a simplex that only crawls is replaced by a larger one. Neither
counts as a restart. Two whole numbers typically take 200 trials to go 100,000 notches. A simplex
also stops moving a smooth parameter once it's far thinner there than the tolerance. So in a narrow
valley, a step that's thousands of times too long may need a tighter tolerance.

The search is local. It can stall short of a minimum, even when it says `:settled`, and it weakens as
parameters multiply: Rosenbrock's valley takes about 300 evaluations with 2 parameters, 3,000 with 8,
and more than the default limit with 20. No score is measured a second time to check it, so with
noisy trials the best one may just have been lucky. But unless a notched parameter varies, the moves
can land on a point that was already tried, most often with one parameter, and you're then asked for
it again.

Nothing is random. So to resume a search in a later run, make a new one with the same setup, and for
each saved score in order, `ask` and then `tell` it. Save the points too, and check that they match,
since another version of this package may ask for different ones.

## What's proved

These hold for any setup and any scores, within the limits under "Where the proofs stop".

- Every point that you're asked to try is finite and within your bounds, and so is the answer. The
  first point is exactly the start, and asking again before you report a score changes nothing.
- A notched parameter is at one of its settings in every point, and in the answer. Where there are
  too many notches from the start for a float to count, about 1e308, any float counts as a setting.
- A sum of start + k × notch within a millionth of a notch of 0 gives exactly 0, unless it's the start
  or counts as a bound. A finite sum that's one float outside a bound gives that bound.
- A search that varies a notched parameter never has you score a point twice. If it stops as
  `:settled` or `:collapsed`, you've tried each neighbour that it found for the answer, and none was
  better.
- A search starts exactly when each start is finite and within its bounds, each step and notch that's
  needed is usable, the tolerance is at least 0 and less than 1, at least one evaluation is allowed,
  and each guess is usable. So impossible bounds are always refused. Nothing is tried before a refusal.
- A refusal blames the tolerance exactly when that's out of range and every parameter is sound.
- A refusal blames a guess only when all else is sound, and names the first that can't be used.
- You're asked for every guess, give or take the rounding to a setting, unless the search stops as
  `:out_of_evaluations`. The first simplex then begins at the best point so far, without a restart.
- The guesses come straight after the start, in order. In a search that varies a notched parameter,
  their order is tested and not proved.
- Once you've reported a score, the answer is a point that you were asked to try, with the score that
  you gave it. No valid score in the whole search was lower, guesses and restarts included. It's the
  earliest of those that tie, and its score is invalid only if every score was.
- `minimise` asks for the same points in the same order as a loop of `ask` and `tell`, and returns
  the same answer, stop reason and counts of evaluations and restarts.
- A search ends, after at least one evaluation and at most `max_evaluations`.
- When the simplex collapses, the search restarts around the best point if that has a valid score,
  isn't near where the simplex began, and both a restart and an evaluation are left. Otherwise it
  stops, though a search that varies a notched parameter may restart with no evaluation left.
  "Near" means that each smooth parameter is within the tolerance or one float, and each notched one
  is at the same setting.
- The stop reason is true, even on the last evaluation allowed. `:settled` means that the answer is
  near where the last simplex began, if there was anything to vary. `:collapsed` means that it isn't,
  and no restart was left. `:out_of_evaluations` means that every evaluation was used, and
  `:no_valid_score` that every score was invalid.
- If the function passed to `run` fails, that call isn't counted and the search hasn't stopped.
- No call panics, unless the function that you passed does, or memory runs out.

### Where the proofs stop

- Finding the settings around a value is only tested. So it isn't proved that a guess at a setting
  counts as usable, or that the search finds every neighbour of its answer.
- The proofs take the code's word that the simplex has collapsed, or has overflowed.
  Detecting those is only tested.
- They say where a new simplex begins, but not that it takes real steps from there. So it's only
  tested that a `:settled` search has looked around its answer.
- A search that varies a notched parameter may begin a new simplex at its best point without counting
  a restart. The proofs don't say when.
- The rule for when to restart is proved of the one function that decides it. Nothing proves that
  other code doesn't add a restart.
- What's said of `minimise` and `run` is proved for a function that returns any sequence of scores
  (proved.stet). They can only end if your function does.
- `stet add` mentions "1 loop that may not terminate". That's the loop in `run`, which is proved to
  end. To prove that your own code doesn't panic or hang in a search, give its function
  `claim never panics` and `claim terminates`, as test/importer.sh does. A file that says
  `must not panic` can't call `tell`, `run` or `minimise`, since Stet doesn't use a package's claims
  for that line.

Some index and overflow checks still run in the built code, though they're proved never to fail. No
rule above depends on one.

## What's only tested

- That the moves are Nelder and Mead's. They're compared with a textbook version on random scores.
- That it finds minima, on Rosenbrock's valley, on random convex problems with bounds, and on
  bowls that are up to 1e40 steps away or whose steps are only a few floats long.
- That a search without notches asks for the same points, and gives the same answer and stop reason,
  as before there were notches or guesses. That's checked on 500 recorded searches without guesses.
- That after the guesses, a search goes as one that started at the best of them would, on whole-number
  guesses near the start. That any point which a search asks for is accepted as a guess.
- That a search with notches finds the best setting of a bowl, goes long distances in few trials, ends
  promptly when it has nothing new to try, and is only out of evaluations if it had a new point.
- That a search which mixes notched and smooth parameters doesn't crawl to the bottom of a bowl, or
  refine far past the tolerance, and that it only settles after trying a step of the original size.
- That a search finds the zero and the ends of a decimal dial of up to nine digits, and accepts any of
  its settings as a guess.
- That a step goes to the nearest setting, and that the tolerance doesn't affect a search whose
  parameters all have notches.
- That an accepted tolerance lets a search on a slope get past its first steps, unless those were
  rounded or shortened to within the tolerance.
- That a search or a restart begins with one step along each parameter, while the others stay exactly
  still.
- That a tiny step is lengthened to between two and four floats, and a huge one is shortened to fit.
- When the simplex counts as collapsed, and that a short search of ordinary numbers doesn't overflow.
- That a run which is resumed after a failure ends as an unbroken one would.
- The defaults, which parameter a refusal names, and which fault it gives for a parameter or a guess.
