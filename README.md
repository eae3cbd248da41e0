# neldermead

This Stet package tunes a handful of numbers when all you can do is try them and see, as when you
fit a reaction curve or tune a motor controller. It proposes points within your bounds, you give
each a score, and it looks for the lowest. It uses the Nelder-Mead search, which moves a small group
of points, called a simplex, downhill until it collapses, and then restarts around the best point.

Add it to your project with `stet add PATH/TO/THIS/FOLDER local/neldermead`.

## Running a search

If a function can work out the score, pass it to `minimise`. It returns the `best` trial, the
`stop_reason`, and the counts of `evaluations` and `restarts`.

```stet
import local/neldermead { Parameter, minimise }

fn main() {
  x = Parameter { start: 0.0, step: 1.0 }
  y = Parameter { start: 1.0, step: 0.5, low: 0.0, high: 2.0 }
  outcome = minimise([x, y], point => (point[0] - 3.0).powi(2) + (point[1] - 5.0).powi(2))

  if outcome.best.score is some(score) {
    place = outcome.best.point.map(value => value.to_fixed(3)).join(", ")
    Console.print("{score.to_fixed(3)} at {place}")  // This prints "9.000 at 3.000, 2.000".
  }
}
```

For physical trials, `ask` a `Search` for each point and `tell` it the score.

```stet
import local/neldermead { Options, Parameter, Search }

// Your trial goes here. Lower is better. If it goes wrong, return F64.nan().
fn measure(gain: F64) -> F64 { (gain - 4.2).abs() }

fn main() {
  gain = Parameter { start: 1.0, step: 1.0, low: 0.0, high: 10.0, notch: 0.5 }
  var search = Search([gain], Options { max_evaluations: 30, guesses: [[5.0]] })

  // You can leave this loop at any time.
  while search.ask() is some(point) { search.tell(measure(point[0])) }

  if search.best is some(best) and best.score is not none {
    Console.print("use a gain of {best.point[0].to_fixed(1)}")  // This prints "use a gain of 4.0".
  }
}
```

`ask` returns the same point until it has a score, and `tell` fails with `NotAsked` if no point is
waiting. `search.run(score_of)` runs the loop for you, and can be resumed if your function fails.
NaN and both infinities are invalid scores, and rank worst. `best.score` is none if no score was
valid.

Nothing is random, so you can resume in a later run by giving a new search the same setup and the
saved scores. Check that its points match, since another version may ask for different ones.

demo/main.stet fits a reaction curve, and tunes a simulated motor.

## Setting it up

Each `Parameter` has a `start`, and a `step` that should make a clear difference to the score. Its
bounds, `low` and `high`, are optional and inclusive. Equal bounds fix it, and its step and notch
are then ignored. A setup that can't be used fails with a `SetupError` that says what to change.

| Option | Default | Meaning |
|-|-|-|
| `tolerance` | 1e-6 | The simplex has collapsed when it's within this fraction of a step of its best point. It must be at least 0 and less than 1. For slow or noisy trials, try 0.01 to 0.02. |
| `max_evaluations` | 10,000 | This limits the whole search, guesses and restarts included. |
| `max_restarts` | 3 | A collapsed simplex may be rebuilt this many times. |
| `guesses` | `[]` | These points are tried in order after the start, and the search goes on from the best so far. |

The tolerance isn't in your own units. For "within 2 rpm, with a step of 100", give 0.02. If the
step is more than half of the range between the bounds, divide by that half instead. With several
parameters, use the smallest of their fractions.

**A notch** restricts a parameter to the settings start + k × notch, for each whole k, within its
bounds. A whole start and a notch of 1 give whole numbers. A parameter without a notch is smooth,
and the tolerance only applies to those. A search that varies a notched parameter never asks for a
point twice. Before it settles, it tries the answer's neighbours, which are one notch up or down in
one parameter, and carries on from any that's better.

**A guess** needs a finite value for each parameter, within the bounds, and at a setting if there's
a notch. Rounding is allowed for, so in tenths, 0.3 stands for 3 × 0.1.

## Why it stopped

`search.stop_reason()` is none until the search stops. `search.best` is the answer so far, from the
first score on.

| Stop reason | Meaning |
|-|-|
| `:settled` | A fresh simplex collapsed back to where it began, or there was nothing to vary. |
| `:collapsed` | The simplex collapsed somewhere new, and no restart was left to confirm the point. |
| `:out_of_evaluations` | The search reached `max_evaluations`. |
| `:no_valid_score` | The simplex collapsed, and every score was invalid. |
| `:overflowed` | The simplex grew too large for a float, because the function has no minimum or the scores kept improving whatever was tried. |

## Limits

**It can miss the minimum, even when it says `:settled`.**
- The search is local, and can stall. A good guess can lead to a worse dip than no guess would.
- A tolerance of 0.05 or more can settle early in a curved valley. At 0.1, Rosenbrock's valley
  settles at (0.04, 0.02), and at 0.01 it finds the minimum at (1, 1). Near 1, even a plain slope
  can settle.
- With notches, a better setting may lie diagonally or further off, above all when two parameters
  only help together. In a narrow valley, a step that's thousands of times too long may need a
  tighter tolerance.
- No score is measured again to check it, so with noisy trials the best one may just have been
  lucky.
- Minus infinity is invalid, so a perfect fit that scores ln 0 loses. A function with no minimum,
  such as −x², can settle just before its score overflows.

**It can use many trials.**
- It weakens as parameters multiply. Rosenbrock's valley takes about 300 evaluations with 2
  parameters, 3,000 with 8, and more than the default limit with 20.
- A search without notches can crawl until its trials are gone when a step is thousands of times too
  short. A longer step helps.
- Scores that drift downward, as on a motor that's warming up, can use up every evaluation.
- A search without notches may ask for a point again. One with notches avoids that by keeping every
  point in memory.

**Floats limit its precision.**
- A smooth parameter's minimum on a bound is approached very closely, but may not be hit exactly.
- On a dial of ten digits or more, such as 2400000000.3 in tenths, rounding may hide a setting or
  refuse a guess. Beyond about 1e308 notches from the start, any float counts as a setting.

## What's proved, and what's only tested

The proofs hold for any setup and any scores.

**The points that you're asked for.** It's proved that every point, and the answer, is finite,
within your bounds, and at a setting in each notched parameter. The first point is exactly the
start. A search that varies a notched parameter never has you score a point twice. A setting within
a millionth of a notch of 0 is exactly 0, unless it's the start or a bound, and a sum that's one
float outside a bound still gives a setting. Finding the settings near a value is only tested, and
so are the size of the first steps and that the moves are Nelder and Mead's.

**The answer.** It's proved that the answer is a point that you tried, with the score that you gave
it, and that no valid score was lower, across guesses and restarts. It's the earliest of those that
tie, and its score is invalid only if every score was. That the search finds a minimum, and that
with notches it doesn't waste trials on crawling or refining, is only tested, on bowls, funnels,
Rosenbrock's valley and random convex problems.

**Refusals.** It's proved that a search starts exactly when its parameters, options and guesses are
usable, and that nothing is tried before a refusal. A refusal blames the tolerance or a guess only
when that's the first thing at fault. It's only tested that a guess at a setting counts as usable,
and which parameter and fault a refusal names.

**Guesses.** It's proved that you're asked for every guess unless the evaluations run out, and that
the search goes on from the best point so far without counting a restart. That they come in order
after the start is proved, unless a notched parameter varies, when it's only tested.

**Stopping.** It's proved that a search ends within `max_evaluations` and `max_restarts`, and that
its stop reason is true, even on the last evaluation. If a search with notches is `:settled` or
`:collapsed`, you've tried each neighbour that it found for the answer, and none was better. The
function that decides on restarts is proved to restart when the best point is valid, isn't where the
simplex began, and the limits allow it. The proofs take the code's word that a simplex has collapsed
or overflowed. Detecting those is only tested, as is that a new simplex takes real steps, and when a
search with notches begins one without a restart.

**Calling it.** It's proved that `minimise` gives the same points and outcome as a loop of `ask` and
`tell`, that asking twice changes nothing, and that a failed call of your function isn't counted. No
call panics or hangs unless your function does, or memory runs out. It's only tested that a resumed
run ends as an unbroken one would. Recorded searches of every kind catch accidental changes to the
points.

`stet add` mentions "1 loop that may not terminate". That's the loop in `run`, which is proved to
end. A file that says `must not panic` can't call `tell`, `run` or `minimise`, so give your function
`claim never panics` and `claim terminates` instead, as test/importer.sh does.
