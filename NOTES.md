# Notes

## Open questions
None.

## Rules that must always hold
1. I'm never asked to try a point outside my bounds, or one that isn't made of finite numbers.
2. Impossible bounds are refused before I've tried anything, and a sound setup is never refused.
3. Whenever I stop, the answer is the best point that I've tried, with the score that I gave it. A
   restart never loses it.
4. An invalid score never beats a valid one.
5. Driving the search by hand gives me the same points as the convenience call.
6. The search always ends, and never asks for more evaluations than I allowed.
7. A tolerance of 1 or more is refused before I've tried anything, and no tolerance from 0 up to but
   not including 1 is ever the reason for a refusal.
8. A notched parameter is always at one of its settings, in every point and in the answer, and a
   search that varies one never has me score a point twice.
9. When a search says settled or collapsed, I've tried every neighbour of the answer, and none was
   better.
10. All of these hold with notches too, and a search without notches gives the same points, answer and
    stop reason as it did before there were notches.
11. All of these hold with guesses too, and the answer is never worse than a guess that I've scored.
12. Without guesses or notches, a search gives the same points, answer and stop reason as it did
    before there were guesses.
13. A search that mixes notched and smooth parameters doesn't spend my trials crawling towards the
    bottom of a plain bowl, or refining far past my tolerance.
14. A dial that passes within a millionth of a notch of zero has exactly 0 as that setting, unless the
    setting is its start or a bound.

## Other rules
- The first point is exactly the start, and any guesses follow. The next ones each move one parameter
  of the best of those by its step, or the other way if that would cross a bound. That value may be
  rounded, but the others stay exactly as they were. If rounding leaves no room either way, the step
  ends on a bound.
- A step is cut to half of its parameter's range, and the tolerance is a fraction of the cut step.
- Bounds that are only a few floats apart may go unsearched.
- A tiny step is lengthened to between two and four floats, and a huge one is shortened so that it
  can't overflow. Neither changes the tolerance.
- A step is unusable if it isn't finite, or is too small to change the start. A fixed parameter's step
  is ignored.
- A bad parameter is reported before a bad tolerance, and a bad tolerance before a bad limit on
  evaluations. Guesses come last. The options are checked even when there's nothing to vary.
- With no parameters, or only fixed ones, the start is evaluated once, and again for each guess. If no
  score is valid, the reason is `:no_valid_score` and not `:settled`.
- A restart takes the original steps from the best point in the same way, and reuses its score. But
  each step is at least a billionth of its parameter's distance from the start.
- There's no restart if the simplex collapsed where it began, or if no score has been valid.
- If the simplex collapses on the last evaluation allowed, the search only reports
  `:out_of_evaluations` if it would otherwise have restarted, or with notches, had a new point to try.
- A tolerance near 1 may be met almost at once, and the search then stops as `:settled`.

### With notches
- A notch has to change the start in both directions. The bounds, the start and the step are checked
  before it.
- A parameter whose only setting is its start still has its step and notch checked, unless its bounds
  are equal.
- A step goes to the nearest setting, or the lower of two that tie. Being at least one notch outranks
  the cut to half of the range.
- The neighbours are tried before a search stops for having no valid score, too.
- A restart that needs no new point is played out and counted, even after the last evaluation allowed.
- Far from the start, settings that round to the same number count as one, and a neighbour is the
  next one that differs.
- A simplex stops moving a smooth parameter once it's within a thousandth of the tolerance there, or
  a millionth if it only moves smooth ones. The next simplex moves it again.

### With guesses
- The first guess that can't be used is reported: for its number of values, or else for its first
  value at fault. Every guess is checked, even one that the limit on evaluations wouldn't reach.
- A guess has to give a fixed parameter its one value.
- A value outside its bounds is refused, however near it is to a setting.
- The first steps from a guess are as long as a restart's would be there, so each is at least a
  billionth of its parameter's distance from the start.
- A repeat that's passed over isn't an evaluation, and isn't a guess that's still to be tried.
