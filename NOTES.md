# Notes

## Open questions
- **Should a search go on when a tolerance near 1 is met almost at once?** It stops as `:settled`,
  since such a tolerance has to be accepted and accepted searches mustn't change. With 0.9, three
  parameters whose minimum is 30 steps away settle after 6 trials, less than a step from the start.
  It can take just 2 trials if the first step is rounded or shortened to within the tolerance, as
  with a start of 1e16, a step of 4.9 and a tolerance of 0.82.

## Rules that must always hold
1. I'm never asked to try a point outside my bounds, or one that isn't made of finite numbers.
2. Impossible bounds are refused before I've tried anything, and a sound setup is never refused.
3. Whenever I stop, the answer is the best point that I've tried, with the score that I gave it. A
   restart never loses it.
4. An invalid score never beats a valid one.
5. Driving the search by hand gives me the same points as the convenience call.
6. The search always ends, and never asks for more evaluations than I allowed.
7. A tolerance of 1 or more is refused before I've tried anything, and no tolerance from 0 up to but
   not including 1 is ever the reason for a refusal.

## Other rules
- The first point is exactly the start. The next ones each move one parameter by its step, or the
  other way if that would cross a bound. That value may be rounded, but the others stay exactly as
  they were. If rounding leaves no room either way, the step ends on a bound.
- A step is cut to half of its parameter's range, and the tolerance is a fraction of the cut step.
- Bounds that are only a few floats apart may go unsearched.
- A tiny step is lengthened to between two and four floats, and a huge one is shortened so that it
  can't overflow. Neither changes the tolerance.
- A step is unusable if it isn't finite, or is too small to change the start. A fixed parameter's step
  is ignored.
- A bad parameter is reported before a bad tolerance, and a bad tolerance before a bad limit on
  evaluations. The options are checked even when there's nothing to vary.
- With no parameters, or only fixed ones, the start is evaluated once. If its score is invalid, the
  reason is `:no_valid_score` and not `:settled`.
- A restart takes the original steps from the best point in the same way, and reuses its score. But
  each step is at least a billionth of its parameter's distance from the start.
- There's no restart if the simplex collapsed where it began, or if no score has been valid.
- If the simplex collapses on the last evaluation allowed, the search only reports
  `:out_of_evaluations` if it would otherwise have restarted.
