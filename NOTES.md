# Notes

## Open questions
None.

## Rules that must always hold
These hold with or without notches and guesses.

1. I'm never asked to try a point outside my bounds, or one that isn't made of finite numbers.
2. Impossible bounds, or a tolerance of 1 or more, are refused before I've tried anything. A sound
   setup is never refused, and any tolerance from 0 up to but not including 1 is sound.
3. Whenever I stop, the answer is the best point that I've tried, guesses included, with the score
   that I gave it. A restart never loses it, and an invalid score never beats a valid one.
4. Driving the search by hand gives me the same points as the convenience call.
5. The search always ends, and never asks for more evaluations than I allowed.
6. A notched parameter is always at one of its settings, in every point and in the answer, and a
   search that varies one never has me score a point twice.
7. When a search says settled or collapsed, I've tried every neighbour of the answer, and none was
   better.
8. A search that mixes notched and smooth parameters doesn't spend my trials crawling towards the
   bottom of a plain bowl, or refining far past my tolerance.
9. A dial that passes within a millionth of a notch of zero has exactly 0 as that setting, with no
   minus sign, unless the setting is its start or a bound.

## Other rules

### Refusals
- Faults are reported in this order: the parameters, the tolerance, the limit on evaluations, and
  the guesses. Within a parameter, the order is its bounds, start, step and notch.
- Everything is checked, even the options when there's nothing to vary, the step and notch of a
  parameter whose only setting is its start, and a guess that the limit wouldn't reach.
- A start outside its bounds is refused, and not moved inside. A step or a notch has to be finite,
  and change the start in both directions, and a notch has to be above zero.
- A guess is refused for its number of values, or else for its first value at fault. It has to give
  a fixed parameter its one value. A value outside its bounds is refused, however near it is to a
  setting.

### Steps
- The first steps, and those of a restart, each move one parameter of the best point so far by its
  step, or the other way if that would cross a bound. That value may be rounded, but the others stay
  exactly as they were, and the best point's score is reused. If rounding leaves no room either way,
  the step ends on a bound.
- A step is cut to half of its parameter's range, and the tolerance is a fraction of the cut step.
- From a guess or at a restart, a step is at least a billionth of its parameter's distance from the
  start.
- A tiny step is lengthened to between two and four floats, and a huge one is shortened so that it
  can't overflow. Neither changes the tolerance.
- Bounds that are only a few floats apart may go unsearched.

### Stopping
- With no parameters, or only fixed ones, the start is evaluated once, and again for each guess. If
  no score is valid, the reason is `:no_valid_score` and not `:settled`.
- A simplex has collapsed where it began if each smooth parameter is within the tolerance or one
  float of there, and each notched one is at the same setting.
- If the simplex collapses on the last evaluation allowed, the search only reports
  `:out_of_evaluations` if it would otherwise have restarted. With notches, it only ever reports
  that if it had a new point to try.

### Notches
- A bound needn't be a setting. But a sum of start + k × notch that's within a millionth of a notch
  of a bound is exactly that bound, and so is a finite one that's one float outside it. The start
  stays as it was given, and if it's the only setting, the parameter is fixed.
- A guess within a millionth of a notch or one float of a setting is asked for as that setting.
- A step goes to the nearest setting, or the lower of two that tie. Being at least one notch
  outranks the cut to half of the range.
- The neighbours are tried before a search stops for having no valid score, too.
- Carrying on from a better neighbour, or enlarging a simplex that crawls, isn't a restart, and
  happens even when none is left.
- A restart that needs no new point is played out and counted, even after the last evaluation
  allowed.
- A search that varies a notched parameter passes over a guess that repeats the start or another
  guess, and doesn't count it as an evaluation, or as still to be tried. Any other search asks for
  it again.
- Far from the start, settings that round to the same number count as one, and a neighbour is the
  next one that differs. Beyond about 1e308 notches, every float is a setting.
- A simplex stops moving a smooth parameter once it's within a thousandth of the tolerance there, or
  a millionth if it only moves smooth ones. The next simplex moves it again.
