# Notes

## Open questions
- **Which scores are invalid?** SPEC.md doesn't say. Here they're NaN and both infinities. Minus
  infinity counts because it usually comes from an overflow or `ln(0)`, and would otherwise beat
  every real result for good.
- **What if the start is outside the bounds?** It's refused, and not moved inside, since either the
  start or the bounds must be a mistake.

## Rules that must always hold
1. I'm never asked to try a point outside my bounds, or one that isn't made of finite numbers.
2. Impossible bounds are refused before I've tried anything, and a sound setup is never refused.
3. Whenever I stop, the answer is the best point that I've tried, with the score that I gave it. A
   restart never loses it.
4. An invalid score never beats a valid one.
5. Driving the search by hand gives me the same points as the convenience call.
6. The search always ends, and never asks for more evaluations than I allowed.
