# Reviews

## 2027-01-06, at 72fe2d2 (a second review of the same code)

**Two bugs found,** both in searches that mix notched and smooth parameters. Each wastes trials, and
the first also misses the minimum. Unless it's said otherwise, a parameter here is smooth, with start
0, step 1 and no bounds, and the options have their defaults.

### Bug 1: with one notched parameter and two smooth ones, a search can crawl until its trials are gone
- **Input:** n has bounds 0 and 10 and a notch of 1, and x and y are smooth. The score is the bowl
  n² + (x / 1,000,000 − 1)² + (y − 2.5)².
- **Right answer:** `:settled` at (0, 1,000,000, 2.5), in about a thousand trials or fewer. README.md
  says that with notches "a simplex that only crawls is replaced by a larger one", and that a search
  "finds the best setting of a bowl" and "goes long distances in few trials". The same search takes 970
  trials without the notch, and 402 with n fixed.
- **What it did:** `:out_of_evaluations` after 10,000 trials, at (0, 7086.68, 2.501) with a score of
  0.986, where the minimum is 0. x gains a steady 700 or so in each thousand trials. With a higher
  limit, it takes 732,517.
- **How often:** I varied n's start, step and best setting, and the weight of x's term, for 1,089 bowls
  at each distance. It missed the minimum of 61 with x 10,000 steps away, 251 at 100,000, and 303 at a
  million. Without the notch, it missed none. A nearer example is
  (n − 5)² + (x / 10,000 − 1)² + (y − 2.5)², which runs out at x = 7521.6, at a tolerance of 0.01 too.

### Bug 2: beside a notched parameter, a smooth one can be refined to 1e-150, whatever the tolerance
- **Input:** n has start 7, bounds 0 and 10 and a notch of 1, and x has start 5. The score is
  (n − 10)² + x², and the tolerance is 0.1, which README.md suggests for slow trials.
- **Right answer:** `:settled` at (10, 0) in some dozens of trials. README.md says that the tolerance
  applies to smooth parameters, so x is only wanted to within 0.1. It takes 75 trials without the
  notch, and 40 if x starts at 4.
- **What it did:** it finds (10, 0) on trial 8, but takes 1,091. From trial 12, it asks for n = 10 with
  x = ±1, ±1/2, ±1/4 and so on, and trial 1,000 is x = 2e-149. The count is the same at a tolerance of
  1e-6. With a limit of 1,000, it says `:out_of_evaluations`. Scored by |n − 10| + |x|, it takes 2,162.
- **How often:** 87 of 6,000 such bowls and funnels took over 1,000 trials, where the median was 38.
  They had whole starts and steps, and a perfect score of 0 at x = 0. With the minimum at a random
  place, none took more than 218.

### What I tried
All of it ran through a separate project that imports the package.
- 144,000 bowls with a known answer on or near a bound, in units from 1e-6 to 1e6, with steps up to
  100,000 times too long or too short. Then grids of round numbers around the slow ones.
- 20,000 setups, each run again with one thing changed: the scale of the scores, the units, an extra
  held parameter, no restarts, or a lower limit. The points agreed, except that at a tolerance of 0
  the units changed 39 searches. I also checked the first steps from the best guess with notches, and
  gave each search its own points back as guesses.
- Rules 10 and 12 of NOTES.md, against the package as it was before notches and before guesses. The
  points and outcomes of 20,000 searches agreed with each.
- A million guesses with notches (1.7 s), and up to 20 short dials with noisy or ever better scores
  and a billion restarts allowed (no `tell` took over 2 ms). Bounds at the largest float, a whole
  number near 2^53, and starts beside or inside a region of invalid scores.

### For the owner to decide
These follow the written rules, but could hurt a user. The earlier review's seven are still open.
1. **Two smooth parameters can crawl too.** Give x a step of 2, and score
   (x − 9)² + (y / 10,000 − 1)². It's out of evaluations at (9.5, 2498), and needs 40,265 trials. With a
   step of 1 it needs 335. This happened on 5% to 11% of such bowls that were 10,000 or more steps away,
   and on none with three parameters. SPEC.md allows a stall, and rule 10 forbids changing these
   points. Should README.md, which mentions bowls "up to 1e40 steps away", warn of it?
2. **A tolerance of 0 can ask for one point thousands of times.** With start 1, step 4, a lower bound
   of 0 and a score that's always 1, it takes 3,230 trials, and 3,068 of them are exactly the start.
   From a start of 2 it takes 164.
3. **A dial in tenths may have no exact zero.** With start 0.3, a step and notch of 0.1, and bounds −1
   and 1, the guess 0 is asked for as −5.6e-17. A function for which 0 means "off" never sees it, and
   one that takes a square root gets a negative number.
4. **With notches, a step can repeat a guess but for rounding.** Give x a step of −8 and bounds 0 and
   10, give n a notch of 1, and score −x. After the guesses (1.5, 0) and (6.5, 0), the next point is
   (1.4999999999999996, 0). That's a new point by rule 8, but the same physical trial.
5. **A smooth parameter that has to follow a notched one can leave both at the start.** With n in
   whole numbers from 0 to 10, (n − 7)² + 100(x − n)² is `:settled` at (0, 0) with 49, and (7, 7)
   scores 0. README.md warns of parameters that only help together.

## 2027-01-06, at 28dc247 (after guesses were added)

**No bug found.**

### What I tried
All of it ran through a separate project that imports the package.
- 180,000 searches with a known answer: bowls, funnels, rounded scores with many ties, and a parameter
  with no effect. They had 1 to 5 parameters, smooth, notched or mixed, with and without bounds and
  guesses. Each answer was the best point tried, and a limit of exactly the evaluations used gave the
  same outcome. Leaving out the rounded scores, all but five scored within 0.001 of the minimum. Those
  five were funnels in five smooth parameters, and SPEC.md allows a stall.
- 200,000 searches by hand, on decimal dials, with repeated guesses, small limits, and noisy, tied or
  invalid scores. I checked the order of the guesses and the answer's neighbours against a model in
  whole hundredths, and the first steps from the best guess where no notched parameter varied.
- Guesses from 1e-307 to 1e307, a tolerance of 0, slopes with no minimum, asking or telling twice, and
  README.md's four examples and its counts of trials.
- A million guesses (0.6 s), and 80 notched parameters (0.4 s).

### For the owner to decide
Each of these follows the written rules, but could hurt a user. Unless it's said otherwise, a
parameter has start 0, step 1 and no bounds.
1. **The suggested tolerance of 0.1 can say `:settled` far from the minimum.** On Rosenbrock's valley
   it settles at (0.04, 0.02) after 23 trials, with a score of 0.95, where the start scores 1 and the
   minimum is 0. At 0.05 it finds (1.00, 1.01). README.md's warning only mentions 0.9. Should it
   suggest less than 0.1?
2. **Scores that drift downward use up every evaluation,** as they might on a motor that's warming up.
   With bounds 0 and 10, and a score of (x − 3.3)² − 0.001 × the trial's number, it asks 10,000 times
   for just 27 different points. Two such parameters take all 10,000 even at a tolerance of 0.01, and
   76 without the drift. Should README.md warn of this?
3. **A perfect fit loses if it scores minus infinity.** With a notch of 1, a score of ln |n − 7| and the
   guess 7, it's settled at 6. Nothing in the outcome says that a score was invalid.
4. **A good guess can lead to a worse answer than no guess.** The demo's motor ends at (5, 3.5) with
   0.35. With the guess (8.5, 0.5), it's settled on that guess with 0.59. Three of the 441 possible
   guesses do worse than none. README.md's section on guesses doesn't say that this can happen.
5. **A better setting on the diagonal is missed, even beside the start.** Two whole numbers scored by
   100(x − y)² + (x + y − 20)² are settled at (0, 0) with 400, after 6 trials. (1, 1) scores 324, and
   (10, 10) scores 0.
6. **At about ten digits, a millionth of a notch no longer covers rounding.** With start and low
   2400000000.3, high 2400000000.6, and a step and notch of 0.1, the top setting is lost: −x is settled
   at 2400000000.5, and the guess 2400000000.6 is refused as not a setting. So is the guess 81029679.4,
   in tenths from 942874803.3. With up to nine digits, no decimal guess that I tried was refused.
7. **A function with no minimum can be `:settled`.** −x² ends so at 1.3e154, and not as `:overflowed`.
