# Reviews

## 2027-01-06, at 28dc247 (after guesses were added)

**No bug found.**

### What I tried
All of it ran through a separate project that imports the package.
- 180,000 searches with a known answer: bowls, funnels, rounded scores with many ties, and a parameter
  with no effect. They had 1 to 5 parameters, smooth, notched or mixed, with and without bounds and
  guesses. Each answer was the best point tried, and a limit of exactly the evaluations used gave the
  same outcome. Leaving out the rounded scores, all but five scored within 0.001 of the minimum. Those
  five were funnels in five smooth parameters, and SPEC.md allows a stall.
- 200,000 searches by hand, on decimal dials, with repeated guesses, small limits, and noisy, tied or
  invalid scores. I checked the order of the guesses and the answer's neighbours against a model in
  whole hundredths, and the first steps from the best guess where no notched parameter varied.
- Guesses from 1e-307 to 1e307, a tolerance of 0, slopes with no minimum, asking or telling twice, and
  README.md's four examples and its counts of trials.
- A million guesses (0.6 s), and 80 notched parameters (0.4 s).

### For the owner to decide
Each of these follows the written rules, but could hurt a user. Unless it's said otherwise, a
parameter has start 0, step 1 and no bounds.
1. **The suggested tolerance of 0.1 can say `:settled` far from the minimum.** On Rosenbrock's valley
   it settles at (0.04, 0.02) after 23 trials, with a score of 0.95, where the start scores 1 and the
   minimum is 0. At 0.05 it finds (1.00, 1.01). README.md's warning only mentions 0.9. Should it
   suggest less than 0.1?
2. **Scores that drift downward use up every evaluation,** as they might on a motor that's warming up.
   With bounds 0 and 10, and a score of (x − 3.3)² − 0.001 × the trial's number, it asks 10,000 times
   for just 27 different points. Two such parameters take all 10,000 even at a tolerance of 0.01, and
   76 without the drift. Should README.md warn of this?
3. **A perfect fit loses if it scores minus infinity.** With a notch of 1, a score of ln |n − 7| and the
   guess 7, it's settled at 6. Nothing in the outcome says that a score was invalid.
4. **A good guess can lead to a worse answer than no guess.** The demo's motor ends at (5, 3.5) with
   0.35. With the guess (8.5, 0.5), it's settled on that guess with 0.59. Three of the 441 possible
   guesses do worse than none. README.md's section on guesses doesn't say that this can happen.
5. **A better setting on the diagonal is missed, even beside the start.** Two whole numbers scored by
   100(x − y)² + (x + y − 20)² are settled at (0, 0) with 400, after 6 trials. (1, 1) scores 324, and
   (10, 10) scores 0.
6. **At about ten digits, a millionth of a notch no longer covers rounding.** With start and low
   2400000000.3, high 2400000000.6, and a step and notch of 0.1, the top setting is lost: −x is settled
   at 2400000000.5, and the guess 2400000000.6 is refused as not a setting. So is the guess 81029679.4,
   in tenths from 942874803.3. With up to nine digits, no decimal guess that I tried was refused.
7. **A function with no minimum can be `:settled`.** −x² ends so at 1.3e154, and not as `:overflowed`.
