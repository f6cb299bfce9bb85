# Notes

## Open questions about the spec
- **Which ship?** The spec gives no dimensions or limits, so there is one made-up practice ship, in
  src/ship.stet. Trainees can't change it.
- **Should a plan be kept between runs?** The spec doesn't speak of files, so the program reads and
  writes none.
- **Is trim limited?** The spec names only depth and bending limits. Each end has a least and a
  greatest depth, and trim is shown but has no limit of its own.
- **How long does a pump run?** The trainee enters each stage's hours. The grain loader has no rate.

## Rules that must always hold
1. The tons aboard after any stage equal the starting load, plus everything added, less everything
   removed.
2. The water holds up exactly what the ship weighs, at the place where that weight acts.
3. A plan passes only when the start and every stage meet the depth and bending limits.
4. A ballast proposal never overfills a tank, takes out water that isn't there, or outruns a pump.
5. A ballast proposal changes only ballast, and only once the trainee accepts it.
