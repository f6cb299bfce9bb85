# Notes

## Open questions about the spec
- **Which ship?** The spec gives no dimensions or limits, so there is one made-up practice ship, in
  src/ship.stet. Trainees can't change it.
- **Should a plan be kept between runs?** The spec doesn't speak of files, so the program reads and
  writes none. It prints the table when it ends.
- **Is trim limited?** The spec names only depth and bending limits. Each end has a least and a
  greatest depth, and trim is shown but has no limit of its own.
- **Which way should doubt go at the bending limit?** The peak usually has no exact value, so it's
  rounded up, by less than 0.1 t·m. A stage that's within the limit by less than that may be flagged,
  as a start of 1168, 260, 110, 17, 3139, 1644, 1412, 2417 is, at 99,999.9996 t·m.
- **Must a proposal find a passing plan whenever there is one?** It works in steps of 100 t, so it
  misses one that passes only between two steps, and then suggests changing the grain or the hours.
  Finding them all would take an exact solver, and would propose odd tons.
- **Should quitting ask first?** It doesn't, and only the plan on the screen is printed. The Greek
  keyboard's `q` key sends `;`, so a `;` quits on any keyboard.
- **How long does a pump run?** The trainee enters each stage's hours. The grain loader has no rate.

## Rules that must always hold
1. The tons aboard after any stage equal the starting load, plus everything added, less everything
   removed.
2. The water holds up exactly what the ship weighs, at the place where that weight acts.
3. A plan passes only when the start and every stage meet the depth and bending limits.
4. A ballast proposal never overfills a tank, takes out water that isn't there, or outruns a pump.
5. A ballast proposal changes only ballast, and only once the trainee accepts it, and never after
   they've declined it.

## Other rules
- A stage is judged as it stands at its end.
- A limit may be reached exactly, apart from that rounding of the bending. A depth that breaks a
  limit is never rounded onto it, and bending is rounded up, so a figure always agrees with its flag.
- The bending is judged all along the hull. The chart names the whole meter nearest its peak.
- A stage that overfills or overdraws a compartment, or outruns a pump, is kept as entered and
  flagged, and fails the plan. While the contents don't fit, no depth or bending is shown.
- A starting load that doesn't fit is refused.
- Entries are whole numbers: up to 9999 tons in or out, and 1 to 99 hours. A new stage takes 6 hours.
  A figure that's too wide for its cell shows as `#####`.
- Any character that isn't a command, and anything pasted, goes into the entry, so a slip is refused
  and never dropped. Spaces before an entry or around a paste don't count.
- Backspace clears the cell too, when there's no entry to erase.
- Each tank has its own pump, and all three can run at once.
- A proposal first cuts the trainee's ballast to what the pumps and tanks allow. It then tries tank
  levels that are empty, full or whole steps of 100 t from those, and does the same with steps from
  the starting levels. It prefers the fewest failed stages, then the least excess over the limits,
  and then the fewest tons changed. So it may leave a stage right at a limit.
- A stage's excess is in thousandths of each limit that it breaks, rounded up and added together.
  For that ranking alone, bending that's over the limit is measured at whole meters.
- A plan that passes is left as it is.
- There's no proposal while the grain itself doesn't fit.
- `[` and `]` swap only the grain of two stages. Ballast and hours stay where they are.
- The sentences under the table get two lines, and end in `…` if there are more. Every problem is
  still marked in the table.
- Alt with a key counts as Esc and then that key.
- While the window is too small for the table, the keys do nothing but quit.
- The letter keys also work while the keyboard is switched to Greek.
