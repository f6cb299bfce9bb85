# Notes

## Open questions about the spec
None.

## Rules that must always hold
1. The tons aboard after any stage equal the starting load, plus everything added, less everything
   removed.
2. The water holds up exactly what the ship weighs, at the place where that weight acts.
3. A plan passes only if the ship meets the depth and bending limits at the start, after every
   stage, and after every hour of changing holds.
4. A ballast proposal never overfills a tank, takes out water that isn't there, or outruns a pump,
   even in a stage before the one where it begins.
5. A ballast proposal changes only ballast, and only once the trainee accepts it, and never after
   they've declined it.
6. No single slip of a finger in the table ends the program, and going back from the question about
   quitting loses nothing.
7. Reading why a stage fails never changes the plan.
8. A plan never passes if a stage works several holds or outruns the loader.
9. READY TO SAIL shows exactly when the plan passes, loads exactly its cargo, ends with empty tanks
   and keeps to its time.
10. When `t` sets the hours, it changes nothing else, the loader and pumps keep up, and no stage
    could be shorter.
11. `f` never changes the start, or any stage before the one that was selected when it was pressed.
12. Enter puts exactly the proposal that's shown into the plan.
13. The bending curve crosses a limit's line exactly when the bending that it shows is over that
    limit.

## Other rules
- There's one fixed ship, in src/ship.stet. Trim is shown, but has no limit of its own.
- The loader works one hold in a stage, at 2000 t an hour, in or out. It needs an extra hour when the
  stage just before moved grain, but none in this hold. The pumps may run in that hour.
- A stage that works several holds or outruns the loader is kept as entered, and fails. Its grain
  entries are flagged, but not its empty cells. With several holds, the loader's hours aren't judged.
- Each practice plan has a job: a cargo and a time allowed. Cargo is the grain at the end less the
  grain at the start, so it may be negative. The job doesn't affect PASSES or FAILS.
- The job's line is under the title, and describes the proposal while there is one. The printout has
  it just above the verdict.
- `t` goes by the entries as they stand, even those that don't fit. While any stage works several
  holds, it changes nothing and names the first.
- The peak bending is rounded up, by less than 0.1 t·m, so doubt at the limit fails the stage.
- A stage is judged at its end, and after its hour of changing holds as README.md says. That hour is
  judged even if the stage outruns the loader. In a stage of one hour, all the pumping falls in it.
- A limit may be reached exactly, apart from that rounding of the bending. A depth that breaks a
  limit is never rounded onto it, and bending is rounded up, so a figure always agrees with its flag.
- The bending is judged all along the hull. The chart names the whole meter nearest its peak.
  Wherever it's over the limit, however slightly, the curve goes at least a dot past the line.
- A stage that overfills or overdraws a compartment, or outruns a pump, is kept as entered and
  flagged, and fails the plan. While the contents don't fit, no depth or bending is shown.
- A starting load that doesn't fit is refused.
- Entries are whole numbers: up to 9999 tons in or out, and 1 to 99 hours. A new stage takes 6 hours.
  A figure that's too wide for its cell shows as `#####`.
- Any character that isn't a command, and anything pasted, goes into the entry, so a slip is refused
  and never dropped. Spaces before an entry or around a paste don't count.
- Backspace clears the cell too, when there's no entry to erase. Ctrl-H is the same key.
- Each tank has its own pump, and all three can run at once.
- A proposal first cuts the trainee's ballast to what the pumps and tanks allow. It then tries tank
  levels that are empty, full or whole steps of 100 t from those, and does the same with steps from
  the starting levels. It prefers the fewest failed stages, then the least excess over the limits,
  then, if the cargo is exact, the least ballast left at the end, and then the fewest tons changed.
  So it may leave a stage right at a limit. An hour of changing holds that's judged ranks like a
  stage of its own, so a stage that fails both then and at its end counts twice.
- `f` ranks only the selected stage and those after it, and its starting levels are those that the
  earlier stages leave. The whole plan decides whether the cargo is exact. On the start or stage 1
  it's just `b`, in its words too.
- After a search, `f` names the earlier stages that break a depth or bending limit as too late to
  mend, and suggests other grain or hours only if a remaining stage breaks one. If the start fails,
  it says to correct that instead, as `b` does.
- Under a proposal, the sentence that recalls the trainee's own figures follows the selection.
- A proposal ranks as if the loader kept up. Whatever else `b` or `f` answers, it names the stages of
  the whole plan that the loader fails, and says that ballast can't mend that.
- A stage's excess is in thousandths of each limit that it breaks, rounded up and added together.
  For that ranking alone, bending that's over the limit is measured at whole meters.
- A plan that passes is left as it is, unless its cargo is exact and a proposal leaves less ballast.
- There's no proposal while the grain itself doesn't fit, at any stage.
- `[` and `]` swap only the grain of two stages. Ballast and hours stay where they are. If that
  changes no entry, the selection still moves, and nothing is added to undo.
- The sentences under the table get two lines, or as many more as they need, which the table gives
  up. Only an entry that's hundreds of characters long, or has many lines, ends in `…`.
- In the table, `q` and `;` (the Greek keyboard's `q`) ask before quitting. `y` quits, Esc or `n` goes
  back, and any other key or paste does nothing. Ctrl-C and signals don't ask.
- Alt with a key counts as Esc and then that key. A mouse report does nothing.
- While the window is too small for the table, the keys do nothing but quit, and `q` doesn't ask.
- The letter keys also work while the keyboard is switched to Greek.
