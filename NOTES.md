# Notes

## Open questions about the spec
None.

## Rules that must always hold
1. The tons aboard after any stage equal the starting load, plus everything added, less everything
   removed.
2. The water holds up exactly what the ship weighs, at the place where that weight acts.
3. A plan passes only if the ship meets the depth and bending limits at the start, after every
   stage and after every hour of changing holds, and no stage works several holds or outruns the
   loader.
4. READY TO SAIL shows exactly when the plan passes, loads exactly its cargo, ends with empty tanks
   and keeps to its time.
5. A ballast proposal never overfills a tank, takes out water that isn't there, or outruns a pump,
   even in a stage before the one where it begins.
6. A proposal changes only ballast. One from `f` never changes a stage before the one that was
   selected when it was pressed, and none changes the start.
7. A proposal goes into the plan only when Enter accepts it, exactly as it's shown, and never after
   the trainee has declined it.
8. When `t` sets the hours, it changes nothing else, the loader and pumps keep up, and no stage
   could be shorter.
9. No single slip of a finger in the table ends the program, and going back from the question about
   quitting loses nothing.
10. Reading why a stage fails never changes the plan.
11. The bending curve crosses a limit's line exactly when the bending that it shows is over that
    limit.

## Other rules

### Judging a plan
- There's one fixed ship, in src/ship.stet. Trim is shown, but has no limit of its own.
- A limit may be reached exactly, except that the peak bending is rounded up, so doubt at that limit
  fails the stage. A figure always agrees with its flag: percentages are rounded up, and a depth that
  breaks a limit is never rounded onto it.
- A stage that overfills or overdraws a compartment, works several holds, or outruns a pump or the
  loader is kept as entered, and flagged. The loader's flags go on the grain entries, and not on the
  empty cells. With several holds, the loader's hours aren't judged. While the contents don't fit, no
  depth or bending is shown.
- Each tank has its own pump, and all three can run at once.
- The hour of changing holds is judged even if the stage outruns the loader. In a stage of one hour,
  all the pumping falls in it.
- Cargo is the grain at the end less the grain at the start, so it may be negative. The job doesn't
  affect PASSES or FAILS.

### Proposals
- A proposal first cuts the trainee's ballast to what the pumps and tanks allow. It then tries tank
  levels that are empty, full or whole steps of 100 t from those, and does the same with steps from
  the starting levels. For `f`, those are the levels that the earlier stages leave.
- Proposals are ranked on the stages that they may change, as if the loader kept up, and with each
  judged hour of changing holds as a stage of its own. These count in order, so a proposal may leave
  a stage right at a limit:
  1. The fewest failed stages.
  2. The least excess, in thousandths of each limit that's broken, rounded up and added together.
     For this alone, bending that's over the limit is measured at whole meters.
  3. If the whole plan's cargo is exact, the least ballast left at the end.
  4. The fewest tons changed.
- Whatever else `b` or `f` answers, it names the stages of the whole plan that the loader fails, and
  says that ballast can't mend that.
- After a search, `f` names the earlier stages that break a depth or bending limit as too late to
  mend, and suggests other grain or hours only if a remaining stage breaks one. If the start fails,
  `b` and `f` say to correct that instead.
- Under a proposal, the sentence that recalls the trainee's own figures follows the selection.

### Entries and keys
- Entries are whole numbers: up to 9999 tons in or out, and 1 to 99 hours. A starting load that
  doesn't fit is refused. A new stage takes 6 hours.
- Any character that isn't a command, and anything pasted, goes into the entry, so a slip is refused
  and never dropped. Spaces before an entry or around a paste don't count.
- Backspace clears the cell too, when there's no entry to erase. Ctrl-H is the same key.
- `t` goes by the entries as they stand, even those that don't fit.
- `[` and `]` move the selection with the grain, even if that changes no entry.
- The letter keys also work while the keyboard is switched to Greek, where `q` is `;`.
- While it's asking whether to quit, any key or paste but `y`, `n` and Esc does nothing.
- Alt with a key counts as Esc and then that key.

### The screen
- The chart names the whole meter nearest the peak bending. Wherever the bending is over the limit,
  however slightly, the curve goes at least a dot past the line.
- A figure that's too wide for its cell shows as `#####`.
- The sentences under the table get two lines, or as many more as they need, which the table gives
  up. Only an entry that's hundreds of characters long, or has many lines, ends in `…`.
- The printout has the job's line just above the verdict.
