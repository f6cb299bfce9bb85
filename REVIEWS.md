# Reviews

## 2027-01-09, at 1496d0f
**No bug was found.**

### What was tried
All of it was typed into the built program.
- 500 random plans, against a separate model of the hull, loader and job: every total, depth, bending,
  verdict and job's line agreed. Each was given `b`, `f` or `φ`. The 251 proposals kept to the tanks
  and pumps, left earlier stages alone, failed no more stages than before, and were undone by one `u`.
  Asking again changed nothing.
- All 180 orders of full holds for the two jobs, with `t` and `b`, against an exact solver. None of
  them missed a plan that passes or is ready to sail. Random part cargoes gave one miss (4 below).
- 60 runs of 250 random keys, slips and odd pastes, Esc with keys close behind it, windows from 1 by 1
  to 1000 by 300, resizing under a proposal, Ctrl-C, output that isn't a terminal, and 1105 stages.

### For the owner to decide
README.md, NOTES.md or a test allows each of these, but a trainee could be misled. The worst is first.

1. **A plan that's READY TO SAIL may break a limit partway through a stage**, since only its end is
   judged. On "Part cargo", pour 6000 t into No.3, No.1 and No.4, and press `t`, `b` and Enter. It's
   READY TO SAIL. Now write stage 3 as two stages, with the pumps at the same even rate: the loader's
   hour to change holds (Aft -250, Mid -300, Fore -100), and then 3 hours for the rest. The same
   loading FAILS, with the stern at 3.36 m. With even pumping, 29 of the 39 orders of five holds that
   `t` and `b` make ready break a limit in such an hour, by up to 5%. Should that hour be judged?
2. **`f` won't help after an earlier slip with a pump or a tank.** On the opening plan, set stage 1's
   Mid to -2500, which is 100 t more than its pump moves, and press `f` on stage 3. It says "Ballast
   can't help yet" and proposes nothing. This is the open question in NOTES.md.
3. **A proposal may leave more ballast than it has to.** README.md says "as little ballast as it can",
   and warns of the 100 t steps only for passing. On "Part cargo", pour 6000 t into No.1, No.3 and
   No.2, and press `t`, `b` and Enter. It leaves 2700 t, and `b` then says "The plan passes as it is."
   Aft, Mid and Fore of -116, -582, -900, then -104, -1600, -1200, then 0, -1600, -400 pass with
   2498 t. No case was found in which this cost READY TO SAIL.
4. **A proposal may miss a plan that passes, even when every entry is in whole hundreds.** On "Part
   cargo", start with Aft 1800, Mid 4000 and Fore 2400, pour 6000 t into No.2, No.1 and No.3, and press
   `t` and `b`. It FAILS at stage 2, and suggests another order of holds. Accept it and change stage
   2's Mid from -800 to -789, and it passes. The owner has accepted such misses, and they're rare.
5. **The keys lost behind an Esc can include a minus sign.** On the opening plan, select stage 2's Aft.
   Send `b`, Esc, `[` and `-` with no pause, and then type 200 and Enter. The grain doesn't move, and
   the cell becomes +200. The owner has accepted lost keys, but here what's left is another number.
   It takes three keys within one search: on 20 stages, keys 0.15 s apart were read correctly.
6. **Backspace does nothing on a terminal that sends it as Ctrl-H.** Typing 605, Ctrl-H, 0 and Enter
   sets 6050, where 600 was meant. The entry does show 6050 before Enter.
7. **`[` or `]` between two stages with the same grain uses up one `u`.** On "Your own plan", press
   `a`, set that stage to 9 hours, and press `[` and `u`. It still takes 9 hours.

### What's called proved
README.md said it was proved that Enter accepts a proposal, Esc ends one and `y` quits. In a copy with
those three keys disconnected, all 157 claims were still proved, since they only cover a key that the
program asks for. The keys do work, and are tested. README.md is corrected in the next commit.

## 2027-01-09, at 3b2d562
**No bug was found.** This review looked where the one above didn't.

### What was tried
All of it was typed into the built program.
- The pictures and sentences of 2251 rows from 300 random plans, in windows from 80 by 24 to 200 by
  60, against a separate model. The depth labels, gauges, bending curve and its peak, trim, reasons,
  footer and scrolling all agreed.
- `f` on 600 random plans, most with odd tons, and 469 of them from stage 2 or later. By a separate
  search, each answer was the best that NOTES.md's ranking allows, and the `*` marks were right.
- `b` on all 180 orders of full holds, with `t` and without. It never made a stage break a limit that
  had met them all, or made the worst bending worse while over the limit.
- 521 changes across the practice plans, undone one at a time back to the opening plan.
- About 2400 bursts of keys behind an Esc that declines a proposal, other terminals' codes for keys,
  odd numbers, and pastes with control characters or up to 1 MB long.
- Four signals and Ctrl-Z under a proposal, Ctrl-C and SIGTERM during a search of up to 300 stages,
  closing the terminal, other values of TERM, NO_COLOR, and piping the program into itself.

### For the owner to decide
README.md, NOTES.md or a test allows each of these, or none of them rules it out. The worst is first.

1. **A declined proposal can still be accepted, after one rare burst of keys.** On the opening plan,
   send `b`, Esc, `[`, `500`, `u` and Enter with no pause. Stage 1 becomes Aft -200, Mid -900 and Fore
   -1500. Esc `[` `500` `u` is how some terminals send one letter, so the Esc is lost. The owner has
   accepted that for keys that the program knows, and it takes a stray `u` in a number. On 20 stages
   it happened with keys 0.1 s apart, but not 0.15 s.
2. **An arrow that a slow connection splits in two moves grain.** On the opening plan, select stage 2,
   and send Down with 80 ms between its Esc and its `[B`. Stages 1 and 2 swap their grain, and "B"
   begins an entry. Esc clears the "B", but the swap stays, with no message. 30 ms is read correctly.
   README.md warns only of the reverse, where several keys are read as one.
3. **A special key in the middle of a number drops its first part, with no message.** On the opening
   plan, in stage 1's Mid, type `-`, Insert, `300` and Enter. The cell becomes +300. Typing 6000 and
   then Shift-Tab, to go back a cell, loses the 6000. README.md says that such keys drop an entry.
4. **Going round with `n` doesn't come back to the trainee's work, and there's no redo.** On "Your own
   plan", enter 6000 and press `n` four times. "Your own plan" is blank, and the message offers `u`
   for "the last one". It takes four to get the work back, and a fifth loses the entry for good.
5. **At 80 by 24, the bending chart can't show which side of the limit a close stage is on.** The
   opening plan's stage 4, at 107%, reaches the limit's line and no further, just as stage 1 does at
   97% after `b`. The figures, the color and the table's `!` are right.
