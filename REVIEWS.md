# Reviews

## 2027-01-09, at 1496d0f
**No bug was found.**

### What was tried
All of it was typed into the built program.
- 500 random plans, against a separate model of the hull, loader and job: every total, depth, bending,
  verdict and job's line agreed. Each was given `b`, `f` or `φ`. The 251 proposals kept to the tanks
  and pumps, left earlier stages alone, failed no more stages than before, and were undone by one `u`.
  Asking again changed nothing.
- All 180 orders of full holds for the two jobs, with `t` and `b`, against an exact solver. None of
  them missed a plan that passes or is ready to sail. Random part cargoes gave one miss (4 below).
- 60 runs of 250 random keys, slips and odd pastes, Esc with keys close behind it, windows from 1 by 1
  to 1000 by 300, resizing under a proposal, Ctrl-C, output that isn't a terminal, and 1105 stages.

### For the owner to decide
README.md, NOTES.md or a test allows each of these, but a trainee could be misled. The worst is first.

1. **A plan that's READY TO SAIL may break a limit partway through a stage**, since only its end is
   judged. On "Part cargo", pour 6000 t into No.3, No.1 and No.4, and press `t`, `b` and Enter. It's
   READY TO SAIL. Now write stage 3 as two stages, with the pumps at the same even rate: the loader's
   hour to change holds (Aft -250, Mid -300, Fore -100), and then 3 hours for the rest. The same
   loading FAILS, with the stern at 3.36 m. With even pumping, 29 of the 39 orders of five holds that
   `t` and `b` make ready break a limit in such an hour, by up to 5%. Should that hour be judged?
2. **`f` won't help after an earlier slip with a pump or a tank.** On the opening plan, set stage 1's
   Mid to -2500, which is 100 t more than its pump moves, and press `f` on stage 3. It says "Ballast
   can't help yet" and proposes nothing. This is the open question in NOTES.md.
3. **A proposal may leave more ballast than it has to.** README.md says "as little ballast as it can",
   and warns of the 100 t steps only for passing. On "Part cargo", pour 6000 t into No.1, No.3 and
   No.2, and press `t`, `b` and Enter. It leaves 2700 t, and `b` then says "The plan passes as it is."
   Aft, Mid and Fore of -116, -582, -900, then -104, -1600, -1200, then 0, -1600, -400 pass with
   2498 t. No case was found in which this cost READY TO SAIL.
4. **A proposal may miss a plan that passes, even when every entry is in whole hundreds.** On "Part
   cargo", start with Aft 1800, Mid 4000 and Fore 2400, pour 6000 t into No.2, No.1 and No.3, and press
   `t` and `b`. It FAILS at stage 2, and suggests another order of holds. Accept it and change stage
   2's Mid from -800 to -789, and it passes. The owner has accepted such misses, and they're rare.
5. **The keys lost behind an Esc can include a minus sign.** On the opening plan, select stage 2's Aft.
   Send `b`, Esc, `[` and `-` with no pause, and then type 200 and Enter. The grain doesn't move, and
   the cell becomes +200. The owner has accepted lost keys, but here what's left is another number.
   It takes three keys within one search: on 20 stages, keys 0.15 s apart were read correctly.
6. **Backspace does nothing on a terminal that sends it as Ctrl-H.** Typing 605, Ctrl-H, 0 and Enter
   sets 6050, where 600 was meant. The entry does show 6050 before Enter.
7. **`[` or `]` between two stages with the same grain uses up one `u`.** On "Your own plan", press
   `a`, set that stage to 9 hours, and press `[` and `u`. It still takes 9 hours.

### What's called proved
README.md said it was proved that Enter accepts a proposal, Esc ends one and `y` quits. In a copy with
those three keys disconnected, all 157 claims were still proved, since they only cover a key that the
program asks for. The keys do work, and are tested. README.md is corrected in the next commit.
