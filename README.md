# Cargo Hold by Hold

A loading table for the terminal, which shows how deep and how level a cargo ship sits, and how hard
its hull bends, after every stage of loading. Enter tons of grain and ballast water, and it flags
each stage that breaks a limit and proposes better ballast. The ship is a made-up box, for practice
only.

```
Cargo Hold by Hold: Filled from the bow              FAILS at stages 1, 2, 3, 4
Cargo 30000 of 30000 t, ballast 0 t, time 30 of 19 h: NOT READY
 stern    ⡤⠤⠤⢄⣀⣀⣀⣀⣀⣀⣀⣀⣀⣀⣀⣀                                             bow
 2.71 m!  ⡇    ⢸  No.5   ⢸⠉⠉⠉⠉⠉⠉⠉⠉⠉⢹⠉⠉⠉⠒⠒⠒⠒⠒⠒⢲⢲⣶⣶⣶⣶⣶⣤⣤⣤⢤⢤⣤⣤⣤⣤⣤⣤⣤⣤⣀⣀⣀⣀⣀ 8.26 m!
⢤⢤⢤⢤⢤⢤⢤⢤⢤⢤⣇⣄⣄⡄⠄⢼⠄⠄⠄⠄⠄⠄⠄⠄⠄⢼⠄⠄No.4⠄⠄⠄⢼⠄⠄No.3⠄⠄⠄⢼⢼⣿No.2⣿⣿⣿⢼⢼⣿No.1⣿⣿⣿⢼⠄⠄⠄⢼⢤⢤⢤⢤⢤⢤⢤⢤⢤⢤
⢕⢕⢕⢕⢕⢕⢕⢕⢕⢕⢕⢕⢕⠍⠉⠉⠉⠉⠉⠉⠉⠉⠉⠉⠉⠉⠒⠒⠒⠒⠒⠒⠒⠒⠒⠚⠒⠒⠒⠤⠤⠤⠤⠤⠤⠼⠼⠿⠿⠿⠿⠿⣿⣿⣿⣸⣸⣿⣿⣿⣿⣿⣿⣿⣿⢸   ⢸⢕⢕⢕⢕⢕⢕⢕⢕⢕⢕
⢕⢕⢕⢕⢕⢕⢕⢕⢕⢕⢕⢕⢕⢕⢕⢕⢕⢕⢕⢕⢕⢕⢕⢕⢕⢕⢕⢕⢕⢕⢕⢕⢕⢕⢕⢕⢕⢕⢕⢕⢕⢕⢕⢕⢕⢕⢕⢕⢕⢕⢕⢕⢕⢕⢕⢕⢕⢕⢕⢕⢕⢕⢕⢕⢕⠉⠉⠉⠉⠉⢕⢕⢕⢕⢕⢕⢕⢕⢕⢕
 ballast  Aft ██████░░░░ Mid ███████████████░░░░░░░░░░ Fore ██████░░░
hog limit ⠄ ⠄ ⠄ ⠄ ⠄ ⠄ ⠄ ⠄ ⠄ ⠄⣀⣄⣀⣄⣀⣄⣀⣄⣀⠄ ⠄ ⠄ ⠄ ⠄ ⠄ ⠄ ⠄ ⠄ ⠄ ⠄ ⠄ ⠄ ⠄ ⠄ ⠄
          ⢀⣀⣀⣀⣀⣀⣠⣤⣤⣤⣶⣶⣶⣾⣿⣿⣿⣿⣿⣿⣿⣿⣿⣿⣿⣿⣿⣿⣿⣿⣿⣿⣷⣶⣦⣤⣤⣀⣀⡀                     hogs 78%
                                                 ⠈⠉⠉⠙⠛⠛⠛⠛⠛⠛⠛⠛⠛⠛⠛⠉⠉⠉⠉⠉⠁ at 70 m
sag limit ⠂ ⠂ ⠂ ⠂ ⠂ ⠂ ⠂ ⠂ ⠂ ⠂ ⠂ ⠂ ⠂ ⠂ ⠂ ⠂ ⠂ ⠂ ⠂ ⠂ ⠂ ⠂ ⠂ ⠂ ⠂ ⠂ ⠂ ⠂ ⠂ ⠂
        ──── Grain in holds (t) ───── ── Ballast (t) ──        Depth (m)
Stage h  No.5  No.4  No.3  No.2  No.1   Aft   Mid  Fore Total Stern   Bow  Bend
Start       0     0     0     0     0  2500  4000  2500  9000  4.66  3.27   53%
   1  6     ·     ·     ·     · +6000  -500  -800  -500 13200  3.15! 6.31  103%!
   2  6     ·     ·     · +6000     ·  -500  -800  -500 17400  2.71! 8.26!  78%
   3  6     ·     · +6000     ·     ·  -500  -800  -500 21600  3.36! 9.13!  73%
   4  6     · +6000     ·     ·     ·  -500  -800  -500 25800  5.10  8.91! 107%!
   5  6 +6000     ·     ·     ·     ·  -500  -800  -500 30000  7.92  7.61   73%
After 2     0     0     0  6000  6000  1500  2400  1500
Stage 2: 5.55 m down by the bow. The stern is shallower than 3.50 m. The bow is
deeper than 8.00 m.
b ballast  t hours  a add stage  x remove  n next plan  u undo  ? help  q quit
```

## Running it
It needs a UTF-8 terminal of at least 80 by 24.

    stet build
    tmp/main

It opens on a ship that's filled from the bow, which fails at four of its five stages. Press Down to
watch each one. Press `b`, and the best ballast that it finds still fails at stage 4. Now press Esc,
`n` for a better order of holds, `b` and Enter, and the plan passes. It takes 30 hours of the 19
allowed, though. Press `u`, `t`, `b` and Enter, and it's READY TO SAIL.

One loader works one hold in a stage, at 2000 t an hour, in or out. It needs an extra hour whenever
the stage just before moved grain, but none in this hold. A stage that works several holds or outruns
the loader fails, and ballast can't mend that.

The hour to change holds comes first in its stage, and no grain moves in it. In that hour, each pump
moves only what it can't move in the stage's other hours. If any pump moves then, the ship must also
meet the depth and bending limits after that hour. If it doesn't, the stage fails, its hours are
marked `!`, and a reason gives each figure that breaks a limit. The row's other figures and the
pictures still show the stage's end. That hour isn't judged if the stage works several holds or
outruns a pump, or if the contents don't fit before or after the stage. `b` and `f` count it too.

Each practice plan has a job: 30000 t in 19 h, or for "Part cargo", 18000 t in 11 h. The line under
the title gives the grain gained, the ballast left at the end and the hours of the whole plan. It
says READY TO SAIL when the plan passes, the cargo is exact, every tank ends empty and the time is
within what's allowed. Once the cargo is exact, a proposal also leaves as little ballast as it can,
so a plan that passes may get one too.

Once loading has begun, the first stages are history. `f` proposes ballast for the selected stage and
those after it, and leaves the earlier ones as entered. To try it, press `n`, `t`, Down and `f` from a
fresh start. The verdict and the job's line are still those of the whole plan, so an earlier stage
that breaks a depth or bending limit still fails. If one overfills or overdraws a tank, or outruns a
pump, `f` names it and proposes nothing.

A proposal tries tank levels in steps of 100 t. It may miss a plan that passes only between two
steps, so ballast may still be enough when it suggests changing the grain or the hours.

| Key | What it does |
|-|-|
| arrows, Tab, Shift-Tab, Home, End, Page Up, Page Down | Choose a cell. The pictures show its stage, and every reason why it fails is under the table. |
| a number, then Enter | Set the tons added (or with `-`, removed), the hours, or the starting load |
| Delete | Clear the cell |
| `a`, `x` | Add a stage below, or remove this one |
| `[`, `]` | Load this stage's grain one stage earlier, or later |
| `t` | Set every stage to the fewest hours that its loader and pumps need, which may lengthen it |
| `b` | Propose ballast for the whole plan. Enter accepts it, and Esc keeps your plan. |
| `f` | Propose ballast from this stage on. On the start or stage 1, it's the same as `b`. |
| `n` | Go to the next practice plan |
| `u` | Undo |
| `?` | Show the ship's figures, the loader, the limits, the job and the keys |
| `q` | Quit. It asks first: `y` quits, and Esc or `n` goes back. Nothing is saved, so the table is printed for you to copy. |

A terminal sends a special key as Esc and a few characters, mostly beginning with `[` or `O`, so it
can't always tell one from keys that come right behind an Esc, as they do during a search for
ballast. If they spell a key that the program uses, they count as that key: Esc `[` `A` is Up, and
Esc `O` `M` is the keypad's Enter. If they spell a mouse report, as Esc `[` `M` and three more
characters do, they do nothing. Otherwise they count at least as Esc, on a proposal or a half-typed
entry, and the keys taken up with the Esc may be lost. So a special key that the program doesn't use,
such as F1 or Shift-Down, drops a proposal or an entry too, and a message says so.

## What's proved
The proofs take the ship's figures in src/ship.stet as given. They say what's true when a step
finishes, and not that the program can't crash. They cover what each action does, such as an edit or
accepting a proposal. That each key works, and starts the right action, is only tested. Proofs about
the screen or the printout stop at the text, before it reaches the terminal.

- **Tons.** The tons in each compartment after any stage, and their total, equal the starting load,
  plus everything added, less everything removed.
- **Edits.** An entry is accepted exactly when it's a whole number in its cell's range. It changes
  only that cell, to that number, and clearing a cell changes no other. Adding or removing a stage
  leaves the others as they were. Moving grain swaps only the grain of two stages. Every change can be
  undone: undo steps back through the earlier plans, exactly as they were. Nothing is added to undo
  unless an entry or the practice plan changes.
- **Depth.** For any load that fits, the sea water displaced weighs what the ship does and acts at
  the same place, and neither end leaves the water or goes under it.
- **Bending.** It equals the textbook formula in src/statics.stet, is zero at both ends, and obeys
  the beam equation at every whole meter. The peak is never less than the bending at any point,
  between whole meters too, and is less than 0.1 t·m too high.
- **Passing.** A plan passes only if, at the start and after every stage, everything fits, both ends
  are within their depths, the bending is within its limit all along the hull, no stage works
  several holds, and the loader and the pumps keep up. The depths and the bending are also within
  their limits after every hour of changing holds. Every stage that breaks one of those rules is
  flagged, though for that hour only if it's judged. A stage that meets them all, with 0.1 t·m of
  bending to spare, is never flagged. Nothing is checked at any other time within a stage.
- **The verdict.** The title reads PASSES if the plan in the table passes, and otherwise FAILS. The
  printout is of the trainee's own plan, never a proposal, and ends with that plan's verdict.
- **The job.** Its line ends in READY TO SAIL exactly when the plan passes, loads exactly its cargo,
  ends with every tank empty and keeps to its time, and otherwise in NOT READY. On the screen that's
  the plan in the table, and in the printout the trainee's own.
- **Shortest hours.** Setting them changes nothing but the hours. The loader and the pumps then keep
  up, and no stage could be shorter. It changes nothing while a stage works several holds, and adds
  nothing to undo if nothing changed.
- **Proposals.** One never overfills a tank, takes out water that isn't there or outruns a pump,
  because that's checked on every call. It leaves the grain, the hours and the starting load alone.
  A plan that passes is left as it is, unless its cargo is exact and it ends with ballast aboard.
  The score that the search gives a load agrees with the table on whether it breaks a depth or
  bending limit. That a proposal improves the plan is only tested.
- **From this stage on.** A proposal from the selected stage on leaves the start and every earlier
  stage exactly as entered.
- **Refusals.** Asking for a proposal is refused in just two cases: the grain doesn't fit, or a stage
  that has to stay as entered asks too much of a tank or a pump.
- **Accepting.** Asking for a proposal doesn't change the plan. A proposal that differs from the plan
  is offered, and is always for the plan as it stands. While it's offered, no key alters it or where
  it begins, and no key but Enter changes the plan. Accepting puts exactly that proposal into the
  plan. Declining leaves the plan alone, and then there's nothing to accept.
- **Quitting.** The table's keys can quit only once it has asked, and no answer but `y` (or `υ`)
  quits. Asking and going back leave the plan, the selected cell and undo as they were.

## What's only tested
- That a proposal is the best of those that it tries. The search is compared with every choice of
  ballast: in steps of 100 t with odd tons near the limits, over one long stage or two short ones,
  and in steps of 500 t over two long ones. It's also compared with pumps that run flat out.
  The comparisons in steps of 100 t are made both with exact cargo and without. So it's only tested
  that a passing plan's proposal still passes, and leaves less ballast. A proposal from a later stage
  on is compared in the same way, over the last one or two of three short stages. Where the loader
  changes holds, it's compared in steps of 100 t over two short stages, and of 500 t over three full
  holds. So it's only tested that the search counts the hour of changing holds.
- Which job each practice plan has, the figures in its line, and that the line is always shown.
- That `t` names the first stage with several holds, and `b` and `f` the stages that the loader fails.
- That Enter accepts a proposal, and Esc declines it.
- That `f` is the key that asks for a proposal from the selected stage on, and what it says.
- Which key makes which edit, and the figures in the table. Random edits, proposals and undos are
  made both on the screen and on a plain table, and every entry, total and verdict is compared, in
  the printout too.
- That everything typed or pasted reaches the entry, and that a window too small for the table takes
  no key but `q`.
- That `q` brings up the question about quitting, that `y` quits, and that only `n` and Esc go back.
  Ctrl-C, signals and `q` in a window that's too small end the program without asking.
- That every reason why the selected stage fails can be read in full, from 80 by 24 up. An entry, a
  proposal or a message takes the reasons' place while it's there.
- That an Esc is noticed when other keys come right behind it, and that no special key drops an entry
  or a proposal without a message.
- That the bending curve crosses a limit's line exactly when the bending is over that limit, in every
  size of window.
- Everything else that's drawn or printed: the pictures, the rounding of depths and percentages, the
  marks, the stages that a verdict names, and the sentences under the table.

Depths and bending are also compared with a model that floats the hull slice by slice.

A proposal takes about 20 ms for each stage that it covers, or twice that if a ballast entry there
isn't in whole hundreds. A stage in which the loader changes holds takes up to 60 ms, or 200 ms with
such an entry.
