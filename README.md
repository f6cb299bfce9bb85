# Cargo Hold by Hold

This is a loading table for the terminal, which shows trainees why a cargo ship can't simply be filled
from one end. You enter the tons of grain and ballast water that go in or out at each stage of
loading. It shows how deep and how level the ship then sits and how hard its hull bends, flags each
stage that breaks a limit, and proposes better ballast. The ship is a made-up box, for practice only.

A hull bends in one of two ways. Weight at the ends makes it *hog*, so that the ends droop like a plank
over a log. Weight in the middle makes it *sag*, so that the middle hangs lower than the ends.

## Running it
You need Stet, and a UTF-8 terminal of at least 80 columns by 24 rows.

    stet build
    tmp/main

It opens on a ship that's filled from the bow, which fails at four of its five stages. Press Down once
to select stage 2, and you'll see this:

```
Cargo Hold by Hold: Filled from the bow              FAILS at stages 1, 2, 3, 4
Cargo 30000 of 30000 t, ballast 0 t, time 30 of 19 h: NOT READY
 stern    ⡤⠤⠤⢄⣀⣀⣀⣀⣀⣀⣀⣀⣀⣀⣀⣀                                             bow
 2.71 m!  ⡇    ⢸  No.5   ⢸⠉⠉⠉⠉⠉⠉⠉⠉⠉⢹⠉⠉⠉⠒⠒⠒⠒⠒⠒⢲⢲⣶⣶⣶⣶⣶⣤⣤⣤⢤⢤⣤⣤⣤⣤⣤⣤⣤⣤⣀⣀⣀⣀⣀ 8.26 m!
⢤⢤⢤⢤⢤⢤⢤⢤⢤⢤⣇⣄⣄⡄⠄⢼⠄⠄⠄⠄⠄⠄⠄⠄⠄⢼⠄⠄No.4⠄⠄⠄⢼⠄⠄No.3⠄⠄⠄⢼⢼⣿No.2⣿⣿⣿⢼⢼⣿No.1⣿⣿⣿⢼⠄⠄⠄⢼⢤⢤⢤⢤⢤⢤⢤⢤⢤⢤
⢕⢕⢕⢕⢕⢕⢕⢕⢕⢕⢕⢕⢕⠍⠉⠉⠉⠉⠉⠉⠉⠉⠉⠉⠉⠉⠒⠒⠒⠒⠒⠒⠒⠒⠒⠚⠒⠒⠒⠤⠤⠤⠤⠤⠤⠼⠼⠿⠿⠿⠿⠿⣿⣿⣿⣸⣸⣿⣿⣿⣿⣿⣿⣿⣿⢸   ⢸⢕⢕⢕⢕⢕⢕⢕⢕⢕⢕
⢕⢕⢕⢕⢕⢕⢕⢕⢕⢕⢕⢕⢕⢕⢕⢕⢕⢕⢕⢕⢕⢕⢕⢕⢕⢕⢕⢕⢕⢕⢕⢕⢕⢕⢕⢕⢕⢕⢕⢕⢕⢕⢕⢕⢕⢕⢕⢕⢕⢕⢕⢕⢕⢕⢕⢕⢕⢕⢕⢕⢕⢕⢕⢕⢕⠉⠉⠉⠉⠉⢕⢕⢕⢕⢕⢕⢕⢕⢕⢕
 ballast  Aft ██████░░░░ Mid ███████████████░░░░░░░░░░ Fore ██████░░░
hog limit ⠄ ⠄ ⠄ ⠄ ⠄ ⠄ ⠄ ⠄ ⠄ ⠄⣀⣄⣀⣄⣀⣄⣀⣄⣀⠄ ⠄ ⠄ ⠄ ⠄ ⠄ ⠄ ⠄ ⠄ ⠄ ⠄ ⠄ ⠄ ⠄ ⠄ ⠄
          ⢀⣀⣀⣀⣀⣀⣠⣤⣤⣤⣶⣶⣶⣾⣿⣿⣿⣿⣿⣿⣿⣿⣿⣿⣿⣿⣿⣿⣿⣿⣿⣿⣷⣶⣦⣤⣤⣀⣀⡀                     hogs 78%
                                                 ⠈⠉⠉⠙⠛⠛⠛⠛⠛⠛⠛⠛⠛⠛⠛⠉⠉⠉⠉⠉⠁ at 70 m
sag limit ⠂ ⠂ ⠂ ⠂ ⠂ ⠂ ⠂ ⠂ ⠂ ⠂ ⠂ ⠂ ⠂ ⠂ ⠂ ⠂ ⠂ ⠂ ⠂ ⠂ ⠂ ⠂ ⠂ ⠂ ⠂ ⠂ ⠂ ⠂ ⠂ ⠂
        ──── Grain in holds (t) ───── ── Ballast (t) ──        Depth (m)
Stage h  No.5  No.4  No.3  No.2  No.1   Aft   Mid  Fore Total Stern   Bow  Bend
Start       0     0     0     0     0  2500  4000  2500  9000  4.66  3.27   53%
   1  6     ·     ·     ·     · +6000  -500  -800  -500 13200  3.15! 6.31  103%!
   2  6     ·     ·     · +6000     ·  -500  -800  -500 17400  2.71! 8.26!  78%
   3  6     ·     · +6000     ·     ·  -500  -800  -500 21600  3.36! 9.13!  73%
   4  6     · +6000     ·     ·     ·  -500  -800  -500 25800  5.10  8.91! 107%!
   5  6 +6000     ·     ·     ·     ·  -500  -800  -500 30000  7.92  7.61   73%
After 2     0     0     0  6000  6000  1500  2400  1500
Stage 2: 5.55 m down by the bow. The stern is shallower than 3.50 m. The bow is
deeper than 8.00 m.
b ballast  t hours  a add stage  x remove  n next plan  u undo  ? help  q quit
```

The pictures show the ship and its bending after the selected stage. In the table, `!` marks a figure
that breaks a rule, and the sentences below say why. Now go on to load the ship properly:

1. Press `b` to ask for better ballast. The best that it finds still fails at stage 4, so press Esc.
2. Press `n` for a plan with a better order of holds, and then `b` and Enter. The plan passes, but it
   takes 30 hours of the 19 allowed.
3. Press `u` to undo that, `t` to shorten the stages, and then `b` and Enter. It's READY TO SAIL.
4. Press `q` and `y` to quit. Nothing is saved, so the table is printed for you to copy.

## The keys
| Key | What it does |
|-|-|
| arrows, Tab, Shift-Tab, Home, End, Page Up, Page Down | Choose a cell. The pictures show its stage, and every reason why it fails is under the table. |
| a number, then Enter | Set the tons added (or with `-`, removed), the hours, or the starting load. |
| Delete | Clear the cell. |
| `a`, `x` | Add a stage below, or remove this one. |
| `[`, `]` | Swap this stage's grain with that of the stage before, or after. The ballast and the hours stay where they are. |
| `t` | Set every stage to the fewest hours that its loader and pumps need, which may lengthen it. If a stage works several holds, it names the first and changes nothing. |
| `b` | Propose ballast for the whole plan. Enter accepts it, and Esc keeps your plan. |
| `f` | Propose ballast from this stage on. On the start or stage 1, it's the same as `b`. |
| `n` | Go to the next practice plan. |
| `u` | Undo the last change. |
| `?` | Show the ship's figures, the loader, the limits, the job and the keys. |
| `q` | Quit. It asks first: `y` quits, and Esc or `n` goes back. |

Ctrl-C and signals end the program without asking. In a window that's too small for the table, so does
`q`, and the other keys do nothing.

## How a plan is judged
**The limits.** At the start and after every stage, the stern has to be 3.50 to 8.00 m deep, and the
bow 2.50 to 8.00 m. The hull may bend by up to 100000 ton-meters (t·m), which is shown as 100%. No
hold or tank may be over full or below empty, and no pump can move more than its rate allows.

**The loader.** One loader works one hold in a stage, at 2000 t an hour, in or out. It needs an extra
hour whenever the stage just before moved grain, but none in this hold. A stage that works several
holds or outruns the loader fails, and ballast can't mend that.

**Changing holds.** That extra hour comes first in its stage, and no grain moves in it. In that hour,
each pump moves only what it can't move in the stage's other hours. If any pump moves then, the ship
must also meet the depth and bending limits after that hour. If it doesn't, the stage fails, its hours
are marked `!`, and a reason gives each figure that breaks a limit. The row's other figures and the
pictures still show the stage's end. That hour isn't judged if the stage works several holds or
outruns a pump, or if the contents don't fit before or after the stage.

**The job.** Each practice plan has a job: 30000 t in 19 h, or for "Part cargo", 18000 t in 11 h. The
line under the title gives the grain gained, the ballast left at the end and the hours of the whole
plan, or of the proposal while there is one. It says READY TO SAIL when the plan passes, the cargo is
exact, every tank ends empty and the time is within what's allowed.

## Proposals
`b` looks for the ballast that fails the fewest stages, and counts the hour of changing holds too. Once
the cargo is exact, it also leaves as little ballast as it can, so a plan that passes may get a
proposal. There's none while the grain itself doesn't fit, at any stage.

Once loading has begun, the first stages are history. `f` proposes ballast for the selected stage and
those after it, and leaves the earlier ones as entered. To try it, press `n`, `t`, Down and `f` from a
fresh start. The verdict and the job's line are still those of the whole plan, so an earlier stage
that breaks a depth or bending limit still fails. If one overfills or overdraws a tank, or outruns a
pump, `f` names it and proposes nothing.

A proposal takes about 20 ms for each stage that it covers, or twice that if a ballast entry there
isn't in whole hundreds. A stage in which the loader changes holds takes up to 60 ms, or 200 ms with
such an entry.

## Where it falls short
In planning:
- A proposal tries tank levels in steps of 100 t. It may miss a plan that passes only between two
  steps, so ballast may still be enough when it suggests changing the grain or the hours. "As little
  ballast as it can" also means within those steps.
- A plan passes for the timing of the pumps that's given above. Pumping evenly through a stage may
  still break a limit while the loader changes holds.
- Among plans that fail, the hour of changing holds counts as a stage of its own, so a proposal may
  fail at more stages than it has to.
- `n` always opens a fresh copy of a practice plan. Only `u` brings back your work, and there's no redo.

A terminal sends a special key as Esc and a few characters, mostly beginning with `[` or `O`. So the
program can't always tell one from keys that come right behind an Esc, as they do during a search for
ballast:
- If those keys spell one that the program uses, they count as that key: Esc `[` `A` is Up, and Esc `O`
  `M` is the keypad's Enter. Esc, `[`, digits and `u` in one burst are read as one letter, so that Esc
  is lost.
- A mouse report does nothing, and nor do keys that spell one, as Esc `[` `M` and three more characters
  do.
- Otherwise they count at least as Esc, on a proposal or a half-typed entry. The keys taken up with the
  Esc may be lost, and those can include a minus sign.
- So a special key that the program doesn't use, such as F1 or Shift-Down, drops a proposal or an entry
  too, and a message says so. A terminal that sends Shift-Tab as Esc and Tab drops the entry, with no
  message.
- An arrow that a slow connection splits is read as Esc, `[` and a letter, and so may move grain.

## What's proved
The proofs take the ship's figures in src/ship.stet as given. They say what's true when a step
finishes, and not that the program can't crash. They cover what each action does, such as an edit or
accepting a proposal. That each key works, and starts the right action, is only tested. Proofs about
the screen or the printout stop at the text, before it reaches the terminal.

- **Tons.** The tons in each compartment after any stage, and their total, equal the starting load,
  plus everything added, less everything removed.
- **Edits.** An entry is accepted exactly when it's a whole number in its cell's range. It changes
  only that cell, to that number, and clearing a cell changes no other. Adding or removing a stage
  leaves the others as they were. Moving grain swaps only the grain of two stages. Every change can be
  undone: undo steps back through the earlier plans, exactly as they were. Nothing is added to undo
  unless an entry or the practice plan changes.
- **Depth.** For any load that fits, the sea water displaced weighs what the ship does and acts at
  the same place, and neither end leaves the water or goes under it.
- **Bending.** It equals the textbook formula in src/statics.stet, is zero at both ends, and obeys
  the beam equation at every whole meter. The peak is never less than the bending at any point,
  between whole meters too, and is less than 0.1 t·m too high.
- **Passing.** A plan passes only if, at the start and after every stage, everything fits, both ends
  are within their depths, the bending is within its limit all along the hull, no stage works
  several holds, and the loader and the pumps keep up. The depths and the bending are also within
  their limits after every hour of changing holds. Every stage that breaks one of those rules is
  flagged, though for that hour only if it's judged. A stage that meets them all, with 0.1 t·m of
  bending to spare, is never flagged. Nothing is checked at any other time within a stage.
- **The verdict.** The title reads PASSES if the plan in the table passes, and otherwise FAILS. The
  printout is of the trainee's own plan, never a proposal, and ends with that plan's verdict.
- **The job.** Its line ends in READY TO SAIL exactly when the plan passes, loads exactly its cargo,
  ends with every tank empty and keeps to its time, and otherwise in NOT READY. On the screen that's
  the plan in the table, and in the printout the trainee's own.
- **Shortest hours.** Setting them changes nothing but the hours. The loader and the pumps then keep
  up, and no stage could be shorter. It changes nothing while a stage works several holds, and adds
  nothing to undo if nothing changed.
- **Proposals.** One never overfills a tank, takes out water that isn't there or outruns a pump,
  because that's checked on every call. It leaves the grain, the hours and the starting load alone.
  A plan that passes is left as it is, unless its cargo is exact and it ends with ballast aboard.
  The score that the search gives a load agrees with the table on whether it breaks a depth or
  bending limit. That a proposal improves the plan is only tested.
- **From this stage on.** A proposal from the selected stage on leaves the start and every earlier
  stage exactly as entered.
- **Refusals.** Asking for a proposal is refused in just two cases: the grain doesn't fit, or a stage
  that has to stay as entered asks too much of a tank or a pump.
- **Accepting.** Asking for a proposal doesn't change the plan. A proposal that differs from the plan
  is offered, and is always for the plan as it stands. While it's offered, no key alters it or where
  it begins, and no key but Enter changes the plan. Accepting puts exactly that proposal into the
  plan. Declining leaves the plan alone, and then there's nothing to accept.
- **Quitting.** The table's keys can quit only once it has asked, and no answer but `y` (or `υ`)
  quits. Asking and going back leave the plan, the selected cell and undo as they were.

## What's only tested
- **The search for ballast.** It's only tested that a proposal is the best of those that it tries, and
  so that it counts the hour of changing holds, and that a passing plan's proposal still passes and
  leaves less ballast. Slow models try every choice of ballast on plans of up to three stages: in steps
  of 100 t with odd tons near the limits, and in steps of 500 t for longer stages and full holds. They
  cover `b` and `f`, changes of holds, and cargoes that are exact and that aren't. Proposals are also
  compared with pumps that run flat out.
- **The keys.** It's only tested that each key starts the right action, such as that Enter accepts a
  proposal, Esc declines it, and `q` and `y` quit. The same goes for these: only `n` and Esc go back
  from the question about quitting, everything typed or pasted reaches the entry, and a window that's
  too small takes no key but `q`. Apart from the cases in "Where it falls short", an Esc is noticed
  when other keys come right behind it, and no special key drops an entry or a proposal without a
  message.
- **The table.** Its figures and marks, and the rounding of depths and percentages, are only tested.
  Random edits, proposals and undos are made both on the screen and on a plain table, and every entry,
  total and verdict is compared, in the printout too.
- **The job.** It's only tested which job each practice plan has, which figures its line gives, and that
  the line is always shown.
- **The sentences.** Their wording is only tested, as are the stages that a verdict, `t`, `b` or `f`
  names. So is that every reason why the selected stage fails can be read in full, from 80 by 24 up. An
  entry, a proposal or a message takes the reasons' place while it's there.
- **The pictures.** All that they show is only tested, including that the bending curve crosses a
  limit's line exactly when the bending is over that limit, in every size of window.

Besides their proofs, the depths and the bending are compared with a model that floats the hull slice
by slice. To check all of this, run `stet prove --thorough` and then `stet test --thorough --scripts`.
