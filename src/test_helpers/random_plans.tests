// Four ways to draw a plan at random, for the tests of ballast.
import ../plan { Hours, Move, Plan, Stage }
import ../pumping
import ../ship { Contents }
import ./ballast_models { coarse_step, flagged }

pub type Grain = Int where 0 <= it <= 6000
pub type EndTank = Int where 0 <= it <= 2500
pub type MidTank = Int where 0 <= it <= 4000
pub type Pumped = Int where -700 <= it <= 700
pub type Beyond = Int where 0 <= it <= 6000

pub data Water { aft: EndTank, mid: MidTank, fore: EndTank }

// 1. Any grain that fits, with ballast in coarse steps.

pub data Sketch { hours: Hours, holds: [u8; 5], ballast: [Move; 3] }

// Makes a plan whose grain fits. Its ballast may be anything, in whole coarse steps.
pub fn plan_of_sketches(sketches: [Sketch]) -> Plan {
  var drawn = Plan { start: [0, 0, 0, 0, 0, 2500, 4000, 2500] }, grain = [0; 5]
  for sketch in sketches {
    var stage = Stage { hours: (sketch.hours - 1) % 10 + 1 }
    for at in 0..5 {
      tons = Int(sketch.holds[at] % 5) * 1500
      stage.moves[at] = tons - replace(edit grain[at], tons)
    }

    for at in 0..3 { stage.moves[5 + at] = sketch.ballast[at] % 7 * coarse_step }
    drawn.stages.push(stage)
  }

  drawn
}

// 2. Grain that goes to a limit, or a little past it, with ballast in odd tons.

// A stage whose grain heads for `toward`, and stops this far beyond the last load that passes.
pub data Pour { toward: [Grain; 5], beyond: Beyond, ballast: [Pumped; 3] }

// Of 6000 steps from half full holds to the pour's grain.
fn part_way(before: Contents, pour: Pour, steps: Int) -> Contents {
  var contents = before
  for at, tons in pour.toward {
    contents[at] = 3000 + (tons - 3000) * min(steps, 6000) / 6000
  }

  contents
}

fn near_a_limit(before: Contents, pour: Pour) -> Contents {
  var passing = 0, failing = 6001
  while failing - passing > 1 {
    middle = (passing + failing) / 2
    if flagged(Plan { start: part_way(before, pour, middle) }) == [] {
      passing = middle
    } else {
      failing = middle
    }
  }

  part_way(before, pour, passing + pour.beyond)
}

pub fn plan_near_limits(water: Water, pours: [Pour], hours: Hours) -> Plan {
  var drawn = Plan { start: [3000, 3000, 3000, 3000, 3000, water.aft, water.mid, water.fore] }
  for at, pour in pours {
    (aft, mid, fore) = (pour.ballast[0], pour.ballast[1], pour.ballast[2])
    drawn.stages.push(Stage { hours, moves: [0, 0, 0, 0, 0, aft, mid, fore] })
    drawn = pumping.as_far_as_possible(drawn)
    before = drawn.contents_by_row()[at + 1]
    after = near_a_limit(before, pour)
    for hold in 0..5 { drawn.stages[at].moves[hold] = after[hold] - before[hold] }
  }

  drawn
}

// 3. One hold at a time, from a start that's near a limit.

pub type Hold = Int where 0 <= it <= 4

// A stage that brings one hold to this level.
pub data Turn { hold: Hold, level: Grain, ballast: [Pumped; 3] }

// The ship starts near a limit, so that what the pumps do while the loader changes holds matters.
pub fn plan_of_turns(water: Water, opening: Pour, turns: [Turn], hours: [Hours]) -> Plan {
  afloat: Contents = [3000, 3000, 3000, 3000, 3000, water.aft, water.mid, water.fore]
  var drawn = Plan { start: near_a_limit(afloat, Pour { ..opening, beyond: 0 }) }
  for at, turn in turns {
    var stage = Stage { hours: hours[at] }
    for tank in 0..3 { stage.moves[5 + tank] = turn.ballast[tank] * stage.hours }
    stage.moves[turn.hold] = turn.level - drawn.contents_by_row()[at][turn.hold]
    drawn.stages.push(stage)
  }

  pumping.as_far_as_possible(drawn)
}

// 4. Full holds, as in the practice plans, against the clock.

pub type Saved = Int where 0 <= it <= 3

// A stage that fills one of the holds that are still empty. The shorter ones outrun the loader.
pub data Filling { choice: u8, hours_saved: Saved, ballast: [Pumped; 3] }

pub fn plan_of_fillings(fillings: [Filling]) -> Plan {
  var drawn = Plan { start: [0, 0, 0, 0, 0, 2500, 4000, 2500] }, empty: List<Int> = [2, 4, 1, 3, 0]
  for filling in fillings {
    var stage = Stage { hours: 4 - filling.hours_saved }
    stage.moves[empty.remove(filling.choice % empty.size)] = 6000
    for tank in 0..3 { stage.moves[5 + tank] = filling.ballast[tank] - 500 }
    drawn.stages.push(stage)
  }

  pumping.as_far_as_possible(drawn)
}
