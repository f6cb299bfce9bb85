import ./plan { Hours, Move }
import ./practice { exercises }
import ./hull

// The rows that would fail even if the loader kept up, which is how proposals are ranked.
fn flagged(checked: Plan) -> List<Size> {
  var rows = limits.conditions(checked)
  for edit row in rows { row.problems.retain(found => not found.is_with_loader()) }
  limits.flagged_rows(rows)
}

// How many rows the table fails, where an hour of changing holds counts as a row of its own.
fn failure_count(checked: Plan) -> Int {
  limits.conditions(checked).sum(row => {
    hours = row.problems.count(found => found is :while_changing_holds(_))
    hours + if row.problems.count(found => not found.is_with_loader()) > hours { 1 } else { 0 }
  })
}

// No plan's cargo is exact for this job, since the ship can't hold it.
const unmet_job = Job { cargo: 30_001, hours: 19 }

fn job_for(entered: Plan, is_cargo_exact: Bool) -> Job {
  cargo = entered.stages.sum(stage => stage.moves[..5].sum(tons => Int(tons)))
  if is_cargo_exact { Job { cargo, hours: 19 } } else { unmet_job }
}

test "a better order of holds is rescued, and filling from the bow can't be" {
  expect flagged(exercises[1].plan) == [2] and flagged(propose(exercises[1].plan, unmet_job)) == []
  expect flagged(exercises[0].plan) == [1, 2, 3, 4]
  expect flagged(propose(exercises[0].plan, unmet_job)) == [4]
}

test "a plan that passes is left as it is, until its cargo is exact" {
  passing = propose(exercises[1].plan, unmet_job)
  expect Totals.new(passing).ballast == 1100
  expect propose(passing, Job { cargo: each(29_999, 30_001), hours: 19 }) == passing

  emptied = propose(passing, exercises[1].job)
  expect limits.passes(emptied) and Totals.new(emptied).ballast == 0
  expect propose(emptied, exercises[1].job) == emptied
}

test "ballast that the ship needs, or that there's no time to pump, stays aboard" {
  idle = Plan { start: [0, 0, 0, 0, 0, 2500, 4000, 2500], stages: [Stage { hours: each(1, 99) }] }
  lighter = propose(idle, job_for(idle, true))
  expect limits.passes(lighter) and 0 < Totals.new(lighter).ballast < 9000
  expect propose(lighter, job_for(idle, true)) == lighter
}

test "pumping starts early when a later stage needs it" {
  // The last stage is too short to pump out the water that would put a full ship too deep.
  late = Plan {
    start: [4000, 4000, 4000, 4000, 4000, 0, 4000, 0],
    stages: [
      Stage { hours: 9 },
      Stage { hours: 1, moves: [2000, 2000, 2000, 2000, 2000, 0, 0, 0] },
    ],
  }

  expect flagged(late) == [2] and flagged(propose(late, unmet_job)) == []
  expect propose(late, unmet_job).stages[0].moves[Int(Compartment.mid_tank)] < -3000
}

test "ballast that overfills a tank or outruns a pump is corrected" {
  careless = Plan {
    start: [3000, 3000, 3000, 3000, 3000, 2437, 0, 1000],
    stages: [Stage { hours: 1, moves: [0, 0, 0, 0, 0, 200, 999, 17] }],
  }

  expect propose(careless, unmet_job).stages[0].moves == [0, 0, 0, 0, 0, 63, 400, 17]
}

test "grain that doesn't fit has to be corrected first" {
  overfilled = Plan { stages: [Stage {}, Stage { moves: [each(6001, -1), 0, 0, 0, 0, 0, 0, 0] }] }
  expect propose(overfilled, unmet_job) fails GrainDoesNotFit { row: 2 }
}

test "a plan with no stages has nothing to change" {
  expect propose(Plan {}, job_for(Plan {}, each(false, true))) == Plan {}
}

const coarse_step = 500

data Sketch { hours: Hours, holds: [u8; 5], ballast: [Move; 3] }

// Makes a plan whose grain fits. Its ballast may be anything, in whole coarse steps.
fn plan_from(sketches: [Sketch]) -> Plan {
  var drawn = Plan { start: [0, 0, 0, 0, 0, 2500, 4000, 2500] }, grain = [0; 5]
  for sketch in sketches {
    var stage = Stage { hours: (sketch.hours - 1) % 10 + 1 }
    for at in 0..5 {
      tons = Int(sketch.holds[at] % 5) * 1500
      stage.moves[at] = tons - replace(edit grain[at], tons)
    }

    for at in 0..3 { stage.moves[5 + at] = sketch.ballast[at] % 7 * coarse_step }
    drawn.stages.push(stage)
  }

  drawn
}

// A plainer model, for two stages from full tanks and a cargo that isn't exact. It tries every pair
// of tank levels in whole coarse steps.
fn best_rank_of_pairs(wanted: Plan) -> Rank {
  var levels = List<[Int; 3]>()
  for aft in 0..=2500 by coarse_step {
    for mid in 0..=4000 by coarse_step {
      for fore in 0..=2500 by coarse_step { levels.push([aft, mid, fore]) }
    }
  }

  loads = wanted.contents_by_row()[1..].map(contents => levels.map(water => {
    var load = contents
    for at in 0..3 { load[5 + at] = water[at] }
    load
  }))

  ranks = loads.map(choices => choices.map(load => rank_of_load(load)))
  var best = Rank { failures: Int.max_value() }, known = Map<Contents, Rank>()
  for i, first in levels {
    for j, second in levels {
      path = [[2500, 4000, 2500], first, second]
      var rank = ranks[0][i].plus(ranks[1][j]), is_pumpable = true
      for at, stage in wanted.stages {
        for tank, rate in [300, 400, 300] {
          moved = path[at + 1][tank] - path[at][tank]
          is_pumpable = is_pumpable and moved.abs() <= rate * stage.hours
          rank.tons_changed += (moved - stage.moves[5 + tank]).abs()
        }
      }

      if not is_pumpable { continue }
      if load_after_changing_holds(wanted, 1, loads[0][i], loads[1][j]) is some(contents) {
        rank = rank.plus(known.get_or_insert_by(contents, () => rank_of_load(contents)))
      }

      best = min(best, rank)
    }
  }

  best
}

test "no ballast in steps of 500 t ranks above the proposal, over two long stages" (
  sketches: [Sketch; 2],
) {
  var wanted = plan_from(sketches)

  // In these hours every pump moves whole steps, so the search's grid is the model's.
  for edit stage in wanted.stages { stage.hours = stage.hours.round_up(5) }

  wanted = pumping.as_far_as_possible(wanted)
  (proposal, best) = (propose(wanted, unmet_job, step: coarse_step), best_rank_of_pairs(wanted))
  expect rank_of(proposal, wanted, false) == best
  expect failure_count(proposal) == best.failures
}

test "the search's own answer is pumpable, and no worse than the plan" (sketches: [Sketch; 4]) {
  planned = pumping.as_far_as_possible(plan_from(sketches))
  found = search(planned, none, each(false, true), coarse_step)
  expect pumping.as_far_as_possible(found) == found
  expect failure_count(found) <= failure_count(planned)
}

// The tests below use the step that trainees get, with odd tons, and loads that are near a limit.
type Grain = Int where 0 <= it <= 6000
type EndTank = Int where 0 <= it <= 2500
type MidTank = Int where 0 <= it <= 4000
type Pumped = Int where -700 <= it <= 700
type Beyond = Int where 0 <= it <= 6000

data Water { aft: EndTank, mid: MidTank, fore: EndTank }

// A stage whose grain heads for `toward`, and stops this far beyond the last load that passes.
data Pour { toward: [Grain; 5], beyond: Beyond, ballast: [Pumped; 3] }

// Of 6000 steps from half full holds to the pour's grain.
fn part_way(before: Contents, pour: Pour, steps: Int) -> Contents {
  var contents = before
  for at, tons in pour.toward {
    contents[at] = 3000 + (tons - 3000) * min(steps, 6000) / 6000
  }

  contents
}

fn near_a_limit(before: Contents, pour: Pour) -> Contents {
  var passing = 0, failing = 6001
  while failing - passing > 1 {
    middle = (passing + failing) / 2
    if flagged(Plan { start: part_way(before, pour, middle) }) == [] {
      passing = middle
    } else {
      failing = middle
    }
  }

  part_way(before, pour, passing + pour.beyond)
}

fn plan_near_limits(water: Water, pours: [Pour], hours: Hours) -> Plan {
  var drawn = Plan { start: [3000, 3000, 3000, 3000, 3000, water.aft, water.mid, water.fore] }
  for at, pour in pours {
    (aft, mid, fore) = (pour.ballast[0], pour.ballast[1], pour.ballast[2])
    drawn.stages.push(Stage { hours, moves: [0, 0, 0, 0, 0, aft, mid, fore] })
    drawn = pumping.as_far_as_possible(drawn)
    before = drawn.contents_by_row()[at + 1]
    after = near_a_limit(before, pour)
    for hold in 0..5 { drawn.stages[at].moves[hold] = after[hold] - before[hold] }
  }

  drawn
}

// NOTES.md ranks proposals by these, in this order. Less is better.
data Rank {
  failures: Int = 0,
  excess: Int = 0,        // in thousandths of each limit
  ballast_left: Int = 0,  // which counts only if the cargo is exact
  tons_changed: Int = 0,
}

Rank is Ordered

fn Rank.plus(self, other: Rank) -> Rank {
  Rank {
    failures: @failures + other.failures,
    excess: @excess + other.excess,
    ballast_left: @ballast_left + other.ballast_left,
    tons_changed: @tons_changed + other.tons_changed,
  }
}

// Goes by the flags and by the limits in plain numbers, and not by the search's own measure.
fn rank_of_load(load: ship.Load) -> Rank {
  condition = limits.conditions(Plan { start: load })[0]
  hull.Depths { aft, fore } = hull.depths(load)
  (cm, ton_meters) = (hull.depth_units_per_cm, hull.moment_units_per_ton_meter)
  var excess = 0
  for problem in condition.problems {
    (figure, limit) = match problem {
      :too_shallow(:aft) => (aft, 350 * cm)
      :too_shallow(:fore) => (fore, 250 * cm)
      :too_deep(:aft) => (aft, 800 * cm)
      :too_deep(:fore) => (fore, 800 * cm)
      else => {
        var hardest = 100_000 * ton_meters + 1
        for station in 0..=180 { hardest = max(hardest, hull.bending_at(load, station).abs()) }
        (hardest, 100_000 * ton_meters)
      }
    }

    excess += ((figure - limit).abs() * 1000).ceil_div(limit)
  }

  Rank { failures: if condition.passes() { 0 } else { 1 }, excess }
}

// What's aboard after the hour of changing holds, if stage `at` has one and a pump runs in it. The
// tanks go from `before` to `after`, and each pump does all that it can in the other hours.
fn load_after_changing_holds(
  wanted: Plan,
  at: Int,
  before: Contents,
  after: Contents,
) -> Contents? {
  (last, stage) = (try wanted.stages.get(at - 1), wanted.stages[at])
  hold = try stage.moves[..5].find_where(tons => tons != 0)
  if stage.moves[..5].count(tons => tons != 0) > 1 { return none }
  if last.moves[hold] != 0 or last.moves[..5].all(tons => tons == 0) { return none }

  var contents = before
  for tank, rate in [300, 400, 300] {
    var left = after[5 + tank] - before[5 + tank]
    for _ in 1..stage.hours { left -= left.clamp(-rate, rate) }
    contents[5 + tank] += left
  }

  if contents == before { none } else { contents }
}

// The hour of changing holds ranks like a stage of its own.
fn rank_of(candidate: Plan, wanted: Plan, is_cargo_exact: Bool) -> Rank {
  rows = candidate.contents_by_row()
  var rank = Rank {}
  for at, stage in candidate.stages {
    for tank in 5..8 {
      rank.tons_changed += (stage.moves[tank] - wanted.stages[at].moves[tank]).abs()
    }

    rank = rank.plus(rank_of_load(rows[at + 1]))
    if load_after_changing_holds(candidate, at, rows[at], rows[at + 1]) is some(contents) {
      rank = rank.plus(rank_of_load(contents))
    }
  }

  if is_cargo_exact { rank.ballast_left = rows[candidate.stages.size][5..].sum() }
  rank
}

// The levels that NOTES.md says are tried, and that the pump can reach from this one.
fn levels_within_reach(level: Int, from: Int, capacity: Int, reach: Int, step: Int) -> List<Int> {
  var levels = List<Int>()
  for tons in max(level - reach, 0)..=min(level + reach, capacity) {
    if tons == 0 or tons == capacity or (tons - from) % step == 0 { levels.push(tons) }
  }

  levels
}

// A plain model, which tries every move of all three pumps from every load that can be reached.
// Before `first_stage`, the only move is the one that was entered.
fn best_rank(wanted: Plan, is_cargo_exact: Bool, first_stage: Int = 1, step: Int = 100) -> Rank {
  min(
    best_rank_from(wanted, is_cargo_exact, first_stage, step, row => row),
    best_rank_from(wanted, is_cargo_exact, first_stage, step, row => min(row, first_stage - 1)),
  )
}

// Each row's steps are counted from the levels at the row that `anchor_of` gives.
fn best_rank_from(
  wanted: Plan,
  is_cargo_exact: Bool,
  first_stage: Int,
  step: Int,
  anchor_of: fn(Int) -> Int,
) -> Rank {
  var reached = Map<Contents, Rank>.of_pairs([(wanted.start, Rank {})])
  for at, stage in wanted.stages {
    planned = wanted.contents_by_row()[at + 1]
    from = wanted.contents_by_row()[anchor_of(at + 1)]
    var next = Map<Contents, Rank>(), known = Map<Contents, Rank>()
    for before, so_far in reached {
      afts = levels_within_reach(before[5], from[5], 2500, 300 * stage.hours, step)
      mids = levels_within_reach(before[6], from[6], 4000, 400 * stage.hours, step)
      fores = levels_within_reach(before[7], from[7], 2500, 300 * stage.hours, step)
      for aft in afts {
        for mid in mids {
          for fore in fores {
            after = [planned[0], planned[1], planned[2], planned[3], planned[4], aft, mid, fore]
            if at + 1 < first_stage and after != planned { continue }
            var rank = copy so_far
            for tank in 5..8 {
              rank.tons_changed += (after[tank] - before[tank] - stage.moves[tank]).abs()
            }

            if load_after_changing_holds(wanted, at, before, after) is some(contents) {
              rank = rank.plus(known.get_or_insert_by(contents, () => rank_of_load(contents)))
            }

            if is_cargo_exact and at == wanted.stages.size - 1 {
              rank.ballast_left = aft + mid + fore
            }

            next[after] = min(rank, next.get(after) else rank)
          }
        }
      }
    }

    reached = Map.of_pairs(next.map((after, rank) => (after, rank.plus(rank_of_load(after)))))
  }

  reached.values().min() else panic("the plan itself can be reached")
}

test "no ballast in steps of 100 t ranks above the proposal, over two stages" (
  water: Water,
  pours: [Pour; 2],
) {
  set_time_limit(120s)
  wanted = plan_near_limits(water, pours, 1)
  is_exact = each(false, true)
  proposal = propose(wanted, job_for(wanted, is_exact))
  expect rank_of(proposal, wanted, is_exact) == best_rank(wanted, is_exact)
}

test "no ballast in steps of 100 t ranks above the proposal, with time to fill any tank" {
  set_time_limit(120s)

  // The first can be mended, and the second can't.
  (pour, failures) = each(
    (Pour { toward: [0, 6000, 6000, 0, 0], beyond: 700, ballast: [-149, 633, 12] }, 0),
    (Pour { toward: [0, 6000, 6000, 6000, 0], beyond: 6000, ballast: [0, -7, 0] }, 1),
  )
  wanted = plan_near_limits(Water { aft: 1237, mid: 911, fore: 2463 }, [pour], 10)
  is_exact = each(false, true)
  rank = rank_of(propose(wanted, job_for(wanted, is_exact)), wanted, is_exact)
  expect flagged(wanted) == [1] and rank.failures == failures
  expect rank == best_rank(wanted, is_exact)
}

test "the search leaves a plan that's right at its limits" (water: Water, pours: [Pour; 3]) {
  at_limits = plan_near_limits(water, pours.map(pour => Pour { ..pour, beyond: 0 }), 1)
  if flagged(at_limits).all(row => row == 0) {
    expect search(at_limits, none, false, step_tons) == at_limits
  }
}

test "entries that aren't whole hundreds don't hide ballast that passes" {
  var hurried = exercises[1].plan
  for at, hours in [2, 2, 2, 3, 6] {
    hurried.stages[at].hours = hours
    for tank in 5..8 { hurried.stages[at].moves[tank] = -250 }
  }

  expect flagged(propose(hurried, unmet_job)) == []
}

// What's asked of a pump in an hour, which is then cut to what it can do.
table Pump | tons: Pumped {
  emptying | -700
  idle     | 0
  filling  | 700
}

test "whatever ballast was entered, a proposal does as well as pumps that run flat out" (
  water: Water,
  pours: [Pour; 2],
  pumps: [Pump; 3],
) {
  // This grain is as much as those pumps can make up for.
  flat_out = [pumps[0].tons, pumps[1].tons, pumps[2].tons]
  known =
    plan_near_limits(water, pours.map(pour => Pour { ..pour, beyond: 0, ballast: flat_out }), 1)

  var entered = copy known
  for at, pour in pours {
    for tank in 0..3 { entered.stages[at].moves[5 + tank] = pour.ballast[tank] }
  }

  expect failure_count(propose(entered, unmet_job)) <= failure_count(known)
}

test "from a later stage on, no ballast in steps of 100 t ranks above the proposal" (
  water: Water,
  pours: [Pour; 3],
) {
  set_time_limit(120s)
  wanted = plan_near_limits(water, pours, 1)
  (first_stage, is_exact) = (each(2, 3), each(false, true))
  proposal = propose(wanted, job_for(wanted, is_exact), first_stage)
  expect proposal.stages[..first_stage - 1] == wanted.stages[..first_stage - 1]
  expect rank_of(proposal, wanted, is_exact) == best_rank(wanted, is_exact, first_stage)
}

test "a pump can run flat out from the odd level that the earlier stages leave" {
  odd = Plan {
    start: [3000, 3000, 3000, 3000, 3000, 1000, 2000, 1000],
    stages: [
      Stage { hours: 1, moves: [0, 0, 0, 0, 0, -37, -37, -37] },
      Stage { hours: 1, moves: [0, 0, 0, 0, 0, -11, -11, -11] },
    ],
  }

  expect propose(odd, job_for(odd, true), 2).stages.map(stage => stage.moves)
    == [[0, 0, 0, 0, 0, -37, -37, -37], [0, 0, 0, 0, 0, -300, -400, -300]]
}

test "impossible ballast is corrected where a proposal begins, and refused before that" {
  // Stage 2 overfills a tank, overdraws one or outruns a pump, and stage 3 puts the level back.
  (tank, tons) = each((5, 1), (6, -1), (7, 301), (7, -301))
  var careless = Plan {
    start: [3000, 3000, 3000, 3000, 3000, 2500, 0, 1000],
    stages: [Stage {}, Stage { hours: 1 }, Stage {}, Stage {}],
  }

  careless.stages[1].moves[tank] = tons
  careless.stages[2].moves[tank] = -tons
  expect propose(careless, unmet_job, 2).stages[1].moves[tank] == tons - tons.sign()
  expect propose(careless, unmet_job, each(3, 4)) fails EarlierBallastIsImpossible { row: 2 }
}

test "grain that doesn't fit is refused, wherever a proposal begins" {
  (pour, unload) =
    (Stage { moves: [6001, 0, 0, 0, 0, 0, 0, 0] }, Stage { moves: [-1, 0, 0, 0, 0, 0, 0, 0] })
  overfilled = Plan { stages: [Stage {}, Stage {}, pour, unload, Stage {}] }
  expect propose(overfilled, unmet_job, each(2..=5)) fails GrainDoesNotFit { row: 3 }
}

type Hold = Int where 0 <= it <= 4

// A stage that brings one hold to this level.
data Turn { hold: Hold, level: Grain, ballast: [Pumped; 3] }

// The ship starts near a limit, so that what the pumps do while the loader changes holds matters.
fn plan_of_turns(water: Water, opening: Pour, turns: [Turn], hours: [Hours]) -> Plan {
  afloat: Contents = [3000, 3000, 3000, 3000, 3000, water.aft, water.mid, water.fore]
  var drawn = Plan { start: near_a_limit(afloat, Pour { ..opening, beyond: 0 }) }
  for at, turn in turns {
    var stage = Stage { hours: hours[at] }
    for tank in 0..3 { stage.moves[5 + tank] = turn.ballast[tank] * stage.hours }
    stage.moves[turn.hold] = turn.level - drawn.contents_by_row()[at][turn.hold]
    drawn.stages.push(stage)
  }

  pumping.as_far_as_possible(drawn)
}

type Brief = Int where 1 <= it <= 2

test "no ballast in steps of 100 t ranks above the proposal, when the loader changes holds" (
  water: Water,
  opening: Pour,
  turns: [Turn; 2],
  hours: Brief,
) {
  set_time_limit(120s)
  (first_stage, is_exact) = (each(1, 2), each(false, true))

  // The model can afford a longer stage only if the one before it has no choices.
  wanted = plan_of_turns(water, opening, turns, [1, if first_stage == 1 { 1 } else { hours }])
  proposal = propose(wanted, job_for(wanted, is_exact), first_stage)
  expect rank_of(proposal, wanted, is_exact) == best_rank(wanted, is_exact, first_stage)
}

// A stage that fills one of the holds that are still empty. The shorter ones outrun the loader.
data Filling { choice: u8, hours_saved: Saved, ballast: [Pumped; 3] }

type Saved = Int where 0 <= it <= 3

test "no ballast in steps of 500 t ranks above the proposal, when full holds are poured in a hurry" (
  fillings: [Filling; 3],
  is_exact: Bool,
) {
  set_time_limit(120s)
  var drawn = Plan { start: [0, 0, 0, 0, 0, 2500, 4000, 2500] }, empty: List<Int> = [2, 4, 1, 3, 0]
  for filling in fillings {
    var stage = Stage { hours: 4 - filling.hours_saved }
    stage.moves[empty.remove(filling.choice % empty.size)] = 6000
    for tank in 0..3 { stage.moves[5 + tank] = filling.ballast[tank] - 500 }
    drawn.stages.push(stage)
  }

  wanted = pumping.as_far_as_possible(drawn)
  proposal = propose(wanted, job_for(wanted, is_exact), step: coarse_step)
  expect rank_of(proposal, wanted, is_exact) == best_rank(wanted, is_exact, step: coarse_step)
}
