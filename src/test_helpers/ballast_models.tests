// How NOTES.md ranks a proposal, and two slow models that find the best rank. They're kept apart
// from the search, so that one slip can't change both.
import ../hull
import ../limits
import ../plan { Plan }
import ../ship { Contents, Load }

// The rows that would fail even if the loader kept up, which is how proposals are ranked.
pub fn flagged(checked: Plan) -> List<Size> {
  var rows = limits.conditions(checked)
  for edit row in rows { row.problems.retain(found => not found.is_with_loader()) }
  limits.flagged_rows(rows)
}

// How many rows the table fails, where an hour of changing holds counts as a row of its own.
pub fn failure_count(checked: Plan) -> Int {
  limits.conditions(checked).sum(row => {
    hours = row.problems.count(found => found is :while_changing_holds(_))
    hours + if row.problems.count(found => not found.is_with_loader()) > hours { 1 } else { 0 }
  })
}

// NOTES.md ranks proposals by these, in this order. Less is better.
pub data Rank {
  failures: Int = 0,
  excess: Int = 0,        // in thousandths of each limit
  ballast_left: Int = 0,  // which counts only if the cargo is exact
  tons_changed: Int = 0,
}

pub Rank is Ordered

fn Rank.plus(self, other: Rank) -> Rank {
  Rank {
    failures: @failures + other.failures,
    excess: @excess + other.excess,
    ballast_left: @ballast_left + other.ballast_left,
    tons_changed: @tons_changed + other.tons_changed,
  }
}

// Goes by the flags and by the limits in plain numbers, and not by the search's own measure.
fn rank_of_load(load: Load) -> Rank {
  condition = limits.conditions(Plan { start: load })[0]
  hull.Depths { aft, fore } = hull.depths(load)
  (cm, ton_meters) = (hull.depth_units_per_cm, hull.moment_units_per_ton_meter)
  var excess = 0
  for problem in condition.problems {
    (figure, limit) = match problem {
      :breaks_limit(:too_shallow(:aft)) => (aft, 350 * cm)
      :breaks_limit(:too_shallow(:fore)) => (fore, 250 * cm)
      :breaks_limit(:too_deep(:aft)) => (aft, 800 * cm)
      :breaks_limit(:too_deep(:fore)) => (fore, 800 * cm)
      else => {
        var hardest = 100_000 * ton_meters + 1
        for station in 0..=180 { hardest = max(hardest, hull.bending_at(load, station).abs()) }
        (hardest, 100_000 * ton_meters)
      }
    }

    excess += ((figure - limit).abs() * 1000).ceil_div(limit)
  }

  Rank { failures: if condition.passes() { 0 } else { 1 }, excess }
}

// What's aboard after the hour of changing holds, if stage `at` has one and a pump runs in it. The
// tanks go from `before` to `after`, and each pump does all that it can in the other hours.
fn load_after_changing_holds(
  wanted: Plan,
  at: Int,
  before: Contents,
  after: Contents,
) -> Contents? {
  (last, stage) = (try wanted.stages.get(at - 1), wanted.stages[at])
  hold = try stage.moves[..5].find_where(tons => tons != 0)
  if stage.moves[..5].count(tons => tons != 0) > 1 { return none }
  if last.moves[hold] != 0 or last.moves[..5].all(tons => tons == 0) { return none }

  var contents = before
  for tank, rate in [300, 400, 300] {
    var left = after[5 + tank] - before[5 + tank]
    for _ in 1..stage.hours { left -= left.clamp(-rate, rate) }
    contents[5 + tank] += left
  }

  if contents == before { none } else { contents }
}

// The hour of changing holds ranks like a stage of its own.
pub fn rank_of(candidate: Plan, wanted: Plan, is_cargo_exact: Bool) -> Rank {
  rows = candidate.contents_by_row()
  var rank = Rank {}
  for at, stage in candidate.stages {
    for tank in 5..8 {
      rank.tons_changed += (stage.moves[tank] - wanted.stages[at].moves[tank]).abs()
    }

    rank = rank.plus(rank_of_load(rows[at + 1]))
    if load_after_changing_holds(candidate, at, rows[at], rows[at + 1]) is some(contents) {
      rank = rank.plus(rank_of_load(contents))
    }
  }

  if is_cargo_exact { rank.ballast_left = rows[candidate.stages.size][5..].sum() }
  rank
}

// The levels that NOTES.md says are tried, and that the pump can reach from this one.
fn levels_within_reach(level: Int, from: Int, capacity: Int, reach: Int, step: Int) -> List<Int> {
  var levels = List<Int>()
  for tons in max(level - reach, 0)..=min(level + reach, capacity) {
    if tons == 0 or tons == capacity or (tons - from) % step == 0 { levels.push(tons) }
  }

  levels
}

// A plain model, which tries every move of all three pumps from every load that can be reached.
// Before `first_stage`, the only move is the one that was entered.
pub fn best_rank(
  wanted: Plan,
  is_cargo_exact: Bool,
  first_stage: Int = 1,
  step: Int = 100,
) -> Rank {
  min(
    best_rank_from(wanted, is_cargo_exact, first_stage, step, row => row),
    best_rank_from(wanted, is_cargo_exact, first_stage, step, row => min(row, first_stage - 1)),
  )
}

// Each row's steps are counted from the levels at the row that `anchor_of` gives.
fn best_rank_from(
  wanted: Plan,
  is_cargo_exact: Bool,
  first_stage: Int,
  step: Int,
  anchor_of: fn(Int) -> Int,
) -> Rank {
  var reached = Map<Contents, Rank>.of_pairs([(wanted.start, Rank {})])
  for at, stage in wanted.stages {
    planned = wanted.contents_by_row()[at + 1]
    from = wanted.contents_by_row()[anchor_of(at + 1)]
    var next = Map<Contents, Rank>(), known = Map<Contents, Rank>()
    for before, so_far in reached {
      afts = levels_within_reach(before[5], from[5], 2500, 300 * stage.hours, step)
      mids = levels_within_reach(before[6], from[6], 4000, 400 * stage.hours, step)
      fores = levels_within_reach(before[7], from[7], 2500, 300 * stage.hours, step)
      for aft in afts {
        for mid in mids {
          for fore in fores {
            after = [planned[0], planned[1], planned[2], planned[3], planned[4], aft, mid, fore]
            if at + 1 < first_stage and after != planned { continue }
            var rank = copy so_far
            for tank in 5..8 {
              rank.tons_changed += (after[tank] - before[tank] - stage.moves[tank]).abs()
            }

            if load_after_changing_holds(wanted, at, before, after) is some(contents) {
              rank = rank.plus(known.get_or_insert_by(contents, () => rank_of_load(contents)))
            }

            if is_cargo_exact and at == wanted.stages.size - 1 {
              rank.ballast_left = aft + mid + fore
            }

            next[after] = min(rank, next.get(after) else rank)
          }
        }
      }
    }

    reached = Map.of_pairs(next.map((after, rank) => (after, rank.plus(rank_of_load(after)))))
  }

  reached.values().min() else panic("the plan itself can be reached")
}

pub const coarse_step = 500

// A plainer model, for two stages from full tanks and a cargo that isn't exact. It tries every pair
// of tank levels in whole coarse steps.
pub fn best_rank_of_pairs(wanted: Plan) -> Rank {
  var levels = List<[Int; 3]>()
  for aft in 0..=2500 by coarse_step {
    for mid in 0..=4000 by coarse_step {
      for fore in 0..=2500 by coarse_step { levels.push([aft, mid, fore]) }
    }
  }

  loads = wanted.contents_by_row()[1..].map(contents => levels.map(water => {
    var load = contents
    for at in 0..3 { load[5 + at] = water[at] }
    load
  }))

  ranks = loads.map(choices => choices.map(load => rank_of_load(load)))
  var best = Rank { failures: Int.max_value() }, known = Map<Contents, Rank>()
  for i, first in levels {
    for j, second in levels {
      path = [[2500, 4000, 2500], first, second]
      var rank = ranks[0][i].plus(ranks[1][j]), is_pumpable = true
      for at, stage in wanted.stages {
        for tank, rate in [300, 400, 300] {
          moved = path[at + 1][tank] - path[at][tank]
          is_pumpable = is_pumpable and moved.abs() <= rate * stage.hours
          rank.tons_changed += (moved - stage.moves[5 + tank]).abs()
        }
      }

      if not is_pumpable { continue }
      if load_after_changing_holds(wanted, 1, loads[0][i], loads[1][j]) is some(contents) {
        rank = rank.plus(known.get_or_insert_by(contents, () => rank_of_load(contents)))
      }

      best = min(best, rank)
    }
  }

  best
}
