// The fewest hours that each stage can take.
import ./loader { loader_keeps_up, works_several_holds }
import ./plan { Hours, Plan, Stage }
import ./ship { Compartment }
import ./specs/passing { pumps_keep_up }

// No time is enough for this row.
pub data SeveralHolds { row: Size }

spec fn is_enough(previous: Stage?, stage: Stage, hours: Hours) -> Bool {
  timed = Stage { ..stage, hours }
  pumps_keep_up(timed) and loader_keeps_up(previous, timed)
}

spec fn is_shortest(previous: Stage?, stage: Stage, hours: Hours) -> Bool {
  is_enough(previous, stage, hours)
    and every fewer in 1..hours { not is_enough(previous, stage, fewer) }
}

// Only the hours differ, the loader and the pumps keep up, and no stage could be shorter.
pub spec fn has_shortest_hours(now: Plan, was: Plan) -> Bool {
  now.start == was.start and now.stages.size == was.stages.size and every at, stage in now.stages {
    stage.moves == was.stages[at].moves and is_shortest(now.stages.get(at - 1), stage, stage.hours)
  }
}

fn fewest_hours(previous: Stage?, stage: Stage) -> Hours? {
  claim (result is none) == works_several_holds(stage)
  claim if result is some(hours) { is_shortest(previous, stage, hours) }

  var hours = max(try loader.hours_needed(previous, stage), 1)
  for at, place in Compartment.all {
    if place.pump_rate is some(rate) { hours = max(hours, stage.moves[at].abs().ceil_div(rate)) }
  }

  hours
}

pub fn with_shortest_hours(entered: Plan) -> Plan {
  claim succeeds == every stage in entered.stages { not works_several_holds(stage) }
  claim if succeeds { has_shortest_hours(result, entered) }

  var timed = copy entered
  for at, stage in entered.stages {
    timed.stages[at].hours = fewest_hours(entered.stages.get(at - 1), stage)
      else fail SeveralHolds { row: at + 1 }
  }

  timed
}
