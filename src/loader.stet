// The berth's one grain loader, and the time that it needs.
import ./plan { Stage }
import ./ship { Compartment }

pub const tons_per_hour = 2000
pub const hours_to_change_holds = 1

// The rules again, in plain numbers, for the claims. The first five compartments are the holds.
pub spec fn works_several_holds(stage: Stage) -> Bool {
  any a in 0..5 {
    any b in 0..5 { a != b and stage.moves[a] != 0 and stage.moves[b] != 0 }
  }
}

pub spec fn loader_keeps_up(previous: Stage?, stage: Stage) -> Bool {
  not works_several_holds(stage) and every hold in 0..5 {
    if previous is some(last)
        and last.moves[hold] == 0
        and (any other in 0..5 { last.moves[other] != 0 }) {
      stage.moves[hold].abs() <= 2000 * (stage.hours - 1)
    } else {
      stage.moves[hold].abs() <= 2000 * stage.hours
    }
  }
}

// The stage works one hold, and the stage before it moved grain, but none in that hold.
pub spec fn begins_by_changing_holds(previous: Stage?, stage: Stage) -> Bool {
  not works_several_holds(stage)
    and previous is some(last)
    and (any other in 0..5 { last.moves[other] != 0 })
    and any hold in 0..5 { stage.moves[hold] != 0 and last.moves[hold] == 0 }
}

pub fn works(stage: Stage, place: Compartment) -> Bool {
  not place.is_tank() and stage.moves[Int(place)] != 0
}

// Whether the stage's first hour goes to changing holds.
pub fn changes_holds(previous: Stage?, stage: Stage) -> Bool {
  claim result == begins_by_changing_holds(previous, stage)

  last = previous else return false
  Compartment.all.count(place => works(stage, place)) == 1
    and Compartment.all.any(place => works(last, place))
    and not Compartment.all.any(place => works(last, place) and works(stage, place))
}

// The whole hours that the loader needs for a stage. It's none if the stage works several holds,
// since no time is enough for that.
pub fn hours_needed(previous: Stage?, stage: Stage) -> Int? {
  claim (result is none) == works_several_holds(stage)
  claim loader_keeps_up(previous, stage) == (result is some(hours) and hours <= stage.hours)

  hold = Compartment.all.first_where(place => works(stage, place)) else return 0
  if Compartment.all.any(place => place != hold and works(stage, place)) { return none }

  pouring = stage.moves[Int(hold)].abs().ceil_div(tons_per_hour)
  if changes_holds(previous, stage) { pouring + hours_to_change_holds } else { pouring }
}
