// A loading plan, and what is aboard after each of its stages.
import ./ship { Compartment, Contents, Load, compartment_count, no_load }

// Tons put into a compartment, or taken out if negative. Four digits is what a cell of the table
// shows, and is more than any compartment holds.
pub type Move = Int where -9999 <= it <= 9999
pub type Hours = Int where 1 <= it <= 99

// A stage may ask for the impossible, since a change to one stage can spoil a later one. Such a
// stage is kept as it was entered, and flagged.
pub data Stage { hours: Hours = 6, moves: [Move; compartment_count] = [0; compartment_count] }

pub data Plan { start: Load = no_load, stages: List<Stage> = [] }

// Stages are numbered from 1, as in the table.
pub type StageNumber = Int where it >= 1

// The two plans have the same start, and the same stages before this one.
pub spec fn is_same_before(stage: StageNumber, a: Plan, b: Plan) -> Bool {
  a.start == b.start and every at in 0..stage - 1 { a.stages.get(at) == b.stages.get(at) }
}

pub spec fn added(stages: [Stage], at: Int) -> Int {
  stages.sum(stage => max(stage.moves.get(at) else 0, 0))
}

pub spec fn removed(stages: [Stage], at: Int) -> Int {
  stages.sum(stage => max(-(stage.moves.get(at) else 0), 0))
}

pub fn Stage.applied_to(self, before: Contents) -> Contents {
  claim every at in 0..compartment_count { result[at] == before[at] + @moves[at] }

  var after = before
  for at in 0..compartment_count { after[at] += @moves[at] }
  after
}

// What's aboard at each row of the table. Row 0 is the start, and row n is the end of stage n.
pub fn Plan.contents_by_row(self) -> List<Contents> {
  claim result.size == @stages.size + 1
  claim every row in 0..result.size {
    every at in 0..compartment_count {
      result[row][at] == @start[at] + added(@stages[..row], at) - removed(@stages[..row], at)
    }
  }

  claim every row, contents in result {
    contents.sum()
      == @start.sum()
        + Compartment.all.sum(place => added(@stages[..row], Int(place)))
        - Compartment.all.sum(place => removed(@stages[..row], Int(place)))
  }

  var rows: List<Contents> = [@start]
  for done, stage in @stages { rows.push(stage.applied_to(rows[done])) }
  rows
}

pub proof fn same_moves_add_up_alike(a: [Stage], b: [Stage], at: Int) {
  require 0 <= at < compartment_count, a.size == b.size
  require every i, stage in a { stage.moves[at] == b[i].moves[at] }
  claim added(a, at) == added(b, at) and removed(a, at) == removed(b, at)
}
