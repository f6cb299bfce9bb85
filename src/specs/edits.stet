// What each edit does to the table's cells, in plain numbers, for the claims. None of this runs,
// and it's kept apart from the code so that one slip can't change both.
import ../plan { Plan }
import ../sheet { Sheet, compartment_in, hours_column }
import ../ship { compartment_count }

// The figure in a cell. The start has no hours, which count as 0.
spec fn figure(plan: Plan, row: Int, column: Int) -> Int {
  if row == 0 { return plan.start.get(column - 1) else 0 }
  stage = plan.stages.get(row - 1) else return 0
  if column == hours_column { stage.hours } else { stage.moves.get(column - 1) else 0 }
}

// The selected cell has this number, and no other has changed.
pub spec fn has_one_cell_set(now: Plan, was: Sheet, number: Int) -> Bool {
  now.stages.size == was.plan.stages.size and every row in 0..=now.stages.size {
    every column in 0..=compartment_count {
      figure(now, row, column)
        == if row == was.row and column == was.column {
          number
        } else {
          figure(was.plan, row, column)
        }
    }
  }
}

// The numbers that the selected cell takes.
pub spec fn cell_takes(sheet: Sheet, number: Int) -> Bool {
  place = compartment_in(sheet.column) else return sheet.row > 0 and 1 <= number <= 99
  if sheet.row == 0 { 0 <= number <= place.capacity } else { number.abs() <= 9999 }
}

// Two rows have exchanged their five holds' entries, and no other cell has changed.
pub spec fn has_grain_swapped(now: Plan, was: Plan, a: Int, b: Int) -> Bool {
  now.stages.size == was.stages.size and every row in 0..=now.stages.size {
    every column in 0..=compartment_count {
      figure(now, row, column) == figure(
        was,
        if 1 <= column <= 5 and (row == a or row == b) { a + b - row } else { row },
        column,
      )
    }
  }
}
