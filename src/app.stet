// The state of the interface, and what the trainee can do to it.
import ./plan { Plan }
import ./practice { exercises }
import ./ship { Compartment, compartment_count }

// The columns that take entries: a stage's hours, and then each compartment.
pub type Column = Int where 0 <= it <= compartment_count

pub const hours_column = 0

pub fn column_of(place: Compartment) -> Column { Int(place) + 1 }

pub fn compartment_in(column: Column) -> Compartment? { Compartment.all.get(column - 1) }

// A plan, and the cell that's selected in it. Row 0 is the start, and row n is stage n.
pub data Sheet { exercise: Size, plan: Plan, row: Size = 1, column: Column = 1 }

fn Sheet.new(exercise: Size) -> Sheet { Sheet { exercise, plan: exercises[exercise].plan } }

pub type App { pub readonly sheet: Sheet }

pub fn App.new() -> App { App { sheet: Sheet.new(0) } }

// The selection stops at the table's edges.
pub fn App.move_selection(edit self, rows: Int, columns: Int) {
  @sheet.row = (@sheet.row + rows).clamp(0, @sheet.plan.stages.size)
  @sheet.column = (@sheet.column + columns).clamp(0, compartment_count)
}
