// The plan that the trainee is working on, and the edits that can be made to it.
import ./job { Job }
import ./plan { Hours, Move, Plan, Stage }
import ./practice { exercises }
import ./ship { Compartment, Contents, Load, compartment_count }
import ./timing

// The columns that take entries: a stage's hours, and then each compartment.
pub type Column = Int where 0 <= it <= compartment_count

pub const hours_column = 0

pub fn column_of(place: Compartment) -> Column { Int(place) + 1 }

pub fn compartment_in(column: Column) -> Compartment? { Compartment.all.get(column - 1) }

// A plan, and the cell that's selected in it. Row 0 is the start, and row n is stage n.
pub data Sheet { exercise: Size, plan: Plan, row: Size = 1, column: Column = 1 }

pub fn Sheet.new(exercise: Size) -> Sheet { Sheet { exercise, plan: exercises[exercise].plan } }

pub fn Sheet.job(self) -> Job { exercises[@exercise].job }

// Why the trainee's last key did nothing.
pub data Refusal { message: Text }

pub fn Sheet.set_cell(edit self, number: Int) {
  place = compartment_in(@column) else {
    if @row == 0 { fail Refusal { message: "The start takes no time." } }
    @plan.stages[@row - 1].hours = Hours.of(number)
      else fail Refusal { message: "A stage takes 1 to 99 hours." }
    return
  }

  if @row == 0 {
    var contents: Contents = @plan.start
    contents[Int(place)] = number
    @plan.start = Load.of(contents)
      else fail Refusal { message: "{place.title} holds 0 to {place.capacity} t." }
  } else {
    tons = Move.of(number) else fail Refusal { message: "No compartment holds that much." }
    @plan.stages[@row - 1].moves[Int(place)] = tons
  }
}

pub fn Sheet.add_stage(edit self) {
  @plan.stages.insert(@row, Stage {})
  @row += 1
}

pub fn Sheet.remove_stage(edit self) {
  if @row == 0 { fail Refusal { message: "The start can't be removed." } }
  _ = @plan.stages.remove(@row - 1)
  @row = min(@row, @plan.stages.size)
}

// Only the grain moves. Ballast and hours keep their places, since a trainee who reorders the holds
// still wants the tanks to empty as the ship fills.
pub fn Sheet.move_grain(edit self, rows: Int) {
  other = @row + rows
  if @row == 0 or not (1 <= other <= @plan.stages.size) {
    fail Refusal { message: "Grain can only change places with another stage's." }
  }

  @plan.stages.edit_two(@row - 1, other - 1, (here, there) => {
    for place in Compartment.all {
      if not place.is_tank() {
        swap(edit here.moves[Int(place)], edit there.moves[Int(place)])
      }
    }
  })

  @row = other
}

pub fn Sheet.set_shortest_hours(edit self) {
  @plan = timing.with_shortest_hours(@plan) catch several {
    fail Refusal {
      message: "The hours can't be set while stage {several.row} works several holds.",
    }
  }
}
