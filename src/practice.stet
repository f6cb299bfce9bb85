// Plans for a trainee to start from.
import ./job { Job }
import ./plan { Plan, Stage }
import ./ship { Compartment, Load }

pub data Exercise { title: Text, job: Job, plan: Plan }

const in_ballast: Load = [0, 0, 0, 0, 0, 2500, 4000, 2500]
const blank_plan = Plan { start: in_ballast, stages: [Stage {}] }
const full_cargo = Job { cargo: 30_000, hours: 19 }

// Fills one hold at each of five stages, and pumps out a fifth of the ballast meanwhile.
fn one_hold_at_a_time(order: [Compartment; 5]) -> Plan {
  stages = order.map(hold => {
    var stage = Stage { moves: [0, 0, 0, 0, 0, -500, -800, -500] }
    stage.moves[Int(hold)] = 6000
    stage
  })

  Plan { start: in_ballast, stages }
}

pub const exercises: List<Exercise> = [
  Exercise {
    title: "Filled from the bow",
    job: full_cargo,
    plan: one_hold_at_a_time([:hold_1, :hold_2, :hold_3, :hold_4, :hold_5]),
  },
  Exercise {
    title: "Better order, poor ballast",
    job: full_cargo,
    plan: one_hold_at_a_time([:hold_3, :hold_2, :hold_5, :hold_1, :hold_4]),
  },
  Exercise { title: "Your own plan", job: full_cargo, plan: blank_plan },
  Exercise { title: "Part cargo", job: Job { cargo: 18_000, hours: 11 }, plan: blank_plan },
]
