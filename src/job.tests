import ./plan { Stage }

const small_job = Job { cargo: 1500, hours: 4 }

// Loads 2000 t, takes 500 t out of another hold, and empties the tanks.
const done = Plan {
  start: [3000, 3000, 3000, 3000, 3000, 100, 200, 300],
  stages: [
    Stage { hours: 2, moves: [0, 2000, 0, 0, 0, -100, -200, 0] },
    Stage { hours: 2, moves: [0, 0, -500, 0, 0, 0, 0, -300] },
  ],
}

fn is_ready(checked: Plan) -> Bool { small_job.is_ready(checked, limits.conditions(checked)) }

test "cargo leaves out the grain at the start, and may be negative" {
  expect Totals.new(done) == Totals { cargo: 1500, ballast: 0, hours: 4 }
  expect Totals.new(Plan { ..done, stages: [] }) == Totals { cargo: 0, ballast: 600, hours: 0 }
  expect Totals.new(Plan { ..done, stages: [done.stages[1]] })
    == Totals { cargo: -500, ballast: 300, hours: 2 }
}

test "a plan is ready on time, or early" {
  var early = done
  early.stages[0].hours = 1
  expect is_ready(done) and is_ready(early)
}

test "a ton of cargo, a ton of ballast or an hour keeps a passing plan from sailing" {
  var missed = done
  match each(0..3) {
    0 => missed.stages[0].moves[1] += each(1, -1)
    1 => missed.stages[0].moves[each(5..8)] += 1
    else => missed.stages[0].hours += 1
  }

  expect limits.passes(missed) and not is_ready(missed)
}

test "a plan that fails isn't ready, even if its totals are right" {
  var failing = done
  if each(true, false) {
    (failing.stages[0].hours, failing.stages[1].hours) = (3, 1)
  } else {
    (failing.stages[1].moves[5], failing.stages[1].moves[6]) = (1, -1)
  }

  expect Totals.new(failing) == Totals.new(done) and not is_ready(failing)
}
