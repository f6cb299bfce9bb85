test "each row is the one before it, plus its stage" {
  plan = Plan {
    start: [0, 0, 0, 0, 0, 2500, 0, 0],
    stages: [
      Stage { moves: [6000, 0, 0, 0, 0, -1000, 0, 0] },
      Stage { moves: [-500, 0, 0, 0, 500, -1500, 0, 200] },
    ],
  }

  expect plan.contents_by_row() == [
    [0, 0, 0, 0, 0, 2500, 0, 0],
    [6000, 0, 0, 0, 0, 1500, 0, 0],
    [5500, 0, 0, 0, 500, 0, 0, 200],
  ]
  expect plan.contents_by_row().map(contents => contents.sum()) == [2500, 7500, 6200]
}

test "tons that don't fit are counted, and never dropped" {
  overfill = Stage { moves: [7000, 0, 0, 0, 0, -100, 0, 0] }
  expect Plan { stages: [overfill] }.contents_by_row()[1] == [7000, 0, 0, 0, 0, -100, 0, 0]
}

test "a plan with no stages has just its start" { expect Plan {}.contents_by_row() == [no_load] }
