test "a stage takes as long as the slowest of its loader and pumps, and at least an hour" {
  stages = [
    Stage {},
    Stage { moves: [2001, 0, 0, 0, 0, 300, -400, 0] },
    Stage { moves: [0, 2000, 0, 0, 0, 0, 0, -600] },  // It pumps while the loader changes holds.
    Stage { moves: [0, 1, 0, 0, 0, 601, 0, 0] },
    Stage { moves: [0, 0, 0, 0, 0, 0, 9999, -9999] },
  ]

  expect with_shortest_hours(Plan { stages }).stages.map(stage => stage.hours) == [1, 2, 2, 3, 34]
}

test "the first stage that works several holds is named" {
  several = Stage { moves: [1, 1, 0, 0, 0, 0, 0, 0] }
  expect with_shortest_hours(Plan { stages: [Stage {}, several, several] }) fails SeveralHolds {
    row: 2,
  }
}

test "a plan with no stages has no hours to set" { expect with_shortest_hours(Plan {}) == Plan {} }
