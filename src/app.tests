test "nothing changes the plan under a proposal, even if a key were given to it" {
  var app = App.new()
  app.add_stage()
  app.propose_ballast()
  (own, proposed) = (app.sheet.plan, Proposal { plan: app.shown_sheet().plan, first_stage: 1 })
  match each(0..7) {
    0 => app.clear_cell()
    1 => app.add_stage()
    2 => app.remove_stage()
    3 => app.move_grain(-1)
    4 => app.next_exercise()
    5 => app.set_shortest_hours()
    else => app.undo()
  }

  expect app.sheet.plan == own and app.mode == :reviewing(proposed) and app.notice == ""
}
