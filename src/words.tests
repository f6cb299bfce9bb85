import ./limits
import ./plan { Move, Stage }

fn stern_at(units: Int) -> Text { depth(:aft, Depths { aft: units, fore: 0 }) }

test "a depth shows as a limit only if it meets that limit" {
  expect stern_at(800 * depth_units_per_cm) == "8.00"
  expect stern_at(800 * depth_units_per_cm + 1) == "8.01"
  expect stern_at(350 * depth_units_per_cm) == "3.50"
  expect stern_at(350 * depth_units_per_cm - 1) == "3.49"
  expect stern_at(505 * depth_units_per_cm - 1) == "5.05"
}

test "bending shows as 100% only if it meets the limit" {
  expect bending_percent(-max_bending) == "100%" and bending_percent(max_bending + 1) == "101%"
}

test "trim names the lower end" {
  meter = 100 * depth_units_per_cm
  expect trim(Depths { aft: 5 * meter, fore: 3 * meter }) == "2.00 m down by the stern"
  expect trim(Depths { aft: 3 * meter, fore: 4 * meter }) == "1.00 m down by the bow"
  expect trim(Depths { aft: meter, fore: meter + 1 }) == "level"
}

test "the verdict names the flagged rows" {
  expect verdict([]) == "PASSES"
  expect verdict([0]) == "FAILS at the start"
  expect verdict([0, 2]) == "FAILS at the start and stage 2"
  expect verdict([1, 2, 3, 4, 5, 6, 7]) == "FAILS at stages 1, 2, 3, 4, 5 and 2 more"
}

fn problems_after(moves: [Move; 8]) -> List<Text> {
  one_stage = Plan { stages: [Stage { hours: 2, moves }] }
  condition = limits.conditions(one_stage)[1]
  condition.problems.map(found => problem(found, one_stage, 1, condition))
}

test "each problem has a sentence" {
  expect problems_after([6100, 0, 0, 0, 0, -700, 0, 0]) == [
    "Hold 5 is 100 t over full.",
    "Aft tank is 700 t below empty.",
    "Aft tank's pump moves only 600 t in 2 h.",
    "The loader needs 4 h for this stage.",
  ]
  expect problems_after([6000, 6000, 6000, 0, 0, 0, 0, 0]) == [
    "The stern is deeper than 8.00 m.",
    "The bow is shallower than 2.50 m.",
    "The loader works one hold at a time.",
  ]
  expect problems_after([6000, 0, 0, 0, 6000, 0, 0, 0])
    == ["The hull hogs to 130% of its limit.", "The loader works one hold at a time."]
}

test "the hour of changing holds gives each figure that breaks a limit" {
  during = Afloat.new([0, 0, 0, 6000, 6000, 2500, 0, 2500])
  expect problem(:while_changing_holds(during), Plan {}, 0, limits.conditions(Plan {})[0])
    == "While the loader changes holds, the stern is only 2.64 m deep and the bow is 8.19 m deep "
      + "and the hull hogs to 124% of its limit."
}
