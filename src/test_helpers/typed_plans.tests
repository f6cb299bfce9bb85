// The keys that enter a whole plan.
import ./keyboard { left, right }

// The keys that replace a plan's only stage with these, each given as its hours and its tons.
pub fn entering(stages: [[Int; 9]]) -> Text {
  rows = stages.map(stage => "a{left.repeat(8)}{stage.map(number => "{number}").join(right)}\r")
  "x{rows.join("")}"
}

// Stages that each pour 6000 t, given as the hold's number, the hours, and Aft, Mid and Fore.
pub fn pouring(stages: [(Int, Int, Int, Int, Int)]) -> Text {
  entering(stages.map(((hold, hours, aft, mid, fore)) => {
    var stage = [hours, 0, 0, 0, 0, 0, aft, mid, fore]
    stage[6 - hold] = 6000
    stage
  }))
}

pub fn all_holds_at_once() -> Text {
  "nn" + entering([[99, 6000, 6000, 6000, 6000, 6000, -2500, -4000, -2500]])
}

// Fills these holds for "Part cargo", with idle pumps and the shortest hours.
pub fn timed_part_cargo(holds: [Int; 3] = [3, 1, 4]) -> Text {
  "nnn{pouring(holds.map(hold => (hold, 6, 0, 0, 0)))}t"
}

// The job's line for a full cargo that takes all of its time.
pub const ready_in_full = "Cargo 30000 of 30000 t, ballast 0 t, time 19 of 19 h: READY TO SAIL"
