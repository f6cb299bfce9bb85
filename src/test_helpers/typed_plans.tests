// The keys that enter a whole plan.
import ./keyboard { left, right }

// The keys that replace a plan's only stage with these, each given as its hours and its tons.
pub fn entering(stages: [[Int; 9]]) -> Text {
  rows = stages.map(stage => "a{left.repeat(8)}{stage.map(number => "{number}").join(right)}\r")
  "x{rows.join("")}"
}

// Stages that each pour 6000 t, given as the hold's number, the hours, and Aft, Mid and Fore.
pub fn pouring(stages: [(Int, Int, Int, Int, Int)]) -> Text {
  entering(stages.map(((hold, hours, aft, mid, fore)) => {
    var stage = [hours, 0, 0, 0, 0, 0, aft, mid, fore]
    stage[6 - hold] = 6000
    stage
  }))
}
