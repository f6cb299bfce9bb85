// What one tank's pump can do in one stage.
import ../changing_holds
import ../plan { Hours, Stage }
import ../pumping { pump_limit }
import ../ship { Compartment }

// A way onward from one of the tank's present choices, which is given by its position.
pub data Way { source: Size, tons_changed: Int }

// The levels that the tank can end the stage at, and the ways to each of them.
pub data Leg { levels: List<Int> = [], ways: List<List<Way>> = [] }

pub fn Leg.new(tank: Compartment, sources: [Int], targets: [Int], stage: Stage) -> Leg {
  limit = pump_limit(tank, stage.hours) else panic("a tank has a pump")
  var leg = Leg {}
  for target in targets {
    var ways = List<Way>()
    for source, level in sources {
      if (target - level).abs() > limit { continue }
      ways.push(Way { source, tons_changed: (target - level - stage.moves[Int(tank)]).abs() })
    }

    if ways.is_empty() { continue }
    leg.levels.push(target)
    leg.ways.push(ways)
  }

  leg
}

// How a tank stands once the loader has changed holds. A pump that has had to start by then runs
// flat out for the rest of the stage, which leads to just one level. So several stops may have the
// same level, and differ in where they lead.
pub data Stop { level_position: Size, has_pumped: Bool }

// A leg that's cut in two, where the loader has changed holds.
pub data SplitLeg {
  levels: List<Int> = [],  // those of the stops, with none listed twice
  stops: List<Stop> = [],
  ways_to_stops: List<List<Way>> = [],
  ways_from_stops: List<List<Way>> = [],  // to each of the whole leg's levels
}

// Returns the new stop's position.
fn SplitLeg.add_stop(edit self, level: Int, has_pumped: Bool, take ways: List<Way>) -> Size {
  @levels.push_unique(level)
  level_position = @levels.find(level) else panic("it has just been listed")
  @stops.push(Stop { level_position, has_pumped })
  @ways_to_stops.push(ways)
  @stops.size - 1
}

pub fn Leg.split(self, tank: Compartment, sources: [Int], hours: Hours) -> SplitLeg {
  var split = SplitLeg {}, idle_stops = List<Size>()
  for source, level in sources {
    idle_stops.push(split.add_stop(level, has_pumped: false, ways: [
      Way { source, tons_changed: 0 },
    ]))
  }

  for at, target in @levels {
    var onward = List<Way>(), early_starts = Map<Int, List<Way>>()
    for way in @ways[at] {
      level = sources[way.source]
      moved = changing_holds.tons_moved(tank, hours, target - level)
      if moved == 0 {
        onward.push(Way { ..way, source: idle_stops[way.source] })
      } else {
        early_starts.get_or_insert(level + moved, []).push(way)
      }
    }

    // These ways count their changed tons on the way to the stop, and so not again after it.
    for level, ways in early_starts {
      onward.push(Way {
        source: split.add_stop(level, has_pumped: true, ways: ways),
        tons_changed: 0,
      })
    }

    split.ways_from_stops.push(onward)
  }

  split
}
