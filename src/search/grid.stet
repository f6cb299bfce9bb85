// The tank levels that the search tries, and how their combinations are numbered.
import ../profile { Profile }
import ../ship { Contents, tanks }
import ./cost

pub const tank_count = 3

// For each tank, a position in its list of choices.
pub type Positions = [Size; tank_count]

// How many choices each tank has. A point is one choice for each, and is numbered as if their
// positions were its digits, with the first tank's as the last digit.
pub data Shape { sizes: [Size; tank_count] }

pub fn Shape.point_count(self) -> Size { @sizes[0] * @sizes[1] * @sizes[2] }

pub fn Shape.point_at(self, positions: Positions) -> Size {
  positions[0] + @sizes[0] * (positions[1] + @sizes[1] * positions[2])
}

pub fn Shape.positions_of(self, point: Size) -> Positions {
  rest = point / @sizes[0]
  [point % @sizes[0], rest % @sizes[1], rest / @sizes[1]]
}

// How far apart two points are, if they differ by one position in this tank alone.
pub fn Shape.stride(self, axis: Size) -> Size {
  var positions: Positions = [0; tank_count]
  positions[axis] = 1
  @point_at(positions)
}

// The levels to try in each tank, with none listed twice.
pub data Grid { levels: List<List<Int>> }

// Each tank may be empty, full, or a whole number of steps from its level in `anchor`.
pub fn Grid.around(anchor: Contents, step: Int) -> Grid {
  levels = tanks.map(tank => {
    var choices: List<Int> = [0]
    for level in anchor[Int(tank)] % step..=tank.capacity by step { choices.push_unique(level) }
    choices.push_unique(tank.capacity)
    choices
  })

  Grid { levels }
}

pub fn Grid.shape(self) -> Shape {
  Shape { sizes: [@levels[0].size, @levels[1].size, @levels[2].size] }
}

// Puts a point's levels in the tanks.
pub fn Grid.fill_tanks(self, point: Size, edit contents: Contents) {
  for axis, position in @shape().positions_of(point) {
    contents[Int(tanks[axis])] = @levels[axis][position]
  }
}

// How far past its limits the ship is at each point, with this grain aboard.
pub fn Grid.overshoots(self, grain: Contents) -> List<Int> {
  var contents = grain, profile = Profile.new(grain)
  List.filled_by(@shape().point_count(), point => {
    @fill_tanks(point, edit contents)
    profile.reload(contents)
    cost.overshoot(profile)
  })
}

test "the points are numbered in order, and the first tank's choice changes fastest" {
  shape = Shape { sizes: [2, 3, 4] }
  var point = 0
  for fore in 0..4 {
    for mid in 0..3 {
      for aft in 0..2 {
        expect shape.point_at([aft, mid, fore]) == point
        expect shape.positions_of(point) == [aft, mid, fore]
        point += 1
      }
    }
  }

  expect shape.point_count() == point
  expect [0, 1, 2].map(axis => shape.stride(axis)) == [1, 2, 6]
}
