// Squares, directions and slants: the geometry that everything else stands on.

// At two columns to a square, the town and a sidebar fill a terminal of 80 by 24.
pub const width = 28
pub const height = 19

pub type Column = Int where 0 <= it < width
pub type Row = Int where 0 <= it < height

pub table Direction | dx: Int | dy: Int {
  north             | 0       | -1
  east              | 1       | 0
  south             | 0       | 1
  west              | -1      | 0
}

pub fn Direction.opposite(self) -> Direction {
  claim result.dx == -@dx and result.dy == -@dy

  match self {
    :north => :south
    :east => :west
    :south => :north
    :west => :east
  }
}

// How a reflecting surface lies on the map: `/` is rising and `\` is falling. Both sides reflect.
pub type Slant = rising | falling

pub table reflect(slant: Slant, heading: Direction) -> Direction {
  :rising  | :north => :east
  :rising  | :east  => :north
  :rising  | :south => :west
  :rising  | :west  => :south
  :falling | :north => :west
  :falling | :west  => :north
  :falling | :south => :east
  :falling | :east  => :south
}

// A reflection always turns a corner.
claim every slant: Slant, heading: Direction {
  reflect(slant, heading) != heading and reflect(slant, heading) != heading.opposite()
}

// It turns the way that the slant is drawn: the part of a heading along the surface is kept.
claim every heading: Direction {
  reflect(:rising, heading).dx == -heading.dy
    and reflect(:rising, heading).dy == -heading.dx
    and reflect(:falling, heading).dx == heading.dy
    and reflect(:falling, heading).dy == heading.dx
}

// A square of the town.
pub data Spot { x: Column, y: Row }

// Returns none beyond the edge of the town.
pub fn spot_at(x: Int, y: Int) -> Spot? { Spot { x: try Column.of(x), y: try Row.of(y) } }

pub fn Spot.next(self, toward: Direction) -> Spot? { spot_at(@x + toward.dx, @y + toward.dy) }

pub fn Spot.distance(self, other: Spot) -> Int { (other.x - @x).abs() + (other.y - @y).abs() }

// The nearest of the four directions. On a diagonal, it's east or west.
pub fn Spot.direction_to(self, other: Spot) -> Direction {
  // No direction leads further toward the other square.
  claim every way: Direction {
    (other.x - @x) * (result.dx - way.dx) + (other.y - @y) * (result.dy - way.dy) >= 0
  }

  (dx, dy) = (other.x - @x, other.y - @y)
  if dx.abs() >= dy.abs() {
    return if dx > 0 { :east } else { :west }
  }

  if dy > 0 { :south } else { :north }
}

// Every square, in reading order.
pub const spots: List<Spot> =
  List.filled_by(width * height, i => Spot { x: i % width, y: i / width })

// Where someone stands and which way they face, or where a gaze is and which way it's going.
pub data Pose { at: Spot, facing: Direction }

// One value for each square.
pub type Grid<T> { cells: List<T> } where cells.size == width * height

pub fn Grid.new<T>(value_at: fn(Spot) -> T) -> Grid<T> {
  Grid { cells: List.filled_by(width * height, i => value_at(Spot { x: i % width, y: i / width })) }
}

pub fn Grid.at<T: Copy>(self, spot: Spot) -> T { @cells[spot.y * width + spot.x] }

pub fn Grid.set<T>(edit self, spot: Spot, take value: T) { @cells[spot.y * width + spot.x] = value }

expect Spot { x: 0, y: 0 }.next(:east) == Spot { x: 1, y: 0 }
expect Spot { x: 0, y: 0 }.next(:north) is none

test "each square has a value of its own" (changed: Spot, other: Spot) {
  var grid = Grid.new(spot => spot)
  grid.set(changed, other)
  expect spots.all(spot => grid.at(spot) == if spot == changed { other } else { spot })
}
