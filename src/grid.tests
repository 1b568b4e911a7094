pub fn pose(x: Column, y: Row, facing: Direction) -> Pose { Pose { at: Spot { x, y }, facing } }

// The tests' own count of squares. It mustn't call `Spot.distance`, or a slip there would be in
// both.
pub fn squares_apart(one: Spot, other: Spot) -> Int {
  (one.x - other.x).abs() + (one.y - other.y).abs()
}
