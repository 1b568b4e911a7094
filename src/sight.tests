import random
import ./grid { Column, Row, pose }

fn spot(x: Column, y: Row) -> Spot { Spot { x, y } }

const viewer = pose(2, 5, :east)

// An open field with the viewer, one other person and these things in it.
fn field(other: Spot, things: [(Spot, Tile)]) -> Scene {
  var tiles = Grid.new(_ => Tile.street)
  for (at, tile) in things { tiles.set(at, tile) }
  Scene { tiles, bodies: [viewer.at, other], mirrors: [] }
}

test "eyes meet along a street only if both face along it" {
  (mine, theirs) = (each(Direction.all), each(Direction.all))
  x = each(3, 9, 27)
  expect field(spot(x, 5), []).eyes_meet(pose(2, 5, mine), pose(x, 5, theirs))
    == (mine is :east and theirs is :west)
}

test "a wall, a tree or a third person is in the way, but a counter or a flower bed isn't" {
  other = pose(9, 5, :west)
  expect not field(other.at, [(spot(5, 5), each(Tile.wall, Tile.tree))]).eyes_meet(viewer, other)
  expect field(other.at, [(spot(5, 5), each(Tile.counter, Tile.flowers))]).eyes_meet(viewer, other)

  var crowded = field(other.at, [])
  crowded.bodies.push(spot(5, 5))
  expect not crowded.eyes_meet(viewer, other)
}

test "a window or a puddle sends a gaze around a corner, and not straight on" {
  glass = [(spot(5, 5), each(Tile.window(:rising), Tile.puddle(:rising)))]
  expect field(spot(5, 1), glass).eyes_meet(viewer, pose(5, 1, :south))
  expect not field(spot(5, 9), glass).eyes_meet(viewer, pose(5, 9, :north))
  expect not field(spot(9, 5), glass).eyes_meet(viewer, pose(9, 5, :west))
}

test "a carried mirror bends a gaze its own way, even over a puddle" {
  var scene = field(spot(5, 9), [(spot(5, 5), :puddle(:rising))])
  scene.mirrors.push(Mirror { at: spot(5, 5), slant: :falling })
  expect scene.eyes_meet(viewer, pose(5, 9, :north))
}

test "someone who stands in a puddle covers it" {
  expect field(spot(5, 5), [(spot(5, 5), :puddle(:rising))]).eyes_meet(viewer, pose(5, 5, :west))
}

test "a gaze that goes in a circle ends on the back of the viewer's head" {
  ring: List<(Spot, Tile)> = [
    (spot(4, 5), :window(:rising)),
    (spot(4, 3), :window(:falling)),
    (spot(1, 3), :window(:rising)),
    (spot(1, 5), :window(:falling)),
  ]
  expect field(spot(9, 9), ring).target(viewer) == pose(2, 5, :west)
}

test "a gaze that leaves town rests on nothing" {
  expect field(spot(9, 9), []).target(viewer) is none
}

test "every gaze in a rainy town ends" (seed: u64, anyone: Pose) {
  var rng = random.new(seed)
  scene = Scene { tiles: town.after_rain(150, edit rng), bodies: [anyone.at], mirrors: [] }
  path = scene.gaze(anyone)
  expect Set.of(path).size == path.size
}
