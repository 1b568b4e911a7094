import ./grid { Column, Row }

fn Memory.look_from(edit self, x: Column, y: Row, facing: Direction, tiles: Grid<Tile> = town.dry) {
  at = Spot { x, y }
  @look(Scene { tiles, bodies: [at], mirrors: [] }, Pose { at, facing })
}

fn Memory.recalls(self, x: Column, y: Row) -> Tile? { @tiles.at(Spot { x, y }) }

test "she sees ahead and to the sides, but not behind her or through walls" {
  var memory = Memory()
  memory.look_from(10, 12, :north)
  expect memory.recalls(11, 7) == :street and memory.recalls(20, 12) == :street
  expect memory.recalls(9, 8) == :wall
  expect memory.recalls(10, 13) is none and memory.recalls(7, 8) is none
}

test "a window shows her what's around the corner" {
  var memory = Memory()
  memory.look_from(1, 9, :north)
  expect memory.recalls(8, 5) == :street
  expect memory.recalls(8, 6) is none
}

test "she remembers a square as it was, until she sees it again" {
  var memory = Memory(), wet = town.dry
  wet.set(Spot { x: 11, y: 9 }, :puddle(:rising))
  memory.look_from(10, 12, :north, wet)
  memory.look_from(10, 12, :south)
  expect memory.recalls(11, 9) == :puddle(:rising)
  memory.look_from(10, 12, :north)
  expect memory.recalls(11, 9) == :street
}
