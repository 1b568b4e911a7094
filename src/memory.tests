import ./grid { Column, Row }

fn Memory.look_from(edit self, x: Column, y: Row, facing: Direction, tiles: Grid<Tile> = town.dry) {
  at = Spot { x, y }
  @look(Scene { tiles, bodies: [at], mirrors: [] }, [], Pose { at, facing })
}

fn Memory.recalls(self, x: Column, y: Row) -> Tile? { @tiles.at(Spot { x, y }) }

test "she sees ahead and to the sides, but not behind her or through walls" {
  var memory = Memory()
  memory.look_from(10, 12, :north)
  expect memory.recalls(11, 7) == :street and memory.recalls(20, 12) == :street
  expect memory.recalls(9, 8) == :wall
  expect memory.recalls(10, 13) is none and memory.recalls(7, 8) is none
}

test "a window shows her what's around the corner" {
  var memory = Memory()
  memory.look_from(1, 9, :north)
  expect memory.recalls(8, 5) == :street
  expect memory.recalls(8, 6) is none
}

test "she remembers a square as it was, until she sees it again" {
  var memory = Memory(), wet = town.dry
  wet.set(Spot { x: 11, y: 9 }, :puddle(:rising))
  memory.look_from(10, 12, :north, wet)
  memory.look_from(10, 12, :south)
  expect memory.recalls(11, 9) == :puddle(:rising)
  memory.look_from(10, 12, :north)
  expect memory.recalls(11, 9) == :street
}

// Looks from the south street while Gus is at (x, y), and returns where she then believes him to
// be.
fn Memory.look_for_gus(edit self, facing: Direction, x: Column, y: Row) -> List<Spot> {
  viewer = Pose { at: Spot { x: 10, y: 12 }, facing }
  gus = Person { name: "Gus", initial: 'G', pose: Pose { at: Spot { x, y }, facing: :east } }
  @look(Scene { tiles: town.dry, bodies: [viewer.at, gus.pose.at], mirrors: [] }, [gus], viewer)
  @figures.map(figure => figure.at)
}

test "she remembers a person where she last saw them, until she knows better" {
  var memory = Memory()
  expect memory.look_for_gus(:south, 11, 9).is_empty()
  expect memory.look_for_gus(:north, 11, 9) == [Spot { x: 11, y: 9 }]
  expect memory.look_for_gus(:south, 11, 10) == [Spot { x: 11, y: 9 }]
  expect memory.look_for_gus(:south, 11, 13) == [Spot { x: 11, y: 13 }]
  expect memory.look_for_gus(:south, 11, 9).is_empty()
}

test "seeing a porter doesn't wipe their mirror off the map, nor the mirror its porter" {
  (here, beside_her, behind_her) =
    (Spot { x: 10, y: 12 }, Spot { x: 10, y: 13 }, Spot { x: 11, y: 13 })
  (at, mirror_at) = each((behind_her, beside_her), (beside_her, behind_her))
  mirror = sight.Mirror { at: mirror_at, slant: :rising }
  gus = Person { name: "Gus", initial: 'G', pose: Pose { at, facing: :south }, mirror }
  scene = Scene { tiles: town.dry, bodies: [here, at], mirrors: [mirror] }

  var memory = Memory()
  memory.look(scene, [gus], Pose { at: here, facing: :east })
  memory.look(scene, [gus], Pose { at: here, facing: :west })
  expect memory.in_view.at(beside_her) and not memory.in_view.at(behind_her)
  expect Set.of(memory.figures.map(figure => figure.at)) == Set.of([beside_her, behind_her])
}
