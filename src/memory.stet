// What the basilisk can see, and what she remembers of it. The map is drawn from this alone.
import ./grid { Direction, Grid, Pose, Slant, Spot }
import ./people { Person }
import ./sight { Scene }
import ./town { Tile }

pub type Shape = person(Direction) | statue | mirror(Slant)

// A person or their mirror, where she saw it.
pub data Figure { initial: Char, at: Spot, shape: Shape }

pub type Memory {
  pub readonly tiles: Grid<Tile?>,   // each square as she last saw it, if she ever has
  pub readonly in_view: Grid<Bool>,  // the squares that her last look took in
  pub readonly figures: List<Figure> = [],
}

pub fn Memory.new() -> Memory {
  Memory { tiles: Grid.new<Tile?>(_ => none), in_view: Grid.new(_ => false) }
}

pub fn Memory.look(edit self, scene: Scene, crowd: [Person], viewer: Pose) {
  require scene.bodies.has(viewer.at)

  // Whoever she sees is really there, and she misses nobody who's in view.
  claim every figure in @figures {
    if @in_view.at(figure.at) {
      crowd.flat_map(figures_of).has(figure)
    } else {
      (old @figures).has(figure)
    }
  }

  claim every figure in crowd.flat_map(figures_of) {
    if @in_view.at(figure.at) { @figures.has(figure) }
  }

  @in_view = field_of_view(scene, viewer)
  for spot in grid.spots {
    if @in_view.at(spot) { @tiles.set(spot, scene.tiles.at(spot)) }
  }

  // She forgets a figure once she sees that it has gone, or sees the same person somewhere else.
  seen = crowd.flat_map(figures_of).filter(figure => @in_view.at(figure.at))
  @figures.retain(earlier => {
    not @in_view.at(earlier.at) and not seen.any(figure => figure.initial == earlier.initial)
  })

  @figures.append(seen)
}

pub fn Memory.forget_people(edit self) { @figures.clear() }

fn figures_of(person: Person) -> List<Figure> {
  shape: Shape = if person.is_stone { :statue } else { :person(person.pose.facing) }
  body = Figure { initial: person.initial, at: person.pose.at, shape }
  mirror = person.mirror else return [body]
  [body, Figure { initial: person.initial, at: mirror.at, shape: :mirror(mirror.slant) }]
}

// She sees much more than she gazes at: all that's ahead of her or level with her, and whatever is
// reflected to her from ahead or from either side. So only turning right round is done blind.
fn field_of_view(scene: Scene, viewer: Pose) -> Grid<Bool> {
  require scene.bodies.has(viewer.at)

  var in_view = Grid.new(spot => not is_behind(viewer, spot) and is_in_line(scene, viewer.at, spot))
  for facing in Direction.all {
    if facing == viewer.facing.opposite() { continue }
    for ray in scene.gaze(Pose { at: viewer.at, facing }) {
      if ray.at.next(ray.facing) is some(spot) { in_view.set(spot, true) }
    }
  }

  in_view
}

fn is_behind(viewer: Pose, spot: Spot) -> Bool {
  (spot.x - viewer.at.x) * viewer.facing.dx + (spot.y - viewer.at.y) * viewer.facing.dy < 0
}

// A line seldom runs through the middles of squares, so try it leaning to either side too. That
// shows the walls of a street that she's looking along.
fn is_in_line(scene: Scene, from: Spot, to: Spot) -> Bool {
  (dx, dy) = (to.x - from.x, to.y - from.y)
  length = max(dx.abs(), dy.abs())
  [0, length / 2, length - 1].any(lean => {
    for i in 1..length {
      x = from.x + dx.sign() * ((dx.abs() * i + lean) / length)
      y = from.y + dy.sign() * ((dy.abs() * i + lean) / length)
      if hides_what_is_behind(scene.tiles.at(Spot { x, y })) { return false }
    }

    true
  })
}

fn hides_what_is_behind(tile: Tile) -> Bool { tile is :window(_) or tile.optic() is :opaque }
