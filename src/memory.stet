// What the basilisk can see, and what she remembers of it. The map is drawn from this alone.
import ./grid { Direction, Grid, Pose, Slant, Spot }
import ./people { Person }
import ./shops { Shop }
import ./sight { Scene }
import ./town { Tile }

pub type Shape = person(Direction) | statue | mirror(Slant)

// A person or their mirror, where she saw it.
pub data Figure { initial: Char, at: Spot, shape: Shape }

// A porter and their mirror are two things, and seeing one doesn't tell her that the other has
// gone.
fn Figure.is_same_as(self, other: Figure) -> Bool {
  @initial == other.initial and (@shape is :mirror(_)) == (other.shape is :mirror(_))
}

pub type Memory {
  pub readonly tiles: Grid<Tile?>,   // each square as she last saw it, if she ever has
  pub readonly in_view: Grid<Bool>,  // the squares that her last look took in
  pub readonly figures: List<Figure> = [],
}

pub fn Memory.new() -> Memory {
  Memory { tiles: Grid.new<Tile?>(_ => none), in_view: Grid.new(_ => false) }
}

// Whether all that's in the viewer's field of view is noted as it is now, with nobody missed.
pub spec fn Memory.is_up_to_date(self, scene: Scene, crowd: [Person], viewer: Pose) -> Bool {
  covers_next_gazes(@in_view, scene, viewer)
    and every spot: Spot {
      if @in_view.at(spot) { @tiles.at(spot) == scene.tiles.at(spot) }
    }
    and every figure in @figures {
      if @in_view.at(figure.at) { crowd.flat_map(figures_of).has(figure) }
    }
    and every figure in crowd.flat_map(figures_of) {
      if @in_view.at(figure.at) { @figures.has(figure) }
    }
}

// Whether what's out of view is as she remembered it, but for what she now sees elsewhere.
pub spec fn Memory.keeps_the_rest_of(self, before: Memory) -> Bool {
  opaque  // The proof of a move runs out of time if it looks in here.

  every spot: Spot {
    if not @in_view.at(spot) { @tiles.at(spot) == before.tiles.at(spot) }
  }
    and every figure in @figures {
      if not @in_view.at(figure.at) { before.figures.has(figure) and not @sees(figure) }
    }
    and every figure in before.figures {
      if not @in_view.at(figure.at) and not @sees(figure) { @figures.has(figure) }
    }
}

// Whether she remembers each keeper that she did the night before, and nobody else who's out of
// view.
pub spec fn Memory.keeps_just_the_keepers_of(self, before: Memory) -> Bool {
  every shop in Shop.all, earlier in before.figures {
    if earlier.at == shop.keeper_at and not @in_view.at(earlier.at) and not @sees(earlier) {
      @figures.has(woken(earlier, shop))
    }
  }
    and every figure in @figures {
      @in_view.at(figure.at) or any shop in Shop.all, earlier in before.figures {
        earlier.at == shop.keeper_at and figure == woken(earlier, shop)
      }
    }
}

spec fn woken(keeper: Figure, shop: Shop) -> Figure {
  if keeper.shape is :statue { Figure { ..keeper, shape: :person(shop.glance(0)) } } else { keeper }
}

// Whether the same person, or the same mirror, is anywhere in view.
spec fn Memory.sees(self, thing: Figure) -> Bool {
  any figure in @figures {
    @in_view.at(figure.at)
      and figure.initial == thing.initial
      and (figure.shape is :mirror(_)) == (thing.shape is :mirror(_))
  }
}

// Whether the view takes in each square that her gaze reaches, or would after a quarter turn.
spec fn covers_next_gazes(in_view: Grid<Bool>, scene: Scene, viewer: Pose) -> Bool {
  every facing: Direction, other: Pose, squares: Int {
    if facing != viewer.facing.opposite()
        and sight.face_along_path(scene, Pose { at: viewer.at, facing }, other, squares) {
      in_view.at(other.at)
    }
  }
}

pub fn Memory.look(edit self, scene: Scene, crowd: [Person], viewer: Pose) {
  proved require scene.bodies.has(viewer.at)
  claim identical(@in_view, field_of_view(scene, viewer))
  claim @is_up_to_date(scene, crowd, viewer)
  claim @keeps_the_rest_of(old self)

  // No look wipes something off the map that's still just as she saw it.
  claim if every i in 0..crowd.size, j in 0..i { crowd[i].initial != crowd[j].initial } {
    every figure in old @figures {
      if crowd.flat_map(figures_of).has(figure) { @figures.has(figure) }
    }
  }

  @in_view = field_of_view(scene, viewer)
  @tiles = Grid.new<Tile?>(spot => {
    if @in_view.at(spot) { scene.tiles.at(spot) } else { @tiles.at(spot) }
  })

  // She forgets a figure once she sees that it has gone, or sees it somewhere else.
  seen = crowd.flat_map(figures_of).filter(figure => @in_view.at(figure.at))
  @figures.retain(earlier => {
    not @in_view.at(earlier.at) and not seen.any(figure => figure.is_same_as(earlier))
  })

  @figures.append(seen)
}

// By morning a walker could be anywhere. But keepers never leave their squares, and statues wake.
pub fn Memory.sleep(edit self) {
  @figures = @figures.filter_map(figure => {
    shop = try Shop.all.first_where(shop => shop.keeper_at == figure.at)
    at_ten = Shape.person(people.keeper_of(shop).pose.facing)
    Figure { ..figure, shape: if figure.shape is :statue { at_ten } else { figure.shape } }
  })
}

fn figures_of(person: Person) -> List<Figure> {
  claim result.size == if person.mirror is none { 1 } else { 2 }
  claim every figure in result { figure.initial == person.initial }
  claim result[0].at == person.pose.at
  claim if person.is_stone {
    result[0].shape is :statue
  } else {
    result[0].shape == :person(person.pose.facing)
  }

  claim if person.mirror is some(carried) {
    result[1].at == carried.at and result[1].shape == :mirror(carried.slant)
  }

  shape: Shape = if person.is_stone { :statue } else { :person(person.pose.facing) }
  body = Figure { initial: person.initial, at: person.pose.at, shape }
  mirror = person.mirror else return [body]
  [body, Figure { initial: person.initial, at: mirror.at, shape: :mirror(mirror.slant) }]
}

// She sees much more than she gazes at: all that's ahead of her or level with her, and whatever is
// reflected to her from ahead or from either side. So only turning right round is done blind.
pub fn field_of_view(scene: Scene, viewer: Pose) -> Grid<Bool> {
  require scene.bodies.has(viewer.at)
  claim covers_next_gazes(result, scene, viewer)

  var in_view = Grid.new(spot => not is_behind(viewer, spot) and is_in_line(scene, viewer.at, spot))
  for facing in Direction.all {
    if facing == viewer.facing.opposite() { continue }
    take_in_gaze(edit in_view, scene, Pose { at: viewer.at, facing })
  }

  in_view
}

fn take_in_gaze(edit in_view: Grid<Bool>, scene: Scene, viewer: Pose) {
  require scene.bodies.has(viewer.at)
  claim every spot: Spot {
    if (old in_view).at(spot) { in_view.at(spot) }
  }

  claim every other: Pose, squares: Int {
    if sight.face_along_path(scene, viewer, other, squares) { in_view.at(other.at) }
  }

  path = scene.gaze(viewer)
  for done, ray in path {
    invariant every i in 0..done {
      if path[i].at.next(path[i].facing) is some(spot) { in_view.at(spot) }
    }

    if ray.at.next(ray.facing) is some(spot) { in_view.set(spot, true) }
  }
}

fn is_behind(viewer: Pose, spot: Spot) -> Bool {
  (spot.x - viewer.at.x) * viewer.facing.dx + (spot.y - viewer.at.y) * viewer.facing.dy < 0
}

// A line seldom runs through the middles of squares, so try it leaning to either side too. That
// shows the walls of a street that she's looking along.
fn is_in_line(scene: Scene, from: Spot, to: Spot) -> Bool {
  (dx, dy) = (to.x - from.x, to.y - from.y)
  length = max(dx.abs(), dy.abs())
  [0, length / 2, length - 1].any(lean => {
    for i in 1..length {
      x = from.x + dx.sign() * ((dx.abs() * i + lean) / length)
      y = from.y + dy.sign() * ((dy.abs() * i + lean) / length)
      if hides_what_is_behind(scene.tiles.at(Spot { x, y })) { return false }
    }

    true
  })
}

fn hides_what_is_behind(tile: Tile) -> Bool { tile is :window(_) or tile.optic() is :opaque }
