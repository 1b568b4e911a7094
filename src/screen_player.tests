// A player for tests who knows only what the screen has shown: not the plan of the town, the
// keepers' habits or what a move will bring. So it mustn't import the day, the town or the shops.
//
// It takes no chances. In the street it lets time pass with open eyes only if it has just seen that
// nobody is where her gaze will be, so no sneeze or bark can catch it out. It calls out only when
// the sidebar says to, and nobody out of earshot could get in the way.
import ./grid { Direction, Grid, Pose, Spot }
import ./screen_reader { Mark, Screen }

pub type ScreenPlayer {
  notes: Grid<Mark>,  // the map, with the ground that her mark and her gaze cover filled in
  home: Spot,
  clock: Text = "",
  faced: List<Direction> = [],  // the ways that she has looked since the clock last moved
  seen: Set<Spot> = Set(),      // and the squares that those looks took in
  stepped_toward: Spot? = none,
  trodden: Set<Spot> = Set(),  // where she has stood, whether or not she saw it
  visited: Set<Spot> = Set(),  // where she has sought a hello, since she last ran out of lookouts
  is_lost: Bool = false,       // she has felt her way to a mat, and has had no look since
  barred: Set<Spot> = Set(),   // where a step has come to nothing
}

pub fn ScreenPlayer.new(morning: Screen) -> ScreenPlayer {
  ScreenPlayer { notes: morning.marks, home: morning.basilisk.at }
}

table step_key(way: Direction) -> Str {
  :north => "w"
  :east  => "d"
  :south => "s"
  :west  => "a"
}

table turn_key(way: Direction) -> Str {
  :north => "i"
  :east  => "l"
  :south => "k"
  :west  => "j"
}

// The keys to look this way, or for none, to have her eyes shut.
fn gaze_keys(screen: Screen, facing: Direction?) -> Text {
  way = facing else return if screen.has_eyes_open() { "e" } else { "" }
  if screen.has_eyes_open() { turn_key(way) } else { "{turn_key(way)}e" }
}

// Returns what to type before looking at the screen again.
pub fn ScreenPlayer.next_keys(edit self, screen: Screen) -> Text {
  // As the help says, someone that she has bumped will let her by. She daren't look meanwhile.
  if screen.text.contains("You bump into") and @stepped_toward is some(spot) {
    return gaze_keys(screen, none) + step_key(screen.basilisk.at.direction_to(spot))
  }

  @take_notes(screen)
  if screen.text.contains("Chat") and screen.glances() is some(glances) {
    ways = @ways_to_keeper(screen.basilisk.at)
    if not ways.is_empty() { return listen(screen, ways, glances) }
    @is_lost = true
  }

  if screen.has_eyes_open() { @is_lost = false }

  if screen.wants_hello()
      and screen.text.contains("g will greet")
      and @is_safe_to_call(screen.basilisk) {
    return "g"
  }

  here = screen.basilisk.at
  unfaced = Direction.all.first_where(way => not @faced.has(way) and @is_safe_to_face(here, way))
  if unfaced is some(way) { gaze_keys(screen, way) } else { @walk(screen) }
}

fn ScreenPlayer.take_notes(edit self, screen: Screen) {
  @trodden.add(screen.basilisk.at)
  tried = @stepped_toward.take()
  if screen.clock() != @clock {
    (@clock, @faced, @seen) = (screen.clock(), [], Set())
  } else if tried is some(spot) {
    @barred.add(spot)
  }

  for spot in grid.spots {
    mark = screen.marks.at(spot)
    if mark is not :gaze | :her {
      @notes.set(spot, mark)
    } else if @notes.at(spot) is not :ground(_) {
      // She may be standing in a puddle, but the gold line crosses only what's clear.
      @notes.set(spot, if mark is :her { :unseen } else { :ground(:street) })
    }
  }

  if screen.has_eyes_open() {
    @faced.push_unique(screen.basilisk.facing)
    @seen.extend(grid.spots.filter(spot => not screen.is_dim.at(spot)))
  }
}

// Each way to face that shows her the keeper, with the glance that would then meet her eye.
fn ScreenPlayer.ways_to_keeper(self, mat: Spot) -> List<(Direction, Direction)> {
  Direction.all.filter_map(way => {
    path = screen_reader.follow(@notes, Pose { at: mat, facing: way })
    last = try path.last()
    is_indoors = not path.any(ray => @notes.at(ray.at) is :ground(:door))
    if is_indoors and @notes.at(last.at) is :figure(_, _) {
      (way, last.facing.opposite())
    } else {
      none
    }
  })
}

fn listen(screen: Screen, ways: [(Direction, Direction)], glances: [Direction; 2]) -> Text {
  if screen.text.contains("Space to listen") { return " " }

  for (way, fatal) in ways {
    if not glances.has(fatal) { return gaze_keys(screen, way) }
  }

  gaze_keys(screen, none) + " "
}

// A look shows what her gaze would meet in every direction but backward.
fn ScreenPlayer.is_safe_to_face(self, at: Spot, way: Direction) -> Bool {
  if @faced.all(earlier => earlier == way.opposite()) { return @stays_clear(at, way) }

  last = screen_reader.follow(@notes, Pose { at, facing: way }).last() else return true
  not (@notes.at(last.at) is :figure(_, :person(theirs)) and theirs == last.facing.opposite())
}

// Whether a gaze would end on something solid, whatever anybody did in the next two minutes.
fn ScreenPlayer.stays_clear(self, at: Spot, facing: Direction) -> Bool {
  path = screen_reader.follow(@notes, Pose { at, facing })
  last = path.last() else return true
  if not @is_solid(last.at) { return false }

  // Someone who steps in from the side is facing across it, except at a puddle, where it bends.
  path[..path.size - 1].all(ray => {
    @is_surely_empty(ray.at)
      and (@notes.at(ray.at) is not :ground(:puddle(_))
        or neighbors(ray.at).all(spot => @is_surely_empty(spot)))
  })
}

// The help says how far a call carries.
const earshot = 10

// Whoever hears a call stands still, so her gaze can change only where someone who doesn't could
// step.
fn ScreenPlayer.is_safe_to_call(self, hers: Pose) -> Bool {
  screen_reader.follow(@notes, hers).all(ray => {
    neighbors(ray.at).all(spot => hers.at.distance(spot) <= earshot or @is_surely_empty(spot))
  })
}

// The number of streets on which she could greet somebody from here, by turning alone.
fn ScreenPlayer.outlook(self, at: Spot) -> Int {
  Direction.all.sum(facing => {
    screen_reader.follow(@notes, Pose { at, facing }).count(ray => {
      @notes.at(ray.at) is :ground(:street)
        and at.distance(ray.at) < earshot
        and ray.at.direction_to(at) != ray.facing.opposite()
    })
  })
}

fn neighbors(spot: Spot) -> List<Spot> { Direction.all.filter_map(way => spot.next(way)) }

fn ScreenPlayer.is_solid(self, spot: Spot) -> Bool {
  @notes.at(spot) is :ground(_) and @notes.at(spot).passes(:north) is none
}

fn ScreenPlayer.is_by_wall(self, spot: Spot) -> Bool {
  neighbors(spot).any(next => @is_solid(next))
}

fn ScreenPlayer.is_surely_empty(self, spot: Spot) -> Bool {
  @notes.at(spot) is :ground(tile) and (@seen.has(spot) or tile is not :street | :puddle(_))
}

fn ScreenPlayer.walk(edit self, screen: Screen) -> Text {
  here = screen.basilisk.at
  if screen.quarters().is_empty() { @visited.add(here) }
  if screen.wants_hello() and not @visited.is_empty() and @lookouts(here).is_empty() {
    @visited.clear()
  }

  distances = @distances_to(@goals(screen))
  to = neighbors(here).min_by(spot => (distances.at(spot), @safe_facing(here, spot) is none))
    else panic("every square has neighbors")
  if @is_taken(to) { return gaze_keys(screen, @safe_facing(here, here)) + " " }

  @stepped_toward = to
  gaze_keys(screen, @safe_facing(here, to)) + step_key(here.direction_to(to))
}

// A way that she can face here, and go on facing as she moves to `next` and the town moves too.
fn ScreenPlayer.safe_facing(self, here: Spot, next: Spot) -> Direction? {
  if next != here and not @is_surely_empty(next) { return none }
  Direction.all.first_where(way => @is_safe_to_face(here, way) and @stays_clear(next, way))
}

fn ScreenPlayer.is_taken(self, spot: Spot) -> Bool {
  @seen.has(spot) and @notes.at(spot) is :figure(_, _) | :carried(_)
}

// For each errand, that's the shop's mat, or else its door, or else wherever she has yet to look.
// If she's lost, it's any wall to open her eyes on.
fn ScreenPlayer.goals(self, screen: Screen) -> List<Spot> {
  if @is_lost {
    return grid.spots.filter(spot => @notes.at(spot) is :ground(:street) and @is_by_wall(spot))
  }

  quarters = screen.quarters()
  if quarters.is_empty() {
    return if screen.wants_hello() { @lookouts(screen.basilisk.at) } else { [@home] }
  }

  quarters.flat_map(quarter => {
    squares = grid.spots.filter(spot => spot != screen.basilisk.at and is_in(quarter, spot))
    for wanted in [Mark.ground(:mat), :ground(:door), :unseen] {
      found = squares.filter(
        spot => @notes.at(spot) == wanted and not (wanted is :unseen and @trodden.has(spot))
      )
      if not found.is_empty() { return found }
    }

    []
  })
}

// Streets with a good outlook. She strolls from one to the next, since a new one shows new people.
fn ScreenPlayer.lookouts(self, here: Spot) -> List<Spot> {
  grid.spots.filter(spot => {
    @notes.at(spot) is :ground(:street)
      and spot != here
      and not @visited.has(spot)
      and @outlook(spot) >= 4
  })
}

fn is_in(quarter: Str, spot: Spot) -> Bool {
  quarter.starts_with("north") == (spot.y < grid.height / 3)
    and quarter.starts_with("south") == (spot.y >= grid.height * 3 / 4)
    and quarter.ends_with("west") == (spot.x < grid.width / 2)
}

const far = 9999

// She hopes that what she hasn't seen is open street, and goes round people if she can. She likes
// to keep by a wall, since it's always safe to open her eyes on one.
fn ScreenPlayer.cost_to_enter(self, spot: Spot) -> Int {
  if @barred.has(spot) { return far }

  match @notes.at(spot) {
    :ground(:puddle(_)) => 6  // A splash holds up everyone near, in her way.
    :ground(:street | :door | :floor | :mat | :home) => if @is_by_wall(spot) { 1 } else { 2 }
    :ground(_) => far
    else => if @is_taken(spot) { 6 } else { 2 }
  }
}

// The cost of stepping onto each square, and going on from there to the nearest goal.
fn ScreenPlayer.distances_to(self, goals: [Spot]) -> Grid<Int> {
  var distances = Grid.new(_ => far), queue = Deque<(Spot, Int)>()
  for goal in goals { queue.push_back((goal, 0)) }
  while queue.pop_front() is some((spot, onward)) {
    total = onward + @cost_to_enter(spot)
    if total >= distances.at(spot) { continue }

    distances.set(spot, total)
    for next in neighbors(spot) { queue.push_back((next, total)) }
  }

  distances
}
