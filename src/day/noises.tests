import ../grid { Column, pose, squares_apart }
import ../view { Player, news_lines, screen_of }

// The way that something lies from her: along the longer side, or east or west on a diagonal.
fn bearing(from: Spot, to: Spot) -> (Str, Str) {
  (right, down) = (to.x - from.x, to.y - from.y)
  if down > right.abs() { return ("south", "↓") }
  if -down > right.abs() { return ("north", "↑") }
  if right > 0 { ("east", "→") } else { ("west", "←") }
}

fn streets_around(here: Spot, squares: Int) -> List<Spot> {
  grid.spots.filter(
    spot => 0 < squares_apart(here, spot) <= squares and town.dry.at(spot).is_street()
  )
}

// What follows these words on the screen, to the end of their line.
fn rest_of_line(screen: Str, words: Str) -> Text? {
  (_, after) = screen.cut_text(words)
  Text((try after).cut('\n').0.trim())
}

fn Day.has_heard_bark(self) -> Bool { @news.has(:heard(Noise { sound: :bark, at: town.kennel })) }

test "the dog barks as she steps to and fro, but only when she's near" {
  x = each<Column>(5, 23)
  var today = day_with_gus(pose(x, 12, :north), pose(9, 1, :north)), has_barked = false
  while not today.is_over {
    today.play(:step(if today.basilisk.at.x == x { :east } else { :west }))
    if today.has_heard_bark() { has_barked = true }
  }

  expect has_barked == (x == 23)
}

test "the dog never barks while she waits in the clock shop's doorway" {
  var today = busy_day(1)
  (today.basilisk, today.beat) = (pose(23, 14, :north), beats_per_hour)
  while not today.is_over {
    today.play(:wait)
    expect not today.has_heard_bark()
  }
}

fn Day.can_set_off_dog(self, action: Action) -> Bool {
  for seed in 0..20 {
    var tried = Day { ..self, rng: random.new(seed) }
    tried.act(action)
    if tried.has_heard_bark() { return true }
  }

  false
}

test "on any square, the dog can bark just when she steps or bumps within four squares of it" {
  has_eyes_open = each(false, true)
  var empty = Day { ..quiet_day(), has_eyes_open }
  for at in grid.spots.filter(spot => town.dry.at(spot).is_street()) {
    way = Direction.all.first_where(way => at.next(way) is some(to) and town.dry.at(to).is_street())
      else panic("no street is on its own")
    to = at.next(way) else panic("it was just found")
    empty.basilisk.at = at
    var blocked = copy empty
    blocked.crowd.push(Person { name: "Gus", initial: 'G', pose: Pose { at: to, facing: way } })

    expect not empty.can_set_off_dog(:wait) and not empty.can_set_off_dog(:call)
    expect empty.can_set_off_dog(:step(way)) == (to.distance(town.kennel) <= 4)
    expect blocked.can_set_off_dog(:step(way)) == (at.distance(town.kennel) <= 4)
  }
}

test "the news says that the dog is to the north, and a sneeze to the west" {
  var today = day_with_gus(pose(24, 12, :north), pose(20, 12, :north))
  play_hearing(edit today, :step(:west), [:bark, :sneeze])
  lines = news_lines(screen_of(today))
  expect lines.has("WOOF! The dog barks, to the north.")
  expect lines.has("ATCHOO! Somebody sneezes, to the west.")
}

test "the way to the dog is told from where her step ends" {
  for to in streets_around(town.kennel, 4) {
    for way in Direction.all {
      from = to.next(way.opposite()) else continue
      if not town.dry.at(from).is_walkable() { continue }

      var today = day_with_gus(pose(from.x, from.y, :north), pose(9, 1, :north))
      play_hearing(edit today, :step(way), [:bark])
      expect news_lines(screen_of(today))
        .has("WOOF! The dog barks, to the {bearing(to, town.kennel).0}.")
    }
  }
}

test "wherever somebody sneezes, the news says truly which way" {
  hers = pose(13, 10, :north)
  for at in streets_around(hers.at, 8) {
    var today = day_with_gus(hers, pose(at.x, at.y, :north))
    play_hearing(edit today, :wait, [:sneeze])
    expect news_lines(screen_of(today))[0]
      == "ATCHOO! Somebody sneezes, to the {bearing(hers.at, at).0}."
  }
}

test "she hears sneezes as she waits in the square on market day" {
  var player = Player(:thursday, 1), has_heard_sneeze = false
  _ = player.press("e")
  while player.today().basilisk.at != Spot { x: 14, y: 12 } { _ = player.press("w") }
  while not player.today().is_over {
    if player.press(" ").text().contains("ATCHOO!") { has_heard_sneeze = true }
  }

  expect has_heard_sneeze
}

test "she hears footsteps four squares away, but not five" {
  hers = pose(8, 12, :north)
  expect screen_of(day_with_gus(hers, pose(12, 12, :north))).contains("Footsteps near: →")
  expect not screen_of(day_with_gus(hers, pose(13, 12, :north))).contains("Footsteps")
}

test "wherever a walker is, the sidebar says truly whether he's near, and which way" {
  hers = pose(13, 10, :north)
  for at in streets_around(hers.at, 6) {
    screen = screen_of(day_with_gus(hers, pose(at.x, at.y, :north)))
    shown = rest_of_line(screen, "Footsteps near:")
    expect shown
      == if squares_apart(hers.at, at) <= 4 { Text(bearing(hers.at, at).1) } else { none }
  }
}

test "a keeper behind a counter makes no footsteps" {
  expect day_at_bakery(:north).footsteps().is_empty()
}
