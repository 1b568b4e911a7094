import ../careful_player
import ../view { Player, news_lines }
import ../grid { pose }

test "a step doesn't turn her, and turning neither moves her nor takes time" {
  var today = quiet_day()
  today.play_all([:step(:north), :step(:east)])
  expect today.basilisk == pose(15, 13, :north) and today.beat == 2
  today.play(:face(:west))
  expect today.basilisk == pose(15, 13, :west) and today.beat == 2
}

test "walls stop her, at no cost" {
  var today = quiet_day()
  today.play(:step(:south))
  expect today.basilisk.at == town.home and today.beat == 0
}

test "she feels a wall only with her eyes shut, and then it's news just once and takes no time" {
  var player = Player()
  expect news_lines(player.press("s").text()) == ["", "", ""]
  screen = player.press("esad").text()
  expect news_lines(screen) == ["You feel something solid in the way.", "", ""]
  expect screen.contains("10:00")
}

test "with her eyes shut she walks at half speed, and learns nothing until she opens them" {
  var today = quiet_day()
  last_seen = today.memory
  today.play_all([:toggle_eyes, :step(:north), :step(:west), :face(:south)])
  expect today.basilisk == pose(13, 13, :south) and today.beat == 4
  expect today.memory == last_seen and today.gaze().is_empty()
  today.play(:toggle_eyes)
  expect today.memory != last_seen and today.beat == 4
}

test "a statue on a doorstep doesn't shut her in" {
  var today = day_with_gus(pose(3, 4, :south), pose(3, 5, :north))
  today.play_all([:toggle_eyes, :step(:south)])
  expect today.basilisk == pose(3, 5, :south) and today.named("Gus").pose == pose(3, 4, :north)
}

test "a step into a statue shuffles it onto the square that she leaves" {
  var player = Player(:thursday, 1)
  _ = player.press("ewwagelkj")  // This turns Fern, who's just south of her, to stone.
  screen = player.read_after("s")
  expect news_lines(screen.text).has("You shuffle Fern aside, minding the paintwork.")
  expect screen.basilisk.at == Spot { x: 13, y: 13 }
  expect screen.text_at(Spot { x: 13, y: 12 }) == "F▒"
}

fn Day.has_bumped(self, name: Str) -> Bool { @news.has(:bumped(name)) }

// Someone who has been bumped soon walks on, unless they're kept where they are.
fn Day.hold_everyone_still(edit self) {
  for edit person in @crowd { person.pause = evening }
}

test "someone that she bumps into turns to look at her, and she can hear where he is" {
  var today = day_with_gus(pose(8, 12, :east), pose(9, 12, :east))
  today.play(:step(:east))
  expect today.news.has(:bumped("Gus")) and today.basilisk == pose(8, 12, :east)
  expect today.named("Gus").pose == pose(9, 12, :west) and today.footsteps() == [:east]
}

test "someone that she has bumped walks on if she waits" {
  var today = day_with_gus(pose(8, 12, :east), pose(9, 12, :east))
  today.play(:step(:east))
  expect today.basilisk == pose(8, 12, :east)
  for _ in 0..5 { today.play(:wait) }
  today.play(:step(:east))
  expect today.basilisk == pose(9, 12, :east) and not today.news.has(:gave_way("Gus"))
}

test "someone that she has bumped lets her by when she tries the step again" {
  var player = Player(:monday, 1)
  bumped = player.read_after("ewwwwwww")
  expect bumped.text.contains("You bump into Jonah") and bumped.text.contains("Oof!")
  expect bumped.basilisk.at == Spot { x: 14, y: 8 } and bumped.clock() == "10:28"

  past = player.read_after("w")
  expect past.basilisk.at == Spot { x: 14, y: 7 } and past.clock() == "10:32"
  expect past.text.contains("Jonah lets you by.") and not past.text.contains("Oof!")
  expect grid.spots.filter(spot => past.marks.at(spot) != bumped.marks.at(spot))
    == [past.basilisk.at, bumped.basilisk.at]
}

test "whoever is on the square by her second try gives way, quietly and without turning" {
  var today = day_with_gus(pose(8, 12, :north), pose(9, 12, :east))
  today.play(:step(:east))
  (facing, has_eyes_open) = (each(Direction.all), each(false, true))
  today.named("Gus").pose = pose(9, 1, :north)
  today.crowd.push(Person { name: "Ida", initial: 'I', pose: pose(9, 12, facing) })
  today.hold_everyone_still()
  if has_eyes_open { today.play(:toggle_eyes) }

  today.play(:step(:east))
  expect today.basilisk == pose(9, 12, :north) and today.named("Ida").pose == pose(8, 12, facing)
  expect today.news == [:gave_way("Ida")] and today.beat == if has_eyes_open { 3 } else { 4 }
}

test "a walker that she leaves in a doorway or on her doorstep walks back out, and never in" {
  hers = each(
    pose(3, 4, :south),
    pose(6, 11, :south),
    pose(24, 5, :south),
    pose(3, 14, :north),
    pose(23, 14, :north),
    pose(14, 14, :north),
  )

  way = hers.facing
  outside = hers.at.next(way) else panic("each opens on a street")
  var today = day_with_gus(hers, Pose { at: outside, facing: way })
  today.rng = random.new(each(0..5))
  today.play(:step(way))
  expect today.has_bumped("Gus")
  today.play_all([:face(:east), :face(:west), :step(:east), :step(way)])
  expect today.basilisk.at == outside and today.named("Gus").pose.at == hers.at

  today.play_all([:step(:east), :step(:east)])
  while today.named("Gus").pose.at == hers.at {
    expect today.beat < beats_per_hour
    today.play(:wait)
  }

  while not today.is_over {
    expect today.tiles.at(today.named("Gus").pose.at).is_street()
    today.play(:wait)
  }
}

test "a mirror that she gets past keeps its slant, and still follows its porter" {
  slant = each(grid.Slant.all)
  var today = day_with_gus(pose(8, 12, :east), pose(10, 12, :east))
  today.named("Gus").mirror = Mirror { at: Spot { x: 9, y: 12 }, slant }
  today.play(:step(:east))
  expect today.has_bumped("Gus")
  today.hold_everyone_still()
  today.play(:step(:east))
  expect today.basilisk == pose(9, 12, :east) and today.news.has(:gave_way("Gus"))
  expect today.named("Gus").mirror == Mirror { at: Spot { x: 8, y: 12 }, slant }

  today.named("Gus").pause = 0
  while today.named("Gus").pose.at == Spot { x: 10, y: 12 } and not today.is_over {
    today.play(:wait)
  }

  expect today.named("Gus").mirror == Mirror { at: Spot { x: 10, y: 12 }, slant }
}

test "a bump toward another square makes her next try a first one" {
  var today = day_with_gus(pose(8, 12, :east), pose(9, 12, :east))
  add_walker(edit today, "Ida", pose(8, 13, :east))
  for (way, name) in [(Direction.east, "Gus"), (:south, "Ida"), (:east, "Gus")] {
    today.play(:step(way))
    expect today.has_bumped(name) and today.basilisk == pose(8, 12, :east)
  }

  today.play(:step(:east))
  expect today.basilisk == pose(9, 12, :east)
}

test "a step makes her next try a first one, even the step that gets her past" {
  var today = day_with_gus(pose(8, 12, :east), pose(9, 12, :east))
  today.play(:step(:east))
  today.hold_everyone_still()
  today.play_all(
    each<List<Action>>([:step(:west), :step(:east), :step(:east)], [:step(:east), :step(:west)])
  )
  expect today.has_bumped("Gus")
}

test "a call makes no difference between two tries at a square" {
  var today = day_with_gus(pose(8, 12, :east), pose(9, 12, :east))
  today.play_all([:step(:east), :call, :step(:east)])
  expect today.basilisk == pose(9, 12, :east) and today.news.has(:gave_way("Gus"))
}

test "a puddle splashes as she gets past, and her gaze is as dangerous as ever" {
  var today = day_with_gus(pose(8, 12, :west), pose(9, 12, :east))
  today.tiles.set(Spot { x: 9, y: 12 }, :puddle(:rising))
  today.play_all([:step(:east), :toggle_eyes, :step(:east)])
  splash = Noise { sound: :splash, at: Spot { x: 9, y: 12 } }
  expect today.news == [:gave_way("Gus"), :heard(splash), :petrified("Gus", false)]
}

// Each free square that's next to a walker or a mirror, with the way to step into them.
fn Day.ways_to_bump(self) -> List<(Spot, Direction)> {
  taken = @taken_squares()
  taken.filter(spot => spot != @basilisk.at and @tiles.at(spot).is_street()).flat_map(spot => {
    Direction.all.filter_map(way => {
      from = try spot.next(way.opposite())
      if @tiles.at(from).is_walkable() and not taken.has(from) { (from, way) } else { none }
    })
  })
}

fn Day.would_stay_put(self, action: Action) -> Bool {
  :step(way) = action else return true
  not @tiles.at(@basilisk.at.next(way) else return true).is_walkable()
}

test "two tries at a square get her there, whoever is on it and however she idles in between" (
  seed: u64,
  has_eyes_open: Bool,
  between: [Action; 4],
) {
  morning = busy_day(seed)
  for (from, way) in morning.ways_to_bump() {
    var today = Day { ..morning, has_eyes_open, bumped_at: none }
    today.basilisk.at = from
    today.play(:step(way))
    expect today.basilisk.at == from and today.news.any(event => event is :bumped(_))

    for action in between {
      if today.would_stay_put(action) { today.play(action) }
    }

    today.play(:step(way))
    expect today.basilisk.at == from.next(way)
    expect not today.news.any(event => event is :bumped(_) | :heard(Noise { sound: :yelp, .. }))
  }
}

test "pushing in and out of a shop or her home, she's never held up or followed inside" (
  seed: u64,
  shop: Shop?,
) {
  // She goes to and fro between the inside and the street, where the crowd can get in her way.
  inside = shop?.mat else town.home
  steps_in = careful_player.steps_to(inside)
  var today = busy_day(seed), is_going_in = true
  while not today.is_over {
    here = today.basilisk.at
    remaining = steps_in.get(here) else panic("the town is connected")
    is_going_in = remaining >= 3 or (is_going_in and remaining > 0)
    wanted = if is_going_in { remaining - 1 } else { remaining + 1 }
    way = Direction.all.first_where(way => {
      here.next(way) is some(to) and steps_in.get(to) == wanted and town.dry.at(to) is not :floor
    }) else panic("there's a way on")

    today.play(:step(way))
    if today.basilisk.at == here { today.play(:step(way)) }
    expect today.basilisk.at == here.next(way) or today.is_over

    taken = today.taken_squares()
    expect Set.of(taken).size == taken.size
    for person in today.crowd.filter(person => person.shop is none) {
      for spot in taken.filter(spot => person.takes_up(spot)) {
        expect town.dry.at(spot) is :street | :door | :home
      }
    }
  }
}
