import extra/term_ui as ui
import ../grid { Column, pose, squares_apart }
import ../sidebar
import ../styles { alarm }
import ../view { Player, gus_answers, news_lines, nobody_answers, player_at, read_day }

// Her eyes are open, and Gus is straight ahead with his back to her.
fn day_behind_gus(column: Column) -> Day {
  var today = day_with_gus(pose(8, 12, :east), pose(column, 12, :east))
  today.play(:toggle_eyes)
  today
}

// Her gaze goes east along the street to Agnes's mirror, and comes back to Gus by way of a puddle.
fn day_with_porter(squares_to_agnes: Int) -> Day {
  var today = day_with_gus(pose(16 - squares_to_agnes, 12, :east), pose(13, 11, :north))
  mirror = Mirror { at: Spot { x: 15, y: 12 }, slant: :rising }
  add_walker(edit today, "Agnes", pose(16, 12, :east), mirror)
  today.tiles.set(Spot { x: 15, y: 11 }, :puddle(:falling))
  today.play(:toggle_eyes)
  today
}

// Her gaze goes out of earshot along the street, and two puddles bring it back to Gus.
fn day_with_long_gaze() -> Day {
  var today = day_with_gus(pose(5, 12, :east), pose(13, 11, :north))
  today.tiles.set(Spot { x: 17, y: 12 }, :puddle(:rising))
  today.tiles.set(Spot { x: 17, y: 11 }, :puddle(:falling))
  today.play(:toggle_eyes)
  today
}

// Sets Ida down, with whatever luck it takes for her to sneeze during the next call.
fn let_ida_sneeze(edit today: Day, hers: Pose) {
  add_walker(edit today, "Ida", hers)
  today.find_luck(:call, tried => tried.news.has(:heard(Noise { sound: :sneeze, at: hers.at })))
}

test "the sidebar says that g will greet Gus in the window, and it does, whatever else he hears" {
  var today = day_at_window()
  if each(false, true) { today.beat = 29 }
  if each(false, true) { let_ida_sneeze(edit today, pose(8, 13, :west)) }
  var player = player_at(today)
  before = player.press("").text()
  expect before.contains("You see Gus.") and before.contains("g will greet them.")
  expect before.contains("Hellos 0 of 1")

  for calls in 1..=2 {
    after = player.read_after("g")
    expect after.clock() == clock_time(today.beat + calls)
    expect after.marks.at(Spot { x: 9, y: 13 }) == :figure('G', :person(:east))
    expect news_lines(after.text).has(gus_answers) and after.text.contains("Hellos 1 of 1")
    expect after.text.contains("Gus has been") and after.text.contains("greeted today.")
  }
}

test "the sidebar warns her if a call would turn Gus to face the window, or straight back at her" {
  var player = player_at(each(day_at_window(14), day_behind_gus(18)))
  before = player.press("").text()
  expect before.contains("Don't call! Gus") and before.contains("would meet your eye.")
  after = player.press("g").text()
  expect after.contains("You meet Gus's eye") and not after.contains("Don't call!")
  expect player.today().victims == ["Gus"] and after.contains("Hellos 0 of 1")
}

test "the sidebar says that Gus is too far to hear at eleven squares, and he is" {
  var player = player_at(day_behind_gus(19))
  before = player.press("").text()
  expect before.contains("Gus is") and before.contains("too far to hear.")
  expect news_lines(player.press("g").text()).has(nobody_answers)
  expect player.today().victims.is_empty()
}

test "the sidebar doesn't promise Dora a hello while Jonah, out of earshot, faces her gaze" {
  var player = Player(:wednesday, 1340)
  screen = player.read_after(" ")
  expect screen.marks.at(Spot { x: 20, y: 6 }) == :figure('J', :person(:west))
  expect screen.sidebar_text().contains("You see Dora, but someone may cut in.")
  expect not screen.text.contains("g will greet")

  // The warning is a fair one.
  expect player.press("g").text().contains("You meet Jonah's eye")
}

test "the sidebar promises Dora a hello if Jonah faces away or is stone, and g harms nobody" {
  var player = Player(:wednesday, 1340)
  _ = player.press(" ")
  is_stone = each(false, true)
  player.edit_today((edit today) => {
    edit jonah = today.named("Jonah")
    if is_stone { jonah.is_stone = true } else { jonah.pose.facing = :east }
  })

  expect player.read_after("").sidebar_text().contains("You see Dora. g will greet them.")
  _ = player.press("g")
  expect player.today().hellos() == ["Dora"] and player.today().victims.is_empty()
}

test "the sidebar promises a hello in Agnes's mirror if she's ten squares away, but not eleven" {
  (squares, advice) = each<(Int, Str)>(
    (10, "You see Gus. g will greet them."),
    (11, "You see Gus, but someone may cut in."),
  )

  expect read_day(day_with_porter(squares)).sidebar_text().contains(advice)
}

test "the warning that someone may cut in looks like one, and leaves the other advice as it was" {
  var today = day_with_porter(11), session = ui.Session.new((22, grid.height))
  frame = session.render((edit provider) => with ui.View = edit provider { sidebar.show(today) })
  expect frame.runs().any(row => row.any(run => run.text.contains("cut in") and run.style == alarm))

  // It takes two rows even with the longest name, as the other advice does.
  today.named("Gus").name = "Lottie"
  expect sidebar.text_for(today).lines().last_items(2).map(line => Text(line.trim()))
    == ["You see Lottie, but", "someone may cut in."]

  set_record(edit today, ["Lottie"], [])
  expect sidebar.text_for(today).contains("greeted today")
  set_basilisk(edit today, pose(3, 12, :east))
  expect sidebar.text_for(today).contains("too far to hear")
}

// The walker at the end of her gaze, unless they're stone.
fn walker_at_end_of_gaze(today: Day) -> Person? {
  last = try today.gaze().last()
  end = try last.at.next(last.facing)
  today.crowd.first_where(person => person.pose.at == end and person.is_walking())
}

// Whether anyone out of earshot, or their mirror, has stepped into or out of her gaze.
fn has_stranger_crossed_gaze(before: Day, after: Day) -> Bool {
  path = before.gaze().filter_map(ray => ray.at.next(ray.facing))
  for i, person in before.crowd {
    if squares_apart(person.pose.at, before.basilisk.at) > 10
        and after.crowd[i].pose.at != person.pose.at
        and path.any(spot => person.takes_up(spot) or after.crowd[i].takes_up(spot)) {
      return true
    }
  }

  false
}

// Whether anyone out of earshot has a mirror where her gaze bends, or faces a free street in it.
fn could_stranger_cross_gaze(today: Day) -> Bool {
  gaze = today.gaze()
  strangers = today.crowd.filter(person => {
    person.shop is none
      and not person.is_stone
      and squares_apart(person.pose.at, today.basilisk.at) > 10
  })

  for i in 1..gaze.size {
    at = gaze[i].at
    is_bent = gaze[i].facing != gaze[i - 1].facing
    is_free = today.tiles.at(at) is :street | :puddle(_)
      and not today.crowd.any(person => person.takes_up(at))
    for stranger in strangers {
      if is_bent and stranger.mirror?.at == at { return true }
      if is_free and stranger.pose.at.next(stranger.pose.facing) == at { return true }
    }
  }

  false
}

// Checks what the sidebar says of a call against what one does, and returns the words that it used.
fn check_call(before: Day) -> Text? {
  shown = sidebar.text_for(before)
  advice = ["too far to hear", "would meet your eye", "greeted today", "may cut in", "g will greet"]
  said = advice.filter(words => shown.contains(words))
  gazed_at = walker_at_end_of_gaze(before) else {
    expect said.is_empty()
    return none
  }

  name = gazed_at.name
  expect shown.contains(name) and said.size == 1
  var after = copy before
  after.play(:call)
  if gazed_at.pose.at.distance(before.basilisk.at) > 10 {
    expect said[0] == "too far to hear" and not after.news.has(:greeted(name))
  } else if has_stranger_crossed_gaze(before, after) {
    expect said[0] != "too far to hear" and said[0] != "g will greet"
  } else if after.victims.has(name) {
    expect said[0] == "would meet your eye" and after.news.has(:greeted_nobody)
  } else {
    offer = if could_stranger_cross_gaze(before) { "may cut in" } else { "g will greet" }
    expect said[0] == if before.hellos().has(name) { "greeted today" } else { offer }
    expect after.news.has(:greeted(name)) and after.hellos().has(name)
    expect after.victims == before.victims
  }

  Text(said[0])
}

test "anywhere in a crowd, the sidebar names the walker in her gaze and says what a call will do" {
  var rng = random.new(each(0..3)), kinds_seen = Set<Text>()
  for _ in 0..400 {
    (seed, place, beat) = (u64(rng.below(1000)), u16(rng.below(1000)), u8(rng.below(evening)))
    var today = day_in_crowd(seed, place, Direction.all[rng.below(4)], beat)
    for _ in 0..2 {
      if today.is_over { break }
      kinds_seen.add(check_call(today) else break)
      today.play(:call)
    }
  }

  expect kinds_seen.size == 4
}

// The same day, for each way that Ida could be walking near her gaze, with a mirror or without.
fn with_passer_by(today: Day) -> List<Day> {
  (gaze, taken) = (today.gaze(), today.taken_squares())
  free = grid.spots.filter(spot => town.dry.at(spot).is_street() and not taken.has(spot))
  var days = List<Day>()
  for at in free.filter(spot => gaze.any(ray => ray.at.distance(spot) <= 1)) {
    var mirrors: List<Mirror?> = [none]
    for beside in free.filter(spot => spot.distance(at) == 1) {
      for slant in grid.Slant.all { mirrors.push(Mirror { at: beside, slant }) }
    }

    for mirror in mirrors {
      for facing in Direction.all {
        var tried = Day { ..today, rng: random.new(days.size) }
        tried.crowd.push(Person { name: "Ida", initial: 'I', pose: Pose { at, facing }, mirror })
        tried.petrify()
        days.push(tried)
      }
    }
  }

  days
}

test "whoever else is about, a hello that the sidebar promises comes, and nobody turns to stone" {
  days = with_passer_by(each(day_with_long_gaze(), day_with_porter(10)))
  said = days.filter_map(check_call)
  expect said.has("g will greet") and said.has("may cut in")
}
