import ../grid { pose }
import ../noise { Sound }
import ../view { Player, bell_warning, news_lines, screen_of }

const bell_rings = "BONG! The whole town turns to the belfry."

test "the bell creaks, and a beat later the whole town turns to it" {
  var today = busy_day(1)
  while not today.news.has(:bell_creaked) { today.play(:wait) }
  today.play(:wait)
  expect clock_time(today.beat) == "11:00"
  expect today.crowd.all(person => person.pose.facing == person.pose.at.direction_to(town.belfry))
}

test "she isn't warned of a bell that has already rung" {
  var today = quiet_day()
  today.beat = beats_per_hour - 2
  today.play_all([:toggle_eyes, :step(:north)])
  expect today.news == [:heard(Noise { sound: :bell, at: town.belfry })]
}

test "the bell's warning isn't pushed off the screen by a splash, a sneeze and a bark" {
  var today = day_with_gus(pose(24, 12, :north), pose(20, 12, :north))
  add_puddle(edit today, Spot { x: 23, y: 12 })
  today.beat = 27
  play_hearing(edit today, :step(:west), [:splash, :sneeze, :bark])
  screen = screen_of(today)
  expect screen.contains("10:58") and news_lines(screen).has(bell_warning)
}

test "a bump or getting past doesn't hide the bell's warning, which shows only at two minutes to" {
  // Her slow step ends at 10:56, 10:58, 11:00, 11:58 or 17:58.
  beat = each(26, 27, 28, 57, 237)
  var today = day_with_gus(pose(24, 12, :north), pose(23, 12, :north))
  add_puddle(edit today, Spot { x: 23, y: 12 })
  for sound in [Sound.yelp, :splash] {
    today.beat = beat
    play_hearing(edit today, :step(:west), [sound, :sneeze, :bark])
    screen = screen_of(today)
    expect news_lines(screen).has(bell_warning) == screen.contains(":58")
  }
}

test "a bump, a bark and a yelp don't hide the bell at the end of a slow step" {
  var player = Player(:thursday, 13)
  screen = player.press("ewwdddddddd        w").text()
  expect screen.contains("11:00")
  expect news_lines(screen)
    == ["You bump into Edwin, and apologize.", bell_rings, "WOOF! The dog barks, to the east."]
}

test "however many noises come before the bell or after it, its line is on the screen" (
  before: List<Noise>,
  after: List<Noise>,
) {
  bell = Noise { sound: :bell, at: town.belfry }
  others = [Event.bumped("Gus"), :lost_thread(:bakery)]
  var today = day_with_gus(pose(24, 12, :north), pose(20, 12, :north))
  today.news = others[..each(0..=2)] + (before + [bell] + after).map(made => Event.heard(made))
  expect news_lines(screen_of(today)).has(bell_rings)
}

test "whatever she's doing with shut eyes, the news tells her of the bell just when it rings" (
  seed: u64,
  keeps_keeper_waiting: Bool,
  is_second_try: Bool,
) {
  // She's by the dog, and Gus is in a puddle beside her.
  var start = day_with_gus(pose(24, 12, :north), pose(23, 12, :north))
  add_puddle(edit start, Spot { x: 23, y: 12 })
  if is_second_try { start.play(:step(:west)) }
  if keeps_keeper_waiting { try_patience(edit start) }
  start.rng = random.new(seed)
  for beat in 27..=30 {
    for action in [Action.step(:west), :step(:east), :wait, :call] {
      var today = copy start
      today.beat = beat
      today.play(action)
      expect news_lines(screen_of(today)).has(bell_rings) == (beat < 30 <= today.beat)
    }
  }
}

test "the cuckoo calls every ten minutes, and is news even from the first half of a slow step" {
  cuckoo: List<Text> = ["CUCKOO! goes Mr Cogg's clock.", "", ""]
  var player = Player()
  screen = player.read_after("ew{"d".repeat(10)}s")
  expect screen.basilisk.at == Spot { x: 23, y: 14 } and screen.clock() == "10:48"
  expect news_lines(screen.text) == cuckoo
  expect news_lines(player.press("   ").text()) == ["", "", ""]
  later = player.read_after(" ")
  expect later.clock() == "10:56" and news_lines(later.text) == cuckoo
}
