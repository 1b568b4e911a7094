import crc
import ./careful_player
import ./grid { Column, Direction, Row, Spot, pose }
import ./screen_reader { Screen }
import ./shops
import ./town
import ./view { Player }

// A game that's in the middle of this day.
pub fn week_at(take today: Day) -> Week { Week { seed: 1, weekday: :monday, today } }

pub fn edit_today(edit game: Week, change: fn(edit Day)) { change(edit game.today) }

fn Week.play_carefully(edit self, is_sociable: Bool = true) {
  for action in careful_player.next_actions(@today, is_sociable) { @play(action) }
}

test "a careful player can earn every star" {
  var week = Week(u32(each(0..10)), each(Weekday.all))
  while not week.today.is_over { week.play_carefully() }
  expect week.stars.get(week.weekday) == stars_per_day
}

test "nobody is in her gaze when the day begins" (seed: u32, weekday: Weekday) {
  var week = Week(seed, weekday)
  week.play(:face(:north))
  expect week.today.news.is_empty()
}

// On these days, the first puddles to fall lead from her doorstep into the hat shop.
test "the day's first step doesn't turn a keeper across town to stone" {
  (seed, weekday) = each<(u32, Weekday)>((370, :tuesday), (647, :friday))
  var week = Week(seed, weekday)
  week.play(:step(:north))
  expect not week.today.victims.has(shops.Shop.hats.keeper)
}

test "a day spent at home earns nothing, and one errand done harmlessly earns a star" {
  var week = Week(1, :monday)
  goes_out = each(false, true)
  while goes_out and not week.today.errands.any(errand => errand.is_done()) {
    week.play_carefully(is_sociable: false)
  }

  week.play(:toggle_eyes)
  while not week.today.is_over { week.play(:wait) }
  expect week.stars.get(:monday) == if goes_out { 1 } else { 0 }
}

test "a day tried again starts as it did, and its stars replace the last try's" {
  var week = Week(1, :tuesday), first_try = Week(1, :tuesday)
  while not week.today.is_over { week.play_carefully() }
  week.begin(:tuesday)
  expect week.stars.get(:tuesday) == 4
  while not week.today.is_over {
    week.play(:wait)
    first_try.play(:wait)
    expect week.today.gaze() == first_try.today.gaze() and week.today.news == first_try.today.news
  }

  expect week.stars.get(:tuesday) == 0
}

test "a bump doesn't count as a first try on a new day" {
  var week = Week(1, :friday)
  for _ in 0..2 {
    // She waits at home until somebody is just outside.
    week.play(:toggle_eyes)
    loop {
      var tried = copy week.today
      tried.play(:step(:north))
      if tried.news.any(event => event is :bumped(_) | :gave_way(_)) { break }
      expect not week.today.is_over
      week.play(:wait)
    }

    week.play(:step(:north))
    expect week.today.news.any(event => event is :bumped(_))
    week.begin(:friday)
  }
}

test "on a new morning she remembers the streets, but not where walkers were" {
  var week = Week(1, :monday)
  for _ in 0..30 { week.play_carefully() }
  week.begin(:tuesday)
  newcomer = Week(1, :tuesday)
  expect week.today.memory.figures.filter(figure => town.dry.at(figure.at) is not :floor)
    == newcomer.today.memory.figures
  expect week.today.memory.tiles.at(shops.Shop.post.mat) == :mat
  expect newcomer.today.memory.tiles.at(shops.Shop.post.mat) is none
}

type Doing = visit(shops.Shop, Direction) | play(Action) | sleep | try_again

test "whatever she does, a keeper's square that she has seen never looks empty" (
  seed: u32,
  doings: [Doing; 30],
) {
  var week = Week(seed, :monday)
  for doing in doings {
    match doing {
      :visit(shop, facing) => {
        day.set_basilisk(edit week.today, grid.Pose { at: shop.mat, facing })
        week.play(:wait)
      }
      :play(action) => week.play(action)
      :sleep => week.begin(week.tomorrow() else continue)
      :try_again => week.begin(week.weekday)
    }

    memory = week.today.memory
    for shop in shops.Shop.all {
      shown = memory.figures.filter(figure => figure.at == shop.keeper_at)
      expect shown.size == if memory.tiles.at(shop.keeper_at) is none { 0 } else { 1 }
      for keeper in shown {
        expect keeper.initial == Char(shop.sign[0])
        expect keeper.shape is :person(_) or week.today.victims.has(shop.keeper)
      }
    }
  }
}

// What a square of the map shows, which she has to be remembering and not seeing.
fn Screen.memory_at(self, x: Column, y: Row) -> Text {
  expect @is_dim.at(Spot { x, y })
  @text_at(Spot { x, y })
}

test "at a second try she remembers Miss Tansy, but not Ida, or a keeper that she has never seen" {
  var player = Player(:monday, 2)
  expect player.read_after("wwaaaaaaaa").marks.at(Spot { x: 3, y: 12 }) is :figure('I', _)
  morning = player.read_after("qr\r")
  expect morning.memory_at(4, 8) == "T↑" and morning.text_at(Spot { x: 3, y: 12 }) == "· "
  expect morning.marks.at(shops.Shop.bakery.keeper_at) is :unseen
  expect player.read_after("ewwaaaaaaaaa  e").memory_at(4, 8) == "T↑"
}

test "a keeper that she last saw as a statue is remembered awake, and facing as they do at ten" {
  var player = Player(:monday, 2)
  statue = player.read_after("wwaaaaaaaaqr\rewwaaaaaaaaa  ed")
  expect statue.marks.at(Spot { x: 4, y: 8 }) == :figure('T', :statue)
  expect player.read_after("qr\r").memory_at(4, 8) == "T←"
}

test "she remembers Mr Penny as she last saw him, night after night" {
  var player = Player()
  player.edit_today((edit today) => { day.set_basilisk(edit today, pose(3, 15, :east)) })

  expect player.read_after("  ").text_at(Spot { x: 3, y: 17 }) == "P→"
  for weekday in [Weekday.tuesday, :wednesday] {
    _ = player.skip_to_evening()
    morning = player.read_after("\r\r")
    expect morning.text.contains("{weekday.title} 10:00") and morning.memory_at(3, 17) == "P→"
  }
}

test "a hello that's taken back earns no star" {
  var week = Week(1, :monday)
  while not week.today.errands.any(errand => errand.is_done()) {
    week.play_carefully(is_sociable: false)
  }

  day.clear_streets(edit week.today)
  day.show_in_window(edit week.today, "Gus")
  if not week.today.has_eyes_open { week.play(:toggle_eyes) }
  week.play(:call)

  // Either victim costs her the star for kindness.
  victim = each("Gus", "Ida")
  day.stand_beside_her(edit week.today, victim)
  for action in [Action.face(:south), :toggle_eyes] { week.play(action) }
  while not week.today.is_over { week.play(:wait) }
  expect week.stars.get(:monday) == if victim == "Gus" { 0 } else { 1 }
}

// A checksum of all that happens in a day of random moves.
fn course_of_day(seed: u32, weekday: Weekday) -> u32 {
  moves = Direction.all.map(way => Action.step(way))
    + Direction.all.map(way => Action.face(way))
    + [Action.toggle_eyes, :wait, :call]
  var week = Week(seed, weekday), rng = random.new(seed), course = ""
  while not week.today.is_over {
    week.play(moves[rng.below(moves.size)])
    course.add(day.describe(week.today))
  }

  crc.crc32(0, course)
}

// Only a change to the town's rules may alter these checksums.
test "the same seed and the same moves give the same day as they always have" {
  expect Weekday.all.map(weekday => course_of_day(7, weekday))
    == [3172070997, 4058000237, 282807671, 2085271416, 123340303]
}

test "a new day, or a second try at one, starts with no flags" {
  var week = week_at(day.day_after_sneeze())
  expect week.today.flags.size == 1
  week.begin(each<Weekday>(:monday, :tuesday))
  expect week.today.flags.is_empty()
}
