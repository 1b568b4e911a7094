import ../grid { Column, Row, pose, squares_apart }
import ../screen_reader { map_cells }
import ../story
import ../view { bell_warning, gus_answers, news_lines, nobody_answers, player_at, screen_of }
import ../wording

test "a call turns every walker within ten squares to her, and no keeper or statue" (
  seed: u64,
  place: u16,
  facing: Direction,
  beat: u8,
) {
  var before = day_in_crowd(seed, place, facing, beat)
  before.play(:toggle_eyes)
  var called = copy before, waited = copy before
  called.play(:call)
  waited.play(:wait)
  expect called.beat == before.beat + 1 and called.basilisk == before.basilisk
  for i, person in before.crowd {
    if not person.is_walking() {
      expect called.crowd[i] == waited.crowd[i]
    } else if squares_apart(person.pose.at, before.basilisk.at) <= 10 {
      toward_her = Pose { ..person.pose, facing: person.pose.at.direction_to(before.basilisk.at) }
      expect called.crowd[i] == Person { ..person, pose: toward_her, pause: 1 }
    }
  }
}

test "a walker who's too far to hear a call does just as he would for a wait" {
  var called = day_with_gus(pose(8, 12, :east), pose(18, 13, each(Direction.all)))
  (called.rng, called.beat) = (random.new(each(0..10)), each(0, beats_per_hour - 1))
  called.named("Gus").pause = 0
  var waited = copy called
  called.play(:call)
  waited.play(:wait)
  expect called.crowd == waited.crowd
}

test "she greets a walker in a window, and he answers every time but counts once" {
  var today = day_at_window()
  for beat in 1..=2 {
    today.play(:call)
    expect today.beat == beat and today.named("Gus").pose == pose(9, 13, :east)
    expect today.news.has(:greeted("Gus")) and not today.news.has(:greeted_nobody)
    expect today.hellos() == ["Gus"]
  }
}

test "a call that turns a walker to face her in a window turns him to stone, and doesn't greet him" {
  var today = day_at_window(14)
  today.play(:call)
  expect today.named("Gus").pose == pose(9, 14, :north) and today.named("Gus").is_stone
  expect today.greeted.is_empty()
}

test "no move but a call greets the walker in her gaze" {
  var today = day_at_window()
  today.play_all([:wait, :step(:west), :toggle_eyes, :toggle_eyes, :face(:west)])
  expect today.hellos().is_empty() and not today.news.has(:greeted_nobody)
}

test "a call that ends at six still greets a walker, unless it turns him to stone" {
  row = each<Row>(13, 14)
  var today = day_at_window(row)
  today.beat = evening - 1
  today.play(:call)
  expect today.is_over and today.hellos().size == if row == 13 { 1 } else { 0 }
  expect today.news.has(:greeted_nobody) == (row == 14)
  expect today.walker_in_gaze() is none
}

test "someone who strolls into earshot during a call didn't hear it" {
  var arrivals = 0
  for seed in 0..10 {
    // He's eleven squares off, and about to step into her gaze.
    var today = day_with_gus(pose(8, 12, :east), pose(18, 13, :north))
    today.rng = random.new(seed)
    today.named("Gus").pause = 0
    today.play_all([:toggle_eyes, :call])
    if today.named("Gus").pose == pose(18, 12, :north) { arrivals += 1 }
    expect today.hellos().is_empty() and today.news.has(:greeted_nobody)
  }

  expect arrivals > 0
}

test "a carried mirror isn't its porter, but she can greet someone in it" {
  var today = day_with_gus(pose(5, 12, :east), pose(each<Column>(10, 11), 11, :north))
  is_in_mirror = today.named("Gus").pose.at.x == 10
  mirror = Mirror { at: Spot { x: 10, y: 12 }, slant: :rising }
  add_walker(edit today, "Ida", pose(10, 13, :south), mirror)
  today.play_all([:toggle_eyes, :call])
  expect today.hellos().has("Gus") == is_in_mirror and not today.hellos().has("Ida")
}

test "she can't greet a keeper or a statue" {
  var at_bakery = day_at_bakery(:north)
  at_bakery.play(:call)
  expect at_bakery.hellos().is_empty() and at_bakery.news.has(:greeted_nobody)

  var today = day_at_window()
  today.named("Gus").is_stone = true
  today.play(:call)
  expect today.greeted.is_empty() and today.news.has(:greeted_nobody)
}

test "turning someone to stone takes back her hello to them, and no other" {
  var today = day_at_window()
  for name in ["Ida", "Gus"] {
    show_in_window(edit today, name)
    today.play(:call)
  }

  expect today.hellos() == ["Ida", "Gus"]
  stand_beside_her(edit today, "Ida")
  today.play(:face(:south))
  expect today.victims == ["Ida"] and today.hellos() == ["Gus"]
}

test "with her eyes shut, a call greets nobody and leaves the map as it was" {
  var player = player_at(day_at_window())
  before = player.press("e")
  after = player.press("g")
  expect map_cells(after) == map_cells(before)
  expect not before.text().contains("Gus") and not after.text().contains("Gus")
  expect news_lines(after.text()).has(nobody_answers) and player.today().hellos().is_empty()
  expect player.read_after("e").marks.at(Spot { x: 9, y: 13 }) == :figure('G', :person(:east))
}

test "nothing that a call brings pushes its outcome, an alarm or the bell's warning off the screen" {
  // Gus answers from one row, and turns to stone on the next. The call ends at 10:58 or 11:00.
  (row, beat, loses_thread) = (each<Row>(13, 14), each(28, 29), each(false, true))
  var today = day_at_window(row)
  today.beat = beat
  if loses_thread { try_patience(edit today) }
  play_hearing(edit today, :call, [:sneeze])
  shown = news_lines(screen_of(today)).join(" ")
  expect shown.contains(gus_answers) == (row == 13)
  expect shown.count(nobody_answers) == if row == 14 { 1 } else { 0 }
  expect shown.contains("You meet Gus's eye") == (row == 14)
  expect shown.contains("You weren't attending") == loses_thread
  expect shown.contains(bell_warning) == (beat == 28)
}

test "every walker has an answer of their own, and it fits on the screen" {
  var rng = random.new(1)
  names = people.scatter(18, 0, [], edit rng).map(person => person.name)
  expect Set.of(names.map(name => Text(story.answer(name)))).size == names.size
  expect names.all(name => view.fits_on_a_row(wording.event_text(:greeted(name), town.home)))
}
