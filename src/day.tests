import ./grid { Column, Row, pose, squares_apart }
import ./memory { Figure }
import ./noise { Sound }

// A dry day with nobody in the streets.
fn quiet_day() -> Day { Day.new(Plan { hellos_wanted: 1 }, Memory(), random.new(1)) }

// A crowded day, with her out in the square. She got there with her eyes shut, so nobody is stone.
// She has an errand, so that a random step onto her doorstep doesn't end the day.
fn busy_day(seed: i128) -> Day {
  plan = Plan { errands: [Errand(:hats, "hat", "One.")], walkers: 18, porters: 6, puddles: 20 }
  var today = Day.new(plan, Memory(), random.new(seed))
  today.play_all([:toggle_eyes, :step(:north), :step(:north)])
  today
}

// A crowded day, with her on some street at some time, and with any statues that her arrival made.
pub fn day_in_crowd(seed: u64, place: u16, facing: Direction, beat: u8) -> Day {
  var today = busy_day(seed)
  taken = today.taken_squares()
  free = grid.spots.filter(spot => town.dry.at(spot).is_street() and not taken.has(spot))
  today.basilisk = Pose { at: free[Int(place) % free.size], facing }
  today.beat = Int(beat) % evening
  today.play_all([:toggle_eyes, :face(facing.opposite()), :face(facing)])
  today
}

// She has her eyes shut, and Gus is standing still.
pub fn day_with_gus(hers: Pose, his: Pose) -> Day {
  var today = quiet_day()
  today.play(:toggle_eyes)
  today.basilisk = hers
  add_walker(edit today, "Gus", his)
  today
}

// Her eyes are open, and the window at (9, 11) turns her gaze south, onto Gus's back.
pub fn day_at_window(row: Row = 13) -> Day {
  var today = day_with_gus(pose(11, 11, :west), pose(9, row, :south))
  today.play(:toggle_eyes)
  today
}

// She's on the mat, and Mrs Bloomer will look north, south, west, west, south, east and east.
pub fn day_at_bakery(facing: Direction) -> Day {
  buns = Errand(:bakery, "buns", "One.\nTwo.\nThree.")
  var today = Day.new(Plan { errands: [buns] }, Memory(), random.new(1))
  today.basilisk = Pose { at: Shop.bakery.mat, facing }
  today
}

// She's facing north with open eyes, and this walker is standing still.
pub fn day_watching(x: Column, y: Row, name: Str, theirs: Pose) -> Day {
  var today = quiet_day()
  today.basilisk = pose(x, y, :north)
  add_walker(edit today, name, theirs)
  today.look()
  today
}

// She has waited at (14, 12), and Gus has sneezed at (17, 12).
pub fn day_after_sneeze() -> Day {
  var today = day_watching(14, 12, "Gus", pose(17, 12, :east))
  play_hearing(edit today, :wait, [:sneeze])
  today
}

// She's on the post office's mat on a Friday, and looking out of its door at Lottie, whose
// footsteps she can hear. There's a statue in town, too.
pub fn day_with_full_sidebar(list: [Errand]) -> Day {
  var today = quiet_day()
  (today.errands, today.basilisk) = (copy list, Pose { at: Shop.post.mat, facing: :north })
  (today.victims, today.greeted) = (["Gus"], ["Ida"])
  add_walker(edit today, "Lottie", pose(3, 13, :north))
  today
}

fn Day.named(self, name: Str) -> edit Person {
  @crowd.first_where(person => person.name == name) else panic("nobody has that name")
}

pub fn edit_walker(edit today: Day, name: Str, change: fn(edit Person)) {
  change(edit today.named(name))
}

pub fn add_walker(edit today: Day, name: Str, at: Pose, mirror: Mirror? = none) {
  today.crowd.push(Person { name, initial: Char(name[0]), pose: at, mirror, pause: evening })
}

// Puts her before the window with this walker in it, in place of any earlier one.
pub fn show_in_window(edit today: Day, name: Str) {
  in_window = pose(9, 13, :south)
  today.crowd.retain(person => person.name != name and person.pose.at != in_window.at)
  add_walker(edit today, name, in_window)
  today.basilisk = pose(11, 11, :west)
}

// Stands this walker just to the south of her, and facing her.
pub fn stand_beside_her(edit today: Day, name: Str) {
  today.crowd.retain(person => person.name != name)
  add_walker(edit today, name, pose(today.basilisk.at.x, today.basilisk.at.y + 1, :north))
}

// Takes away the walkers and the puddles.
pub fn clear_streets(edit today: Day) {
  today.crowd.retain(person => person.shop is not none)
  today.tiles = town.dry
}

pub fn add_puddle(edit today: Day, at: Spot) { today.tiles.set(at, :puddle(:rising)) }

// She has left a keeper waiting for as long as they will.
pub fn try_patience(edit today: Day) {
  var errand = Errand(:bakery, "buns", "One.\nTwo.")
  _ = errand.hear_line()
  _ = errand.neglect(errands.patience)
  today.errands = [errand]
}

pub fn set_clock(edit today: Day, beat: Size) { today.beat = beat }

pub fn set_luck(edit today: Day, seed: u64) { today.rng = random.new(seed) }

pub fn set_news(edit today: Day, news: [Event]) { today.news = copy news }

pub fn set_errands(edit today: Day, list: [Errand]) { today.errands = copy list }

pub fn set_basilisk(edit today: Day, hers: Pose) { today.basilisk = hers }

pub fn set_record(edit today: Day, greeted: [Text], victims: [Text]) {
  (today.greeted, today.victims) = (copy greeted, copy victims)
}

fn Day.play_all(edit self, actions: [Action]) {
  for action in actions { @play(action) }
}

// Gives her whatever luck it takes for this move, if it's her next, to come out as wanted.
fn Day.find_luck(edit self, action: Action, is_wanted: fn(Day) -> Bool) {
  for seed in 0..1000 {
    @rng = random.new(seed)
    var tried = copy self
    tried.play(action)
    if is_wanted(tried) { return }
  }

  panic("that move can't come out so")
}

fn Day.has_heard(self, sound: Sound) -> Bool {
  @news.any(event => event is :heard(made) and made.sound == sound)
}

// Plays a move in which she hears all of these sounds.
pub fn play_hearing(edit today: Day, action: Action, sounds: [Sound]) {
  today.find_luck(action, tried => sounds.all(sound => tried.has_heard(sound)))
  today.play(action)
}

pub fn is_same_town(one: Day, other: Day) -> Bool {
  one.crowd == other.crowd and one.tiles == other.tiles
}

// Where everyone is, what has just happened and what she has to show for the day.
pub fn describe(today: Day) -> Text {
  crowd = today.crowd.map(person => {
    (person.name, person.pose, person.is_stone, person.mirror?.at else person.pose.at)
  })

  lines_heard = today.errands.map(errand => errand.lines_heard)
  "{today.beat} {today.basilisk} {crowd} {today.news} {today.memory.figures} {lines_heard}\n"
}

test "walkers keep to the streets unless she moves them, and no two things share a square" (
  seed: u64,
  actions: List<Action>,
) {
  var today = busy_day(seed), passed = Set<Text>()
  for action in actions {
    today.play(action)
    taken = today.taken_squares()
    expect Set.of(taken).size == taken.size

    // She can shuffle a statue into a doorway, or leave someone there who has let her by.
    for person in today.crowd {
      if not person.is_walking() or today.victims.has(person.name) { continue }
      if today.news.has(:gave_way(person.name)) { passed.add(person.name) }
      for spot in taken.filter(spot => person.takes_up(spot)) {
        tile = today.tiles.at(spot)
        expect tile.is_street() or (passed.has(person.name) and tile is :door | :home)
      }
    }
  }
}

test "the townspeople go on moving while her eyes are shut, and her memory doesn't" {
  var today = busy_day(each(0..10))
  (before, last_seen) = (today.crowd, today.memory)
  var moved = Set<Char>()
  for _ in 0..20 {
    today.play(:wait)
    for i, person in today.crowd {
      if person.pose.at != before[i].pose.at { moved.add(person.initial) }
    }
  }

  expect today.crowd.all(person => moved.has(person.initial) == (person.shop is none))
  expect today.memory == last_seen
}

test "the town does just the same whether her eyes are shut or open" (
  seed: u64,
  moves: [Direction?; 20],
) {
  var blind = busy_day(seed)
  for step in moves {
    // Her twin has open eyes that turn nobody to stone, and marks time while a blind step drags on.
    var twin = Day { ..blind, has_eyes_open: true }
    action: Action = if step is some(way) { :step(way) } else { :wait }
    blind.play(action)
    twin.act(action)
    if twin.beat < blind.beat { twin.pass_beat(:stepping) }
    expect blind.crowd == twin.crowd and blind.basilisk == twin.basilisk
  }
}

test "the news names each new victim, and says whether it was by reflection" {
  var rng = random.new(1), kinds_seen = Set<Bool>()
  for seed in 0..5 {
    var today = busy_day(seed)
    today.play(:toggle_eyes)
    while not today.is_over {
      way = Direction.all[rng.below(4)]
      today.news.clear()
      earlier = today.victims.size
      today.play(if rng.below(2) == 0 { :face(way) } else { :step(way) })

      is_bent = today.gaze().any(ray => today.scene().optic(ray.at) is :reflecting(_))
      expect today.news.filter(event => event is :petrified(_, _))
        == today.victims[earlier..].map(name => Event.petrified(name, is_bent))

      if today.victims.size > earlier { kinds_seen.add(is_bent) }
    }
  }

  expect kinds_seen.size == 2
}

test "eyes that meet in a window turn him to stone, whichever end she's at" {
  ends = [pose(1, 9, :north), pose(7, 5, :west)]
  hers = each(0, 1)
  var today = day_with_gus(ends[hers], ends[1 - hers])
  today.play(:wait)
  expect not today.named("Gus").is_stone
  today.play(:toggle_eyes)
  expect today.named("Gus").is_stone and today.news == [:petrified("Gus", true)]
  expect today.victims == ["Gus"]
}

test "she can look at him, or he at her, so long as they don't both" {
  (hers, his) = (each(Direction.all), each(Direction.all))
  var today = day_with_gus(pose(5, 12, hers), pose(9, 12, his))
  today.play(:toggle_eyes)
  expect today.named("Gus").is_stone == (hers is :east and his is :west)
}

test "a mirror that's being carried past can catch a bystander" {
  var today = day_with_gus(pose(5, 12, :east), pose(10, 8, :south))
  mirror = sight.Mirror { at: Spot { x: 10, y: 12 }, slant: :rising }
  add_walker(edit today, "Ida", pose(10, 13, :west), mirror)
  today.play(:toggle_eyes)
  expect today.news == [:petrified("Gus", true)]
}

test "a statue stands until evening, and then wakes" {
  var today = day_with_gus(pose(5, 12, :east), pose(9, 12, :west))
  today.named("Gus").pause = 0
  today.play_all([:toggle_eyes, :face(:south)])
  while not today.is_over {
    expect today.named("Gus").is_stone and today.named("Gus").pose == pose(9, 12, :west)
    today.play(:wait)
  }

  expect today.beat == evening and not today.named("Gus").is_stone and today.victims == ["Gus"]
}

test "she sees what a turn brings into view, with no time passing" {
  var today = day_with_gus(pose(9, 12, :north), pose(9, 13, :east))
  today.play(:toggle_eyes)
  expect not today.memory.figures.any(figure => figure.initial == 'G')
  today.play(:face(:east))
  expect today.memory.figures.has(Figure {
    initial: 'G',
    at: today.named("Gus").pose.at,
    shape: :person(:east),
  })
}

test "if she's watching a statue at evening, she sees it wake" {
  var today = day_with_gus(pose(5, 12, :east), pose(9, 12, :west))
  today.play(:toggle_eyes)
  expect today.memory.figures.any(figure => figure.shape is :statue)
  while not today.is_over { today.play(:wait) }
  expect today.memory.figures.has(Figure {
    initial: 'G',
    at: today.named("Gus").pose.at,
    shape: :person(:west),
  })
}

test "meeting a statue's eye again doesn't make another victim" {
  var today = day_with_gus(pose(5, 12, :east), pose(9, 12, :west))
  today.play_all([:toggle_eyes, :wait, :face(:north), :face(:east)])
  expect today.victims == ["Gus"] and not today.news.any(event => event is :petrified(_, _))
}

test "a splash turns him round, into her gaze" {
  var today = day_with_gus(pose(5, 12, :east), pose(9, 12, :east))
  today.tiles.set(Spot { x: 7, y: 12 }, :puddle(:rising))
  today.play_all([:toggle_eyes, :step(:east)])
  expect not today.named("Gus").is_stone
  today.play(:step(:east))
  expect today.named("Gus").is_stone and today.news.has(:petrified("Gus", false))
}

test "the news stays up while she turns, and goes when time passes" {
  var today = day_at_bakery(:north)
  today.play_all([:wait, :face(:south), :toggle_eyes])
  expect today.news == [:said(:bakery, "One.")]
  today.play(:wait)
  expect today.news.is_empty()
}
