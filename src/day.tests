// Helpers that set up a day for a test. They're here because they need the day's private fields.
// The tests in day/ can use them all, and tests elsewhere those that are `pub`.
import ./grid { Column, Row, pose }
import ./noise { Sound }

// A dry day with nobody in the streets.
fn quiet_day() -> Day { Day.new(Plan { hellos_wanted: 1 }, Memory(), random.new(1)) }

// A crowded day, with her out in the square. She got there with her eyes shut, so nobody is stone.
// She has an errand, so that a random step onto her doorstep doesn't end the day.
fn busy_day(seed: i128) -> Day {
  plan = Plan { errands: [Errand(:hats, "hat", "One.")], walkers: 18, porters: 6, puddles: 20 }
  var today = Day.new(plan, Memory(), random.new(seed))
  today.play_all([:toggle_eyes, :step(:north), :step(:north)])
  today
}

// A crowded day, with her on some street at some time, and with any statues that her arrival made.
fn day_in_crowd(seed: u64, place: u16, facing: Direction, beat: u8) -> Day {
  var today = busy_day(seed)
  taken = today.taken_squares()
  free = grid.spots.filter(spot => town.dry.at(spot).is_street() and not taken.has(spot))
  today.basilisk = Pose { at: free[Int(place) % free.size], facing }
  today.beat = Int(beat) % evening
  today.play_all([:toggle_eyes, :face(facing.opposite()), :face(facing)])
  today
}

// She has her eyes shut, and Gus is standing still.
fn day_with_gus(hers: Pose, his: Pose) -> Day {
  var today = quiet_day()
  today.play(:toggle_eyes)
  today.basilisk = hers
  add_walker(edit today, "Gus", his)
  today
}

// Her eyes are open, and the window at (9, 11) turns her gaze south, onto Gus's back.
pub fn day_at_window(row: Row = 13) -> Day {
  var today = day_with_gus(pose(11, 11, :west), pose(9, row, :south))
  today.play(:toggle_eyes)
  today
}

// She's on the mat, and Mrs Bloomer will look north, south, west, west, south, east and east.
pub fn day_at_bakery(facing: Direction) -> Day {
  buns = Errand(:bakery, "buns", "One.\nTwo.\nThree.")
  var today = Day.new(Plan { errands: [buns] }, Memory(), random.new(1))
  today.basilisk = Pose { at: Shop.bakery.mat, facing }
  today
}

// She's facing north with open eyes, and this walker is standing still.
fn day_watching(x: Column, y: Row, name: Str, theirs: Pose) -> Day {
  var today = quiet_day()
  today.basilisk = pose(x, y, :north)
  add_walker(edit today, name, theirs)
  today.look()
  today
}

// She has waited at (14, 12), and Gus has sneezed at (17, 12).
pub fn day_after_sneeze() -> Day {
  var today = day_watching(14, 12, "Gus", pose(17, 12, :east))
  play_hearing(edit today, :wait, [:sneeze])
  today
}

// She's on the post office's mat on a Friday, and looking out of its door at Lottie, whose
// footsteps she can hear. There's a statue in town, too.
pub fn day_with_full_sidebar(list: [Errand]) -> Day {
  var today = quiet_day()
  (today.errands, today.basilisk) = (copy list, Pose { at: Shop.post.mat, facing: :north })
  (today.victims, today.greeted) = (["Gus"], ["Ida"])
  add_walker(edit today, "Lottie", pose(3, 13, :north))
  today
}

fn Day.named(self, name: Str) -> edit Person {
  @crowd.first_where(person => person.name == name) else panic("nobody has that name")
}

fn add_walker(edit today: Day, name: Str, at: Pose, mirror: Mirror? = none) {
  today.crowd.push(Person { name, initial: Char(name[0]), pose: at, mirror, pause: evening })
}

// Puts her before the window with this walker in it, in place of any earlier one.
pub fn show_in_window(edit today: Day, name: Str) {
  in_window = pose(9, 13, :south)
  today.crowd.retain(person => person.name != name and person.pose.at != in_window.at)
  add_walker(edit today, name, in_window)
  today.basilisk = pose(11, 11, :west)
}

// Stands this walker just to the south of her, and facing her.
pub fn stand_beside_her(edit today: Day, name: Str) {
  today.crowd.retain(person => person.name != name)
  add_walker(edit today, name, pose(today.basilisk.at.x, today.basilisk.at.y + 1, :north))
}

// Takes away the walkers and the puddles.
pub fn clear_streets(edit today: Day) {
  today.crowd.retain(person => person.shop is not none)
  today.tiles = town.dry
}

fn add_puddle(edit today: Day, at: Spot) { today.tiles.set(at, :puddle(:rising)) }

// She has left a keeper waiting for as long as they will.
fn try_patience(edit today: Day) {
  var errand = Errand(:bakery, "buns", "One.\nTwo.")
  _ = errand.hear_line()
  _ = errand.neglect(errands.patience)
  today.errands = [errand]
}

pub fn set_clock(edit today: Day, beat: Size) { today.beat = beat }

pub fn set_errands(edit today: Day, list: [Errand]) { today.errands = copy list }

pub fn set_basilisk(edit today: Day, hers: Pose) { today.basilisk = hers }

pub fn set_record(edit today: Day, greeted: [Text], victims: [Text]) {
  (today.greeted, today.victims) = (copy greeted, copy victims)
}

fn Day.play_all(edit self, actions: [Action]) {
  for action in actions { @play(action) }
}

// Gives her whatever luck it takes for this move, if it's her next, to come out as wanted.
fn Day.find_luck(edit self, action: Action, is_wanted: fn(Day) -> Bool) {
  for seed in 0..1000 {
    @rng = random.new(seed)
    var tried = copy self
    tried.play(action)
    if is_wanted(tried) { return }
  }

  panic("that move can't come out so")
}

fn Day.has_heard(self, sound: Sound) -> Bool {
  @news.any(event => event is :heard(made) and made.sound == sound)
}

// Plays a move in which she hears all of these sounds.
fn play_hearing(edit today: Day, action: Action, sounds: [Sound]) {
  today.find_luck(action, tried => sounds.all(sound => tried.has_heard(sound)))
  today.play(action)
}

pub fn is_same_town(one: Day, other: Day) -> Bool {
  one.crowd == other.crowd and one.tiles == other.tiles
}

// Where everyone is, what has just happened and what she has to show for the day.
pub fn describe(today: Day) -> Text {
  crowd = today.crowd.map(person => {
    (person.name, person.pose, person.is_stone, person.mirror?.at else person.pose.at)
  })

  lines_heard = today.errands.map(errand => errand.lines_heard)
  "{today.beat} {today.basilisk} {crowd} {today.news} {today.memory.figures} {lines_heard}\n"
}
