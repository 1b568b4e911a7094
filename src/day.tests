import ./grid { Column, Row }

fn pose(x: Column, y: Row, facing: Direction) -> Pose { Pose { at: Spot { x, y }, facing } }

// A dry day with nobody about.
fn quiet_day() -> Day { Day.new(Plan {}, Memory(), random.new(1)) }

// A crowded day, with her out in the square.
fn busy_day(seed: i128) -> Day {
  var today = Day.new(Plan { walkers: 18, porters: 6, puddles: 20 }, Memory(), random.new(seed))
  today.play_all([:step(:north), :step(:north)])
  today
}

fn Day.play_all(edit self, actions: [Action]) {
  for action in actions { @play(action) }
}

test "a step doesn't turn her, and turning neither moves her nor takes time" {
  var today = quiet_day()
  today.play_all([:step(:north), :step(:east)])
  expect today.basilisk == pose(15, 13, :north) and today.beat == 2
  today.play(:face(:west))
  expect today.basilisk == pose(15, 13, :west) and today.beat == 2
}

test "walls stop her, at no cost" {
  var today = quiet_day()
  today.play(:step(:south))
  expect today.basilisk.at == town.home and today.beat == 0
}

test "the day runs from ten until six, and then nothing more can be done" {
  var today = quiet_day()
  expect clock_time(today.beat) == "10:00"
  while not today.is_over { today.play(:wait) }
  today.play(:step(:north))
  expect clock_time(today.beat) == "18:00" and today.basilisk.at == town.home
}

test "with her eyes shut she walks at half speed, and learns nothing until she opens them" {
  var today = quiet_day()
  last_seen = today.memory
  today.play_all([:toggle_eyes, :step(:north), :step(:west), :face(:south)])
  expect today.basilisk == pose(13, 13, :south) and today.beat == 4
  expect today.memory == last_seen and today.gaze().is_empty()
  today.play(:toggle_eyes)
  expect today.memory != last_seen and today.beat == 4
}

test "a slow step doesn't run past evening" {
  var today = quiet_day()
  today.beat = evening - 1
  today.play_all([:toggle_eyes, :step(:north)])
  expect today.is_over and today.beat == evening
}

test "walkers keep to the streets, and no two things share a square" (
  seed: u64,
  actions: List<Action>,
) {
  var today = busy_day(seed)
  for action in actions {
    today.play(action)
    taken = today.taken_squares()
    expect Set.of(taken).size == taken.size
    expect taken.all(spot => spot == today.basilisk.at or today.tiles.at(spot).is_street())
  }
}

test "the townspeople go on moving while her eyes are shut, and her memory doesn't" {
  var today = busy_day(each(0..10))
  (before, last_seen) = (today.crowd, today.memory)
  var moved = Set<Char>()
  today.play(:toggle_eyes)
  for _ in 0..20 {
    today.play(:wait)
    for i, person in today.crowd {
      if person.pose.at != before[i].pose.at { moved.add(person.initial) }
    }
  }

  expect today.crowd.all(person => moved.has(person.initial))
  expect today.memory == last_seen
}
