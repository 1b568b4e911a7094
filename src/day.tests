import ./grid { Column, Row, Spot }

fn pose(x: Column, y: Row, facing: Direction) -> Pose { Pose { at: Spot { x, y }, facing } }

// A dry day with nobody about.
fn quiet_day() -> Day { Day.new(Plan {}, random.new(1)) }

fn Day.play_all(edit self, actions: [Action]) {
  for action in actions { @play(action) }
}

test "a step doesn't turn her, and turning neither moves her nor takes time" {
  var today = quiet_day()
  today.play_all([:step(:north), :step(:east)])
  expect today.basilisk == pose(15, 13, :north) and today.beat == 2
  today.play(:face(:west))
  expect today.basilisk == pose(15, 13, :west) and today.beat == 2
}

test "walls stop her, at no cost" {
  var today = quiet_day()
  today.play(:step(:south))
  expect today.basilisk.at == town.home and today.beat == 0
}

test "the day runs from ten until six, and then nothing more can be done" {
  var today = quiet_day()
  expect clock_time(today.beat) == "10:00"
  while not today.is_over { today.play(:wait) }
  today.play(:step(:north))
  expect clock_time(today.beat) == "18:00" and today.basilisk.at == town.home
}
