import ../grid { Row, pose, squares_apart }
import ../noise { Sound }
import ../screen_reader { map_cells }
import ../view { player_at, read_day }

// Plays a move in which nobody sneezes and the dog doesn't bark.
fn play_quietly(edit today: Day, action: Action) {
  today.find_luck(action, tried => not tried.has_heard(:sneeze) and not tried.has_heard(:bark))
  today.play(action)
}

test "a sneeze's flag outlasts turns, blinks and walls, but not a step, a bump, a wait or a call" {
  var today = day_watching(14, 13, "Gus", pose(17, 12, :east))
  play_hearing(edit today, :wait, [:sneeze])
  today.tiles.set(Spot { x: 14, y: 12 }, :wall)
  add_walker(edit today, "Ida", pose(15, 13, :north))
  for action in [Action.face(:west), :step(:north), :toggle_eyes, :step(:north), :toggle_eyes] {
    today.play(action)
    expect today.flags == [Spot { x: 17, y: 12 }]
  }

  play_quietly(edit today, each<Action>(:step(:west), :step(:east), :wait, :call))
  expect today.beat == 2 and today.flags.is_empty()
}

test "a flag stays where a walker sneezed, though he walks on" {
  var today = day_watching(14, 12, "Gus", pose(17, 12, :east))
  today.named("Gus").pause = 0
  today.find_luck(:wait, tried => {
    tried.named("Gus").pose.at == Spot { x: 18, y: 12 }
      and tried.news.any(event => event is :heard(_))
  })

  today.play(:wait)
  expect today.flags == [Spot { x: 17, y: 12 }]
}

test "a sneeze is flagged from eight squares away, but not from nine" {
  var near = day_watching(14, 12, "Ida", pose(17, 17, :north))
  var far = day_watching(14, 12, "Ida", pose(10, 17, :north))

  // With the same luck, she sneezes on both days or on neither.
  while near.flags.is_empty() {
    expect not near.is_over
    near.play(:wait)
    far.play(:wait)
    expect far.flags.is_empty()
  }

  expect near.flags == [Spot { x: 17, y: 17 }]
}

test "the cuckoo and a sneeze are both flagged, if she's near enough to hear both" {
  row = each<Row>(15, 13)
  var today = day_watching(23, row, "Gus", pose(20, 13, :north))
  today.beat = 62
  play_hearing(edit today, :wait, [:sneeze])
  expect clock_time(today.beat) == "12:06"
  (clock, gus) = (Spot { x: 26, y: 17 }, Spot { x: 20, y: 13 })
  expect today.flags == if row == 15 { [clock, gus] } else { [gus] }
}

test "the bell gets no flag, and nor do her own splashes, bumps and calls" {
  (action, sound) = each<(Action, Sound)>(
    (:wait, :bell),
    (:step(:west), :splash),
    (:step(:east), :yelp),
    (:call, :hello),
  )

  var today = day_watching(14, 12, "Gus", pose(15, 12, :east))
  add_puddle(edit today, Spot { x: 13, y: 12 })
  if sound is :bell { today.beat = beats_per_hour - 1 }
  play_quietly(edit today, action)
  expect today.has_heard(sound)
  expect today.flags.is_empty()
}

test "flags stand still while her eyes are shut, and catch up with a whole slow step as they open" {
  var today = day_watching(22, 12, "Gus", pose(20, 13, :north))
  play_hearing(edit today, :step(:east), [:bark])
  earlier = today.flags
  expect earlier.has(town.kennel)

  // The cuckoo calls in the first half of her step.
  (today.basilisk.at, today.beat) = (Spot { x: 23, y: 14 }, 2)
  today.play(:toggle_eyes)
  play_hearing(edit today, :step(:south), [:sneeze])
  expect today.flags == earlier
  today.play(:toggle_eyes)
  expect Set.of(today.flags) == Set.of([town.cuckoo_clock, Spot { x: 20, y: 13 }])
}

test "in any crowd, a flag is where its noise was made, and makes no difference to the town" (
  seed: u64,
  place: u16,
  beat: u8,
  actions: [Action; 40],
) {
  var today = day_in_crowd(seed, place, :north, beat)
  for action in actions.filter(action => action is not :toggle_eyes) {
    before = copy today
    var smothered = Day { ..today, flags: grid.spots }
    today.play(action)
    if today.beat == before.beat {
      expect today.flags == before.flags
      continue
    }

    smothered.play(action)
    expect describe(smothered) == describe(today) and smothered.flags == today.flags

    // Someone who lets her by may sneeze on the square that she has left.
    walked = before.walker_spots() + [before.basilisk.at]
    for at in today.flags {
      squares = squares_apart(today.basilisk.at, at)
      expect match town.dry.at(at) {
        :kennel => action is :step(_) and squares <= 4
        :cuckoo_clock => clock_time(today.beat).ends_with("6") and squares <= 6
        else => walked.has(at) and 0 < squares <= 8
      }
    }
  }
}

const sneezed_at = Spot { x: 17, y: 12 }

test "a walker shows through his sneeze's flag, which lasts through a turn but not a wait" {
  var player = player_at(day_after_sneeze())
  for (key, is_dim) in [("", false), ("j", true)] {
    screen = player.read_after(key)
    expect screen.flags == [sneezed_at] and screen.text_at(sneezed_at) == "G→"
    expect screen.is_dim.at(sneezed_at) == is_dim
  }

  expect player.read_after(" ").flags.is_empty()
}

test "a flag on a square that she has never seen shows neither the sneezer nor the street" {
  var today = day_watching(14, 12, "Ida", pose(17, 17, :north))
  before = read_day(today)
  play_hearing(edit today, :wait, [:sneeze])
  (after, lane) = (read_day(today), Spot { x: 17, y: 17 })
  expect after.flags == [lane] and after.text_at(lane) == "!!"
  expect after.marks == before.marks and after.marks.at(lane) is :unseen
}

test "the kennel shows through a bark's flag" {
  var today = day_watching(21, 12, "Gus", pose(9, 1, :north))
  play_hearing(edit today, :step(:east), [:bark])
  (screen, kennel) = (read_day(today), Spot { x: 23, y: 10 })
  expect screen.flags == [kennel] and screen.text_at(kennel) == "d!"
}

test "the cuckoo and a sneeze are both flagged on the map" {
  var today = day_watching(23, 15, "Gus", pose(20, 13, :north))
  today.beat = 62
  play_hearing(edit today, :wait, [:sneeze])
  expect read_day(today).flags == [Spot { x: 20, y: 13 }, Spot { x: 26, y: 17 }]
}

test "a noise gets its flag even if its line is crowded out of the news" {
  // She bumps into Gus as the belfry creaks and a keeper loses their thread.
  var today = day_watching(22, 12, "Gus", pose(23, 12, :north))
  today.beat = 28
  try_patience(edit today)
  play_hearing(edit today, :step(:east), [:yelp, :sneeze, :bark])
  screen = read_day(today)
  expect not screen.text.contains("WOOF!") and not screen.text.contains("ATCHOO!")
  expect screen.flags == [town.kennel, Spot { x: 23, y: 12 }]
}

test "a second try at the day takes the flag off the map" {
  var player = player_at(day_after_sneeze())
  expect player.read_after("").flags == [sneezed_at]
  screen = player.read_after("qr\r")
  expect screen.clock() == "10:00" and screen.flags.is_empty()
}

test "with her eyes shut, no flag comes onto the map or leaves it until she opens them" {
  var player = player_at(day_after_sneeze())
  shut = player.press("e")
  expect screen_reader.read(shut).flags == [sneezed_at]

  player.edit_today((edit today) => {
    clear_streets(edit today)
    add_walker(edit today, "Ida", pose(10, 12, :north))
    play_hearing(edit today, :wait, [:sneeze])
  })

  later = player.press("")
  expect later.text().contains("ATCHOO!") and map_cells(later) == map_cells(shut)
  expect player.read_after("e").flags == [Spot { x: 10, y: 12 }]
}
