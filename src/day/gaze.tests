import ../grid { pose }

test "she can look at a walker, or he at her, so long as they don't both" {
  (hers, his) = (each(Direction.all), each(Direction.all))
  var today = day_with_gus(pose(5, 12, hers), pose(9, 12, his))
  today.play(:toggle_eyes)
  expect today.named("Gus").is_stone == (hers is :east and his is :west)
}

test "eyes that meet in a window turn a walker to stone, whichever end she's at" {
  ends = [pose(1, 9, :north), pose(7, 5, :west)]
  hers = each(0, 1)
  var today = day_with_gus(ends[hers], ends[1 - hers])
  today.play(:wait)
  expect not today.named("Gus").is_stone
  today.play(:toggle_eyes)
  expect today.named("Gus").is_stone and today.news == [:petrified("Gus", true)]
  expect today.victims == ["Gus"]
}

test "a mirror that's being carried past can catch a bystander" {
  var today = day_with_gus(pose(5, 12, :east), pose(10, 8, :south))
  mirror = sight.Mirror { at: Spot { x: 10, y: 12 }, slant: :rising }
  add_walker(edit today, "Ida", pose(10, 13, :west), mirror)
  today.play(:toggle_eyes)
  expect today.news == [:petrified("Gus", true)]
}

test "a splash turns a walker round, into her gaze" {
  var today = day_with_gus(pose(5, 12, :east), pose(9, 12, :east))
  today.tiles.set(Spot { x: 7, y: 12 }, :puddle(:rising))
  today.play_all([:toggle_eyes, :step(:east)])
  expect not today.named("Gus").is_stone
  today.play(:step(:east))
  expect today.named("Gus").is_stone and today.news.has(:petrified("Gus", false))
}

test "a statue stands until evening, and then wakes" {
  var today = day_with_gus(pose(5, 12, :east), pose(9, 12, :west))
  today.named("Gus").pause = 0
  today.play_all([:toggle_eyes, :face(:south)])
  while not today.is_over {
    expect today.named("Gus").is_stone and today.named("Gus").pose == pose(9, 12, :west)
    today.play(:wait)
  }

  expect today.beat == evening and not today.named("Gus").is_stone and today.victims == ["Gus"]
}

test "meeting a statue's eye again doesn't make another victim" {
  var today = day_with_gus(pose(5, 12, :east), pose(9, 12, :west))
  today.play_all([:toggle_eyes, :wait, :face(:north), :face(:east)])
  expect today.victims == ["Gus"] and not today.news.any(event => event is :petrified(_, _))
}

test "the news names each new victim, and says whether it was by reflection" {
  var rng = random.new(1), kinds_seen = Set<Bool>()
  for seed in 0..5 {
    var today = busy_day(seed)
    today.play(:toggle_eyes)
    while not today.is_over {
      way = Direction.all[rng.below(4)]
      today.news.clear()
      earlier = today.victims.size
      today.play(if rng.below(2) == 0 { :face(way) } else { :step(way) })

      is_bent = today.gaze().any(ray => today.scene().optic(ray.at) is :reflecting(_))
      expect today.news.filter(event => event is :petrified(_, _))
        == today.victims[earlier..].map(name => Event.petrified(name, is_bent))

      if today.victims.size > earlier { kinds_seen.add(is_bent) }
    }
  }

  expect kinds_seen.size == 2
}
