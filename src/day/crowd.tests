test "walkers keep to the streets unless she moves them, and no two things share a square" (
  seed: u64,
  actions: List<Action>,
) {
  var today = busy_day(seed), passed = Set<Text>()
  for action in actions {
    today.play(action)
    taken = today.taken_squares()
    expect Set.of(taken).size == taken.size

    // She can shuffle a statue into a doorway, or leave someone there who has let her by.
    for person in today.crowd {
      if not person.is_walking() or today.victims.has(person.name) { continue }
      if today.news.has(:gave_way(person.name)) { passed.add(person.name) }
      for spot in taken.filter(spot => person.takes_up(spot)) {
        tile = today.tiles.at(spot)
        expect tile.is_street() or (passed.has(person.name) and tile is :door | :home)
      }
    }
  }
}

test "the townspeople go on moving while her eyes are shut, and her memory doesn't" {
  var today = busy_day(each(0..10))
  (before, last_seen) = (today.crowd, today.memory)
  var moved = Set<Char>()
  for _ in 0..20 {
    today.play(:wait)
    for i, person in today.crowd {
      if person.pose.at != before[i].pose.at { moved.add(person.initial) }
    }
  }

  expect today.crowd.all(person => moved.has(person.initial) == (person.shop is none))
  expect today.memory == last_seen
}

test "the town does just the same whether her eyes are shut or open" (
  seed: u64,
  moves: [Direction?; 20],
) {
  var blind = busy_day(seed)
  for step in moves {
    // Her twin has open eyes that turn nobody to stone, and marks time while a blind step drags on.
    var twin = Day { ..blind, has_eyes_open: true }
    action: Action = if step is some(way) { :step(way) } else { :wait }
    blind.play(action)
    twin.act(action)
    if twin.beat < blind.beat { twin.pass_beat(:stepping) }
    expect blind.crowd == twin.crowd and blind.basilisk == twin.basilisk
  }
}

test "nobody shares a mark with anyone else" {
  var rng = random.new(1)
  crowd = Shop.all.map(people.keeper_of) + people.scatter(18, 0, [], edit rng)
  expect Set.of(crowd.map(person => person.initial)).size == crowd.size
  expect Set.of(crowd.map(person => person.name)).size == crowd.size
}
