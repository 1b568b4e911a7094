// Her steps: walls, bumps, and getting past whoever is in the way.
part of day

fn Day.step(edit self, direction: Direction) {
  to = @basilisk.at.next(direction) else return
  if not @tiles.at(to).is_walkable() {
    if not @has_eyes_open { @news.push_unique(:felt_wall) }
    return
  }

  @news.clear()
  her_noise = @move_to(to)
  @pass_beat(:stepping, her_noise)

  // Feeling her way is slow. Otherwise she'd never need to open her eyes in the street.
  if not @has_eyes_open and @beat < evening { @pass_beat(:stepping) }
}

// Returns the noise that she causes, if any.
fn Day.move_to(edit self, to: Spot) -> Noise? {
  is_second_try = @bumped_at.take() == to
  if edit @crowd.first_where(person => person.takes_up(to)) is some(in_the_way) {
    if not in_the_way.is_stone and not is_second_try {
      @bumped_at = to
      @news.push(:bumped(in_the_way.name))
      return Noise { sound: :yelp, at: @basilisk.at }  // It's her that everyone looks at.
    }

    // They change places, so that nobody can ever shut her into a shop or out of it.
    in_the_way.shift(to, @basilisk.at)
    name = in_the_way.name
    @news.push(if in_the_way.is_stone { :moved_statue(name) } else { :gave_way(name) })
  }

  @basilisk.at = to
  if @tiles.at(to) is :puddle(_) { Noise { sound: :splash, at: to } } else { none }
}

// What `Day.play` claims about steps: two tries in a row at a square get her there, whatever else
// she does in between.
spec fn Day.follows_step_rules(self, before: Day, action: Action) -> Bool {
  if before.square_tried(action) is some(to) { return @has_tried_for(before, to) }

  @basilisk.at == before.basilisk.at and @bumped_at == before.bumped_at
}

// The square that this move is a try at, if it's a step toward one that she could stand on.
spec fn Day.square_tried(self, action: Action) -> Spot? {
  :step(direction) = action else return none
  to = try @basilisk.at.next(direction)
  if @tiles.at(to).is_walkable() { to } else { none }
}

// A try gets her there, unless it's her first and somebody is in the way. Then the next one will.
spec fn Day.has_tried_for(self, before: Day, to: Spot) -> Bool {
  if @basilisk.at == to { return @bumped_at is none }

  @basilisk.at == before.basilisk.at
    and before.bumped_at != to
    and @bumped_at == to
    and any person in before.crowd { person.takes_up(to) and not person.is_stone }
}
