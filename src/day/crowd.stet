// What the townspeople do as time passes. people.stet says how a walker chooses their way.
part of day

fn Day.pass_beat(edit self, activity: Activity, her_noise: Noise? = none) {
  // `play` claims this too, but its proof can't see through the loop below.
  claim @keeps_crowd_intact(old self)
  claim if her_noise == @her_call() { @has_turned_heads(old self) }
  claim @has_only_strolled(old self)
  claim @has_heard_truly(old self, her_noise)

  @beat += 1
  noises = @make_noises(activity, her_noise)
  @warn_of_bell()

  for i in 0..@crowd.size {
    invariant if (old self).has_no_overlap() { @has_no_overlap() }

    if @crowd[i].shop is some(shop) {
      @crowd[i].turn(keeper_facing(shop, @beat))
    } else if noise.turn_toward(noises, @crowd[i].pose.at) is some(way) {
      @crowd[i].turn(way)
    } else {
      taken = @taken_squares()
      @crowd[i].stroll(taken, edit @rng)
    }
  }
}

fn Day.taken_squares(self) -> List<Spot> {
  claim result.has(@basilisk.at)
  claim every person in @crowd, spot: Spot {
    if person.takes_up(spot) { result.has(spot) }
  }

  scene = @scene()
  scene.bodies + scene.mirrors.map(mirror => mirror.at)
}

// Whether nobody is lost, no two things have come to share a square, and no mirror is lost or
// tilted.
spec fn Day.keeps_crowd_intact(self, before: Day) -> Bool {
  @crowd.size == before.crowd.size
    and (if before.has_no_overlap() { @has_no_overlap() })
    and every i, earlier in before.crowd { @crowd[i].mirror?.slant == earlier.mirror?.slant }
}

spec fn Day.has_no_overlap(self) -> Bool { people.are_apart(@crowd, @basilisk.at) }

// Whether everyone is who they were, and stone just if they were, wherever they now stand.
spec fn Day.has_same_people_as(self, before: Day) -> Bool {
  @crowd.size == before.crowd.size and every i, earlier in before.crowd {
    @crowd[i].name == earlier.name
      and @crowd[i].shop == earlier.shop
      and @crowd[i].is_stone == earlier.is_stone
  }
}
