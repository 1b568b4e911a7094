// The noises of each beat, and what she hears of them. chimes.stet has the bell and the cuckoo.
part of day

// These are in squares from her.
const dog_range = 4
const footstep_range = 4

// Each is one chance in this many, for each beat.
const bark_odds = 4
const sneeze_odds = 14

// How she spends a beat. A bump counts as a step, and a call as a wait.
type Activity = stepping | waiting

// Returns all of this beat's noises, and puts those that she hears in the news.
fn Day.make_noises(edit self, activity: Activity, her_noise: Noise?) -> List<Noise> {
  var noises = chimes(@beat) + @chance_noises(activity)
  if her_noise is some(made) { noises.push(made) }

  // She hears twice as far as a human does.
  for made in noises {
    if @basilisk.at.distance(made.at) <= 2 * made.sound.earshot { @news.push(:heard(made)) }
  }

  noises
}

// The dog may bark while she's moving about near it, and now and then somebody sneezes.
fn Day.chance_noises(edit self, activity: Activity) -> List<Noise> {
  claim every made in result { made.sound is not :hello }

  var noises = List<Noise>()
  is_near_dog = @basilisk.at.distance(town.kennel) <= dog_range
  if activity is :stepping and is_near_dog and @rng.below(bark_odds) == 0 {
    noises.push(Noise { sound: :bark, at: town.kennel })
  }

  if @rng.below(sneeze_odds) == 0 and @rng.choice(@walker_spots()) is some(at) {
    noises.push(Noise { sound: :sneeze, at })
  }

  noises
}

fn Day.walker_spots(self) -> List<Spot> {
  claim every at in result {
    any person in @crowd { person.is_walking() and person.pose.at == at }
  }

  @crowd.filter(person => person.is_walking()).map(person => person.pose.at)
}

// The directions in which she hears people close by, which tell her when to open her eyes.
pub fn Day.footsteps(self) -> List<Direction> {
  claim every way: Direction {
    result.has(way) == any person in @crowd {
      person.shop is none
        and not person.is_stone
        and @basilisk.at.distance(person.pose.at) <= 4
        and @basilisk.at.direction_to(person.pose.at) == way
    }
  }

  near = @walker_spots().filter(at => @basilisk.at.distance(at) <= footstep_range)
  prove every at in near {
    @walker_spots().has(at) and @basilisk.at.distance(at) <= footstep_range
  }

  Direction.all.filter(way => near.any(at => @basilisk.at.direction_to(at) == way))
}

// What `Day.pass_beat` claims about noises: she hears nothing from the wrong place, or from too far
// away.
spec fn Day.has_heard_truly(self, before: Day, her_noise: Noise?) -> Bool {
  every made: Noise {
    if @news.has(:heard(made)) and not before.news.has(:heard(made)) {
      made == her_noise or before.could_hear_next(made)
    }
  }
}

// Whether this noise comes from something that could make it in the next beat, and carries to her.
spec fn Day.could_hear_next(self, made: Noise) -> Bool {
  squares = @basilisk.at.distance(made.at)
  match made.sound {
    :sneeze => squares <= 8 and any person in @crowd {
      person.shop is none and not person.is_stone and person.pose.at == made.at
    }
    :bark => squares <= 4 and made.at == town.kennel
    :cuckoo => squares <= 6 and made.at == town.cuckoo_clock
    :bell => made.at == town.belfry
    else => false
  }
}
