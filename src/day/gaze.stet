// Her gaze: where it goes, and who it turns to stone.
part of day

fn Day.scene(self) -> Scene {
  // The claims about her gaze rest on this: it leaves nothing out, and makes nothing up.
  claim identical(result.tiles, @tiles)
  claim every spot: Spot {
    result.bodies.has(spot)
      == (spot == @basilisk.at or any person in @crowd { person.pose.at == spot })
  }

  claim every mirror: Mirror {
    result.mirrors.has(mirror) == any person in @crowd { person.mirror == mirror }
  }

  Scene {
    tiles: @tiles,
    bodies: @crowd.map(person => person.pose.at) + [@basilisk.at],
    mirrors: @crowd.filter_map(person => person.mirror),
  }
}

pub fn Day.gaze(self) -> List<Pose> {
  claim result.is_empty() == not @has_eyes_open

  if @has_eyes_open { @scene().gaze(@basilisk) } else { [] }
}

// The square that her open eyes rest on, and the way to face there to meet them.
pub fn Day.gaze_target(self) -> Pose? {
  if @has_eyes_open { @scene().target(@basilisk) } else { none }
}

pub fn Day.gaze_rests_on(self, at: Spot) -> Bool {
  claim result == (@has_eyes_open and sight.gaze_rests_on(@scene(), @basilisk, at))

  @gaze_target()?.at == at
}

fn Day.petrify(edit self) {
  require @has_eyes_open
  claim if (old self).has_no_overlap() { @has_no_overlap() }
  claim identical(self, Day { ..old self, crowd: @crowd, victims: @victims, news: @news })
  claim identical(@scene(), old @scene())
  claim @crowd.size == (old @crowd).size
  claim every i, before in old @crowd {
    @crowd[i] == Person { ..before, is_stone: before.is_stone or (old self).meets_her_eye(before) }
  }

  claim @victims
    == old @victims
      + (old @crowd)
        .filter(person => not person.is_stone and (old self).meets_her_eye(person))
        .map(person => person.name)

  claim @victims.size
    == (old @victims).size
      + range_list(0, @crowd.size).count(i => (old self).has_caught(old self, i))

  scene = @scene()
  is_bent = scene.gaze(@basilisk).any(ray => ray.facing != @basilisk.facing)
  for edit person in @crowd {
    if not person.is_stone and scene.eyes_meet(@basilisk, person.pose) {
      person.is_stone = true
      @victims.push(person.name)
      @news.push(:petrified(person.name, is_bent))
    }
  }
}

// What `Day.play` claims about statues.
spec fn Day.follows_statue_rules(self, before: Day) -> Bool {
  @crowd.size == before.crowd.size and every i, earlier in before.crowd {
    // Until evening, the statues are those who were stone already and those who now meet her eye.
    (if not @is_over {
      @crowd[i].is_stone == (earlier.is_stone or @meets_her_eye(@crowd[i]))
    })
      // With her eyes shut she harms nobody.
      and (if not @has_eyes_open and @crowd[i].is_stone { earlier.is_stone })
      // A statue, or its mirror, moves only if she changes places with it.
      and (if earlier.is_stone and not earlier.takes_up(@basilisk.at) {
        @crowd[i].pose == earlier.pose and @crowd[i].mirror == earlier.mirror
      })
  }
}

// What `Day.play` claims about the day's list of victims. The new ones are exactly those who have
// just met her eye, even as the day ends.
spec fn Day.follows_victim_rules(self, before: Day) -> Bool {
  opaque  // lemmas.stet proves this, so the proof of a move needn't look in here.

  @crowd.size == before.crowd.size
    and every i, earlier in before.crowd { @crowd[i].name == earlier.name }
    and before.victims.is_prefix_of(@victims)
    and every name in @victims[before.victims.size..] {
      any i in 0..@crowd.size { @has_caught(before, i) and @crowd[i].name == name }
    }
    and (if not before.is_over {
      every i in 0..@crowd.size {
        if @has_caught(before, i) { @victims.has(@crowd[i].name) }
      }
        and @victims.size
          == before.victims.size + range_list(0, @crowd.size).count(i => @has_caught(before, i))
    })
    and (if not @has_eyes_open { @victims == before.victims })
}

spec fn Day.meets_her_eye(self, person: Person) -> Bool {
  @has_eyes_open and any squares: Int {
    sight.face_along_path(@scene(), @basilisk, person.pose, squares)
  }
}

// Whether this person meets her eye now, and wasn't stone before.
spec fn Day.has_caught(self, before: Day, i: Int) -> Bool {
  0 <= i < min(@crowd.size, before.crowd.size)
    and not before.crowd[i].is_stone
    and @meets_her_eye(@crowd[i])
}
