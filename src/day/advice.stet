// What the sidebar tells her that a call would do. promise.stet proves that a promised hello comes.
part of day

// What a call would do to a walker that her gaze rests on.
pub type Prospect = too_far | would_meet_eye | already_greeted | someone_may_cut_in | would_greet

// If her gaze rests on a walker who isn't stone, returns their name and what a call would do.
pub fn Day.walker_in_gaze(self) -> (Text, Prospect)? {
  claim (result is not none)
    == (not @is_over and any person in @crowd {
      person.shop is none and not person.is_stone and @gaze_rests_on(person.pose.at)
    })

  claim if result is some((name, prospect)) {
    any person in @crowd {
      person.name == name
        and person.shop is none
        and not person.is_stone
        and @gaze_rests_on(person.pose.at)
        and (prospect is :too_far) == not @is_in_earshot(person)
        and (prospect is :would_meet_eye)
          == (@is_in_earshot(person) and @meets_her_eye(Person {
            ..person,
            pose: Pose { ..person.pose, facing: person.pose.at.direction_to(@basilisk.at) },
          }))
        and (if prospect is :already_greeted { @greeted.has(name) })
        and (if prospect is :someone_may_cut_in | :would_greet {
          not @greeted.has(name)
            and (prospect is :someone_may_cut_in) == any other in @crowd { @could_cut_in(other) }
        })
    }
  }

  if @is_over { return none }

  target = try @gaze_target()
  walker = try @crowd.first_where(person => person.is_walking() and person.pose.at == target.at)
  (walker.name, @prospect(walker, target.facing))
}

fn Day.prospect(self, walker: Person, fatal: Direction) -> Prospect {
  if not @would_hear_call(walker) { return :too_far }
  if walker.pose.at.direction_to(@basilisk.at) == fatal { return :would_meet_eye }
  if @greeted.has(walker.name) { return :already_greeted }
  if @could_anyone_cut_in() { :someone_may_cut_in } else { :would_greet }
}

// Those who hear a call stand still, but any other walker may stride on and change her gaze's path.
fn Day.could_anyone_cut_in(self) -> Bool {
  claim result == any person in @crowd { @could_cut_in(person) }

  (crossed, taken) = (@scene().gaze(@basilisk).map(ray => ray.at), @taken_squares())
  prove every at: Spot {
    taken.has(at) == (at == @basilisk.at or any other in @crowd { other.takes_up(at) })
  }

  @crowd.any(person => {
    if not person.is_walking() or @would_hear_call(person) { return false }
    if person.mirror is some(mirror) and crossed.has(mirror.at) { return true }

    ahead = person.pose.at.next(person.pose.facing) else return false
    crossed.has(ahead) and town.dry.at(ahead).is_street() and not taken.has(ahead)
  })
}

// Whether this is a walker who's too far to hear and isn't stone, and either carries a mirror in
// her gaze or faces a free street that it crosses.
spec fn Day.could_cut_in(self, person: Person) -> Bool {
  if person.shop is not none or person.is_stone or @is_in_earshot(person) { return false }
  if person.mirror is some(mirror) and sight.gaze_crosses(@scene(), @basilisk, mirror.at) {
    return true
  }

  person.pose.at.next(person.pose.facing) is some(ahead)
    and sight.gaze_crosses(@scene(), @basilisk, ahead)
    and town.dry.at(ahead).is_street()
    and ahead != @basilisk.at
    and every other in @crowd { not other.takes_up(ahead) }
}
