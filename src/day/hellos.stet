// Calling out a hello: who hears it, and who is greeted.
part of day

fn Day.her_call(self) -> Noise { Noise { sound: :hello, at: @basilisk.at } }

fn Day.would_hear_call(self, person: Person) -> Bool {
  person.is_walking() and @her_call().reaches(person.pose.at)
}

// `has_heard` says which of the crowd were in earshot as she called. Others may have come near
// since.
fn Day.greet(edit self, has_heard: [Bool]) {
  require has_heard.size == @crowd.size
  claim identical(self, Day { ..old self, greeted: @greeted, news: @news })
  claim every name: Text {
    @greeted.has(name)
      == ((old @greeted).has(name) or any i in 0..@crowd.size {
        has_heard[i]
          and not @crowd[i].is_stone
          and @has_eyes_open
          and sight.gaze_rests_on(@scene(), @basilisk, @crowd[i].pose.at)
          and @crowd[i].name == name
      })
  }

  claim if has_no_repeats(old @greeted) { has_no_repeats(@greeted) }

  var has_answer = false
  for i, person in @crowd {
    if has_heard[i] and not person.is_stone and @gaze_rests_on(person.pose.at) {
      @greeted.push_unique(person.name)
      @news.push(:greeted(person.name))
      has_answer = true
    }
  }

  if not has_answer { @news.push(:greeted_nobody) }
}

// The walkers who count today. Turning someone to stone takes back her hello to them.
pub fn Day.hellos(self) -> List<Text> {
  claim every name: Text {
    result.has(name) == (@greeted.has(name) and not @victims.has(name))
  }

  @greeted.filter(name => not @victims.has(name))
}

pub fn Day.has_enough_hellos(self) -> Bool { @hellos().size >= @hellos_wanted }

// What `Day.play` claims about hellos.
spec fn Day.follows_hello_rules(self, before: Day, action: Action) -> Bool {
  @hellos_wanted == before.hellos_wanted
    // No other move greets anyone, and nobody is on the list twice.
    and (if action is not :call { @greeted == before.greeted })
    and (if has_no_repeats(before.greeted) { has_no_repeats(@greeted) })
    and (if action is :call and not before.is_over {
      // Whatever else they hear, those who hear a call turn to her. The rest take one step at most.
      @has_turned_heads(before)
        and @is_after_call(before)
        // It greets exactly those who hear it and are then safely in her gaze.
        and every name: Text {
          @greeted.has(name)
            == (before.greeted.has(name)
              or any i in 0..@crowd.size { @has_greeted(before, i) and @crowd[i].name == name })
        }
    })
}

// Whether this is a walker who isn't stone, within ten squares of her.
spec fn Day.is_in_earshot(self, person: Person) -> Bool {
  person.shop is none and not person.is_stone and 0 < person.pose.at.distance(@basilisk.at) <= 10
}

// Whether each walker who was in earshot has stayed where they were, and turned toward her.
spec fn Day.has_turned_heads(self, before: Day) -> Bool {
  @crowd.size == before.crowd.size and every i, person in before.crowd {
    if before.is_in_earshot(person) {
      @crowd[i].pose
          == Pose { ..person.pose, facing: person.pose.at.direction_to(before.basilisk.at) }
        and @crowd[i].mirror == person.mirror
    }
  }
}

// Whether this person was in earshot before, and her open eyes now rest on them but don't meet
// theirs.
spec fn Day.has_greeted(self, before: Day, i: Int) -> Bool {
  0 <= i < min(@crowd.size, before.crowd.size)
    and before.is_in_earshot(before.crowd[i])
    and @has_eyes_open
    and sight.gaze_rests_on(@scene(), @basilisk, @crowd[i].pose.at)
    and not @meets_her_eye(@crowd[i])
}

pub spec fn has_no_repeats(names: [Text]) -> Bool {
  every i in 0..names.size, j in 0..i { names[i] != names[j] }
}
