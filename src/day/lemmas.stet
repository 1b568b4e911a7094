// Steps in the proof of `Day.play`, which runs out of time without them. Only proofs use this.
//
// The rules compare the day `before` a move with the day `after` it. But victims, hellos and
// errands are settled in between: once everyone has `moved`, and then once her gaze has `caught`
// whom it will. By the end of the move, evening may have woken them all. These lemmas bridge that
// gap.
part of day

// Whether everyone stands as they do on the other day, so that the same eyes meet.
spec fn Day.has_same_sight_as(self, other: Day) -> Bool {
  @basilisk == other.basilisk
    and @has_eyes_open == other.has_eyes_open
    and @crowd.size == other.crowd.size
    and every i, person in other.crowd {
      @crowd[i] == Person { ..person, is_stone: @crowd[i].is_stone }
    }
}

// Whether these are the people of before, and those who meet her eye have joined the statues.
spec fn Day.is_after_catch(self, before: Day) -> Bool {
  @crowd.size == before.crowd.size and every i, earlier in before.crowd {
    @crowd[i].name == earlier.name
      and @crowd[i].shop == earlier.shop
      and @crowd[i].is_stone == (earlier.is_stone or @meets_her_eye(@crowd[i]))
  }
}

proof fn victims_are_the_catch(before: Day, moved: Day, after: Day) {
  require moved.has_same_people_as(before), after.has_same_sight_as(moved)
  require if after.has_eyes_open { identical(after.scene(), moved.scene()) }
  require if moved.has_eyes_open {
    after.victims
      == before.victims
        + moved.crowd
          .filter(person => not person.is_stone and moved.meets_her_eye(person))
          .map(person => person.name)
  } else {
    after.victims == before.victims
  }

  require after.victims.size
    == before.victims.size + range_list(0, moved.crowd.size).count(i => moved.has_caught(moved, i))
  claim after.follows_victim_rules(before)

  prove every i in 0..after.crowd.size { after.has_caught(before, i) == moved.has_caught(moved, i) }
  prove every name in after.victims[before.victims.size..] {
    any i in 0..after.crowd.size { moved.has_caught(moved, i) and moved.crowd[i].name == name }
  }
}

proof fn keepers_talk_only_if_spared(before: Day, caught: Day, after: Day, action: Action) {
  require not before.is_over, caught.is_after_catch(before), after.has_same_sight_as(caught)
  require if after.has_eyes_open { identical(after.scene(), caught.scene()) }
  require every i, person in after.crowd {
    if person.is_stone { caught.crowd[i].is_stone }
  }

  require after.errands.size == before.errands.size
  require every i, earlier in before.errands {
    after.errands[i].shop == earlier.shop
      and after.errands[i].lines == earlier.lines
      and if action is :wait
          and caught.can_still_do(earlier)
          and caught.is_attending_to(earlier.shop) {
            after.errands[i].lines_heard == earlier.lines_heard + 1
          } else {
            after.errands[i].lines_heard <= earlier.lines_heard
              and (if earlier.is_done() { after.errands[i].is_done() })
          }
  }

  claim after.follows_shop_rules(before, action)
}

proof fn hellos_are_those_answered(before: Day, caught: Day, after: Day) {
  require caught.is_after_catch(before), after.has_same_sight_as(caught)
  require if after.has_eyes_open { identical(after.scene(), caught.scene()) }
  claim every i in 0..after.crowd.size {
    after.has_greeted(before, i)
      == (before.is_in_earshot(before.crowd[i])
        and not caught.crowd[i].is_stone
        and caught.has_eyes_open
        and sight.gaze_rests_on(caught.scene(), caught.basilisk, caught.crowd[i].pose.at))
  }
}
