// Why the sidebar can promise a hello. Only proofs use this.
part of day

// When the sidebar says that a call will greet someone, it does, and nobody turns to stone.
// This isn't a claim of `Day.play`, since the proof of a move would run out of time.
pub fn call_as_promised(edit today: Day) {
  proved require today.has_no_overlap() and today.walker_in_gaze() is some((_, :would_greet))
  claim (old today).walker_in_gaze() is some((name, _)) and today.greeted.has(name)
  claim today.victims == old today.victims

  today.play(:call)
  proof gaze_stays_on_walker(old today, today)
  prove every i in 0..today.crowd.size { not today.has_caught(old today, i) }
  prove today.victims[(old today.victims).size..].is_empty() by {
    unfold today.follows_victim_rules(old today) 1
  }
}

// Whether the town has moved as it does while she calls.
spec fn Day.is_after_call(self, before: Day) -> Bool {
  opaque

  @basilisk == before.basilisk
    and @has_eyes_open == before.has_eyes_open
    and identical(@tiles, before.tiles)
    and @has_turned_heads(before)
    and @has_only_strolled(before)
}

// Whether everyone has stayed where they were, or is a walker who has taken one step straight ahead
// onto a street, with any mirror behind them.
spec fn Day.has_only_strolled(self, before: Day) -> Bool {
  @crowd.size == before.crowd.size
    and every i, person in before.crowd { has_stayed_or_strode(person, @crowd[i]) }
}

spec fn has_stayed_or_strode(before: Person, after: Person) -> Bool {
  if after.pose.at == before.pose.at { return after.mirror == before.mirror }

  before.is_walking()
    and before.pose.at.next(before.pose.facing) == after.pose.at
    and town.dry.at(after.pose.at).is_street()
    and (if after.mirror is some(mirror) { mirror.at == before.pose.at })
}

// If nobody could cut in, a call changes nothing on a square that her gaze crosses.
proof fn crossed_square_is_unchanged(before: Day, after: Day, at: Spot) {
  require after.is_after_call(before), before.has_no_overlap(), after.has_no_overlap()
  require every person in before.crowd { not before.could_cut_in(person) }
  require sight.gaze_crosses(before.scene(), before.basilisk, at), not before.scene().bodies.has(at)
  claim after.scene().optic(at) == before.scene().optic(at)

  // Any mirror there stays, so nobody can step onto the square, and no other mirror follows them.
  prove every i, person in before.crowd {
    if person.mirror?.at == at {
      after.crowd[i].pose.at == person.pose.at and after.crowd[i].mirror == person.mirror
    }
  }

  prove every i, person in before.crowd {
    if after.crowd[i].pose.at == at {
      person.pose.at != at
        and not before.is_in_earshot(person)
        and any other in before.crowd { other.mirror?.at == at }
    }
  }

  prove every person in after.crowd { person.pose.at != at }
  prove every i, person in before.crowd {
    if after.crowd[i].mirror?.at == at { after.crowd[i].mirror == person.mirror }
  }
}

proof fn gaze_stays_on_walker(before: Day, after: Day) {
  require after.is_after_call(before), before.has_no_overlap(), after.has_no_overlap()
  require before.walker_in_gaze() is some((_, :would_greet))
  claim every person in after.crowd { not after.meets_her_eye(person) }
  claim if before.walker_in_gaze() is some((name, _)) {
    any i, person in before.crowd { person.name == name and after.has_greeted(before, i) }
  }

  prove every person in before.crowd { not before.could_cut_in(person) }

  spec path = before.scene().gaze(before.basilisk)
  prove every i in 1..path.size {
    path[i - 1].at.next(path[i - 1].facing) == path[i].at
      and not before.scene().bodies.has(path[i].at)
  }

  prove every i in 1..path.size {
    after.scene().optic(path[i].at) == before.scene().optic(path[i].at)
  } by {
    crossed_square_is_unchanged(before, after, path[i].at)
  }

  // It ends on a walker who hears the call, and so stays there.
  prove any i, person in before.crowd {
    before.is_in_earshot(person)
      and before.scene().target(before.basilisk)?.at == person.pose.at
      and after.crowd[i].pose.at == person.pose.at
  }

  prove before.scene().target(before.basilisk) is some(end)
    and before.scene().bodies.has(end.at)
    and after.scene().bodies.has(end.at)

  sight.gaze_is_undisturbed(before.scene(), after.scene(), before.basilisk)
  prove after.scene().target(after.basilisk) == before.scene().target(before.basilisk)
  prove every person in after.crowd {
    if after.meets_her_eye(person) { after.scene().target(after.basilisk) == person.pose }
  }
}
