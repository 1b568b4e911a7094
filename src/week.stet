// A whole game: one day after another, the stars that each earned, and her friends.
import random
import ./day { Action, Day }
import ./memory { Memory }
import ./story { Weekday }

pub const stars_per_day = 4

pub type Week {
  pub readonly seed: u32,
  pub readonly weekday: Weekday,
  pub readonly today: Day,
  pub readonly stars: Map<Weekday, Size> = Map(),  // from the last finished try at each day
  morning_friends: List<Text> = [],
}
  // A finished day's stars are on the board.
  claim if @today.is_over {
    @stars.get(@weekday) is some(stars) and stars == stars_earned(@today)
  }

spec fn stars_earned(today: Day) -> Int {
  done = today.errands.count(errand => errand.lines_heard >= errand.lines.size)
  if done == 0 { return 0 }

  for_shopping = if done == today.errands.size { 1 } else { 0 }
  for_kindness = if today.victims.size == 0 { 1 } else { 0 }
  for_timing = if today.was_home_in_time { 1 } else { 0 }
  hellos = today.greeted.count(name => not today.victims.has(name))
  for_hellos = if hellos >= today.hellos_wanted { 1 } else { 0 }
  for_shopping + for_kindness + for_timing + for_hellos
}

pub fn Week.new(seed: u32, weekday: Weekday) -> Week {
  claim every name: Text { not result.is_friend(name) }

  Week { seed, weekday, today: morning(seed, weekday, Memory()) }
}

fn morning(seed: u32, weekday: Weekday, take memory: Memory) -> Day {
  memory.sleep()
  Day.new(story.plan(weekday), memory, random.stream(seed, Int(weekday)))
}

pub fn Week.play(edit self, action: Action) {
  // No move changes another day's stars, or today's before it's over.
  claim @weekday == old @weekday
  claim every other: Weekday {
    if other != @weekday or not @today.is_over { @stars.get(other) == (old @stars).get(other) }
  }

  // Only a call makes a friend, and only being turned to stone loses one.
  claim @morning_friends == old @morning_friends
  claim every name: Text {
    if @is_friend(name) and not (old self).is_friend(name) {
      action is :call and @today.has_eyes_open
    }
  }

  claim every name: Text {
    if (old self).is_friend(name) and not @is_friend(name) { @today.victims.has(name) }
  }

  @today.play(action)
  if @today.is_over { @stars[@weekday] = stars_for(@today) }
}

spec fn Week.is_friend(self, name: Text) -> Bool {
  (@morning_friends.has(name) or @today.greeted.has(name)) and not @today.victims.has(name)
}

// Her friends, in alphabetical order.
pub fn Week.friends(self) -> List<Text> {
  claim result.is_sorted()
  claim every name: Text { result.has(name) == @is_friend(name) }

  var friends = @morning_friends.filter(name => not @today.victims.has(name))
  for name in @today.hellos() { friends.push_unique(name) }
  friends.sorted()
}

pub fn Week.tomorrow(self) -> Weekday? { Weekday.all.get(Int(@weekday) + 1) }

// Starts a day, or starts it again. She keeps what she has learned of the streets and the keepers,
// but a second try begins with the friends that the first did.
pub fn Week.begin(edit self, weekday: Weekday) {
  claim @weekday == weekday and identical(@stars, old @stars)
  claim @today.beat == 0 and @today.victims.is_empty() and @today.greeted.is_empty()
  claim @today.flags.is_empty()
  claim @today.memory.keeps_just_the_keepers_of(old @today.memory)

  // A new day keeps her friends as they are, and a second try as they were that morning.
  claim every name: Text {
    @is_friend(name)
      == if weekday == old @weekday {
        (old @morning_friends).has(name)
      } else {
        (old self).is_friend(name)
      }
  }

  if weekday != @weekday { @morning_friends = @friends() }
  @weekday = weekday
  @today = morning(@seed, weekday, @today.memory)
}

fn stars_for(today: Day) -> Size {
  claim result == stars_earned(today)

  // A day with a victim is never a perfect one.
  claim result <= stars_per_day
  claim if not today.victims.is_empty() { result < stars_per_day }

  // Staying indoors harms nobody, but it isn't the game.
  if not today.errands.any(errand => errand.is_done()) { return 0 }

  has_everything = today.errands.all(errand => errand.is_done())
  [
    has_everything,
    today.victims.is_empty(),
    today.was_home_in_time,
    today.has_enough_hellos(),
  ].count(is_earned => is_earned)
}
