// A whole game: one day after another, and the stars that each earned.
import random
import ./day { Action, Day }
import ./memory { Memory }
import ./story { Weekday }

pub const stars_per_day = 3

pub type Week {
  pub readonly seed: u32,
  pub readonly weekday: Weekday,
  pub readonly today: Day,
  pub readonly stars: Map<Weekday, Size> = Map(),  // from the last finished try at each day
}

pub fn Week.new(seed: u32, weekday: Weekday) -> Week {
  Week { seed, weekday, today: morning(seed, weekday, Memory()) }
}

fn morning(seed: u32, weekday: Weekday, take memory: Memory) -> Day {
  memory.forget_people()
  Day.new(story.plan(weekday), memory, random.stream(seed, Int(weekday)))
}

pub fn Week.play(edit self, action: Action) {
  @today.play(action)
  if @today.is_over { @stars[@weekday] = stars_for(@today) }
}

pub fn Week.tomorrow(self) -> Weekday? { Weekday.all.get(Int(@weekday) + 1) }

// Starts a day, or starts it again. She keeps what she has learned of the streets.
pub fn Week.begin(edit self, weekday: Weekday) {
  @weekday = weekday
  @today = morning(@seed, weekday, @today.memory)
}

fn stars_for(today: Day) -> Size {
  // Staying indoors harms nobody, but it isn't the game.
  if not today.errands.any(errand => errand.is_done()) { return 0 }

  has_everything = today.errands.all(errand => errand.is_done())
  [has_everything, today.victims.is_empty(), today.was_home_in_time].count(is_earned => is_earned)
}
