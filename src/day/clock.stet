// What each move costs, and when the day ends.
part of day

// Time goes by in beats, counted from the morning. A step takes one.
const minutes_per_beat = 2
const beats_per_hour = 60 / minutes_per_beat
const first_hour = 10
pub const evening = 8 * beats_per_hour

pub fn clock_time(beat: Size) -> Text {
  minutes = beat % beats_per_hour * minutes_per_beat
  "{first_hour + beat / beats_per_hour}:{minutes.zero_pad(2)}"
}

fn Day.end(edit self) {
  claim identical(self, Day {
    ..old self,
    crowd: @crowd,
    is_over: true,
    was_home_in_time: @was_home_in_time,
  })

  claim identical(@scene(), old @scene())
  claim @crowd.size == (old @crowd).size
  claim every i, before in old @crowd { @crowd[i] == Person { ..before, is_stone: false } }
  claim if (old self).has_no_overlap() { @has_no_overlap() }
  claim @was_home_in_time == (@basilisk.at == town.home and (old self).has_nothing_left_to_do())

  @was_home_in_time = @basilisk.at == town.home and @has_nothing_left_to_do()
  @is_over = true
  for edit person in @crowd { person.is_stone = false }
}

// What `Day.play` claims about the clock.
spec fn Day.follows_clock_rules(self, before: Day, action: Action) -> Bool {
  (if @beat >= evening { @is_over })
    and (if not before.is_over {
      // The clock moves only by what the move costs, and stops at evening.
      (if before.beat < evening {
        @beat == min(before.beat + before.beats_for(action), evening)
      })
        // The day ends at evening, or as she comes home with no errand left that she could do, and
        // never sooner. Then everybody wakes.
        and @is_over
          == (@beat >= evening or (before.basilisk.at != town.home and @is_home_and_done(before)))
        and (if @is_over {
          @was_home_in_time == @is_home_and_done(before)
            and every person in @crowd { not person.is_stone }
        })
    })
}

spec fn Day.beats_for(self, action: Action) -> Int {
  match action {
    :face(_) | :toggle_eyes => 0
    :wait | :call => 1
    :step(direction) => {
      to = @basilisk.at.next(direction) else return 0
      if not @tiles.at(to).is_walkable() { 0 } else if @has_eyes_open { 1 } else { 2 }
    }
  }
}

spec fn Day.is_home_and_done(self, before: Day) -> Bool {
  @basilisk.at == town.home and every errand in @errands {
    errand.lines_heard >= errand.lines.size or @has_lost_keeper(before, errand.shop)
  }
}
