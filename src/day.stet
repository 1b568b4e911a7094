// One day in town: what the basilisk can do, and what follows from it.
import random { Rng }
import ./grid { Direction, Grid, Pose }
import ./sight { Scene }
import ./town { Tile }

// Time goes by in beats, counted from the morning. A step takes one.
const minutes_per_beat = 2
const beats_per_hour = 60 / minutes_per_beat
const first_hour = 10
pub const evening = 8 * beats_per_hour

pub fn clock_time(beat: Size) -> Text {
  minutes = beat % beats_per_hour * minutes_per_beat
  "{first_hour + beat / beats_per_hour}:{minutes.zero_pad(2)}"
}

pub type Action = step(Direction) | face(Direction) | wait

// What a day has in store.
pub data Plan { puddles: Size = 0 }

pub type Day {
  pub readonly basilisk: Pose,
  pub readonly beat: Size = 0,
  pub readonly is_over: Bool = false,
  pub readonly tiles: Grid<Tile>,
  rng: Rng,
}

pub fn Day.new(plan: Plan, take rng: Rng) -> Day {
  tiles = town.after_rain(plan.puddles, edit rng)
  Day { basilisk: Pose { at: town.home, facing: :north }, tiles, rng }
}

fn Day.scene(self) -> Scene { Scene { tiles: @tiles, bodies: [@basilisk.at], mirrors: [] } }

pub fn Day.gaze(self) -> List<Pose> { @scene().gaze(@basilisk) }

pub fn Day.play(edit self, action: Action) {
  if @is_over { return }

  match action {
    :step(direction) => @step(direction)
    :face(direction) => @basilisk.facing = direction
    :wait => @pass_beat()
  }

  if @beat >= evening { @is_over = true }
}

fn Day.step(edit self, direction: Direction) {
  to = @basilisk.at.next(direction) else return
  if not @tiles.at(to).is_walkable() { return }

  @basilisk.at = to
  @pass_beat()
}

fn Day.pass_beat(edit self) { @beat += 1 }
