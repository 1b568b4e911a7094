// One day in town: what the basilisk can do, and what follows from it.
import random { Rng }
import ./grid { Direction, Grid, Pose, Spot }
import ./memory { Memory }
import ./people { Person, WalkerCount }
import ./sight { Scene }
import ./town { Tile }

// Time goes by in beats, counted from the morning. A step takes one.
const minutes_per_beat = 2
const beats_per_hour = 60 / minutes_per_beat
const first_hour = 10
pub const evening = 8 * beats_per_hour

pub fn clock_time(beat: Size) -> Text {
  minutes = beat % beats_per_hour * minutes_per_beat
  "{first_hour + beat / beats_per_hour}:{minutes.zero_pad(2)}"
}

pub type Action = step(Direction) | face(Direction) | toggle_eyes | wait

// What a day has in store.
pub data Plan {
  walkers: WalkerCount = 0,
  porters: Size = 0,  // how many of the walkers carry mirrors
  puddles: Size = 0,
}

// The town as it really is stays private, so that the screen can't show more than she has seen.
pub type Day {
  pub readonly basilisk: Pose,
  pub readonly has_eyes_open: Bool = true,
  pub readonly memory: Memory,
  pub readonly beat: Size = 0,
  pub readonly is_over: Bool = false,
  tiles: Grid<Tile>,
  crowd: List<Person> = [],
  rng: Rng,
}

pub fn Day.new(plan: Plan, take memory: Memory, take rng: Rng) -> Day {
  tiles = town.after_rain(plan.puddles, edit rng)
  var today = Day { basilisk: Pose { at: town.home, facing: :north }, memory, tiles, rng }

  // Nobody starts in her gaze, since the player could have done nothing about it.
  in_gaze = today.gaze().map(ray => ray.at)
  today.crowd += people.scatter(plan.walkers, plan.porters, in_gaze, edit today.rng)
  today.look()
  today
}

fn Day.scene(self) -> Scene {
  Scene {
    tiles: @tiles,
    bodies: @crowd.map(person => person.pose.at) + [@basilisk.at],
    mirrors: @crowd.filter_map(person => person.mirror),
  }
}

fn Day.taken_squares(self) -> List<Spot> {
  scene = @scene()
  scene.bodies + scene.mirrors.map(mirror => mirror.at)
}

pub fn Day.gaze(self) -> List<Pose> {
  if @has_eyes_open { @scene().gaze(@basilisk) } else { [] }
}

pub fn Day.play(edit self, action: Action) {
  // From the moment that she shuts her eyes, her picture of the town doesn't change.
  claim if not @has_eyes_open { identical(@memory, old @memory) }

  if @is_over { return }

  match action {
    :step(direction) => @step(direction)
    :face(direction) => @basilisk.facing = direction
    :toggle_eyes => @has_eyes_open = not @has_eyes_open
    :wait => @pass_beat()
  }

  if @has_eyes_open { @look() }
  if @beat >= evening { @is_over = true }
}

fn Day.step(edit self, direction: Direction) {
  to = @basilisk.at.next(direction) else return
  if not @tiles.at(to).is_walkable() { return }

  if not @crowd.any(person => person.takes_up(to)) { @basilisk.at = to }
  @pass_beat()

  // Feeling her way is slow. Otherwise she'd never need to open her eyes in the street.
  if not @has_eyes_open and @beat < evening { @pass_beat() }
}

fn Day.pass_beat(edit self) {
  @beat += 1
  for i in 0..@crowd.size {
    taken = @taken_squares()
    @crowd[i].stroll(taken, edit @rng)
  }
}

fn Day.look(edit self) { @memory.look(@scene(), @crowd, @basilisk) }
