// One day in town: what the basilisk can do, and what follows from it.
part day/clock, day/steps, day/crowd, day/noises, day/chimes, day/gaze
part day/looking, day/flags, day/shop_talk, day/hellos, day/advice, day/lemmas, day/promise

import random { Rng }
import ./errands { Errand }
import ./grid { Direction, Grid, Pose, Spot }
import ./memory { Memory }
import ./noise { Noise }
import ./people { Person, WalkerCount }
import ./shops { Shop }
import ./sight { Mirror, Scene }
import ./town { Tile }

pub type Action = step(Direction) | face(Direction) | toggle_eyes | wait | call

// Something to tell the player.
pub type Event =
  | petrified(name: Text, by_reflection: Bool)
  | bumped(name: Text)
  | gave_way(name: Text)
  | moved_statue(name: Text)
  | felt_wall
  | heard(Noise)
  | bell_creaked
  | said(Shop, line: Text)
  | received(item: Text)
  | lost_thread(Shop)
  | home_too_soon
  | greeted(name: Text)
  | greeted_nobody

// What a day has in store.
pub data Plan {
  errands: List<Errand> = [],
  walkers: WalkerCount = 0,
  porters: Size = 0,  // how many of the walkers carry mirrors
  puddles: Size = 0,
  hellos_wanted: Size = 0,
}

// The town as it really is stays private, so that the screen can't show more than she has seen.
pub type Day {
  pub readonly basilisk: Pose,
  pub readonly has_eyes_open: Bool = true,
  pub readonly memory: Memory,
  pub readonly errands: List<Errand>,
  pub readonly hellos_wanted: Size,
  pub readonly beat: Size = 0,
  pub readonly is_over: Bool = false,
  // all that has happened since her last step, wait or call began
  pub readonly news: List<Event> = [],
  // where the sneezes, barks and cuckoos in the news were made, as of her last look
  pub readonly flags: List<Spot> = [],
  pub readonly victims: List<Text> = [],  // who has been turned to stone today
  pub readonly greeted: List<Text> = [],  // who has answered her today, even if they're now stone
  pub readonly was_home_in_time: Bool = false,
  tiles: Grid<Tile>,
  crowd: List<Person>,
  bumped_at: Spot? = none,  // the square that she was trying for, if her last step was a bump
  rng: Rng,
}

pub fn Day.new(plan: Plan, take memory: Memory, take rng: Rng) -> Day {
  claim result.has_eyes_open and result.has_just_looked()
  claim result.memory.keeps_the_rest_of(old memory)
  claim result.beat == 0 and not result.is_over and result.errands == plan.errands
  claim result.bumped_at is none and result.flags.is_empty()
  claim result.greeted.is_empty() and result.hellos_wanted == plan.hellos_wanted
  claim result.victims.is_empty() and every person in result.crowd { not person.is_stone }

  // Nobody starts in her gaze, since the player could have done nothing about it.
  claim every person in result.crowd {
    not sight.gaze_rests_on(result.scene(), result.basilisk, person.pose.at)
  }

  // Walkers are set down clear of it, but now and then the puddles lead it to a keeper.
  var today = Day.at_dawn(plan, memory, rng)
  while today.crowd.any(person => today.gaze_rests_on(person.pose.at)) {
    today = Day.at_dawn(plan, today.memory, today.rng)
  }

  today.look()
  prove today.news.is_empty() and today.flags_match_news()
  prove if today.flags.first() is some(spot) { has_noise_at(today.news, spot) }
  today
}

fn Day.at_dawn(plan: Plan, take memory: Memory, take rng: Rng) -> Day {
  claim identical(result.memory, old memory)
  claim every person in result.crowd { not person.is_stone }

  tiles = town.after_rain(plan.puddles, edit rng)
  basilisk = Pose { at: town.home, facing: :north }
  crowd = Shop.all.map(people.keeper_of)
  hellos_wanted = plan.hellos_wanted
  var today = Day { basilisk, memory, errands: plan.errands, hellos_wanted, tiles, crowd, rng }
  in_gaze = today.gaze().map(ray => ray.at)
  today.crowd += people.scatter(plan.walkers, plan.porters, in_gaze, edit today.rng)
  today
}

// Every move goes through here. Each rule that it claims is spelled out in its subject's part.
pub fn Day.play(edit self, action: Action) {
  claim if old @is_over { identical(self, old self) }
  claim @keeps_crowd_intact(old self)
  claim if not old @is_over { @follows_step_rules(old self, action) }
  claim @follows_clock_rules(old self, action)
  claim @follows_statue_rules(old self)
  claim @follows_victim_rules(old self)
  claim @follows_memory_rules(old self)
  claim @follows_flag_rules(old self)
  claim @follows_shop_rules(old self, action)
  claim @follows_hello_rules(old self, action)

  if @is_over { return }

  (started_at, was_out) = (@beat, @basilisk.at != town.home)
  could_hear = @crowd.map(person => @would_hear_call(person))
  @act(action)
  spec moved = self
  if @has_eyes_open { @petrify() }
  spec caught = self
  if action is :call { @greet(could_hear) }
  @converse(action is :wait, @beat - started_at)
  has_come_home = was_out and @basilisk.at == town.home
  if @beat >= evening or (has_come_home and @has_nothing_left_to_do()) {
    @end()
  } else if has_come_home {
    @news.push(:home_too_soon)
  }

  if @has_eyes_open { @look() }

  // Nothing since the move has changed who meets her eye. day/lemmas.stet goes on from there.
  prove identical(caught.scene(), moved.scene())
  prove identical(@scene(), caught.scene())
  proof victims_are_the_catch(old self, moved, self)
  proof keepers_talk_only_if_spared(old self, caught, self, action)
  proof hellos_are_those_answered(old self, caught, self)
}

// The claims here are what the proof of `play` builds on. Some repeat its own, since that proof is
// slow and unsteady if it has to follow them through the whole move.
fn Day.act(edit self, action: Action) {
  claim @keeps_crowd_intact(old self)
  claim @follows_step_rules(old self, action)
  claim if old @beat < evening {
    @beat == min(old @beat + (old self).beats_for(action), evening)
  }

  claim every i, before in old @crowd {
    if before.is_stone and not before.takes_up(@basilisk.at) { @crowd[i] == before }
  }

  claim @has_same_people_as(old self)
  claim if action is :call { @has_turned_heads(old self) }
  claim if action is :call { @is_after_call(old self) }

  match action {
    :step(direction) => @step(direction)
    :face(direction) => @basilisk.facing = direction
    :toggle_eyes => @has_eyes_open = not @has_eyes_open
    :wait => {
      @news.clear()
      @pass_beat(:waiting)
    }
    :call => {
      @news.clear()
      @pass_beat(:waiting, @her_call())
    }
  }
}
