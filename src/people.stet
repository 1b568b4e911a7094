// The townspeople, and how they wander.
import random { Rng }
import ./grid { Direction, Pose, Slant, Spot }
import ./shops { Shop }
import ./sight { Mirror }
import ./town

pub data Person {
  name: Text,
  initial: Char,  // their mark on the map, which nobody else has
  pose: Pose,
  shop: Shop? = none,      // the one that they keep
  mirror: Mirror? = none,  // carried behind them
  is_stone: Bool = false,
  pause: Size = 0,  // beats until they walk on
}

const walker_names = [
  "Agnes", "Dora", "Edwin", "Fern", "Gus", "Ida", "Jonah", "Kit", "Lottie",
  "Milo", "Nell", "Otto", "Rosa", "Silas", "Una", "Vera", "Wilf", "Zara",
]

pub type WalkerCount = Int where 0 <= it <= walker_names.size

pub fn Person.takes_up(self, spot: Spot) -> Bool { @pose.at == spot or @mirror?.at == spot }

// Whether the basilisk, each of these people and each of their mirrors is on a different square.
pub spec fn are_apart(crowd: [Person], basilisk_at: Spot) -> Bool {
  opaque

  every person in crowd {
    person.mirror?.at != person.pose.at and not person.takes_up(basilisk_at)
  }
    and every i in 0..crowd.size, j in 0..crowd.size, spot: Spot {
      if crowd[i].takes_up(spot) and crowd[j].takes_up(spot) { i == j }
    }
}

// Moves whichever of their body and their mirror is on `from`.
pub fn Person.shift(edit self, from: Spot, to: Spot) {
  if @pose.at == from { @pose.at = to }
  if edit @mirror is some(mirror) and mirror.at == from { mirror.at = to }
}

pub fn keeper_of(shop: Shop) -> Person {
  pose = Pose { at: shop.keeper_at, facing: shop.glance(0) }
  Person { name: shop.keeper, initial: Char(shop.sign[0]), pose, shop }
}

pub fn Person.is_walking(self) -> Bool { @shop is none and not @is_stone }

// Sets walkers down on the streets, away from `kept_clear`. The first `porters` carry mirrors.
pub fn scatter(
  walkers: WalkerCount,
  porters: Size,
  kept_clear: [Spot],
  edit rng: Rng,
) -> List<Person> {
  var free = grid.spots.filter(spot => town.dry.at(spot).is_street() and not kept_clear.has(spot))
  var crowd = List<Person>()
  while crowd.size < walkers {
    at = rng.choice(free) else panic("the streets have room for every walker")
    facing = Direction.all[rng.below(4)]
    behind = at.next(facing.opposite()) else continue
    if not free.has(behind) { continue }

    name = walker_names[crowd.size]
    var person = Person { name, initial: Char(name[0]), pose: Pose { at, facing } }
    if crowd.size < porters {
      person.mirror = Mirror { at: behind, slant: Slant.all[rng.below(2)] }
    }

    free.retain(spot => not person.takes_up(spot))
    crowd.push(person)
  }

  crowd
}

// Each is one chance in this many, for each beat of a walk.
const dawdle_odds = 24  // that they stop for a while
const rethink_odds = 7  // that they choose their way afresh, even if it's clear ahead

// One beat of a walk. They either step forward or turn, so a player can read where they're going.
pub fn Person.stroll(edit self, taken: [Spot], edit rng: Rng) {
  claim if old @is_stone { self == old self }

  // A careful player counts on this, to know that nobody can appear in her gaze facing her.
  claim if @pose.at == old @pose.at {
    @mirror == old @mirror
  } else {
    @pose.facing == old @pose.facing
      and (old @pose.at).next(@pose.facing) == @pose.at
      and (if @mirror is some(mirror) { mirror.at == old @pose.at })
  }

  // A stride ends on a street that nobody else is on, so it never leads further into a shop.
  claim if @pose.at != old @pose.at {
    town.dry.at(@pose.at).is_street() and ((old self).takes_up(@pose.at) or not taken.has(@pose.at))
  }

  claim @mirror?.slant == old @mirror?.slant

  if @is_stone { return }

  if @pause > 0 {
    @pause -= 1
  } else if rng.below(dawdle_odds) == 0 {
    @pause = 2
  } else if rng.below(rethink_odds) > 0
      and @free_square(@pose.at, @pose.facing, taken) is some(ahead) {
    if edit @mirror is some(mirror) { mirror.at = @pose.at }
    @pose.at = ahead
  } else {
    @choose_way(taken, edit rng)
  }
}

// They turn, and a walker stops for a moment to stare.
pub fn Person.turn(edit self, toward: Direction) {
  claim if old @is_stone { self == old self }

  if @is_stone { return }

  @pose.facing = toward
  @pause = 1
}

// They prefer a long clear street, and seldom double back. Someone who's boxed in stays as they
// are.
fn Person.choose_way(edit self, taken: [Spot], edit rng: Rng) {
  appeal = Direction.all.map(way => {
    F64(@room(way, taken)) * if way == @pose.facing.opposite() { 0.1 } else { 1.0 }
  })

  if rng.weighted(appeal) is some(chosen) { @pose.facing = Direction.all[chosen] }
}

fn Person.room(self, way: Direction, taken: [Spot]) -> Int {
  var squares = 0, at = @pose.at
  while @free_square(at, way, taken) is some(next) {
    at = next
    squares += 1
  }

  squares
}

fn Person.free_square(self, from: Spot, way: Direction, taken: [Spot]) -> Spot? {
  next = try from.next(way)
  is_free = @takes_up(next) or not taken.has(next)
  if is_free and town.dry.at(next).is_street() { next } else { none }
}
