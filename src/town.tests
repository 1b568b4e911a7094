import ./grid { Direction }
import ./shops { Shop }

test "every street and every shop's mat can be reached from home, but no keeper can" {
  var reached: List<Spot> = [home], done = 0
  while done < reached.size {
    for direction in Direction.all {
      if reached[done].next(direction) is some(next) and dry.at(next).is_walkable() {
        reached.push_unique(next)
      }
    }

    done += 1
  }

  expect grid.spots.filter(spot => dry.at(spot) is :street | :mat).all(spot => reached.has(spot))
  expect not Shop.all.any(shop => reached.has(shop.keeper_at))
}

test "rain leaves puddles on the streets, and changes nothing else" (seed: u64) {
  var rng = random.new(seed)
  wet = after_rain(12, edit rng)
  changed = grid.spots.filter(spot => wet.at(spot) != dry.at(spot))
  expect changed.size == 12
  expect changed.all(spot => dry.at(spot) is :street and wet.at(spot) is :puddle(_))
}

test "what each kind of square does to a gaze" {
  slant = each(Slant.all)
  expect each(Tile.window(slant), Tile.puddle(slant)).optic() == :reflecting(slant)
  for tile in [Tile.wall, :tree, :belfry, :kennel, :cuckoo_clock] { expect tile.optic() is :opaque }
  for tile in [Tile.street, :door, :floor, :mat, :counter, :home, :flowers] {
    expect tile.optic() is :clear
  }
}
