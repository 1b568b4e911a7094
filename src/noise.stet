// Sudden noises, and which way they turn people.
import ./grid { Direction, Spot }

// `earshot` is how far a sound carries, in squares. Walls don't stop it.
pub table Sound | earshot: Int {
  splash        | 5
  yelp          | 5
  sneeze        | 4
  bark          | 8
  cuckoo        | 3
  bell          | grid.width + grid.height
}

pub data Noise { sound: Sound, at: Spot }

// A listener turns toward the nearest noise that they hear, unless they made it themselves.
pub fn turn_toward(noises: [Noise], listener: Spot) -> Direction? {
  heard = noises.filter(noise => 0 < listener.distance(noise.at) <= noise.sound.earshot)
  nearest = try heard.min_by(noise => listener.distance(noise.at))
  listener.direction_to(nearest.at)
}

test "people turn toward the nearest noise within earshot" {
  splash = Noise { sound: :splash, at: Spot { x: 10, y: 10 } }
  bell = Noise { sound: :bell, at: Spot { x: 15, y: 0 } }
  expect turn_toward([bell, splash], Spot { x: 14, y: 11 }) == :west
  expect turn_toward([bell, splash], Spot { x: 15, y: 11 }) == :north
  expect turn_toward([splash], Spot { x: 15, y: 11 }) is none
  expect turn_toward([splash], splash.at) is none
  expect turn_toward([], splash.at) is none
}
