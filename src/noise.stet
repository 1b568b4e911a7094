// Sudden noises, and which way they turn people.
import ./grid { Direction, Spot }

// `earshot` is how far a sound carries, in squares. Walls don't stop it.
pub table Sound | earshot: Int {
  splash        | 5
  yelp          | 5
  sneeze        | 4
  bark          | 8
  cuckoo        | 3
  hello         | 10
  bell          | grid.width + grid.height
}

pub data Noise { sound: Sound, at: Spot }

// Nobody is startled by a noise that they made themselves.
pub fn Noise.reaches(self, listener: Spot) -> Bool { 0 < listener.distance(@at) <= @sound.earshot }

// A listener turns toward a hello if they hear one, or else toward the nearest noise that they
// hear.
pub fn turn_toward(noises: [Noise], listener: Spot) -> Direction? {
  claim if any noise in noises { noise.sound is :hello and noise.reaches(listener) } {
    any noise in noises {
      noise.sound is :hello and result == listener.direction_to(noise.at)
    }
  }

  heard = noises.filter(noise => noise.reaches(listener))
  chosen = try heard.min_by(noise => (noise.sound is not :hello, listener.distance(noise.at)))
  listener.direction_to(chosen.at)
}

test "people turn toward the nearest noise within earshot" {
  splash = Noise { sound: :splash, at: Spot { x: 10, y: 10 } }
  bell = Noise { sound: :bell, at: Spot { x: 15, y: 0 } }
  expect turn_toward([bell, splash], Spot { x: 14, y: 11 }) == :west
  expect turn_toward([bell, splash], Spot { x: 15, y: 11 }) == :north
  expect turn_toward([splash], Spot { x: 15, y: 11 }) is none
  expect turn_toward([splash], splash.at) is none
  expect turn_toward([], splash.at) is none
}
