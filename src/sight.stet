// Where a gaze goes, and when two people's eyes meet.
import ./grid { Direction, Grid, Pose, Slant, Spot }
import ./town { Optic, Tile }

// A mirror that someone is carrying. It takes up a square of its own.
pub data Mirror { at: Spot, slant: Slant }

// All that can stop or bend a gaze, at one moment.
pub data Scene { tiles: Grid<Tile>, bodies: List<Spot>, mirrors: List<Mirror> }

// Whatever stands on a square hides the ground there, so a body covers a puddle.
pub fn Scene.optic(self, spot: Spot) -> Optic {
  claim if @bodies.has(spot) { result is :opaque }
  claim if not @bodies.has(spot) and any mirror in @mirrors { mirror.at == spot } {
    result is :reflecting(slant) and @mirrors.has(Mirror { at: spot, slant })
  }

  claim if not @bodies.has(spot) and every mirror in @mirrors { mirror.at != spot } {
    result == @tiles.at(spot).optic()
  }

  if @bodies.has(spot) { return :opaque }
  if @mirrors.first_where(mirror => mirror.at == spot) is some(carried) {
    return :reflecting(carried.slant)
  }

  @tiles.at(spot).optic()
}

// Moves a gaze on by one square, and returns it as it leaves that square, unless it stops there.
fn Scene.advance(self, ray: Pose) -> Pose? {
  at = try ray.at.next(ray.facing)
  match @optic(at) {
    :clear => Pose { at, facing: ray.facing }
    :reflecting(slant) => Pose { at, facing: grid.reflect(slant, ray.facing) }
    :opaque => none
  }
}

// The gaze after it has passed through this many squares, if nothing has stopped it.
spec fn travel(scene: Scene, viewer: Pose, squares: Int) -> Pose? {
  if squares <= 0 { viewer } else { scene.advance(try travel(scene, viewer, squares - 1)) }
}

// Where someone would have to stand, and face, to look straight back at a ray.
fn opposing(ray: Pose) -> Pose? {
  Pose { at: try ray.at.next(ray.facing), facing: ray.facing.opposite() }
}

// Whether the two face along one path of sight, with this many clear or reflecting squares between.
pub spec fn face_along_path(scene: Scene, one: Pose, other: Pose, squares: Int) -> Bool {
  squares >= 0 and travel(scene, one, squares) is some(ray) and opposing(ray) == other
}

// The viewer's gaze as it leaves each square, from their own to the last before it's stopped.
//
// A gaze that goes in a circle comes back to the viewer, so it's their body that ends this loop.
pub fn Scene.gaze(self, viewer: Pose) -> List<Pose> {
  require @bodies.has(viewer.at)
  claim terminates
  claim result.size > 0
  claim every i in 0..result.size { travel(self, viewer, i) == result[i] }
  claim every squares: Int {
    if squares >= result.size { travel(self, viewer, squares) is none }
  }

  var path: List<Pose> = [viewer]
  while @advance(path[path.size - 1]) is some(ray) {
    decreases pose_count - path.size

    path.push(ray)
    proof is_no_longer_than_pose_count(self, viewer, path)
  }

  path
}

// Whether the viewer's gaze reaches this square, and something there stops it.
pub spec fn gaze_rests_on(scene: Scene, viewer: Pose, at: Spot) -> Bool {
  scene.optic(at) is :opaque and any facing: Direction, squares: Int {
    face_along_path(scene, viewer, Pose { at, facing }, squares)
  }
}

// Whether the viewer's gaze leaves this square, straight on or by a reflection.
pub spec fn gaze_crosses(scene: Scene, viewer: Pose, at: Spot) -> Bool {
  any squares: Int {
    squares >= 0 and travel(scene, viewer, squares) is some(ray) and ray.at == at
  }
}

// The square on which the viewer's gaze comes to rest, and the way to face there to return it.
pub fn Scene.target(self, viewer: Pose) -> Pose? {
  require @bodies.has(viewer.at)
  claim every at: Spot { gaze_rests_on(self, viewer, at) == (result?.at == at) }
  claim every other: Pose {
    if @optic(other.at) is :opaque {
      (result == other) == any squares: Int { face_along_path(self, viewer, other, squares) }
    }
  }

  path = @gaze(viewer)
  prove every squares in 0..path.size - 1 {
    travel(self, viewer, squares + 1) is not none
      and opposing(path[squares]) is some(passed)
      and @optic(passed.at) is not :opaque
  }

  opposing(path[path.size - 1])
}

pub fn Scene.eyes_meet(self, one: Pose, other: Pose) -> Bool {
  require @bodies.has(one.at), @bodies.has(other.at)
  claim result == any squares: Int { face_along_path(self, one, other, squares) }

  spec length = @gaze(one).size

  // Her gaze goes on past every square before its last, so it meets nobody there.
  prove every squares in 0..length - 1 {
    travel(self, one, squares + 1) is not none and not face_along_path(self, one, other, squares)
  }

  @target(one) == other
}

const pose_count = grid.width * grid.height * 4

spec fn pose_number(pose: Pose) -> Int {
  (pose.at.y * grid.width + pose.at.x) * 4 + Int(pose.facing)
}

proof fn is_no_longer_than_pose_count(scene: Scene, viewer: Pose, path: [Pose]) {
  require scene.bodies.has(viewer.at)
  require every i in 0..path.size { travel(scene, viewer, i) == path[i] }
  claim path.size <= pose_count

  // Each step of a gaze can be undone, so the first pose to come round again would be the viewer's
  // own, and their body stops that.
  prove every later in 0..path.size, sooner in 0..later { path[sooner] != path[later] }

  pigeonhole_in_range(path, pose => pose_number(pose), 0, pose_count)
}

// The second person's gaze goes back over the first one's, square by square.
pub proof fn path_is_retraced(scene: Scene, one: Pose, other: Pose, squares: Int, back: Int) {
  require face_along_path(scene, one, other, squares), 0 <= back <= squares
  claim travel(scene, one, squares - back) is some(outward)
    and travel(scene, other, back) is some(inward)
    and opposing(outward) == inward

  if back > 0 { path_is_retraced(scene, one, other, squares, back - 1) }
}

proof fn path_works_both_ways(scene: Scene, one: Pose, other: Pose, squares: Int) {
  claim if face_along_path(scene, one, other, squares) {
    face_along_path(scene, other, one, squares)
  }

  if face_along_path(scene, one, other, squares) {
    path_is_retraced(scene, one, other, squares, squares)
  }
}

pub proof fn eye_contact_is_mutual(scene: Scene, one: Pose, other: Pose) {
  require scene.bodies.has(one.at), scene.bodies.has(other.at)
  claim scene.eyes_meet(one, other) == scene.eyes_meet(other, one)

  prove every squares: Int {
    face_along_path(scene, one, other, squares) == face_along_path(scene, other, one, squares)
  } by {
    path_works_both_ways(scene, one, other, squares)
  }
}

// A gaze depends only on the squares that it enters.
pub proof fn gaze_is_undisturbed(before: Scene, after: Scene, viewer: Pose) {
  require before.bodies.has(viewer.at), after.bodies.has(viewer.at)
  require every ray in before.gaze(viewer) {
    if ray.at.next(ray.facing) is some(at) { after.optic(at) == before.optic(at) }
  }

  claim every other: Pose, squares: Int {
    face_along_path(after, viewer, other, squares)
      == face_along_path(before, viewer, other, squares)
  }
}
