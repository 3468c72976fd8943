// Draws whole rooms at random, for tests. The camera, the picture's size, the detector's noise and
// the number of edges all vary, and half of the photos don't give their focal length.
import random { Rng }
import vectors { Vec3, vec2, vec3 }
import ./photo { Frame, Photo }
import ./scene { Camera, Panel, Scene, across, ahead, climbing, plumb, turned }

// `fewest_level` is the fewest level edges along each wall.
pub table Kind   | fewest_verticals: Int | most_verticals: Int | fewest_level: Int | strays: Int {
  plain          | 6                     | 25                  | 0                 | 0
  stairs         | 6                     | 25                  | 0                 | 0
  sloped         | 0                     | 25                  | 0                 | 0
  attic          | 6                     | 15                  | 0                 | 0
  bare_attic     | 0                     | 4                   | 0                 | 0
  leafy          | 25                    | 25                  | 0                 | 400
  mansard        | 15                    | 25                  | 15                | 0
  facing_slope   | 15                    | 25                  | 15                | 0
  sparse_mansard | 5                     | 10                  | 15                | 0
  sparse_facing  | 5                     | 10                  | 15                | 0
  ridge_mansard  | 15                    | 25                  | 15                | 0
  bare_mansard   | 0                     | 0                   | 15                | 0
  broken_mansard | 5                     | 7                   | 6                 | 0
  broken_posts   | 5                     | 7                   | 10                | 0
  messy_mansard  | 5                     | 8                   | 6                 | 0
  stairwell      | 8                     | 25                  | 10                | 0
  furnished      | 6                     | 14                  | 15                | 0
}

pub data Room { camera: Camera, photo: Photo }

const frames = [
  Frame { width: 4000, height: 3000 },
  Frame { width: 3000, height: 4000 },
  Frame { width: 6000, height: 4000 },
  Frame { width: 1920, height: 1080 },
]

// Meters from the camera down to the floor.
const eye_height = 1.5

fn between(edit rng: Rng, low: F64, high: F64) -> F64 { low + (high - low) * rng.float() }

fn count(edit rng: Rng, fewest: Int, most: Int) -> Int { fewest + rng.below(most - fewest + 1) }

fn toss(edit rng: Rng) -> Bool { rng.below(2) == 0 }

fn left_or_right(edit rng: Rng) -> F64 {
  if toss(edit rng) { -1.0 } else { 1.0 }
}

fn any_camera(edit rng: Rng) -> Camera {
  frame = frames[rng.below(frames.size)]
  Camera {
    pan: between(edit rng, -45.0, 45.0),
    tilt: between(edit rng, -12.0, 12.0),
    roll: between(edit rng, -5.0, 5.0),
    focal_px: frame.radius() * between(edit rng, 0.7, 1.4),
    frame,
  }
}

// A camera that faces the far wall, as for many listings, and is tilted almost as far as we
// correct.
fn facing_camera(edit rng: Rng) -> Camera {
  Camera {
    ..any_camera(edit rng),
    pan: between(edit rng, -3.0, 3.0),
    tilt: between(edit rng, -18.0, 18.0),
  }
}

// A camera that's so nearly level that the walls lean less than any roof.
fn level_camera(edit rng: Rng) -> Camera {
  Camera {
    ..any_camera(edit rng),
    tilt: between(edit rng, -4.0, 4.0),
    roll: between(edit rng, -2.0, 2.0),
  }
}

// A camera that looks up a stairwell, more steeply than we correct.
fn steep_camera(edit rng: Rng) -> Camera {
  Camera {
    ..any_camera(edit rng),
    pan: between(edit rng, -10.0, 10.0),
    tilt: between(edit rng, 25.0, 45.0),
  }
}

// Posts that stand across the picture, each of which the detector found in pieces.
fn with_broken_posts(take scene: Scene, frame: Frame, posts: Int, edit rng: Rng) -> Scene {
  pieces = count(edit rng, 2, 8)
  for post in 0..posts {
    share = 0.15 + 0.7 * (F64(post) + between(edit rng, 0.2, 0.8)) / F64(posts)
    top = vec2(F64(frame.width) * share, F64(frame.height) * between(edit rng, 0.0, 0.25))
    length = F64(frame.height) * between(edit rng, 0.35, 0.6)
    scene = scene.broken_edge(plumb, top, pieces, length / F64(pieces))
  }

  scene
}

// The verticals are either strewn over the picture, or on three walls. Then they're often bunched,
// and a wall that's out of sight shows none.
fn with_verticals(take scene: Scene, verticals: Int, edit rng: Rng) -> Scene {
  if toss(edit rng) { return scene.edges(plumb, verticals) }

  left = vec3(-between(edit rng, 1.0, 3.0), eye_height, 0.0)
  width = across.scale(between(edit rng, 1.0, 3.0) - left.x)
  depth = ahead.scale(between(edit rng, 3.0, 7.0))
  along = plumb.scale(-2.6)
  scene
    .edges_on(Panel { corner: left + depth, along, beside: width }, verticals - verticals / 3 * 2)
    .edges_on(Panel { corner: left, along, beside: depth }, verticals / 3)
    .edges_on(Panel { corner: left + width, along, beside: depth }, verticals / 3)
}

// The rail, the skirting and the moldings of a stair that climbs along a side wall.
fn with_stair(take scene: Scene, edit rng: Rng) -> Scene {
  wall = left_or_right(edit rng) * between(edit rng, 0.1, 2.0)
  corner = vec3(wall, eye_height, between(edit rng, 1.0, 3.0))
  along = climbing(between(edit rng, 30.0, 45.0)).scale(4.0)
  scene.edges_on(Panel { corner, along, beside: -plumb }, count(edit rng, 4, 25))
}

// The direction that climbs at a pitch, toward a level direction.
fn rising(toward: Vec3<F64>, degrees: F64) -> Vec3<F64> {
  toward.scale(degrees.to_radians().cos()) - plumb.scale(degrees.to_radians().sin())
}

// The rails and the underside of a flight that climbs back over the camera.
fn with_flight_overhead(take scene: Scene, edit rng: Rng) -> Scene {
  scene.edges(rising(-ahead, between(edit rng, 30.0, 45.0)), count(edit rng, 8, 25))
}

// Steep rafters that climb from a side wall, either strewn over the picture or only over that wall.
fn with_rafters(take scene: Scene, edit rng: Rng) -> Scene {
  side = left_or_right(edit rng)
  rafter = rising(across.scale(-side), between(edit rng, 70.0, 80.0))
  rafters = count(edit rng, 8, 30)
  if toss(edit rng) { return scene.edges(rafter, rafters) }

  corner = vec3(side * between(edit rng, 1.0, 2.5), 0.5, 1.0)
  scene.edges_on(Panel { corner, along: rafter.scale(2.5), beside: ahead.scale(5.0) }, rafters)
}

fn toward_any_wall(edit rng: Rng) -> Vec3<F64> { [ahead, across, -ahead, -across][rng.below(4)] }

// A slope of any pitch, which climbs from any of the four walls.
fn with_slope(take scene: Scene, edit rng: Rng) -> Scene {
  toward = toward_any_wall(edit rng)
  scene.edges(rising(toward, between(edit rng, 25.0, 80.0)), count(edit rng, 0, 30))
}

// A steep slope that climbs from the far wall or the near one.
fn with_facing_slope(take scene: Scene, edit rng: Rng) -> Scene {
  toward = if toss(edit rng) { ahead } else { -ahead }
  slope = rising(toward, between(edit rng, 55.0, 80.0))
  scene.edges(slope, count(edit rng, 8, 30))
}

// A roof with a steep pitch, and a shallow one that's about square to it.
fn with_mansard(take scene: Scene, toward: Vec3<F64>, least_pitch: F64, edit rng: Rng) -> Scene {
  steep = between(edit rng, least_pitch, 80.0)
  shallow = between(edit rng, 86.0, 94.0) - steep
  scene
    .edges(rising(toward, steep), count(edit rng, 8, 30))
    .edges(rising(-toward, shallow), count(edit rng, 8, 30))
}

// A mansard roof, and level edges that all run along its ridge, so that only the roof has a corner.
fn with_ridge_mansard(
  take scene: Scene,
  fewest_level: Int,
  least_pitch: F64,
  edit rng: Rng,
) -> Scene {
  toward = toward_any_wall(edit rng)
  level = scene.edges(toward.cross(plumb), count(edit rng, fewest_level, 30))
  with_mansard(level, toward, least_pitch, edit rng)
}

// Things such as a rug, a bed and a sofa, each set at its own angle to the walls.
fn with_furniture(take scene: Scene, edit rng: Rng) -> Scene {
  things = count(edit rng, 3, 6)
  for thing in 1..=things {
    angle = 90.0 * (F64(thing) + between(edit rng, -0.2, 0.2)) / F64(things + 1)
    for side in [angle, angle + 90.0] { scene = scene.edges(turned(side), count(edit rng, 8, 25)) }
  }

  scene
}

pub fn draw(kind: Kind, seed: Int) -> Room {
  var rng = random.new(seed)
  camera = match kind {
    :facing_slope | :sparse_facing => facing_camera(edit rng)
    :broken_mansard | :messy_mansard => level_camera(edit rng)
    :stairwell => steep_camera(edit rng)
    else => any_camera(edit rng)
  }

  noise_px = camera.frame.radius() * between(edit rng, 0.0002, 0.0008)
  verticals = count(edit rng, kind.fewest_verticals, kind.most_verticals)
  empty = Scene(camera, rng.below(1 << 32), noise_px)
  var walls = if kind is :broken_mansard | :broken_posts {
    with_broken_posts(empty, camera.frame, verticals, edit rng)
  } else {
    with_verticals(empty, verticals, edit rng)
  }

  if kind is not :ridge_mansard | :broken_mansard | :messy_mansard {
    walls = walls
      .edges(across, count(edit rng, kind.fewest_level, 30))
      .edges(ahead, count(edit rng, kind.fewest_level, 30))
  }

  built = match kind {
    :plain | :leafy | :broken_posts => walls
    :stairs => with_stair(walls, edit rng)
    :sloped => with_slope(walls, edit rng)
    :attic | :bare_attic => with_rafters(walls, edit rng)
    :mansard | :sparse_mansard | :bare_mansard => {
      with_mansard(walls, toward_any_wall(edit rng), 55.0, edit rng)
    }
    :ridge_mansard => with_ridge_mansard(walls, kind.fewest_level, 55.0, edit rng)
    :broken_mansard => with_ridge_mansard(walls, kind.fewest_level, 70.0, edit rng)
    :messy_mansard => with_ridge_mansard(walls, kind.fewest_level, 70.0, edit rng).clutter(15)
    :stairwell => with_flight_overhead(walls, edit rng)
    :furnished => with_furniture(walls, edit rng)
    :facing_slope | :sparse_facing => with_facing_slope(walls, edit rng)
  }

  cluttered = built.clutter(count(edit rng, 0, 30)).short_strays(kind.strays)
  focal_px: F64? = if toss(edit rng) { camera.focal_px } else { none }
  Room { camera, photo: Photo { ..cluttered.photo(), id: "{kind.name} {seed}", focal_px } }
}
