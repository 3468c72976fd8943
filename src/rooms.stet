// Draws whole rooms at random, for tests. The camera, the picture's size, the detector's noise and
// the number of edges all vary, and half of the photos don't give their focal length.
import random { Rng }
import vectors { Vec3, vec2, vec3 }
import ./photo { Frame, Photo }
import ./scene { Camera, Panel, Scene, across, ahead, climbing, plumb, turned }

// Each row says all that sets one kind of room apart.
pub table Kind   | shot: Shot | verticals: Verticals | parts: [Part]               | strays: Strays {
  plain          | :usual     | :whole(6, 25)        | [:walls(0)]                 | :usual
  stairs         | :usual     | :whole(6, 25)        | [:walls(0), :stair]         | :usual
  sloped         | :usual     | :whole(0, 25)        | [:walls(0), :slope]         | :usual
  attic          | :usual     | :whole(6, 15)        | [:walls(0), :rafters]       | :usual
  bare_attic     | :usual     | :whole(0, 4)         | [:walls(0), :rafters]       | :usual
  leafy          | :usual     | :whole(25, 25)       | [:walls(0)]                 | :short(400)
  mansard        | :usual     | :whole(15, 25)       | [:walls(15), :mansard]      | :usual
  facing_slope   | :facing    | :whole(15, 25)       | [:walls(15), :facing_slope] | :usual
  sparse_mansard | :usual     | :whole(5, 10)        | [:walls(15), :mansard]      | :usual
  sparse_facing  | :facing    | :whole(5, 10)        | [:walls(15), :facing_slope] | :usual
  ridge_mansard  | :usual     | :whole(15, 25)       | [:ridge_mansard(15, 55.0)]  | :usual
  bare_mansard   | :usual     | :whole(0, 0)         | [:walls(15), :mansard]      | :usual
  broken_mansard | :level     | :broken(5, 7)        | [:ridge_mansard(6, 70.0)]   | :usual
  broken_posts   | :usual     | :broken(5, 7)        | [:walls(10)]                | :usual
  messy_mansard  | :level     | :whole(5, 8)         | [:ridge_mansard(6, 70.0)]   | :more(15)
  stairwell      | :steep     | :whole(8, 25)        | [:walls(10), :upper_flight] | :usual
  furnished      | :usual     | :whole(6, 14)        | [:walls(15), :furniture]    | :usual
}

// How the camera is held.
pub type Shot = usual | facing | level | steep

// How many verticals there are, and whether the detector found each one whole or in pieces.
pub type Verticals = whole(fewest: Int, most: Int) | broken(fewest: Int, most: Int)

// What else is built. `fewest_level` is the fewest level edges along each wall, or along the ridge.
pub type Part =
  | walls(fewest_level: Int)
  | stair
  | upper_flight
  | slope
  | facing_slope
  | rafters
  | mansard
  | ridge_mansard(fewest_level: Int, least_pitch: F64)
  | furniture

// Every room has up to 30 strays. Some have so many more of the same, or so many short ones.
pub type Strays = usual | more(Int) | short(Int)

pub data Room { camera: Camera, photo: Photo }

const frames = [
  Frame { width: 4000, height: 3000 },
  Frame { width: 3000, height: 4000 },
  Frame { width: 6000, height: 4000 },
  Frame { width: 1920, height: 1080 },
]

// Meters from the camera down to the floor.
const eye_height = 1.5

fn between(edit rng: Rng, low: F64, high: F64) -> F64 { low + (high - low) * rng.float() }

fn count(edit rng: Rng, fewest: Int, most: Int) -> Int { fewest + rng.below(most - fewest + 1) }

fn toss(edit rng: Rng) -> Bool { rng.below(2) == 0 }

fn left_or_right(edit rng: Rng) -> F64 {
  if toss(edit rng) { -1.0 } else { 1.0 }
}

fn usual_camera(edit rng: Rng) -> Camera {
  frame = frames[rng.below(frames.size)]
  Camera {
    pan: between(edit rng, -45.0, 45.0),
    tilt: between(edit rng, -12.0, 12.0),
    roll: between(edit rng, -5.0, 5.0),
    focal_px: frame.radius() * between(edit rng, 0.7, 1.4),
    frame,
  }
}

// A camera that faces the far wall, as for many listings, and is tilted almost as far as we
// correct.
fn facing_camera(edit rng: Rng) -> Camera {
  Camera {
    ..usual_camera(edit rng),
    pan: between(edit rng, -3.0, 3.0),
    tilt: between(edit rng, -18.0, 18.0),
  }
}

// A camera that's so nearly level that the walls lean less than any roof.
fn level_camera(edit rng: Rng) -> Camera {
  Camera {
    ..usual_camera(edit rng),
    tilt: between(edit rng, -4.0, 4.0),
    roll: between(edit rng, -2.0, 2.0),
  }
}

// A camera that looks up a stairwell, more steeply than we correct.
fn steep_camera(edit rng: Rng) -> Camera {
  Camera {
    ..usual_camera(edit rng),
    pan: between(edit rng, -10.0, 10.0),
    tilt: between(edit rng, 25.0, 45.0),
  }
}

// Posts that stand across the picture, each of which the detector found in pieces.
fn with_broken_posts(take scene: Scene, frame: Frame, posts: Int, edit rng: Rng) -> Scene {
  pieces = count(edit rng, 2, 8)
  for post in 0..posts {
    share = 0.15 + 0.7 * (F64(post) + between(edit rng, 0.2, 0.8)) / F64(posts)
    top = vec2(F64(frame.width) * share, F64(frame.height) * between(edit rng, 0.0, 0.25))
    length = F64(frame.height) * between(edit rng, 0.35, 0.6)
    scene = scene.broken_edge(plumb, top, pieces, length / F64(pieces))
  }

  scene
}

// The verticals are either strewn over the picture, or on three walls. Then they're often bunched,
// and a wall that's out of sight shows none.
fn with_whole_verticals(take scene: Scene, verticals: Int, edit rng: Rng) -> Scene {
  if toss(edit rng) { return scene.edges(plumb, verticals) }

  left = vec3(-between(edit rng, 1.0, 3.0), eye_height, 0.0)
  width = across.scale(between(edit rng, 1.0, 3.0) - left.x)
  depth = ahead.scale(between(edit rng, 3.0, 7.0))
  along = plumb.scale(-2.6)
  scene
    .edges_on(Panel { corner: left + depth, along, beside: width }, verticals - verticals / 3 * 2)
    .edges_on(Panel { corner: left, along, beside: depth }, verticals / 3)
    .edges_on(Panel { corner: left + width, along, beside: depth }, verticals / 3)
}

// The level edges along two walls.
fn with_walls(take scene: Scene, fewest_level: Int, edit rng: Rng) -> Scene {
  scene
    .edges(across, count(edit rng, fewest_level, 30))
    .edges(ahead, count(edit rng, fewest_level, 30))
}

// The rail, the skirting and the moldings of a stair that climbs along a side wall.
fn with_stair(take scene: Scene, edit rng: Rng) -> Scene {
  wall = left_or_right(edit rng) * between(edit rng, 0.1, 2.0)
  corner = vec3(wall, eye_height, between(edit rng, 1.0, 3.0))
  along = climbing(between(edit rng, 30.0, 45.0)).scale(4.0)
  scene.edges_on(Panel { corner, along, beside: -plumb }, count(edit rng, 4, 25))
}

// The rails and the underside of a flight that climbs back over the camera.
fn with_upper_flight(take scene: Scene, edit rng: Rng) -> Scene {
  scene.edges(climbing(between(edit rng, 30.0, 45.0), -ahead), count(edit rng, 8, 25))
}

// Steep rafters that climb from a side wall, either strewn over the picture or only over that wall.
fn with_rafters(take scene: Scene, edit rng: Rng) -> Scene {
  side = left_or_right(edit rng)
  rafter = climbing(between(edit rng, 70.0, 80.0), across.scale(-side))
  rafters = count(edit rng, 8, 30)
  if toss(edit rng) { return scene.edges(rafter, rafters) }

  corner = vec3(side * between(edit rng, 1.0, 2.5), 0.5, 1.0)
  scene.edges_on(Panel { corner, along: rafter.scale(2.5), beside: ahead.scale(5.0) }, rafters)
}

fn toward_any_wall(edit rng: Rng) -> Vec3<F64> { [ahead, across, -ahead, -across][rng.below(4)] }

// A slope of any pitch, which climbs from any of the four walls.
fn with_slope(take scene: Scene, edit rng: Rng) -> Scene {
  toward = toward_any_wall(edit rng)
  scene.edges(climbing(between(edit rng, 25.0, 80.0), toward), count(edit rng, 0, 30))
}

// A steep slope that climbs from the far wall or the near one.
fn with_facing_slope(take scene: Scene, edit rng: Rng) -> Scene {
  toward = if toss(edit rng) { ahead } else { -ahead }
  slope = climbing(between(edit rng, 55.0, 80.0), toward)
  scene.edges(slope, count(edit rng, 8, 30))
}

// A roof with a steep pitch, and a shallow one that's about square to it.
fn with_mansard(take scene: Scene, toward: Vec3<F64>, least_pitch: F64, edit rng: Rng) -> Scene {
  steep = between(edit rng, least_pitch, 80.0)
  shallow = between(edit rng, 86.0, 94.0) - steep
  scene
    .edges(climbing(steep, toward), count(edit rng, 8, 30))
    .edges(climbing(shallow, -toward), count(edit rng, 8, 30))
}

// A mansard roof, and level edges that all run along its ridge, so that only the roof has a corner.
fn with_ridge_mansard(
  take scene: Scene,
  fewest_level: Int,
  least_pitch: F64,
  edit rng: Rng,
) -> Scene {
  toward = toward_any_wall(edit rng)
  level = scene.edges(toward.cross(plumb), count(edit rng, fewest_level, 30))
  with_mansard(level, toward, least_pitch, edit rng)
}

// Things such as a rug, a bed and a sofa, each set at its own angle to the walls.
fn with_furniture(take scene: Scene, edit rng: Rng) -> Scene {
  things = count(edit rng, 3, 6)
  for thing in 1..=things {
    angle = 90.0 * (F64(thing) + between(edit rng, -0.2, 0.2)) / F64(things + 1)
    for side in [angle, angle + 90.0] { scene = scene.edges(turned(side), count(edit rng, 8, 25)) }
  }

  scene
}

fn camera_for(shot: Shot, edit rng: Rng) -> Camera {
  match shot {
    :usual => usual_camera(edit rng)
    :facing => facing_camera(edit rng)
    :level => level_camera(edit rng)
    :steep => steep_camera(edit rng)
  }
}

fn scene_of(verticals: Verticals, camera: Camera, edit rng: Rng) -> Scene {
  noise_px = camera.frame.radius() * between(edit rng, 0.0002, 0.0008)
  lines = match verticals {
    :whole(fewest, most) | :broken(fewest, most) => count(edit rng, fewest, most)
  }

  empty = Scene(camera, rng.below(1 << 32), noise_px)
  match verticals {
    :whole(_, _) => with_whole_verticals(empty, lines, edit rng)
    :broken(_, _) => with_broken_posts(empty, camera.frame, lines, edit rng)
  }
}

fn with_part(take scene: Scene, added: Part, edit rng: Rng) -> Scene {
  match added {
    :walls(fewest_level) => with_walls(scene, fewest_level, edit rng)
    :stair => with_stair(scene, edit rng)
    :upper_flight => with_upper_flight(scene, edit rng)
    :slope => with_slope(scene, edit rng)
    :facing_slope => with_facing_slope(scene, edit rng)
    :rafters => with_rafters(scene, edit rng)
    :mansard => with_mansard(scene, toward_any_wall(edit rng), 55.0, edit rng)
    :ridge_mansard(fewest_level, least_pitch) => {
      with_ridge_mansard(scene, fewest_level, least_pitch, edit rng)
    }
    :furniture => with_furniture(scene, edit rng)
  }
}

fn with_strays(take scene: Scene, strays: Strays, edit rng: Rng) -> Scene {
  cluttered = scene.clutter(count(edit rng, 0, 30))
  match strays {
    :usual => cluttered
    :more(extra) => cluttered.clutter(extra)
    :short(extra) => cluttered.short_strays(extra)
  }
}

// Tests name rooms by their seeds, so the order in which random numbers are drawn mustn't change.
pub fn draw(kind: Kind, seed: Int) -> Room {
  var rng = random.new(seed)
  camera = camera_for(kind.shot, edit rng)
  var scene = scene_of(kind.verticals, camera, edit rng)
  for added in kind.parts { scene = with_part(scene, added, edit rng) }
  scene = with_strays(scene, kind.strays, edit rng)

  focal_px: F64? = if toss(edit rng) { camera.focal_px } else { none }
  Room { camera, photo: Photo { ..scene.photo(), id: "{kind.name} {seed}", focal_px } }
}
