// Photographs made-up rooms with a pinhole camera, so that tests know the right answer. It shares
// no geometry with the program. In the room, x is to the right, y is down and z is ahead.
//
// Only tests use it. It isn't a .tests file, since a script in test/ couldn't import one.
import random
import vectors { Vec2, Vec3, vec2, vec3 }
import ./photo { Frame, Photo, Segment }
import ./transform { Matrix }

pub const plumb = vec3(0.0, 1.0, 0.0)
pub const across = vec3(1.0, 0.0, 0.0)
pub const ahead = vec3(0.0, 0.0, 1.0)

// The direction of a stair rail or a rafter that climbs at a pitch, toward a level direction.
pub fn climbing(degrees: F64, toward: Vec3<F64> = ahead) -> Vec3<F64> {
  toward.scale(degrees.to_radians().cos()) - plumb.scale(degrees.to_radians().sin())
}

// The level direction that's turned this far from `across`, toward `ahead`.
pub fn turned(degrees: F64) -> Vec3<F64> {
  vec3(degrees.to_radians().cos(), 0.0, degrees.to_radians().sin())
}

// The camera turns right by `pan` degrees, then up by `tilt`, and then clockwise by `roll`.
pub data Camera {
  pan: F64 = 0.0,
  tilt: F64 = 0.0,
  roll: F64 = 0.0,
  focal_px: F64 = 2000.0,
  frame: Frame = Frame { width: 4000, height: 3000 },
}

// The least length of a segment in that usual frame, by default. It's 2% of the diagonal.
pub const least_px = 100.0

fn turn(a: F64, b: F64, degrees: F64) -> (F64, F64) {
  angle = degrees.to_radians()
  (a * angle.cos() + b * angle.sin(), b * angle.cos() - a * angle.sin())
}

// A direction in the room, on the camera's own axes.
pub fn Camera.sees(self, direction: Vec3<F64>) -> Vec3<F64> {
  (level_z, level_x) = turn(direction.z, direction.x, @pan)
  (tilted_y, z) = turn(direction.y, level_z, @tilt)
  (x, y) = turn(level_x, tilted_y, @roll)
  vec3(x, y, z)
}

// Which way an edge in that direction runs, where it passes through the pixel.
pub fn Camera.heading(self, direction: Vec3<F64>, pixel: Vec2<F64>) -> Vec2<F64> {
  start = pixel - vec2(F64(@frame.width), F64(@frame.height)).scale(0.5)
  further = Vec3.of(start, @focal_px) + @sees(direction)
  (further.xy().scale(@focal_px / further.z) - start).normalize_or_zero()
}

pub type Scene { camera: Camera, noise_px: F64, rng: random.Rng, segments: List<Segment> }

pub fn Scene.new(camera: Camera, seed: Int = 1, noise_px: F64 = 0.7) -> Scene {
  Scene { camera, noise_px, rng: random.new(seed), segments: [] }
}

pub const room_verticals = 20
const edges_per_wall = 25
pub const room_edges = room_verticals + 2 * edges_per_wall

// A room whose plumb edges come first, and then the level edges along each of two walls.
pub fn Scene.room(camera: Camera, seed: Int = 1) -> Scene {
  Scene(camera, seed)
    .edges(plumb, room_verticals)
    .edges(across, edges_per_wall)
    .edges(ahead, edges_per_wall)
}

fn Scene.blur(edit self, pixel: Vec2<F64>) -> Vec2<F64> {
  pixel + vec2(@rng.normal(), @rng.normal()).scale(@noise_px)
}

fn Scene.add_edge(edit self, direction: Vec3<F64>) {
  size = vec2(F64(@camera.frame.width), F64(@camera.frame.height))
  loop {
    from = vec2(@rng.float(), @rng.float()).times(size)
    length = size.length() * (0.03 + 0.2 * @rng.float().powi(2))
    to = from + @camera.heading(direction, from).scale(length)
    if 0.0 <= to.x <= size.x and 0.0 <= to.y <= size.y {
      segment = Segment { from: @blur(from), to: @blur(to) }
      return @segments.push(segment)
    }
  }
}

pub fn Scene.edges(take self, direction: Vec3<F64>, count: Int) -> Scene {
  for _ in 0..count { @add_edge(direction) }
  self
}

// Edges of plants and cushions, which each have a direction of their own.
pub fn Scene.clutter(take self, count: Int) -> Scene {
  for _ in 0..count {
    direction = vec3(@rng.normal(), @rng.normal(), 0.0)
    @add_edge(direction)
  }

  self
}

// One straight edge from the pixel, which the detector found in pieces with gaps between them.
pub fn Scene.broken_edge(
  take self,
  direction: Vec3<F64>,
  start: Vec2<F64>,
  pieces: Int,
  piece_px: F64 = 200.0,
) -> Scene {
  step = @camera.heading(direction, start).scale(piece_px)
  for piece in 0..pieces {
    from = start + step.scale(1.2 * F64(piece))
    segment = Segment { from: @blur(from), to: @blur(from + step) }
    @segments.push(segment)
  }

  self
}

// One whole edge from the pixel.
pub fn Scene.edge(
  take self,
  direction: Vec3<F64>,
  start: Vec2<F64>,
  length_px: F64 = 200.0,
) -> Scene {
  @broken_edge(direction, start, 1, length_px)
}

// A row of edges, with a top at each of the `xs`. Each is in `pieces` that are `length_px` long.
pub fn Scene.posts(
  take self,
  xs: [F64],
  top: F64,
  length_px: F64 = 200.0,
  pieces: Int = 1,
  direction: Vec3<F64> = plumb,
) -> Scene {
  var scene = self
  for x in xs {
    scene = scene.broken_edge(direction, vec2(x, top), pieces, length_px)
  }

  scene
}

// Evenly spaced places for posts.
pub fn spaced(count: Size, first: F64, apart: F64) -> List<F64> {
  List.filled_by(count, index => first + F64(index) * apart)
}

// Returns none for a place that's outside the picture or behind the camera.
fn Camera.pixel_of(self, place: Vec3<F64>) -> Vec2<F64>? {
  size = vec2(F64(@frame.width), F64(@frame.height))
  seen = @sees(place)
  pixel = seen.xy().scale(@focal_px / seen.z) + size.scale(0.5)
  if seen.z > 0.0 and 0.0 <= pixel.x <= size.x and 0.0 <= pixel.y <= size.y { pixel } else { none }
}

// A flat part of the room, in meters from the camera. It's all the places that are up to one
// `along` and one `beside` from the `corner`.
pub data Panel { corner: Vec3<F64>, along: Vec3<F64>, beside: Vec3<F64> }

// Edges that run along the panel. There are fewer than `count` if it's mostly out of sight.
pub fn Scene.edges_on(take self, panel: Panel, count: Int) -> Scene {
  goal = @segments.size + count
  for _ in 0..20 * count {
    if @segments.size == goal { break }
    share = 0.1 + 0.5 * @rng.float().powi(2)
    start = panel.corner
      + panel.beside.scale(@rng.float())
      + panel.along.scale((1.0 - share) * @rng.float())
    from = @camera.pixel_of(start) else continue
    to = @camera.pixel_of(start + panel.along.scale(share)) else continue
    segment = Segment { from: @blur(from), to: @blur(to) }
    @segments.push(segment)
  }

  self
}

// Edges of leaves and patterned fabric, which are just long enough to count by default.
pub fn Scene.short_strays(take self, count: Int) -> Scene {
  size = vec2(F64(@camera.frame.width), F64(@camera.frame.height))
  for _ in 0..count {
    from = vec2(@rng.float(), @rng.float()).times(size).scale(0.9) + size.scale(0.05)
    heading = vec2(@rng.normal(), @rng.normal()).normalize_or_zero()
    to = from + heading.scale(size.length() * (0.02 + 0.02 * @rng.float()))
    @segments.push(Segment { from, to })
  }

  self
}

pub fn Scene.photo(self) -> Photo {
  Photo { id: "room", frame: @camera.frame, focal_px: @camera.focal_px, segments: @segments }
}

// Applies a matrix as a user's image library would.
pub fn warp(matrix: Matrix, pixel: Vec2<F64>) -> Vec2<F64> {
  parts =
    matrix.map(row => F64(row[0].units) * pixel.x + F64(row[1].units) * pixel.y + F64(row[2].units))
  vec2(parts[0] / parts[2], parts[1] / parts[2])
}

// The most that a plumb edge still leans after the transform, in degrees.
pub fn Camera.worst_lean(self, to_corrected: Matrix) -> F64 {
  var worst = 0.0
  for x in [0.0, F64(@frame.width)] {
    pixel = vec2(x, F64(@frame.height) / 2.0)
    below = pixel + @heading(plumb, pixel).scale(100.0)
    run = warp(to_corrected, below) - warp(to_corrected, pixel)
    worst = max(worst, run.x.atan2(run.y).abs().to_degrees())
  }

  worst
}
