import vectors { Vec3, vec2, vec3 }
import ./photo { Frame, Segment }
import ./scene { Camera, Scene, across, ahead, least_px, plumb, spaced }

const camera = Camera { pan: 35.0, tilt: -8.0, roll: 2.0 }

// Whether the point is within a quarter of a degree of where that direction vanishes.
fn VanishingPoint.is_toward(self, direction: Vec3<F64>) -> Bool {
  ray = @point.times(vec3(2500.0, 2500.0, camera.focal_px)).normalize_or_zero()
  ray.cross(camera.sees(direction)).length() < 0.25.to_radians()
}

test "a room's three directions are found" {
  points = find(Scene.room(camera, each(1..=5)).photo(), least_px)
  expect points.size == 3
  for direction in [plumb, across, ahead] {
    expect points.any(point => point.is_toward(direction) and point.segments.size >= 18)
  }
}

test "edges that are parallel in the picture meet at infinity" {
  points = find(Scene(Camera {}, noise_px: 0.0).edges(plumb, 6).photo(), least_px)
  expect points is [only] and only.point.z.abs() < 1e-9 and only.segments == [0, 1, 2, 3, 4, 5]
}

test "a segment just under the least length supports nothing, however well it aims" {
  var photo = Scene(Camera {}, noise_px: 0.0).edges(plumb, 5).photo()
  for length in [least_px - 0.1, 0.0, least_px] {
    photo.segments.push(Segment { from: vec2(50.0, 0.0), to: vec2(50.0, length) })
  }

  expect find(photo, least_px) is [only] and only.segments == [0, 1, 2, 3, 4, 7]
}

test "an edge on the horizon aims at both walls' points, and supports just one" {
  photo = Scene.room(Camera { pan: 45.0 }).edge(across, vec2(2000.0, 1500.0)).photo()
  points = find(photo, least_px)
  expect points.count(each => edge_at(photo, 70).aims_at(each.point)) == 2
  expect points.count(each => each.segments.has(70)) == 1
}

test "fewer than three edges have no vanishing point" {
  expect find(Scene(camera).edges(plumb, each(0..=2)).photo(), least_px).is_empty()
}

test "clutter alone has no vanishing point" {
  expect find(Scene(camera, each(1..=4)).clutter(each(10, 60, 300)).photo(), least_px).is_empty()
}

test "a room's directions are found among as much clutter again" {
  points = find(Scene.room(camera, each(1..=5)).clutter(70).photo(), least_px)
  expect points.size == 3
  for direction in [plumb, across, ahead] { expect points.any(point => point.is_toward(direction)) }
}

test "hundreds of short strays don't hide the verticals, or make a point of their own" {
  scene = Scene(camera, each(1..=3)).edges(plumb, 25).short_strays(400)
  expect find(scene.photo(), least_px) is [only] and only.is_toward(plumb)
}

test "the pieces of one edge all support its point, and count as one line" {
  scene = Scene(camera).posts([500.0, 1500.0, 2500.0, 3500.0], top: 100.0, pieces: 6)
  expect find(scene.photo(), least_px) is [only]
    and only.segments.size == 24
    and only.lines.size == 4
}

// A detector is off by a fraction of a pixel at any size, which matters most in a small picture.
test "an edge's pieces are one line, whatever the picture's size" {
  width = each(480, 640, 800, 1024, 1920, 4000)
  frame = Frame { width, height: width * 3 / 4 }
  for seed in 0..60 {
    var rng = random.new(seed)
    posts = 3 + rng.below(4)
    pieces = 2 + rng.below(8)
    tilted = Camera { tilt: 16.0 * rng.float() - 8.0, focal_px: frame.radius(), frame }
    xs = List.filled_by(posts, post => F64((post + 1) * width / (posts + 1)))
    room = Scene(tilted, seed, noise_px: 0.3 + 0.4 * rng.float())
      .posts(xs, top: 5.0, length_px: 0.8 * F64(frame.height) / F64(pieces), pieces)
    points = find(room.photo(), 0.02 * frame.diagonal())
    expect points.all(point => point.lines.size <= posts)
  }
}

fn broken_posts(posts: Int, pieces: Int) -> Scene {
  xs = spaced(posts, first: 1000.0, apart: 500.0)
  Scene(camera, seed: pieces, noise_px: 0.0)
    .posts(xs, top: 200.0, length_px: 2000.0 / F64(pieces), pieces)
}

// A level edge that happens to aim at their point is a line too.
fn lists_posts(scene: Scene, posts: Int) -> Bool {
  find(scene.photo(), least_px).any(point => point.is_toward(plumb) and point.lines.size >= posts)
}

test "posts are listed in any number of pieces, however many level edges there are" {
  posts = each(4..=6)
  level = each(6, 30)
  scene = broken_posts(posts, each(1, 2, 3, 5, 8, 12)).edges(across, level).edges(ahead, level)
  expect lists_posts(scene, posts)
}

test "posts are listed if the level edges are in pieces too, even if those make no point" {
  var scene = broken_posts(5, each(1, 4, 12))
  for shelf in 0..each(1..=5) {
    scene = scene.broken_edge(across, vec2(100.0, 200.0 + F64(shelf) * 600.0), 16, 180.0)
  }

  expect lists_posts(scene, 5)
}

test "one edge in many pieces has no vanishing point" {
  scene = Scene(camera, each(1..=5)).broken_edge(plumb, vec2(900.0, 100.0), 10)
  expect find(scene.photo(), least_px).is_empty()
}

test "a beam in many pieces makes no point with the edges of other points" {
  room = Scene(camera, each(1..=20), noise_px: 0.0).edges(plumb, 9).edges(across, 9).edges(ahead, 9)
  photo = room.broken_edge(vec3(1.0, 0.5, 0.0), vec2(200.0, 200.0), 14).photo()
  expect find(photo, least_px).size == 3
}

test "one long stray edge doesn't outvote six short ones" {
  posts = Scene(Camera {}, noise_px: 0.0).posts(spaced(6, first: 300.0, apart: 150.0), top: 1400.0)

  // A broom leans by 7 degrees, toward a point that they all miss by less than the tolerance.
  photo = posts.edge(vec3(0.12, 1.0, 0.0), vec2(3500.0, 300.0), 2400.0).photo()
  expect find(photo, least_px) is [only] and only.segments == [0, 1, 2, 3, 4, 5]
}
