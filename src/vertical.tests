import vectors { vec2, vec3 }
import ./scene { Camera, Scene, across, ahead, climbing, least_px, plumb, spaced }

const true_lens = Lens { focal: 0.8 }

fn vertical_of(scene: Scene, min_verticals: MinVerticals = 5) -> Direction {
  points = vanishing.find(scene.photo(), least_px)
  leftovers = vanishing.leftovers(scene.photo(), least_px, points)
  true_lens.direction(
    points[choose(points, leftovers, true_lens, [true_lens], min_verticals)].point
  )
}

fn is_plumb(direction: Direction, camera: Camera) -> Bool {
  direction.cross(camera.sees(plumb)).length() < 0.5.to_radians()
}

test "the walls win over stair rails or rafters that outnumber them" {
  camera = Camera { pan: each(0.0, 30.0), tilt: each(-12.0, 12.0), roll: 3.0 }
  expect is_plumb(vertical_of(Scene.room(camera).edges(climbing(each(35.0, 60.0)), 60)), camera)
}

test "a corner doesn't settle it if an attic's slope looks more upright than the walls" {
  camera = Camera { pan: 10.0, tilt: 14.0 }
  expect lean(camera.sees(climbing(105.0))) < 5.0
  expect vertical_of(Scene.room(camera).edges(climbing(105.0), 40)) fails :ambiguous_vertical
}

fn exact_room(camera: Camera) -> Scene {
  Scene(camera, noise_px: 0.0).edges(plumb, 20).edges(across, 25).edges(ahead, 25)
}

test "a more upright direction counts only if it's over 5 degrees from the walls" {
  camera = Camera { pan: 10.0, tilt: 12.0 }
  expect is_plumb(vertical_of(exact_room(camera).edges(climbing(94.8), 12)), camera)
  expect vertical_of(exact_room(camera).edges(climbing(95.2), 12)) fails :ambiguous_vertical
}

test "two points show a direction only if they're within 3 degrees of square" {
  camera = Camera { tilt: 12.0 }
  expect is_plumb(vertical_of(with_fork(exact_room(camera), 12.0, each(86.8, 93.2))), camera)
  expect vertical_of(
    with_fork(exact_room(camera), 12.0, each(87.2, 92.8))
  ) fails :ambiguous_vertical
}

// Two families of edges on one slope, which are that many degrees apart.
fn with_fork(take scene: Scene, pitch: F64, apart: F64) -> Scene {
  aside = across.scale((apart / 2.0).to_radians().tan())
  scene.edges(climbing(pitch) + aside, 15).edges(climbing(pitch) - aside, 15)
}

test "an equal lean isn't less, however it's rounded" {
  // The direction that's square to the ceiling leans just as far as the walls, but the other way.
  camera = Camera { tilt: F64(each(6..=18)) }
  points = [plumb, across, ahead, climbing(2.0 * camera.tilt)].flat_map(direction => {
    vanishing.find(Scene(camera, noise_px: 0.0).edges(direction, 20).photo(), least_px)
  })

  expect choose(points, [], true_lens, [true_lens], 5) == 0
}

test "an earlier reason for review stands, even if a direction is more upright" {
  scene = Scene.room(Camera { pan: 10.0, tilt: 22.0 }).edges(climbing(110.0), 20)
  expect vertical_of(scene) fails :leans_too_far
  expect vertical_of(scene, 30) fails :too_few_verticals
}

test "verticals alone are believed up to 15 degrees, and a whole room up to 20" {
  expect is_plumb(vertical_of(Scene(Camera { tilt: 14.0 }).edges(plumb, 12)), Camera { tilt: 14.0 })
  expect vertical_of(Scene(Camera { tilt: 16.0 }).edges(plumb, 12)) fails :leans_too_far

  steep = Camera { pan: 40.0, tilt: -19.0 }
  expect is_plumb(vertical_of(Scene.room(steep)), steep)
  expect vertical_of(Scene.room(Camera { ..steep, tilt: each(-21.0, -34.0) })) fails :leans_too_far
  expect vertical_of(Scene.room(Camera { ..steep, tilt: -36.0 })) fails :too_few_verticals
}

test "a roll of over 6 degrees is believed only of a whole room" {
  sign = each(1.0, -1.0)
  slight = Camera { pan: 30.0, roll: 5.5 * sign }
  expect is_plumb(vertical_of(Scene(slight).edges(plumb, 12)), slight)

  strong = Camera { pan: 30.0, roll: 6.5 * sign }
  expect vertical_of(Scene(strong).edges(plumb, 12)) fails :leans_too_far
  expect is_plumb(vertical_of(Scene.room(strong)), strong)
}

test "rafters from a side wall aren't taken for a rolled camera's verticals" {
  rafter = vec3(each(0.18, -0.25), 1.0, 0.0)
  expect vertical_of(
    Scene(Camera { pan: 20.0 }).edges(ahead, 20).edges(rafter, 20)
  ) fails :leans_too_far
}

test "exactly the least number of verticals is enough" {
  camera = Camera { tilt: 6.0 }
  scene = Scene(camera).posts(spaced(5, first: 700.0, apart: 700.0), top: 200.0, pieces: 4)
  expect is_plumb(vertical_of(scene, 5), camera)
  expect vertical_of(scene, 6) fails :too_few_verticals
}

test "a slope doesn't stand in for verticals that are missing" {
  walls = Scene(Camera { pan: 30.0 }).edges(across, 25).edges(ahead, 25)
  expect vertical_of(walls) fails :too_few_verticals
  expect vertical_of(walls.edges(climbing(40.0), 30)) fails :too_few_verticals
  expect vertical_of(walls.edges(climbing(75.0), 30)) fails :ambiguous_vertical
}

test "two upright directions are ambiguous if no corner tells them apart" {
  scene = Scene(Camera { tilt: 7.0 }).edges(plumb, 20).edges(climbing(105.0), 20)
  expect vertical_of(scene) fails :ambiguous_vertical
}

test "a slope that looks exactly upright doesn't win over verticals that lean by 12 degrees" {
  scene = Scene(Camera { tilt: 12.0 }).edges(plumb, 15).edges(climbing(102.0), 15)
  expect vertical_of(scene) fails :ambiguous_vertical
}

test "the bars of one radiator are too close to show the tilt" {
  bars = spaced(8, first: 900.0, apart: 40.0)
  scene = Scene(Camera { tilt: 5.0 }).posts(bars, top: 1500.0, length_px: 900.0)
  expect vertical_of(scene) fails :verticals_too_close
  expect vertical_of(scene.edge(plumb, vec2(3500.0, 200.0))) fails :verticals_too_close
}

test "a tilt that hangs on one leaning edge isn't believed" {
  posts = Scene(Camera {}, noise_px: 0.0).posts(spaced(6, first: 300.0, apart: 150.0), top: 1400.0)

  // This broom leans by only 3 degrees, so it joins the posts and suggests a tilt of 2.
  scene = posts.edge(vec3(0.05, 1.0, 0.0), vec2(3500.0, 300.0), 2400.0)
  expect vertical_of(scene) fails :rests_on_one_line
}

test "two families of edges that are a few degrees apart can't both be plumb" {
  camera = Camera { roll: 3.0 }
  xs = spaced(6, first: 550.0, apart: 550.0)
  posts = Scene(camera, noise_px: 0.0).posts(xs, top: 200.0, length_px: 900.0)
  expect is_plumb(vertical_of(posts), camera)

  // These lean as the camera does, so they look more upright than the posts.
  with_boards = posts.posts(xs, top: 1800.0, length_px: 900.0, direction: vec3(-0.05, 1.0, 0.0))
  expect vertical_of(with_boards) fails :ambiguous_vertical
}

const nearly_level = Camera { pan: 25.0, tilt: -3.0, roll: 1.0 }

// A cluttered room whose only corner is its roof's. The steep pitch leans by about 12 degrees.
fn cluttered_roof(seed: Int) -> Scene {
  Scene(nearly_level, seed, noise_px: 0.0)
    .edges(across, 20)
    .edges(climbing(75.0), 20)
    .edges(climbing(-15.0), 20)
    .clutter(40)
}

// Five edges, on the side of the picture where they can't be taken for the roof's.
fn with_faint(take scene: Scene, direction: Direction, length_px: F64 = 500.0) -> Scene {
  for post in 0..5 {
    top = vec2(2000.0 + F64(post) * 400.0, 900.0 + F64(post % 2) * 900.0)
    scene = scene.edge(direction, top, length_px)
  }

  scene
}

test "faint edges are a rival if they're more upright, though they make no corner" {
  roof = cluttered_roof(each(1..=10))
  expect vertical_of(with_faint(roof, climbing(each(85.0, 90.0, 96.0)))) fails :ambiguous_vertical
}

test "faint edges that make no corner are no rival if they lean more" {
  chosen = vertical_of(with_faint(cluttered_roof(each(1..=10)), climbing(105.0)))
  expect lens.degrees_between(chosen, nearly_level.sees(climbing(75.0))) < 0.5
}

test "faint verticals aren't hidden by stronger faint edges that are no rival" {
  scene = with_faint(cluttered_roof(each(1..=10)), climbing(each(79.5, 105.0)), 800.0)
  expect vertical_of(with_faint(scene, plumb)) fails :ambiguous_vertical
}

// The rails lean by 50 degrees less the tilt.
fn stairwell(tilt: F64, side_wall: Direction = ahead) -> Scene {
  Scene(Camera { pan: 6.0, tilt }, noise_px: 0.0)
    .edges(plumb, 20)
    .edges(across, 20)
    .edges(side_wall, 20)
    .edges(climbing(140.0), 20)
}

fn off_square(degrees: F64) -> Direction { ahead + across.scale(degrees.to_radians().tan()) }

test "a corner that leaves out the vertical counts only if it's within 3 degrees of square" {
  expect vertical_of(stairwell(42.0, off_square(2.8))) fails :ambiguous_vertical
  expect lean(vertical_of(stairwell(42.0, off_square(3.2)))) < 15.0
}

test "an earlier reason for review stands, even if a corner leaves out the vertical" {
  expect vertical_of(stairwell(35.5)) fails :leans_too_far
  expect vertical_of(stairwell(42.0), 30) fails :too_few_verticals
}
