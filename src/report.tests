import random
import vectors { Vec2, Vec3, vec2, vec3 }
import ./photo { Segment, Side }
import ./rooms { Kind, Room }
import ./scene { Camera, Scene, across, ahead, climbing, least_px, plumb, spaced, turned, warp }
import ./second_look { FaintEdges }

type Pan = Int where -45 <= it <= 45
type Tilt = Int where -18 <= it <= 18
type Roll = Int where -8 <= it <= 8
type Pitch = Int where 25 <= it <= 70

// How many degrees noise and strays may move a cluttered room's vertical.
const cluttered_error = 0.75

// A cluttered room's clutter starts at segment 100.
fn is_mostly_clutter(segments: [Size]) -> Bool {
  2 * segments.count(index => index >= 100) > segments.size
}

// Whether the clutter gives a direction other than the walls', which makes a corner with the slope
// and another listed point. It's faint, or else a listed point whose segments are mostly clutter.
fn has_clutter_corner(photo: Photo, camera: Camera, slope: Vec3<F64>) -> Bool {
  true_lens = Lens { focal: camera.focal_px / camera.frame.radius() }
  points = vanishing.find(photo, least_px)
  leftovers = vanishing.leftovers(photo, least_px, points)
  var lucky = points.filter(each => is_mostly_clutter(each.segments)).map(each => each.point)
  if FaintEdges(leftovers, 35.0, true_lens).likeliest_point() is some(faint) { lucky.push(faint) }

  listed = points.map(each => true_lens.direction(each.point))
  sloped = listed.min_by(each => degrees_apart(each, camera.sees(slope))) else return false
  lucky.map(point => true_lens.direction(point)).any(rival => {
    degrees_apart(rival, camera.sees(plumb)) > 5.0 and listed.any(third => {
      [(rival, sloped), (rival, third), (sloped, third)].all(
        ((a, b)) => degrees_apart(a, b) >= 87.0
      )
    })
  })
}

// Whether a listed point that's mostly clutter leans less than the walls' point.
fn has_more_upright_clutter(report: Report, listed: [Vec3<F64>], walls: Vec3<F64>) -> Bool {
  for index, each in report.vanishing_points {
    leans_less = degrees_apart(listed[index], plumb) < degrees_apart(walls, plumb)
    if leans_less and is_mostly_clutter(each.segments) { return true }
  }

  false
}

// Whether the edges that support no point hint at a more upright direction than the walls'.
fn has_faint_upright_clutter(photo: Photo, camera: Camera, walls: Vec3<F64>) -> Bool {
  true_lens = Lens { focal: camera.focal_px / camera.frame.radius() }
  leftovers = vanishing.leftovers(photo, least_px, vanishing.find(photo, least_px))
  lean = degrees_apart(walls, plumb)
  FaintEdges(leftovers, lean, true_lens)
    .all_points()
    .any(faint => shows_more_upright([true_lens.direction(faint)], walls, -printing_error))
}

test "a cluttered room with a slope is straightened, unless it shows a rival to its walls" (
  pan: Pan,
  tilt: Tilt,
  roll: Roll,
  pitch: Pitch,
  seed: u16,
) {
  check_cluttered_room(Camera { pan: F64(pan), tilt: F64(tilt), roll: F64(roll) }, pitch, seed)
}

test "clutter that makes a corner with a slope may cause a needless review" {
  check_cluttered_room(Camera { pan: 31.0, tilt: 5.0, roll: 4.0 }, 25, 2)
  check_cluttered_room(Camera { pan: 7.0, tilt: 14.0, roll: 1.0 }, 33, 2540)
}

test "clutter whose point leans less than the walls' may cause a needless review" {
  check_cluttered_room(Camera { pan: 44.0, tilt: -3.0, roll: -3.0 }, 42, 32538)
}

test "clutter that hints at a more upright direction may cause a needless review" {
  check_cluttered_room(Camera { pan: 45.0, tilt: -13.0, roll: 1.0 }, 32, 1980)
}

test "noise and strays may leave a cluttered room leaning by just over half a degree" {
  check_cluttered_room(Camera { pan: 0.0, tilt: 3.0, roll: -3.0 }, 25, 18307)
}

fn check_cluttered_room(camera: Camera, pitch: Pitch, seed: u16) {
  slope = climbing(F64(pitch))
  photo = Scene.room(camera, seed).edges(slope, 30).clutter(20).photo()
  report = estimate(photo)
  :straightened(found) = report.verdict.value else {
    listed = printed_directions(report, camera.frame, camera.focal_px)
    walls = listed.min_by(each => degrees_apart(each, camera.sees(plumb))) else panic("no points")
    expect degrees_apart(walls, camera.sees(plumb)) < cluttered_error
    if report.verdict.value == :review(Review { reason: :too_few_verticals }) {
      expect has_more_upright_clutter(report, listed, walls)
      return
    }

    expect report.verdict.value == :review(Review { reason: :ambiguous_vertical })
    expect shows_more_upright(listed, walls, -printing_error)
      or has_clutter_corner(photo, camera, slope)
      or has_faint_upright_clutter(photo, camera, walls)
    return
  }

  expect found.tilt_degrees.is_near(camera.tilt, cluttered_error)
    and found.roll_degrees.is_near(camera.roll, cluttered_error)
  expect camera.worst_lean(report.transform.to_corrected) < cluttered_error
  expect report.vanishing_points[found.vertical].segments.count(index => index < 20) >= 10
}

fn is_straight_or_reviewed(room: Room) -> Bool {
  report = estimate(room.photo)
  report.verdict.value is :review(_) or room.camera.worst_lean(report.transform.to_corrected) < 1.0
}

// Each of these was once straightened to a point that the rail shared with some of the verticals.
test "a stair rail along a side wall doesn't leave the walls leaning" {
  expect is_straight_or_reviewed(rooms.draw(:stairs, each(377, 807, 936, 959, 993)))
}

// Each of these has a few true verticals, and was once straightened to its rafters.
test "steep rafters that climb from a side wall don't stand in for faint verticals" {
  expect is_straight_or_reviewed(rooms.draw(:attic, each(17, 146, 203, 253, 259, 301)))
}

// The roof's two pitches and its ridge make a corner, which looks more upright than the room's.
test "a mansard roof doesn't stand in for verticals that are in plain view" {
  camera = Camera { pan: 25.0, tilt: -12.0 }
  scene = Scene.room(camera).edges(climbing(72.0), 12).edges(climbing(-18.0), 12)
  expect is_straight_or_reviewed(Room { camera, photo: scene.photo() })
}

// Through a lens that's twice as long, the ceiling would be square to the floor.
test "an estimated lens doesn't make a steep ceiling win over verticals that are in plain view" {
  camera = Camera { tilt: -15.0 }
  scene = Scene.room(camera).edges(climbing(79.0), 20)
  expect is_straight_or_reviewed(Room { camera, photo: Photo { ..scene.photo(), focal_px: none } })
}

// Each of these has some true verticals, but too few among its clutter to be listed.
test "a ceiling that makes a corner doesn't stand in for faint verticals" {
  expect is_straight_or_reviewed(rooms.draw(:facing_slope, each(31, 629)))
  expect is_straight_or_reviewed(rooms.draw(:mansard, 877))
}

test "a room is straightened with up to six things set at an angle" {
  camera = Camera { pan: each(-30.0, 5.0, 40.0), tilt: -7.0, roll: 2.0 }
  things = each(0..=6)
  var room = Scene(camera, seed: things).edges(plumb, 10)

  // The first two sides are the walls.
  for thing in 0..=things {
    angle = 90.0 * F64(thing) / F64(things + 1)
    room = room.edges(turned(angle), 18).edges(turned(angle + 90.0), 18)
  }

  report = estimate(room.photo())
  expect report.verdict.value is :straightened(_)
  expect camera.worst_lean(report.transform.to_corrected) < 0.5
}

test "a photo with too few verticals is left unchanged, and sent for review" {
  scene = Scene(Camera { pan: 30.0, tilt: 9.0 }).edges(plumb, each(0..=4))
  report = estimate(scene.edges(across, 20).edges(ahead, 20).edges(climbing(38.0), 20).photo())
  expect report.verdict.value == :review(Review { reason: :too_few_verticals })
  expect report.transform == transform.unchanged
  expect report.crop == Crop { left: 0, top: 0, right: 4000, bottom: 3000 }
  expect report.vanishing_points.size >= 3
}

test "four door frames are too few verticals, however many short pieces they're found in" {
  scene = Scene(Camera { tilt: 3.0 }, each(0..10), noise_px: 1.25)
    .posts([500.0, 1400.0, 2300.0, 3200.0], top: 100.0, length_px: 110.0, pieces: 20)
  expect estimate(scene.photo()).verdict.value == :review(Review { reason: :too_few_verticals })
}

test "four door frames are too few verticals in a small picture, with ends in whole pixels" {
  photo = Photo.parse(
    `{"id":"doors","width":640,"height":480,"focal_px":537,"segments":[`
      + "[80,5,79,123],[79,141,79,260],[78,277,78,372],"
      + "[240,6,235,143],[234,163,229,308],"
      + "[400,6,391,129],[391,148,383,247],[382,263,371,417],"
      + "[559,5,548,135],[545,155,535,260],[532,275,520,391]]}"
  )
  expect estimate(photo).verdict.value == :review(Review { reason: :too_few_verticals })
}

test "a vanishing point is given in pixels, or as a direction if it's at infinity" {
  // The camera's axis is 10 degrees above level, so y is 1500 - 2000 / tan 10°.
  tilted = estimate(Scene(Camera { tilt: 10.0 }, noise_px: 0.0).edges(plumb, 9).photo())
  expect tilted.vanishing_points[0].point == [2000.0, -9842.6, 1.0]

  level = estimate(Scene(Camera {}, noise_px: 0.0).edges(plumb, 9).photo())
  expect level.vanishing_points[0].point.map(part => part.abs()) == [0.0, 1.0, 0.0]
}

// A picture that's rolled by 5 degrees and is too thin to crop, with posts from side to side.
fn thin_strip(height: Side, posts: Size) -> Photo {
  xs = spaced(posts, first: 500.0, apart: 3000.0 / F64(posts - 1))
  Scene(Camera { roll: 5.0, frame: Frame { width: 4000, height } }, noise_px: 0.0)
    .posts(xs, top: -60.0, length_px: 120.0)
    .photo()
}

test "a picture that's too small to crop is sent for review" {
  report = estimate(thin_strip(height: 1, posts: 7))
  expect report.verdict.value == :review(Review { reason: :no_crop })
}

test "a more upright direction is the reason for review, even if there's no crop either" {
  // The picture is a strip through the middle of a whole room's edges.
  camera = Camera { pan: 10.0, tilt: 14.0, roll: 3.0 }
  (rafters, reason) = each((0, Doubt.no_crop), (20, Doubt.ambiguous_vertical))
  room = Scene.room(camera).edges(climbing(105.0), rafters).photo()
  frame = Frame { width: 4000, height: 1 }
  shift = frame.center() - room.frame.center()
  segments = room.segments.map(each => Segment { from: each.from + shift, to: each.to + shift })
  expect estimate(Photo { ..room, frame, segments }).verdict.value == :review(Review { reason })
}

test "a steep ceiling isn't straightened, even if a wrong lens would square it with the floor" {
  scene = Scene(Camera { tilt: -13.0, focal_px: 3000.0 }).edges(across, 25).edges(ahead, 25)
  photo = Photo { ..scene.edges(climbing(60.0), 30).photo(), focal_px: none }
  expect estimate(photo).verdict.value is :review(_)
}

// So coarse a grid gives many segments that are dots, duplicates, in line or exactly parallel.
type GridLine = Int where 0 <= it <= 4

test "degenerate segments still get a report with finite numbers" (
  ends: List<[GridLine; 4]>,
  frame: Frame,
) {
  cell = frame.center().scale(0.5)
  segments = ends.map(each => Segment {
    from: vec2(F64(each[0]), F64(each[1])).times(cell),
    to: vec2(F64(each[2]), F64(each[3])).times(cell),
  })

  lenses: List<F64?> = [none, 0.1 * frame.diagonal(), 100.0 * frame.diagonal()]
  for focal_px in lenses {
    for mark_count in 0..=min(segments.size, 4) {
      marked: List<Size> = List.filled_by(mark_count, index => index)
      photo = Photo { id: "grid", frame, focal_px, segments, plumb: marked }
      printed = json.encode(estimate(photo, Thresholds { min_length: 0.1, min_verticals: 3 }))
      expect not printed.contains("NaN") and not printed.contains("Infinity")
    }
  }
}

const examples: Str = embed "../examples/photos.jsonl"

test "a damaged line is refused or answered, and never crashes" (position: u16, new_byte: u8?) {
  fields = each(`"segments"`, `"plumb":[0,2,5],"ignore":[6],"segments"`)
  var line = examples.lines()[0].replace(`"segments"`, fields).into_bytes()
  index = Int(position) % line.size
  if new_byte is some(byte) { line[index] = byte } else { line.truncate(index) }
  _ = estimate(Photo.parse(line) catch _ { return })
}

// The claims share their geometry with the code. These measure a report afresh, in pixels.
fn run_of(segment: Segment) -> Vec2<F64> { segment.to - segment.from }

fn degrees_off(segment: Segment, point: [F64; 3]) -> F64 {
  way = vec2(point[0], point[1]) - (segment.from + segment.to).scale(0.5 * point[2])

  // The point is printed to a tenth of a pixel, or to six places if it's a direction.
  rounding = if point[2] == 0.0 { 1e-5 } else { 0.1 / way.length() }
  (run_of(segment).cross(way).abs().atan2(run_of(segment).dot(way).abs()) - rounding).to_degrees()
}

test "a report's segments are long enough, and aim at its points as they're printed" (
  kind: Kind,
  seed: u32,
) {
  photo = rooms.draw(kind, seed).photo
  diagonal = F64(photo.frame.width).hypot(F64(photo.frame.height))
  for support in estimate(photo, Thresholds { min_length: 3.0 }).vanishing_points {
    for index in support.segments {
      expect run_of(photo.segments[index]).length() >= 0.03 * diagonal
      expect degrees_off(photo.segments[index], support.point) <= 1.5
    }
  }
}

test "whatever aims at the printed vertical stands straight, all over the crop" (
  kind: Kind,
  seed: u32,
) {
  report = estimate(rooms.draw(kind, seed).photo)
  :straightened(found) = report.verdict.value else return
  point = report.vanishing_points[found.vertical].point
  for x in [report.crop.left, report.crop.right] {
    for y in [report.crop.top, report.crop.bottom] {
      pixel = warp(report.transform.to_original, vec2(F64(x), F64(y)))
      way = (vec2(point[0], point[1]) - pixel.scale(point[2])).normalize_or_zero()
      moved = warp(report.transform.to_corrected, pixel + way.scale(100.0))
      expect moved.x.is_near(F64(x), 0.01) and (moved.y - F64(y)).abs() > 30.0
    }
  }
}

fn printed_directions(report: Report, frame: Frame, focal_px: F64) -> List<Vec3<F64>> {
  report.vanishing_points.map(each => {
    [x, y, z] = each.point
    vec3(x - z * F64(frame.width) / 2.0, y - z * F64(frame.height) / 2.0, z * focal_px)
  })
}

fn degrees_apart(a: Vec3<F64>, b: Vec3<F64>) -> F64 {
  min(a.dot(b).abs() / (a.length() * b.length()), 1.0).acos().to_degrees()
}

// Printing a point and the focal length moves an angle by less than this many degrees.
const printing_error = 0.02

// Whether the directions show a more upright one, with `margin` degrees to spare at each limit.
fn shows_more_upright(listed: [Vec3<F64>], chosen: Vec3<F64>, margin: F64) -> Bool {
  implied = listed.flat_map(a => {
    listed.filter(b => degrees_apart(a, b) >= 87.0 + margin).map(b => a.cross(b))
  })

  (listed + implied).any(other => {
    degrees_apart(other, chosen) > 5.0 + margin
      and degrees_apart(other, plumb) < degrees_apart(chosen, plumb) - margin
  })
}

test "a straightened photo's printed points show no more upright direction" {
  set_time_limit(120s)
  photo = rooms.draw(each(Kind.all), each(0..25)).photo
  report = estimate(photo)
  :straightened(found) = report.verdict.value else return
  listed = printed_directions(report, photo.frame, found.focal_px)
  expect not shows_more_upright(listed, listed[found.vertical], printing_error)
}

// Whether two of the directions are at least `degrees` from this one, and from each other.
fn shows_corner(listed: [Vec3<F64>], a: Vec3<F64>, degrees: F64) -> Bool {
  square = listed.filter(other => degrees_apart(a, other) >= degrees)
  square.any(b => square.any(c => degrees_apart(b, c) >= degrees))
}

test "if a straightened photo's printed points make a corner, its vertical is in one" {
  set_time_limit(120s)
  photo = rooms.draw(each(Kind.all), each(0..25)).photo
  report = estimate(photo)
  :straightened(found) = report.verdict.value else return
  listed = printed_directions(report, photo.frame, found.focal_px)
  expect shows_corner(listed, listed[found.vertical], 87.0 - printing_error)
    or not listed.any(other => shows_corner(listed, other, 87.0 + printing_error))
}

type SlightTilt = Int where -8 <= it <= 8
type Posts = Int where 2 <= it <= 6
type Pieces = Int where 1 <= it <= 12
type PieceLength = Int where 101 <= it <= 190

test "pieces never make up for a missing vertical" (
  posts: Posts,
  pieces: Pieces,
  piece_px: PieceLength,
  tilt: SlightTilt,
  seed: u32,
) {
  xs = spaced(posts, first: 550.0, apart: 550.0)
  room = Scene(Camera { tilt: F64(tilt) }, seed, noise_px: 1.0)
    .posts(xs, top: 100.0, length_px: F64(piece_px), pieces)
  expect estimate(room.photo(), Thresholds { min_verticals: posts + 1 }).verdict.value is :review(_)
}

// A detector is off by a fraction of a pixel at any size, which matters most in a small picture.
test "an edge's pieces are one line, whatever the picture's size" {
  width = each(480, 640, 800, 1024, 1920, 4000)
  frame = Frame { width, height: width * 3 / 4 }
  for seed in 0..60 {
    var rng = random.new(seed)
    posts = 3 + rng.below(4)
    pieces = 2 + rng.below(8)
    camera = Camera { tilt: 16.0 * rng.float() - 8.0, focal_px: frame.radius(), frame }
    xs = List.filled_by(posts, post => F64((post + 1) * width / (posts + 1)))
    room = Scene(camera, seed, noise_px: 0.3 + 0.4 * rng.float())
      .posts(xs, top: 5.0, length_px: 0.8 * F64(frame.height) / F64(pieces), pieces)
    points = vanishing.find(room.photo(), 0.02 * frame.diagonal())
    expect points.all(point => point.lines.size <= posts)
  }
}

test "an ignored segment is treated like a very short one, wherever it lies" (
  kind: Kind,
  seed: u32,
) {
  photo = rooms.draw(kind, seed).photo
  var rng = random.new(seed), ignore = Set<Size>()
  var moved = copy photo.segments, shrunk = copy photo.segments
  for index, segment in photo.segments {
    if rng.below(4) != 0 { continue }
    ignore.add(index)
    moved[index] = photo.segments[rng.below(photo.segments.size)]
    shrunk[index].to = segment.from
  }

  report = estimate(Photo { ..photo, ignore })
  expect report == estimate(Photo { ..photo, segments: moved, ignore })
  expect report == estimate(Photo { ..photo, segments: shrunk })
}

// Adds three door frames, and marks them.
fn with_marked_doors(take scene: Scene) -> Photo {
  first = scene.photo().segments.size
  with_doors = scene.posts([700.0, 2100.0, 3300.0], top: 700.0, length_px: 1500.0)
  Photo { ..with_doors.photo(), plumb: [first, first + 1, first + 2] }
}

test "marks outrank a more upright direction, a rival corner and any clutter" {
  camera = Camera { pan: 25.0, tilt: -12.0, roll: 2.0 }
  photo = with_marked_doors(
    each(
      Scene.room(camera).edges(climbing(78.0), 40),
      Scene.room(camera).edges(climbing(72.0), 12).edges(climbing(-18.0), 12),
      Scene(camera).clutter(1500),
    )
  )

  expect estimate(Photo { ..photo, plumb: [] }).verdict.value is :review(_)
  report = estimate(photo, Thresholds { min_verticals: 50 })
  expect report.verdict.value is :straightened(found) and found.vertical == 0
  expect camera.worst_lean(report.transform.to_corrected) < 0.2
}

test "marks correct a photo that would have been straightened to its roof" {
  camera = Camera { pan: 25.0, tilt: -14.0 }
  roof = Scene(camera).edges(across, 20).edges(climbing(72.0), 20).edges(climbing(-18.0), 20)
  photo = with_marked_doors(roof)
  unmarked = estimate(Photo { ..photo, plumb: [] })
  expect unmarked.verdict.value is :straightened(_)
  expect camera.worst_lean(unmarked.transform.to_corrected) > 10.0
  expect camera.worst_lean(estimate(photo).transform.to_corrected) < 0.2
}

test "whatever else aims at the marked vertical supports it, and doesn't move it" (
  pan: Pan,
  tilt: Tilt,
  roll: Roll,
  seed: u16,
) {
  camera = Camera { pan: F64(pan), tilt: F64(tilt), roll: F64(roll) }
  photo = Photo { ..with_marked_doors(Scene.room(camera, seed)), ignore: Set.of<Size>([0, 1, 30]) }
  report = estimate(photo, Thresholds { min_length: 4.0 })
  alone =
    estimate(Photo { ..photo, segments: photo.segments[70..], plumb: [0, 1, 2], ignore: Set() })
  expect report.transform == alone.transform and report.crop == alone.crop

  listed = report.vanishing_points[0]
  for index, segment in photo.segments {
    is_left_out = photo.ignore.has(index) or run_of(segment).length() < 200.0
    miss = degrees_off(segment, listed.point)
    if is_left_out or miss > 1.5 { expect not listed.segments.has(index) }
    if not is_left_out and miss < 1.5 - printing_error { expect listed.segments.has(index) }
  }
}

test "up to seven more points follow the marked one" {
  var scene = Scene(Camera {}, noise_px: 0.0)
  for family in -5..=5 { scene = scene.edges(vec3(1.0, 0.25 * F64(family), 0.0), 20) }
  expect estimate(with_marked_doors(scene)).vanishing_points.size == 8
}

test "up to 16 points are listed without marks" {
  var scene = Scene(Camera {}, noise_px: 0.0)
  for family in -10..=10 { scene = scene.edges(vec3(1.0, 0.15 * F64(family), 0.0), 20) }
  expect estimate(scene.photo()).vanishing_points.size == 16
}

test "a marked picture that's too small to crop lists no points" {
  report = estimate(Photo { ..thin_strip(height: 1, posts: 3), plumb: [0, 1, 2] })
  expect report.verdict.value == :review(Review { reason: :no_crop })
  expect report.marked == true and report.vanishing_points.is_empty()
}

type SmallTerm = Int where 1 <= it <= 200

test "a shape changes only a straightened room's crop, with or without marks" (
  kind: Kind,
  seed: u32,
  is_marked: Bool,
  wide: SmallTerm,
  high: SmallTerm,
) {
  room = rooms.draw(kind, seed).photo
  photo = if is_marked and room.segments.size >= 4 {
    Photo { ..room, plumb: [0, 1, 2, 3] }
  } else {
    room
  }

  plain = estimate(photo)
  shaped = plain.cropped_to(Shape(wide, high), photo)
  if plain.verdict.value is :review(_) {
    expect shaped == plain
  } else {
    Crop { left, top, right, bottom } = shaped.crop
    expect (right - left) * high == (bottom - top) * wide
    expect shaped == Report { ..plain, crop: shaped.crop }
  }
}

test "a shape doesn't straighten a sliver that has no crop of its own" {
  photo = Photo { ..thin_strip(height: 3, posts: 3), plumb: [0, 1, 2] }
  attitude = Attitude { tilt: 0.0, roll: 5.0.to_radians() }
  unrolled = transform.straightening(attitude, Lens { focal: 1.0 }, photo.frame)
  expect crop.largest_of_shape(Shape(1, 1), unrolled, photo.frame) is not none
  expect estimate(photo).verdict.value == :review(Review { reason: :no_crop })
  expect estimate(photo).cropped_to(Shape(1, 1), photo) == estimate(photo)
}
