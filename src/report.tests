// The basics of a report. The tests in report/ each take one subject further.
import random
import vectors { vec2, vec3 }
import ./photo { Segment }
import ./report/helpers { thin_strip }
import ./rooms { Kind }
import ./scene { Camera, Scene, across, ahead, climbing, plumb, spaced }

test "a photo with too few verticals is left unchanged, and sent for review" {
  scene = Scene(Camera { pan: 30.0, tilt: 9.0 }).edges(plumb, each(0..=4))
  report = estimate(scene.edges(across, 20).edges(ahead, 20).edges(climbing(38.0), 20).photo())
  expect report.verdict.value == :review(Review { reason: :too_few_verticals })
  expect report.transform == transform.unchanged
  expect report.crop == Crop { left: 0, top: 0, right: 4000, bottom: 3000 }
  expect report.vanishing_points.size >= 3
}

test "four door frames are too few verticals, however many short pieces they're found in" {
  scene = Scene(Camera { tilt: 3.0 }, each(0..10), noise_px: 1.25)
    .posts([500.0, 1400.0, 2300.0, 3200.0], top: 100.0, length_px: 110.0, pieces: 20)
  expect estimate(scene.photo()).verdict.value == :review(Review { reason: :too_few_verticals })
}

test "four door frames are too few verticals in a small picture, with ends in whole pixels" {
  photo = Photo.parse(
    `{"id":"doors","width":640,"height":480,"focal_px":537,"segments":[`
      + "[80,5,79,123],[79,141,79,260],[78,277,78,372],"
      + "[240,6,235,143],[234,163,229,308],"
      + "[400,6,391,129],[391,148,383,247],[382,263,371,417],"
      + "[559,5,548,135],[545,155,535,260],[532,275,520,391]]}"
  )
  expect estimate(photo).verdict.value == :review(Review { reason: :too_few_verticals })
}

type SlightTilt = Int where -8 <= it <= 8
type Posts = Int where 2 <= it <= 6
type Pieces = Int where 1 <= it <= 12
type PieceLength = Int where 101 <= it <= 190

test "pieces never make up for a missing vertical" (
  posts: Posts,
  pieces: Pieces,
  piece_px: PieceLength,
  tilt: SlightTilt,
  seed: u32,
) {
  xs = spaced(posts, first: 550.0, apart: 550.0)
  room = Scene(Camera { tilt: F64(tilt) }, seed, noise_px: 1.0)
    .posts(xs, top: 100.0, length_px: F64(piece_px), pieces)
  expect estimate(room.photo(), Thresholds { min_verticals: posts + 1 }).verdict.value is :review(_)
}

test "up to 16 points are listed without marks" {
  var scene = Scene(Camera {}, noise_px: 0.0)
  for family in -10..=10 { scene = scene.edges(vec3(1.0, 0.15 * F64(family), 0.0), 20) }
  expect estimate(scene.photo()).vanishing_points.size == 16
}

test "a vanishing point is given in pixels, or as a direction if it's at infinity" {
  // The camera's axis is 10 degrees above level, so y is 1500 - 2000 / tan 10°.
  tilted = estimate(Scene(Camera { tilt: 10.0 }, noise_px: 0.0).edges(plumb, 9).photo())
  expect tilted.vanishing_points[0].point == [2000.0, -9842.6, 1.0]

  level = estimate(Scene(Camera {}, noise_px: 0.0).edges(plumb, 9).photo())
  expect level.vanishing_points[0].point.map(part => part.abs()) == [0.0, 1.0, 0.0]
}

test "a picture that's too small to crop is sent for review" {
  report = estimate(thin_strip(height: 1, posts: 7))
  expect report.verdict.value == :review(Review { reason: :no_crop })
}

test "a more upright direction is the reason for review, even if there's no crop either" {
  // The picture is a strip through the middle of a whole room's edges.
  camera = Camera { pan: 10.0, tilt: 14.0, roll: 3.0 }
  (rafters, reason) = each((0, Doubt.no_crop), (20, Doubt.ambiguous_vertical))
  room = Scene.room(camera).edges(climbing(105.0), rafters).photo()
  frame = Frame { width: 4000, height: 1 }
  shift = frame.center() - room.frame.center()
  segments = room.segments.map(each => Segment { from: each.from + shift, to: each.to + shift })
  expect estimate(Photo { ..room, frame, segments }).verdict.value == :review(Review { reason })
}

// So coarse a grid gives many segments that are dots, duplicates, in line or exactly parallel.
type GridLine = Int where 0 <= it <= 4

test "degenerate segments still get a report with finite numbers" (
  ends: List<[GridLine; 4]>,
  frame: Frame,
) {
  cell = frame.center().scale(0.5)
  segments = ends.map(each => Segment {
    from: vec2(F64(each[0]), F64(each[1])).times(cell),
    to: vec2(F64(each[2]), F64(each[3])).times(cell),
  })

  lenses: List<F64?> = [none, 0.1 * frame.diagonal(), 100.0 * frame.diagonal()]
  for focal_px in lenses {
    for mark_count in 0..=min(segments.size, 4) {
      marked: List<Size> = List.filled_by(mark_count, index => index)
      photo = Photo { id: "grid", frame, focal_px, segments, plumb: marked }
      printed = json.encode(estimate(photo, Thresholds { min_length: 0.1, min_verticals: 3 }))
      expect not printed.contains("NaN") and not printed.contains("Infinity")
    }
  }
}

const examples: Str = embed "../examples/photos.jsonl"

test "a damaged line is refused or answered, and never crashes" (position: u16, new_byte: u8?) {
  fields = each(`"segments"`, `"plumb":[0,2,5],"ignore":[6],"segments"`)
  var line = examples.lines()[0].replace(`"segments"`, fields).into_bytes()
  index = Int(position) % line.size
  if new_byte is some(byte) { line[index] = byte } else { line.truncate(index) }
  _ = estimate(Photo.parse(line) catch _ { return })
}

test "an ignored segment is treated like a very short one, wherever it lies" (
  kind: Kind,
  seed: u32,
) {
  photo = rooms.draw(kind, seed).photo
  var rng = random.new(seed), ignore = Set<Size>()
  var moved = copy photo.segments, shrunk = copy photo.segments
  for index, segment in photo.segments {
    if rng.below(4) != 0 { continue }
    ignore.add(index)
    moved[index] = photo.segments[rng.below(photo.segments.size)]
    shrunk[index].to = segment.from
  }

  report = estimate(Photo { ..photo, ignore })
  expect report == estimate(Photo { ..photo, segments: moved, ignore })
  expect report == estimate(Photo { ..photo, segments: shrunk })
}
