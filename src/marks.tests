import vectors { vec2 }
import ./photo { Frame, Segment }
import ./rooms { Kind }
import ./scene { Camera, Scene, least_px, plumb }

// Every segment is marked. The diagonal is 200, so the least length is 4.
fn doubt_about(ends: [[Int; 4]]) -> Doubt? {
  segments = ends.map(each => Segment {
    from: vec2(F64(each[0]), F64(each[1])),
    to: vec2(F64(each[2]), F64(each[3])),
  })

  photo = Photo { id: "marked", frame: Frame { width: 160, height: 120 }, focal_px: none, segments }
  _ = vertical_point(all_marked(photo), 4.0) catch doubt { return doubt }
  none
}

fn all_marked(photo: Photo) -> Photo {
  Photo { ..photo, plumb: List.filled_by(photo.segments.size, index => index) }
}

fn post(x: Int) -> [Int; 4] { [x, 10, x, 60] }

test "marks get the first reason that applies" {
  rafter = [0, 30, 30, 40]
  expect doubt_about([post(10), rafter, [50, 50, 50, each(50, 53)]]) == :mark_too_short
  expect doubt_about([post(10), rafter]) == :marks_disagree
  expect doubt_about([post(10), post(18)]) == :too_few_verticals
  expect doubt_about([post(10), post(18), post(26)]) == :verticals_too_close
  expect doubt_about([post(10), post(18), [50, 50, 50, 54]]) is none
}

test "an edge's copies and pieces are one line" {
  expect doubt_about([post(10), post(150), each(post(10), [10, 70, 10, 110])]) == :too_few_verticals
}

test "a span of exactly a tenth of the diagonal is enough, wherever it is" {
  x = each(0..=140)
  expect doubt_about([post(x), post(x + 10), post(x + 20)]) is none
  expect doubt_about([post(x), post(x + 10), post(x + 19)]) == :verticals_too_close
}

test "an outer mark isn't left out as a stray" {
  expect doubt_about([10, 18, 26, 34, 150].map(x => post(x))) is none
}

test "marks may lean by exactly 35 degrees, and no more" {
  (degrees, too_far) = each((35.0, false), (-35.0, false), (35.001, true), (-35.001, true))
  camera = each(Camera { tilt: degrees }, Camera { roll: degrees })
  photo = all_marked(Scene(camera, each(1..=5), noise_px: 0.0).edges(plumb, 8).photo())
  point = vertical_point(photo, least_px) else panic("it has marks")
  expect lean_too_far(point, Lens { focal: 0.8 }) == too_far
}

test "a listed point's segments never disagree" (kind: Kind, seed: u32) {
  photo = rooms.draw(kind, seed).photo
  for listed in vanishing.find(photo, 40.0) {
    expect not (vertical_point(
      Photo { ..photo, plumb: listed.segments },
      40.0,
    ) fails :marks_disagree)
  }
}
