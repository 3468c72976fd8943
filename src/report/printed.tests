// The claims share their geometry with the code. These measure a printed report afresh, in pixels,
// so they mustn't use the program's own geometry.
import vectors { Vec2, Vec3, vec2, vec3 }
import ../photo { Frame, Segment }
import ../report { Report, Thresholds, estimate }
import ../rooms { Kind }
import ../scene { plumb, warp }

pub fn run_of(segment: Segment) -> Vec2<F64> { segment.to - segment.from }

pub fn degrees_off(segment: Segment, point: [F64; 3]) -> F64 {
  way = vec2(point[0], point[1]) - (segment.from + segment.to).scale(0.5 * point[2])

  // The point is printed to a tenth of a pixel, or to six places if it's a direction.
  rounding = if point[2] == 0.0 { 1e-5 } else { 0.1 / way.length() }
  (run_of(segment).cross(way).abs().atan2(run_of(segment).dot(way).abs()) - rounding).to_degrees()
}

test "a report's segments are long enough, and aim at its points as they're printed" (
  kind: Kind,
  seed: u32,
) {
  photo = rooms.draw(kind, seed).photo
  diagonal = F64(photo.frame.width).hypot(F64(photo.frame.height))
  for support in estimate(photo, Thresholds { min_length: 3.0 }).vanishing_points {
    for index in support.segments {
      expect run_of(photo.segments[index]).length() >= 0.03 * diagonal
      expect degrees_off(photo.segments[index], support.point) <= 1.5
    }
  }
}

test "whatever aims at the printed vertical stands straight, all over the crop" (
  kind: Kind,
  seed: u32,
) {
  report = estimate(rooms.draw(kind, seed).photo)
  :straightened(found) = report.verdict.value else return
  point = report.vanishing_points[found.vertical].point
  for x in [report.crop.left, report.crop.right] {
    for y in [report.crop.top, report.crop.bottom] {
      pixel = warp(report.transform.to_original, vec2(F64(x), F64(y)))
      way = (vec2(point[0], point[1]) - pixel.scale(point[2])).normalize_or_zero()
      moved = warp(report.transform.to_corrected, pixel + way.scale(100.0))
      expect moved.x.is_near(F64(x), 0.01) and (moved.y - F64(y)).abs() > 30.0
    }
  }
}

pub fn printed_directions(report: Report, frame: Frame, focal_px: F64) -> List<Vec3<F64>> {
  report.vanishing_points.map(each => {
    [x, y, z] = each.point
    vec3(x - z * F64(frame.width) / 2.0, y - z * F64(frame.height) / 2.0, z * focal_px)
  })
}

pub fn degrees_apart(a: Vec3<F64>, b: Vec3<F64>) -> F64 {
  min(a.dot(b).abs() / (a.length() * b.length()), 1.0).acos().to_degrees()
}

// Printing a point and the focal length moves an angle by less than this many degrees.
pub const printing_error = 0.02

// Whether the directions show a more upright one, with `margin` degrees to spare at each limit.
pub fn shows_more_upright(listed: [Vec3<F64>], chosen: Vec3<F64>, margin: F64) -> Bool {
  implied = listed.flat_map(a => {
    listed.filter(b => degrees_apart(a, b) >= 87.0 + margin).map(b => a.cross(b))
  })

  (listed + implied).any(other => {
    degrees_apart(other, chosen) > 5.0 + margin
      and degrees_apart(other, plumb) < degrees_apart(chosen, plumb) - margin
  })
}

test "a straightened photo's printed points show no more upright direction" {
  set_time_limit(120s)
  photo = rooms.draw(each(Kind.all), each(0..25)).photo
  report = estimate(photo)
  :straightened(found) = report.verdict.value else return
  listed = printed_directions(report, photo.frame, found.focal_px)
  expect not shows_more_upright(listed, listed[found.vertical], printing_error)
}

// Whether two of the directions are at least `degrees` from this one, and from each other.
fn shows_corner(listed: [Vec3<F64>], a: Vec3<F64>, degrees: F64) -> Bool {
  square = listed.filter(other => degrees_apart(a, other) >= degrees)
  square.any(b => square.any(c => degrees_apart(b, c) >= degrees))
}

test "if a straightened photo's printed points make a corner, its vertical is in one" {
  set_time_limit(120s)
  photo = rooms.draw(each(Kind.all), each(0..25)).photo
  report = estimate(photo)
  :straightened(found) = report.verdict.value else return
  listed = printed_directions(report, photo.frame, found.focal_px)
  expect shows_corner(listed, listed[found.vertical], 87.0 - printing_error)
    or not listed.any(other => shows_corner(listed, other, 87.0 + printing_error))
}
