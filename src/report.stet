// Puts the steps together, to give the report on one photo.
import format { Flat }
import json { Json }
import ./crop { Crop }
import ./edge { Point }
import ./focal
import ./lens { Lens }
import ./marks
import ./photo { Frame, Photo }
import ./shape { Shape }
import ./transform { Attitude, Transform }
import ./vanishing { VanishingPoint }
import ./vertical { Doubt, MinVerticals }

// A percentage of the picture's diagonal. It can't be 0, since a dot has no direction.
pub type MinLength = F64 where 0.1 <= it <= 100.0, "must be 0.1 to 100"

pub const default_min_length = 2.0
pub const default_min_verticals = 5

pub data Thresholds {
  min_length: MinLength = default_min_length,
  min_verticals: MinVerticals = default_min_verticals,
}

fn Thresholds.min_length_px(self, frame: Frame) -> F64 { frame.diagonal() * @min_length / 100.0 }

pub data Estimate {
  tilt_degrees: F64,
  roll_degrees: F64,
  focal_px: F64,
  focal_source: focal.Source,
  vertical: Size,  // its position among the report's vanishing points
}

pub data Review { reason: Doubt }

pub type Verdict = straightened(Estimate) | review(Review)

Verdict is Json { tag = :member("status") }

pub data Support { point: [F64; 3], segments: List<Size> }

pub data Report is Json {
  id: Text,
  marked: Bool?,  // It's true or left out, and never false.
  verdict: Flat<Verdict>,
  transform: Transform,
  crop: Crop,
  vanishing_points: List<Support>,
}

spec fn is_identity(matrix: transform.Matrix) -> Bool {
  every row in 0..3 {
    every column in 0..3 {
      matrix[row][column] == if row == column { 1 } else { 0 }
    }
  }
}

spec fn Report.changes_nothing(self, frame: Frame) -> Bool {
  is_identity(@transform.to_corrected)
    and is_identity(@transform.to_original)
    and @crop == Crop { left: 0, top: 0, right: frame.width, bottom: frame.height }
}

// The matrices, the angles and the focal length all come from this point and this lens.
spec fn Report.straightens(
  self,
  found: Estimate,
  point: Point,
  camera_lens: Lens,
  frame: Frame,
) -> Bool {
  attitude = Attitude.from_vertical(camera_lens.direction(point))
  @transform == transform.straightening(attitude, camera_lens, frame)
    and identical(found.tilt_degrees, rounded(attitude.tilt.to_degrees(), 2))
    and identical(found.roll_degrees, rounded(attitude.roll.to_degrees(), 2))
    and identical(found.focal_px, rounded(camera_lens.focal * frame.radius(), 1))
}

// Adding 0 turns a negative zero into a plain one.
fn rounded(value: F64, places: Int) -> F64 { value.round_to(places) + 0.0 }

// Gives [x, y, 1], or [dx, dy, 0] for a point that's over a million radii away.
fn in_pixels(point: Point, frame: Frame) -> [F64; 3] {
  if point.z.abs() < 1e-6 { return [rounded(point.x, 6), rounded(point.y, 6), 0.0] }
  position = frame.center() + point.xy().scale(frame.radius() / point.z)
  [rounded(position.x, 1), rounded(position.y, 1), 1.0]
}

pub fn estimate(photo: Photo, thresholds: Thresholds = Thresholds {}) -> Report {
  claim result.id == photo.id
  claim if photo.has_marks() { result.marked == true } else { result.marked is none }

  // No segment supports two vanishing points, or is listed twice.
  claim every j, later in result.vanishing_points {
    every i in 0..j {
      every index in later.segments { not result.vanishing_points[i].segments.has(index) }
    }
  }

  claim every each in result.vanishing_points { vanishing.is_rising(each.segments) }

  // A very short or ignored segment supports nothing.
  claim every each in result.vanishing_points {
    every index in each.segments {
      vanishing.is_usable(photo, index, thresholds.min_length_px(photo.frame))
    }
  }

  // The crop shows nothing from outside the corrected picture, whichever matrix is used.
  claim result.crop.is_inside(result.transform.to_original, photo.frame)
  claim result.crop.is_filled(result.transform.to_corrected, photo.frame)

  // The report has each point rounded. This is where they are exactly.
  spec least_px = thresholds.min_length_px(photo.frame)
  spec marks_point = marks.vertical_point(photo, least_px) catch _ { none }
  spec exact = if marks_point is some(point) {
    found = vanishing.find_with_marks(photo, least_px, point)
    [found.vertical] + found.others
  } else {
    vanishing.find(photo, least_px)
  }

  spec used_lens = if marks_point is some(point) {
    others = vanishing.find_with_marks(photo, least_px, point).others
    focal.lens_for_marks(photo, point, others.map(each => each.point)).0
  } else {
    focal.lens_for(photo, exact.map(each => each.point)).0
  }

  // Every point is listed, unless a photo with marks is sent for review.
  claim result.vanishing_points.size
    == if photo.has_marks() and result.verdict.value is :review(_) { 0 } else { exact.size }

  // Every listed segment aims at the point that it's listed under.
  claim every i, each in result.vanishing_points {
    identical(each.point, in_pixels(exact[i].point, photo.frame))
      and vanishing.all_aim_at(exact[i].point, photo, each.segments)
  }

  // Either it's the vertical's point that is made upright, or the photo is left exactly as it was.
  claim match result.verdict.value {
    :straightened(found) => {
      found.vertical < result.vanishing_points.size
        and result.straightens(found, exact[found.vertical].point, used_lens, photo.frame)
    }
    :review(_) => result.changes_nothing(photo.frame)
  }

  // With marks, the vertical is their own point, and every one of them supports it.
  claim if photo.has_marks() and result.verdict.value is :straightened(found) {
    found.vertical == 0
      and marks_point is some(point)
      and identical(exact[0].point, point)
      and every index in photo.plumb { result.vanishing_points[0].segments.has(index) }
  }

  // They have to lie on three separate lines.
  claim if photo.has_marks() and result.verdict.value is :straightened(_) {
    lines = edge.separate_lines(vanishing.longest_first(photo, photo.plumb))
    lines.size >= 3 and vanishing.are_witnesses(lines, photo, photo.plumb)
  }

  // Without marks, enough separate lines have to agree on the vertical.
  claim if not photo.has_marks() and result.verdict.value is :straightened(found) {
    result.vanishing_points[found.vertical].segments.size >= thresholds.min_verticals
      and exact[found.vertical].lines.size >= thresholds.min_verticals
      and vanishing.are_witnesses(
        exact[found.vertical].lines,
        photo,
        result.vanishing_points[found.vertical].segments,
      )
  }

  // No photo without marks is straightened if its listed points show a more upright direction.
  claim if not photo.has_marks() and result.verdict.value is :straightened(found) {
    vertical.is_most_upright(exact[found.vertical].point, exact, used_lens)
  }

  // Nor is one straightened if its listed points make a corner and its vertical is in none.
  claim if not photo.has_marks() and result.verdict.value is :straightened(found) {
    vertical.is_in_corner_if_any(exact[found.vertical].point, exact, used_lens)
  }

  min_length_px = thresholds.min_length_px(photo.frame)
  agreed = marks.vertical_point(photo, min_length_px) catch doubt {
    return for_review(photo, [], doubt)
  }

  match agreed {
    some(point) => with_marks(photo, min_length_px, point)
    none => without_marks(photo, min_length_px, thresholds.min_verticals)
  }
}

fn without_marks(photo: Photo, min_length_px: F64, min_verticals: MinVerticals) -> Report {
  points = vanishing.find(photo, min_length_px)
  (camera_lens, focal_source) = focal.lens_for(photo, points.map(each => each.point))
  leftovers = vanishing.leftovers(photo, min_length_px, points)
  lenses = focal.possible_lenses(photo)
  index = vertical.choose(points, leftovers, camera_lens, lenses, min_verticals) catch doubt {
    return for_review(photo, supports(points, photo.frame), doubt)
  }

  straightened(photo, points, index, camera_lens, focal_source)
    else for_review(photo, supports(points, photo.frame), :no_crop)
}

// The marks' point is the vertical and is listed first, and no other point can cast doubt on it.
// If the photo goes for review all the same, it lists no points.
fn with_marks(photo: Photo, min_length_px: F64, marks_point: Point) -> Report {
  found = vanishing.find_with_marks(photo, min_length_px, marks_point)
  (camera_lens, focal_source) =
    focal.lens_for_marks(photo, marks_point, found.others.map(each => each.point))
  if marks.lean_too_far(marks_point, camera_lens) { return for_review(photo, [], :leans_too_far) }
  straightened(photo, [found.vertical] + found.others, 0, camera_lens, focal_source)
    else for_review(photo, [], :no_crop)
}

fn supports(points: [VanishingPoint], frame: Frame) -> List<Support> {
  points.map(each => Support { point: in_pixels(each.point, frame), segments: each.segments })
}

// Stands the point at `index` upright. Returns none if that leaves no crop.
fn straightened(
  photo: Photo,
  points: [VanishingPoint],
  index: Size,
  camera_lens: Lens,
  focal_source: focal.Source,
) -> Report? {
  frame = photo.frame
  attitude = Attitude.from_vertical(camera_lens.direction(points[index].point))
  straightening = transform.straightening(attitude, camera_lens, frame)
  inside = try crop.largest(straightening, frame)
  verdict = Verdict.straightened(Estimate {
    tilt_degrees: rounded(attitude.tilt.to_degrees(), 2),
    roll_degrees: rounded(attitude.roll.to_degrees(), 2),
    focal_px: rounded(camera_lens.focal * frame.radius(), 1),
    focal_source,
    vertical: index,
  })

  Report {
    id: photo.id,
    marked: marked_flag(photo),
    verdict: Flat { value: verdict },
    transform: straightening,
    crop: inside,
    vanishing_points: supports(points, frame),
  }
}

// Replaces a straightened photo's crop with one of this shape, from the whole corrected picture.
pub fn Report.cropped_to(take self, aspect: Shape, photo: Photo) -> Report {
  spec plain = old self
  spec was_straightened = plain.verdict.value is :straightened(_)
  claim if not was_straightened { identical(result, plain) }

  // If a crop of the shape fits, nothing else changes, and no other is larger or better placed.
  claim if result.verdict.value is :straightened(_) {
    identical(result, Report { ..plain, crop: result.crop })
      and result.crop.has_shape(aspect)
      and crop.is_unbeaten(result.crop, aspect, result.transform, photo.frame)
  }

  // It's never a pixel off, and shows nothing from outside the corrected picture.
  claim if result.verdict.value is :straightened(_) {
    Crop { left, top, right, bottom } = result.crop
    (right - left) * aspect.height == (bottom - top) * aspect.width
      and result.crop.is_inside(result.transform.to_original, photo.frame)
      and result.crop.is_filled(result.transform.to_corrected, photo.frame)
  }

  // Only if none fits does the photo go for review, as it would for any other reason.
  claim if was_straightened and result.verdict.value is :review(review) {
    crop.is_unbeaten(none, aspect, plain.transform, photo.frame)
      and review.reason == :no_crop
      and result.changes_nothing(photo.frame)
      and result.id == photo.id
      and result.marked == marked_flag(photo)
      and if photo.has_marks() {
        result.vanishing_points.is_empty()
      } else {
        identical(result.vanishing_points, plain.vanishing_points)
      }
  }

  if @verdict.value is :review(_) { return self }
  if crop.largest_of_shape(aspect, @transform, photo.frame) is some(shaped) {
    return Report { ..self, crop: shaped }
  }

  for_review(photo, if photo.has_marks() { [] } else { @vanishing_points }, :no_crop)
}

fn marked_flag(photo: Photo) -> Bool? {
  if photo.has_marks() { true } else { none }
}

fn for_review(photo: Photo, take vanishing_points: List<Support>, reason: Doubt) -> Report {
  Report {
    id: photo.id,
    marked: marked_flag(photo),
    verdict: Flat { value: :review(Review { reason }) },
    transform: transform.unchanged,
    crop: crop.whole(photo.frame),
    vanishing_points,
  }
}
