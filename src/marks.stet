// Settles the vertical from the edges that a reviewer marked as plumb, and from no others.
import ./agreement
import ./edge { Point }
import ./lens { Lens }
import ./photo { Photo }
import ./vanishing
import ./vertical { Doubt }

// Two would hide a slip, since any two lines meet.
const min_lines = 3

// Marks that are exactly at a limit are within it, though rounding may take them this far past.
const rounding = 1e-9

// Returns the point that the marks agree on, or fails with the reason to doubt them. It's none
// if there are no marks.
pub fn vertical_point(photo: Photo, min_length_px: F64) -> Point? {
  claim (succeeds and result is none) == not photo.has_marks()
  claim if succeeds and result is some(point) {
    vanishing.all_aim_at(point, photo, photo.plumb)
      and every index in photo.plumb { vanishing.is_usable(photo, index, min_length_px) }
  }

  if not photo.has_marks() { return none }
  if not photo.plumb.all(index => photo.segments[index].length() >= min_length_px) {
    fail Doubt.mark_too_short
  }

  edges = vanishing.longest_first(photo, photo.plumb)
  point = agreement.common_point(edges) else fail Doubt.marks_disagree
  lines = edge.separate_lines(edges)
  if lines.size < min_lines { fail Doubt.too_few_verticals }
  if vertical.span(lines) < vertical.min_spread - rounding { fail Doubt.verticals_too_close }
  point
}

// This is judged later than the rest, since the lens may depend on the photo's other points.
pub fn lean_too_far(point: Point, camera_lens: Lens) -> Bool {
  lens.lean(camera_lens.direction(point)) > vertical.max_candidate_lean + rounding
}
