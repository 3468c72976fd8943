// Decides which vanishing point is the vertical one. Counting edges won't do, since rafters or
// stair rails may outnumber the walls' edges, so this goes by the room's right angles.
import ./edge { Edge, Point }
import ./lens { Direction, Lens, lean }
import ./rivals { Choice }
import ./transform { Attitude }
import ./vanishing { VanishingPoint }

// A direction that leans by more degrees than this isn't even a candidate.
pub const max_candidate_lean = 35.0

// How many degrees of lean we'll correct. With more, the shot is deliberate or the edges are a
// steep ceiling's, which is likelier if no corner of the room confirms them.
pub const max_confirmed_lean = 20.0
pub const max_unconfirmed_lean = 15.0

// Photographers tilt far more than they roll, and rafters from a side wall look just like a roll.
const max_unconfirmed_roll = 6.0

// The verticals have to span this much of the picture's radius to show how they converge.
pub const min_spread = 0.2

// Leaving out any one line may move the vertical by this many degrees.
const max_sway = 1.0

// It takes three lines to agree on anything, since any two meet.
pub type MinVerticals = Int where it >= 3

// Why a photo is sent for review.
pub type Doubt =
  | mark_too_short
  | marks_disagree
  | too_few_verticals
  | verticals_too_close
  | rests_on_one_line
  | ambiguous_vertical
  | leans_too_far
  | no_crop

// How far apart the lines pass the picture's center, with `strays` of them left out on each side.
pub fn span(lines: [Edge], strays: Size = 0) -> F64 {
  offsets = lines
    .map(each => if each.line.x < 0.0 { each.line.z } else { -each.line.z })
    .sorted_by(offset => offset)
  offsets[offsets.size - 1 - strays] - offsets[strays]
}

// Of five or more lines, the outer two are left out, since they may be strays.
fn spread(lines: [Edge]) -> F64 {
  span(lines, strays: if lines.size >= 5 { 1 } else { 0 })
}

fn rests_on_one_line(found: VanishingPoint, camera_lens: Lens) -> Bool {
  direction = camera_lens.direction(found.point)
  for left_out in 0..found.lines.size {
    others = found.lines[..left_out] + found.lines[left_out + 1..]
    moved = camera_lens.direction(edge.fit(found.point, others))
    if lens.degrees_between(moved, direction) > max_sway { return true }
  }

  false
}

fn leans_too_far(choice: Choice) -> Bool {
  if choice.is_confirmed { return lean(choice.direction) > max_confirmed_lean }
  lean(choice.direction) > max_unconfirmed_lean
    or Attitude.from_vertical(choice.direction).roll.abs().to_degrees() > max_unconfirmed_roll
}

fn is_candidate(direction: Direction) -> Bool { lean(direction) <= max_candidate_lean }

// Prefers a candidate that a corner confirms, and then the one that leans least.
fn likeliest(all: [Direction]) -> Size? {
  index = try all.find_min_by(
    each => (not is_candidate(each), not lens.makes_a_corner(each, all), lean(each))
  )
  if is_candidate(all[index]) { index } else { none }
}

// Leans that differ only by rounding are equal.
spec fn outranks(other: Direction, chosen: Direction) -> Bool {
  lens.degrees_between(other, chosen) > 5.0 and lean(other) < lean(chosen) - 1e-9
}

// No point shows a more upright direction, and nor do two that are within 3 degrees of square.
// The limits are written out, so that a change to one of the code's can't weaken the rule.
pub spec fn is_most_upright(point: Point, points: [VanishingPoint], camera_lens: Lens) -> Bool {
  chosen = camera_lens.direction(point)
  every first in points {
    every second in points {
      a = camera_lens.direction(first.point)
      b = camera_lens.direction(second.point)
      not outranks(a, chosen)
        and if lens.degrees_between(a, b) >= 87.0 { not outranks(a.cross(b), chosen) }
    }
  }
}

// Two of the points are within 3 degrees of square to this one, and to each other.
spec fn is_in_corner(point: Point, points: [VanishingPoint], camera_lens: Lens) -> Bool {
  a = camera_lens.direction(point)
  any second in points {
    any third in points {
      b = camera_lens.direction(second.point)
      c = camera_lens.direction(third.point)
      lens.degrees_between(a, b) >= 87.0
        and lens.degrees_between(b, c) >= 87.0
        and lens.degrees_between(a, c) >= 87.0
    }
  }
}

// The point is in a corner, or else none of them is.
pub spec fn is_in_corner_if_any(point: Point, points: [VanishingPoint], camera_lens: Lens) -> Bool {
  is_in_corner(point, points, camera_lens)
    or every other in points { not is_in_corner(other.point, points, camera_lens) }
}

// Returns the position of the vertical vanishing point, or fails with the reason to doubt it. The
// first reason that applies is given, so the `if`s are in the order of README.md's refusals.
pub fn choose(
  points: [VanishingPoint],
  leftovers: [Edge],
  camera_lens: Lens,
  possible_lenses: [Lens],
  min_verticals: MinVerticals,
) -> Size {
  claim if succeeds {
    result < points.size and points[result].lines.size >= min_verticals
  }

  claim if succeeds { is_most_upright(points[result].point, points, camera_lens) }
  claim if succeeds {
    is_in_corner_if_any(points[result].point, points, camera_lens)
  }

  all = points.map(each => camera_lens.direction(each.point))
  index = likeliest(all) else fail Doubt.too_few_verticals

  // If the likeliest is too weak, the next one would be a slope, so there's no second choice.
  if points[index].lines.size < min_verticals { fail Doubt.too_few_verticals }
  if spread(points[index].lines) < min_spread { fail Doubt.verticals_too_close }
  if rests_on_one_line(points[index], camera_lens) { fail Doubt.rests_on_one_line }

  // If it's unclear which direction is meant, its lean says nothing, so these come before that.
  choice = Choice(index, points, leftovers, camera_lens, possible_lenses)
  if choice.has_close_fit() or choice.has_plain_rival() { fail Doubt.ambiguous_vertical }
  if leans_too_far(choice) { fail Doubt.leans_too_far }

  // These only refuse a vertical that would otherwise be believed, and may come in any order.
  if choice.has_rival_corner()
      or choice.is_left_out_of_a_corner()
      or choice.has_more_upright_direction()
      or choice.has_faint_rival() {
    fail Doubt.ambiguous_vertical
  }

  index
}
