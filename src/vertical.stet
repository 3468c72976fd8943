// Decides which vanishing point is the vertical one. Counting edges won't do, since rafters or
// stair rails may outnumber the walls' edges, so this goes by the room's right angles.
import ./edge { Edge, Point }
import ./lens { Direction, Lens, lean }
import ./second_look
import ./transform { Attitude }
import ./vanishing { VanishingPoint }

// A direction that leans by more degrees than this isn't even a candidate.
pub const max_candidate_lean = 35.0

// How many degrees of lean we'll correct. With more, the shot is deliberate or the edges are a
// steep ceiling's, which is likelier if no corner of the room confirms them.
const max_confirmed_lean = 20.0
const max_unconfirmed_lean = 15.0

// Photographers tilt far more than they roll, and rafters from a side wall look just like a roll.
const max_unconfirmed_roll = 6.0

// The vertical has to lean this many degrees less than any rival.
const clear_lead = 10.0

// Directions within this many degrees are two measurements of one, and not rivals.
const same_direction = 5.0

// Leans within this many degrees are equal, and differ only by rounding.
const same_lean = 1e-9

// The verticals have to span this much of the picture's radius to show how they converge.
pub const min_spread = 0.2

// Leaving out any one line may move the vertical by this many degrees.
const max_sway = 1.0

// It takes three lines to agree on anything, since any two meet.
pub type MinVerticals = Int where it >= 3

// Why a photo is sent for review.
pub type Doubt =
  | mark_too_short
  | marks_disagree
  | too_few_verticals
  | verticals_too_close
  | rests_on_one_line
  | ambiguous_vertical
  | leans_too_far
  | no_crop

fn is_confirmed(direction: Direction, all: [Direction]) -> Bool {
  all.any(a => all.any(b => lens.is_corner(direction, a, b)))
}

// A direction that would have been believed by itself is always a rival.
fn rival_lean(chosen: Direction, believed_lean: F64) -> F64 {
  max(lean(chosen) + clear_lead, believed_lean)
}

// Whether it's a different direction, and leans by less than `lean_limit` degrees.
fn is_rival(other: Direction, chosen: Direction, lean_limit: F64) -> Bool {
  lens.degrees_between(other, chosen) > same_direction and lean(other) < lean_limit
}

// Two walls say where the vertical is even if no edge shows it, so each right angle is a rival too.
fn has_rival(chosen: Direction, all: [Direction], lean_limit: F64) -> Bool {
  all.any(a => is_rival(a, chosen, lean_limit))
    or all.any(a => all.any(b => lens.is_square(a, b) and is_rival(a.cross(b), chosen, lean_limit)))
}

// Another corner, such as a mansard roof makes, is a rival even if it leans somewhat more. If the
// lens isn't known, the room's own corner may show only through another one.
fn has_rival_corner(chosen: Point, points: [Point], possible_lenses: [Lens]) -> Bool {
  possible_lenses.any(tried => {
    direction = tried.direction(chosen)
    all = points.map(point => tried.direction(point))
    lean_limit = rival_lean(direction, max_confirmed_lean)
    all.any(other => is_rival(other, direction, lean_limit) and is_confirmed(other, all))
  })
}

// Edges that are too faint to be listed can show a more upright direction too.
fn is_faintly_outranked(chosen: Direction, leftovers: [Edge], camera_lens: Lens) -> Bool {
  lean_limit = lean(chosen) - same_lean
  faint = second_look.faint_directions(leftovers, lean_limit, camera_lens)
  faint.any(other => is_rival(other, chosen, lean_limit))
}

// How far apart the lines pass the picture's center, with `strays` of them left out on each side.
pub fn span(lines: [Edge], strays: Size = 0) -> F64 {
  offsets = lines
    .map(each => if each.line.x < 0.0 { each.line.z } else { -each.line.z })
    .sorted_by(offset => offset)
  offsets[offsets.size - 1 - strays] - offsets[strays]
}

// Of five or more lines, the outer two are left out, since they may be strays.
fn spread(lines: [Edge]) -> F64 {
  span(lines, strays: if lines.size >= 5 { 1 } else { 0 })
}

fn rests_on_one_line(found: VanishingPoint, camera_lens: Lens) -> Bool {
  direction = camera_lens.direction(found.point)
  for left_out in 0..found.lines.size {
    others = found.lines[..left_out] + found.lines[left_out + 1..]
    moved = camera_lens.direction(edge.fit(found.point, others))
    if lens.degrees_between(moved, direction) > max_sway { return true }
  }

  false
}

fn needs_a_corner(direction: Direction) -> Bool {
  lean(direction) > max_unconfirmed_lean
    or Attitude.from_vertical(direction).roll.abs().to_degrees() > max_unconfirmed_roll
}

fn is_candidate(direction: Direction) -> Bool { lean(direction) <= max_candidate_lean }

// Prefers a candidate that a corner confirms, and then the one that leans least.
fn likeliest(all: [Direction]) -> Size? {
  index =
    try all.find_min_by(each => (not is_candidate(each), not is_confirmed(each, all), lean(each)))
  if is_candidate(all[index]) { index } else { none }
}

// Leans that differ only by rounding are equal.
spec fn outranks(other: Direction, chosen: Direction) -> Bool {
  lens.degrees_between(other, chosen) > 5.0 and lean(other) < lean(chosen) - 1e-9
}

// No point shows a more upright direction, and nor do two that are within 3 degrees of square.
// The limits are written out, so that a change to one of the code's can't weaken the rule.
pub spec fn is_most_upright(point: Point, points: [VanishingPoint], camera_lens: Lens) -> Bool {
  chosen = camera_lens.direction(point)
  every first in points {
    every second in points {
      a = camera_lens.direction(first.point)
      b = camera_lens.direction(second.point)
      not outranks(a, chosen)
        and if lens.degrees_between(a, b) >= 87.0 { not outranks(a.cross(b), chosen) }
    }
  }
}

// Two of the points are within 3 degrees of square to this one, and to each other.
spec fn is_in_corner(point: Point, points: [VanishingPoint], camera_lens: Lens) -> Bool {
  a = camera_lens.direction(point)
  any second in points {
    any third in points {
      b = camera_lens.direction(second.point)
      c = camera_lens.direction(third.point)
      lens.degrees_between(a, b) >= 87.0
        and lens.degrees_between(b, c) >= 87.0
        and lens.degrees_between(a, c) >= 87.0
    }
  }
}

// The point is in a corner, or else none of them is.
pub spec fn is_in_corner_if_any(point: Point, points: [VanishingPoint], camera_lens: Lens) -> Bool {
  is_in_corner(point, points, camera_lens)
    or every other in points { not is_in_corner(other.point, points, camera_lens) }
}

// Returns the position of the vertical vanishing point, or fails with the reason to doubt it.
pub fn choose(
  points: [VanishingPoint],
  leftovers: [Edge],
  camera_lens: Lens,
  possible_lenses: [Lens],
  min_verticals: MinVerticals,
) -> Size {
  claim if succeeds {
    result < points.size and points[result].lines.size >= min_verticals
  }

  claim if succeeds { is_most_upright(points[result].point, points, camera_lens) }
  claim if succeeds {
    is_in_corner_if_any(points[result].point, points, camera_lens)
  }

  all = points.map(each => camera_lens.direction(each.point))
  index = likeliest(all) else fail Doubt.too_few_verticals

  // If the likeliest is too weak, the next one would be a slope, so there's no second choice.
  if points[index].lines.size < min_verticals { fail Doubt.too_few_verticals }
  if spread(points[index].lines) < min_spread { fail Doubt.verticals_too_close }
  if rests_on_one_line(points[index], camera_lens) { fail Doubt.rests_on_one_line }
  if second_look.has_close_fit(points[index].point, points, leftovers, camera_lens) {
    fail Doubt.ambiguous_vertical
  }

  if is_confirmed(all[index], all) {
    if lean(all[index]) > max_confirmed_lean { fail Doubt.leans_too_far }

    // A wrong lens misjudges how far faint verticals lean, so they're sought among all candidates.
    var seen = points.map(each => each.point)
    if second_look.faint_upright(leftovers, max_candidate_lean, camera_lens) is some(faint) {
      seen.push(faint)
    }

    if has_rival_corner(points[index].point, seen, possible_lenses) {
      fail Doubt.ambiguous_vertical
    }
  } else {
    lean_limit = rival_lean(all[index], max_unconfirmed_lean)
    if has_rival(all[index], all, lean_limit) { fail Doubt.ambiguous_vertical }
    if needs_a_corner(all[index]) { fail Doubt.leans_too_far }

    // A corner that leaves it out may be the room's, however far that leans, as in a stairwell.
    if all.any(other => is_confirmed(other, all)) { fail Doubt.ambiguous_vertical }

    faint = second_look.faint_upright(leftovers, lean_limit, camera_lens)
    if faint is some(other) and is_rival(camera_lens.direction(other), all[index], lean_limit) {
      fail Doubt.ambiguous_vertical
    }
  }

  // Even a corner may be a roof's, so nothing is believed over a direction that's more upright.
  if has_rival(all[index], all, lean(all[index]) - same_lean) { fail Doubt.ambiguous_vertical }
  if is_faintly_outranked(all[index], leftovers, camera_lens) { fail Doubt.ambiguous_vertical }

  index
}
