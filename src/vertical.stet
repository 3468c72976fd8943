// Decides which vanishing point is the vertical one. Counting edges won't do, since rafters or
// stair rails may outnumber the walls' edges, so this goes by the room's right angles.
import ./edge { Edge }
import ./lens { Direction, Lens, lean }
import ./vanishing { VanishingPoint }

// How many degrees off level we'll believe that a camera was. Without a room's corner to confirm
// it, a large lean is more likely a sloped ceiling.
const max_confirmed_lean = 35.0
const max_unconfirmed_lean = 20.0

// An unconfirmed vertical has to lean this many degrees less than any rival.
const clear_lead = 10.0

// Directions within this many degrees are two measurements of one, and not rivals.
const same_direction = 5.0

// The verticals have to span this much of the picture's radius to show how they converge.
const min_spread = 0.2

// It takes three lines to agree on anything, since any two meet.
pub type MinVerticals = Int where it >= 3

// Why a photo is sent for review.
pub type Doubt = too_few_verticals | verticals_too_close | ambiguous_vertical | no_crop

fn is_confirmed(direction: Direction, all: [Direction]) -> Bool {
  all.any(a => all.any(b => lens.is_corner(direction, a, b)))
}

fn is_plausible(direction: Direction, all: [Direction]) -> Bool {
  lean(direction)
    <= if is_confirmed(direction, all) { max_confirmed_lean } else { max_unconfirmed_lean }
}

fn is_rival(other: Direction, chosen: Direction) -> Bool {
  lens.degrees_between(other, chosen) > same_direction and lean(other) < lean(chosen) + clear_lead
}

// Two walls say where the vertical is even if no edge shows it, so each right angle is a rival too.
fn has_rival(chosen: Direction, all: [Direction]) -> Bool {
  all.any(a => is_rival(a, chosen))
    or all.any(a => all.any(b => lens.is_square(a, b) and is_rival(a.cross(b), chosen)))
}

// How far apart the lines pass the picture's center. Of five or more, the outer two are left out,
// since they may be strays.
fn spread(lines: [Edge]) -> F64 {
  offsets = lines
    .map(each => if each.line.x < 0.0 { each.line.z } else { -each.line.z })
    .sorted_by(offset => offset)
  strays = if offsets.size >= 5 { 1 } else { 0 }
  offsets[offsets.size - 1 - strays] - offsets[strays]
}

// Prefers a direction that a corner confirms, and then the one that leans least.
fn likeliest(all: [Direction]) -> Size? {
  index = try all.find_min_by(
    each => (not is_plausible(each, all), not is_confirmed(each, all), lean(each))
  )
  if is_plausible(all[index], all) { index } else { none }
}

// Returns the position of the vertical vanishing point, or fails with the reason to doubt it.
pub fn choose(points: [VanishingPoint], camera_lens: Lens, min_verticals: MinVerticals) -> Size {
  all = points.map(each => camera_lens.direction(each.point))
  index = likeliest(all) else fail Doubt.too_few_verticals

  // If the likeliest is too weak, the next one would be a slope, so there's no second choice.
  if points[index].lines.size < min_verticals { fail Doubt.too_few_verticals }
  if spread(points[index].lines) < min_spread { fail Doubt.verticals_too_close }
  if not is_confirmed(all[index], all) and has_rival(all[index], all) {
    fail Doubt.ambiguous_vertical
  }

  index
}
