// Settles the focal length. A wrong one still straightens the walls, but it misjudges the tilt,
// stretches the picture and hides the room's right angles.
import ./edge { Point }
import ./lens { Lens }
import ./photo { Photo }

pub type Source = given | estimated | assumed

// A usual lens for rooms, which is 22 mm on a full-frame camera.
const typical = Lens { focal: 1.0 }

// An estimate is believed from about 10 mm to 54 mm.
const shortest_focal = 0.45
const longest_focal = 2.5

// So many steps across that range are each about 5%, which turns no direction by over 1.4 degrees.
const focal_steps = 36

// A camera that faces a wall squarely sees the same right angles through any lens. It has to be
// turned or tilted by about this many radians before they say anything.
const min_obliqueness = 0.04

// Returns the lens that makes the three points a room's corner, if there's one. Each pair is at a
// right angle when x₁x₂ + y₁y₂ + focal² z₁z₂ = 0, and this solves all three by least squares.
fn squaring(a: Point, b: Point, c: Point) -> Lens? {
  pairs = [(a, b), (b, c), (a, c)]
  weight = pairs.sum(((p, q)) => (p.z * q.z).powi(2))
  if weight.sqrt() < min_obliqueness { return none }

  focal_squared = -pairs.sum(((p, q)) => p.xy().dot(q.xy()) * p.z * q.z) / weight
  if not (shortest_focal.powi(2) <= focal_squared <= longest_focal.powi(2)) { return none }

  found = Lens { focal: focal_squared.sqrt() }
  if lens.is_corner(found.direction(a), found.direction(b), found.direction(c)) {
    found
  } else {
    none
  }
}

// The most usual lens that makes a corner of `upright` and two of the others.
fn estimate_with(upright: Point, others: [Point]) -> Lens? {
  var lenses = List<Lens>()
  for j, second in others {
    lenses += others[..j].filter_map(third => squaring(upright, second, third))
  }

  lenses.min_by(each => (each.focal / typical.focal).ln().abs())
}

// Through the wrong lens, a slope can seem to make a corner too. So this prefers the corner with
// the most upright edge, and then the most usual lens.
fn estimate(points: [Point]) -> Lens? {
  upright_first = points.sorted_by(point => lens.lean(typical.direction(point)))
  for i, upright in upright_first {
    if estimate_with(upright, upright_first[i + 1..]) is some(usual) { return usual }
  }

  none
}

fn given_lens(photo: Photo) -> Lens? { Lens { focal: (try photo.focal_px) / photo.frame.radius() } }

// The lenses that the photo could have been taken through. An estimate doesn't narrow them, since
// it may have come from a slope.
pub fn possible_lenses(photo: Photo) -> List<Lens> {
  if given_lens(photo) is some(given) { return [given] }

  ratio = (longest_focal / shortest_focal).pow(1.0 / F64(focal_steps))
  List.filled_by(focal_steps + 1, step => Lens { focal: shortest_focal * ratio.pow(F64(step)) })
}

pub fn lens_for(photo: Photo, points: [Point]) -> (Lens, Source) {
  if given_lens(photo) is some(given) { return (given, :given) }
  or_assumed(estimate(points))
}

// With marks, only a corner that includes their point counts.
pub fn lens_for_marks(photo: Photo, marks_point: Point, others: [Point]) -> (Lens, Source) {
  if given_lens(photo) is some(given) { return (given, :given) }
  or_assumed(estimate_with(marks_point, others))
}

fn or_assumed(estimated: Lens?) -> (Lens, Source) {
  if estimated is some(found) { (found, :estimated) } else { (typical, :assumed) }
}
