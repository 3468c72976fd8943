// Finds a point that some edges all aim at, whenever there is one. The best fit needn't be such a
// point, since it can miss a short edge by too much, to suit the long ones.
//
// So this keeps convex regions that between them hold every such point, and tries the best fit in
// any of them. If an edge misses it, that region is cut down to the parts that the edge aims at.
import vectors { Vec2, Vec3, vec2, vec3 }
import extra/space { Mat3 }
import ./edge { Edge, Point }

// Each cut is made this far inside its limit, so that rounding can't take a point on it outside.
const margin = 1e-8

const widest_miss = edge.tolerance.asin() - margin

// The sum of the squares of how far a point is off the edges' lines, each times the edge's length.
type Misfit { form: Mat3<F64> }

fn Misfit.new(edges: [Edge]) -> Misfit {
  var x = vec3(0.0, 0.0, 0.0), y = x, z = x
  for each in edges {
    line = each.line.scale(each.length)
    x += line.scale(line.x)
    y += line.scale(line.y)
    z += line.scale(line.z)
  }

  Misfit { form: Mat3 { x, y, z } }
}

fn Misfit.at(self, point: Vec3<F64>) -> F64 { point.dot(@form.apply(point)) }

fn Misfit.least_between(self, from: Vec3<F64>, to: Vec3<F64>) -> Vec3<F64> {
  descent = from.dot(@form.apply(from - to))
  curvature = @at(to - from)
  if descent <= 0.0 { return from }
  if descent >= curvature { to } else { from.mix(to, descent / curvature) }
}

// The best of the points where `plane.dot(point)` is 1. This goes by the adjugate, since the form
// has no inverse if the edges meet exactly.
fn Misfit.least_on(self, plane: Vec3<F64>) -> Vec3<F64>? {
  Mat3 { x, y, z } = @form
  point = Mat3 { x: y.cross(z), y: z.cross(x), z: x.cross(y) }.apply(plane)
  point.scale(try vectors.reciprocal(plane.dot(point)))
}

// A convex polygon of homogeneous points. They're scaled to lie on one plane, and not to length 1,
// so that the misfit is a quadratic even across the points at infinity.
type Region {
  corners: List<Vec3<F64>>,
  ideal: Vec3<F64>?,  // the best fit on the whole plane, unless that has been cut off
}

// Holds all that the edge aims at: out from one of its ends, through infinity, and in to the other.
fn Region.around(seen: Edge, misfit: Misfit) -> Region {
  ahead = Vec3.of(heading(seen), 0.0)
  aside = Vec3.of(seen.line.xy(), 0.0)
  inward = Vec3.of(seen.middle, 1.0).scale(4.0 / seen.length)
  Region {
    corners: [aside + inward, aside - inward, -aside - inward, inward - aside].map(
      way => ahead + way
    ),
    ideal: misfit.least_on(through_middle(seen, heading(seen))),
  }
}

// The part that's on the line's positive side.
fn Region.cut(self, line: Vec3<F64>) -> Region {
  var corners = List<Vec3<F64>>()
  for index, corner in @corners {
    next = @corners[(index + 1) % @corners.size]
    (here, there) = (line.dot(corner), line.dot(next))
    if here >= 0.0 { corners.push(corner) }
    if (here >= 0.0) != (there >= 0.0) { corners.push(corner.mix(next, here / (here - there))) }
  }

  keeps_ideal = @ideal is some(ideal) and line.dot(ideal) >= 0.0
  Region { corners, ideal: if keeps_ideal { @ideal } else { none } }
}

fn heading(seen: Edge) -> Vec2<F64> { seen.line.xy().perpendicular() }

fn through_middle(seen: Edge, normal: Vec2<F64>) -> Vec3<F64> {
  Vec3.of(normal, -normal.dot(seen.middle))
}

// The part that's from `low` to `high` radians off one end of the edge, as seen from its middle.
// The edge's own reach ends in an arc, and this cuts along that arc's chord.
fn Region.in_sector(self, seen: Edge, end: Vec2<F64>, low: F64, high: F64) -> Region {
  first = end.rotate(vec2(low.cos(), low.sin()))
  last = end.rotate(vec2(high.cos(), high.sin()))
  outward = through_middle(seen, first + last)
  to_chord = vec3(0.0, 0.0, first.dot(first + last) * (1.0 + margin) * seen.length / 2.0)

  // A point's z may have either sign, so the chord takes two cuts.
  @cut(through_middle(seen, first.perpendicular()))
    .cut(through_middle(seen, -last.perpendicular()))
    .cut(outward - to_chord)
    .cut(outward + to_chord)
}

// Returns smaller regions that hold all of this one that the edge aims at.
fn Region.narrowed(self, seen: Edge, missed: Point) -> List<Region> {
  var parts = List<Region>()
  for end in [heading(seen), -heading(seen)] {
    beyond = @in_sector(seen, end, -widest_miss, widest_miss)
    if not seen.just_reaches(missed) {
      parts.push(beyond)
      continue
    }

    // The point may be between the chord and the arc. Half a sector's chord is four times as close.
    angles =
      beyond.corners.map(each => seen.run_to(each)).map(run => end.cross(run).atan2(end.dot(run)))
    (some(low), some(high)) = (angles.min(), angles.max()) else continue
    parts.push(beyond.in_sector(seen, end, low, (low + high) / 2.0))
    parts.push(beyond.in_sector(seen, end, (low + high) / 2.0, high))
  }

  parts
}

// The point that fits best in a region.
type Candidate { region: Region, point: Point, misfit: F64 }

// Returns none if the region is empty.
fn Region.best(take self, misfit: Misfit) -> Candidate? {
  var previous = try @corners.last(), points = List<Vec3<F64>>()
  if @ideal is some(ideal) { points.push(ideal) }
  for corner in @corners {
    points.push(misfit.least_between(previous, corner))
    previous = corner
  }

  best = try points.min_by(each => misfit.at(each))
  point = best.normalize() else panic("the plane doesn't pass through the origin")
  Candidate { region: self, point, misfit: misfit.at(best) }
}

fn least_squares_point(edges: [Edge]) -> Point? {
  claim if result is some(point) {
    every each in edges { each.aims_at(point) }
  }

  misfit = Misfit(edges)
  var regions: List<Region> = [Region.around(try edges.first(), misfit)]
  var candidates = Heap<Candidate>()
  loop {
    for region in regions {
      candidates.push(region.best(misfit) else continue, (a, b) => a.misfit < b.misfit)
    }

    best = try candidates.pop((a, b) => a.misfit < b.misfit)
    missing = edges.filter(each => not each.aims_at(best.point))
    worst = missing.max_by(each => each.shortfall(best.point)) else return best.point
    regions = best.region.narrowed(worst, best.point)
  }
}

// Returns a point that all of the edges aim at and that fits them closely, or none if they
// disagree.
pub fn common_point(longest_first: [Edge]) -> Point? {
  claim if result is some(point) {
    every each in longest_first { each.aims_at(point) }
  }

  start = try least_squares_point(longest_first)
  fitted = edge.fit(start, longest_first)
  if longest_first.all(each => each.aims_at(fitted)) { fitted } else { start }
}
