// The geometry of segments and the points that they aim at.
//
// Everything here is in centered coordinates: the origin is the picture's center, and the unit is
// its radius. So only the detector's noise depends on the picture's resolution.
import vectors { Vec2, Vec3, vec2 }
import ./photo { Frame, Segment }

// A homogeneous point of length 1. It stands for (x/z, y/z), or for a direction if z is 0, which is
// where edges meet that are parallel in the picture. Its negative is the same point.
pub type Point = Vec3<F64>

// The sine of the largest angle, 1.5 degrees, by which an edge may miss a point that it supports.
pub const tolerance = 1.5.to_radians().sin()

// How far a detector typically misplaces a segment's end, which is a pixel in a 10-megapixel photo.
// A small picture is no more exact than half a pixel.
fn end_noise(frame: Frame) -> F64 { max(0.0005, 0.5 / frame.radius()) }

// How far a built edge is typically off the direction that it's meant to have, in radians.
const out_of_true = 0.15.to_radians()

const fit_steps = 8

pub type Edge {
  pub readonly line: Vec3<F64>,  // scaled so that its x and y are a unit normal
  pub readonly middle: Vec2<F64>,
  pub readonly length: F64,
  noise: F64,  // how far its ends are typically misplaced
  blur: F64,   // how many radians its direction is off, if its ends are misplaced in opposite ways
}

pub fn Edge.new(segment: Segment, frame: Frame) -> Edge {
  from = (segment.from - frame.center()).scale(1.0 / frame.radius())
  to = (segment.to - frame.center()).scale(1.0 / frame.radius())
  normal = (to - from).perpendicular().normalize() else panic("very short segments were left out")
  length = (to - from).length()
  noise = end_noise(frame)
  Edge {
    line: Vec3.of(normal, -normal.dot(from)),
    middle: from.mix(to, 0.5),
    length,
    noise,
    blur: 2.0 * noise / length,
  }
}

// Returns none for two edges on the same line.
pub fn Edge.meet(self, other: Edge) -> Point? { @line.cross(other.line).normalize() }

// The way from the edge's middle to the point, times the point's z.
pub fn Edge.run_to(self, point: Point) -> Vec2<F64> { point.xy() - @middle.scale(point.z) }

fn Edge.reach(self, point: Point) -> F64 { @run_to(point).length() }

// The sine of the angle between the edge and the line from its middle to the point.
pub fn Edge.miss(self, point: Point) -> F64 { @line.dot(point).abs() / @reach(point) }

// A real edge never gets as far as its vanishing point, so one that runs through it doesn't count.
// This is the search's inner loop, so it compares squares, and starts with the test that most fail.
pub fn Edge.aims_at(self, point: Point) -> Bool {
  reach_squared = @run_to(point).length_squared()
  off_line = @line.dot(point)
  half_length = point.z * @length / 2.0
  off_line * off_line <= tolerance * tolerance * reach_squared
    and reach_squared > half_length * half_length
}

// About how far the point is from any that the edge aims at, times the point's z.
pub fn Edge.shortfall(self, point: Point) -> F64 {
  reach = @reach(point)
  max(@line.dot(point).abs() - tolerance * reach, point.z.abs() * @length / 2.0 - reach)
}

// Whether the point is about as far from the edge's middle as its ends are.
pub fn Edge.just_reaches(self, point: Point) -> Bool {
  half_length = point.z.abs() * @length / 2.0
  0.99 * half_length <= @reach(point) <= 1.01 * half_length
}

// How strongly the edge speaks for the point. A short edge's direction is blurred, so it counts
// for less. But no vote is over 1, or one long stray would outvote several true edges. The vote
// halves at the edge's usual miss, so a point that two families both roughly aim at gets little.
pub fn Edge.vote(self, point: Point) -> F64 {
  if not @aims_at(point) { return 0.0 }
  usual_miss = out_of_true + @blur
  usual_squared = usual_miss * usual_miss * @run_to(point).length_squared()
  off_line = @line.dot(point)
  tolerance * usual_squared / ((tolerance + @blur) * (usual_squared + off_line * off_line))
}

pub fn consensus(point: Point, edges: [Edge]) -> F64 { edges.sum(each => each.vote(point)) }

// The allowance grows with distance, since the edge's own direction is off, and more so if it's
// short.
fn Edge.is_in_line_with(self, other: Edge) -> Bool {
  drift = max(tolerance / 2.0, 3.0 * @blur)
  allowance = 8.0 * @noise + (other.middle - @middle).length() * drift
  @line.dot(Vec3.of(other.middle, 1.0)).abs() <= allowance
}

// None of the edges is in line with an earlier one.
pub spec fn are_separate(edges: [Edge]) -> Bool {
  every j in 0..edges.size {
    every i in 0..j { not edges[i].is_in_line_with(edges[j]) }
  }
}

pub spec fn is_among(edge: Edge, edges: [Edge]) -> Bool {
  any each in edges { identical(each, edge) }
}

// Keeps the first edge on each line, of edges that aim at one point. A detector often finds one
// door frame in many pieces, and those are only one witness.
pub fn separate_lines(edges: [Edge]) -> List<Edge> {
  claim result.size <= edges.size
  claim are_separate(result)
  claim every line in result { is_among(line, edges) }

  // No line is lost.
  claim every edge in edges {
    is_among(edge, result) or result.any(line => line.is_in_line_with(edge))
  }

  var lines = List<Edge>()
  for edge in edges {
    if not lines.any(line => line.is_in_line_with(edge)) { lines.push(edge) }
  }

  lines
}

// Moves the point to fit the edges that aim at it, by one step of weighted least squares on how far
// their ends are out of line. Cauchy weights keep a stray edge from pulling it away.
fn refit(point: Point, edges: [Edge]) -> Point {
  across = point.unit_perpendicular() else panic("a point has length 1")
  along = point.cross(across)

  // The normal equations for a step in the plane of those two directions.
  var first = vec2(0.0, 0.0), second = vec2(0.0, 0.0), target = vec2(0.0, 0.0)
  for edge in edges {
    if not edge.aims_at(point) { continue }
    leverage = edge.length / 2.0 / edge.reach(point)
    offset = edge.line.dot(point) * leverage
    slope = vec2(edge.line.dot(across), edge.line.dot(along)).scale(leverage)
    weighted = slope.scale(1.0 / (1.0 + (offset / edge.noise).powi(2)))
    first += weighted.scale(slope.x)
    second += weighted.scale(slope.y)
    target -= weighted.scale(offset)
  }

  // Edges that are all on one line don't say where on it the point is.
  determinant = first.cross(second)
  if determinant <= 1e-12 * (first.x + second.y).powi(2) { return point }

  step = across.scale(target.cross(second)) + along.scale(first.cross(target))
  (point + step.scale(1.0 / determinant)).normalize() else panic("the step is square to the point")
}

// Returns the point near `start` that best fits the edges that aim at it.
pub fn fit(start: Point, edges: [Edge]) -> Point {
  var point = start
  for _ in 0..fit_steps { point = refit(point, edges) }
  point
}
