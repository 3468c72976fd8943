// Looks for another answer than the chosen vertical. The search for vanishing points is greedy: it
// settles on one point at a time, and never asks what came second.
import ./chance
import ./edge { Edge, Point }
import ./lens { Direction, Lens, degrees_between }
import ./vanishing { VanishingPoint }

// Other answers are sought where any two of this many longest edges meet.
const paired_edges = 24

// A fit that's within this many degrees of the chosen one would straighten the walls about as well.
const same_fit = 1.5

// Edges that are further off than this many degrees are a slope, and not a part of the same fit.
const close = 8.0

// The chosen fit has to win by this many votes.
const clear_win = 0.5

// It takes less to doubt a vertical than to believe one, so a faint point may be one that luck
// would give this many times. Those are counted in all directions, and few of them are upright.
const faint_luck = 30.0

// Hardly any lucky point leans this many degrees less than the vertical, so one that does may be
// fainter still.
const far_more_upright = 10.0
const faintest_luck = 300.0

// The edges that could run within that many degrees of the direction.
fn passing_near(
  edges: [Edge],
  direction: Direction,
  degrees: F64,
  camera_lens: Lens,
) -> List<Edge> {
  edges.filter(each => camera_lens.plane(each).dot(direction).abs() <= degrees.to_radians().sin())
}

fn meetings(longest_first: [Edge]) -> List<Point> {
  var points = List<Point>()
  for i, a in longest_first.first_items(paired_edges) {
    points += longest_first[..i].filter_map(b => a.meet(b))
  }

  points
}

// A stair rail's many pieces get just one vote here.
fn votes_by_line(point: Point, longest_first: [Edge]) -> F64 {
  edge.consensus(point, edge.separate_lines(longest_first.filter(each => each.aims_at(point))))
}

// Whether a different point close by fits the edges about as well. A rail or a stray that looks
// nearly plumb can pull some of the verticals to a point beside the true one.
pub fn has_close_fit(
  chosen: Point,
  points: [VanishingPoint],
  leftovers: [Edge],
  camera_lens: Lens,
) -> Bool {
  direction = camera_lens.direction(chosen)

  // The other verticals were then left over, or made a second point, so those get a say too.
  var edges = passing_near(leftovers, direction, close, camera_lens)
  for each in points {
    if degrees_between(camera_lens.direction(each.point), direction) <= close {
      edges += each.lines
    }
  }

  edges.sort_by(each => -each.length)
  to_beat = votes_by_line(chosen, edges) - clear_win
  meetings(edges).any(other => {
    same_fit < degrees_between(camera_lens.direction(other), direction) <= close
      and votes_by_line(other, edges) > to_beat
  })
}

// What the leftover edges hint at, within `max_lean` degrees of upright. Five or six true verticals
// among clutter are too few to be listed, and rafters could then stand in for them.
pub type FaintEdges {
  leftovers: [Edge],
  max_lean: F64,
  camera_lens: Lens,
  upright: List<Edge>,    // the leftovers that could run within that lean
  meetings: List<Point>,  // where two of those meet within it
}

pub fn FaintEdges.new(leftovers: [Edge], max_lean: F64, camera_lens: Lens) -> FaintEdges {
  upright = passing_near(leftovers, lens.upright, max_lean, camera_lens)
  near = meetings(upright).filter(point => lens.lean(camera_lens.direction(point)) < max_lean)
  FaintEdges { leftovers, max_lean, camera_lens, upright, meetings: near }
}

// The one point that they speak for most strongly, unless it's too faint.
pub fn FaintEdges.likeliest_point(self) -> Point? {
  point = edge.fit(try @meetings.max_by(each => edge.consensus(each, @upright)), @upright)
  if chance.luck(point, @leftovers) <= faint_luck { point } else { none }
}

// Every point that they hint at. This is for when `max_lean` is the vertical's own lean, since it
// takes less evidence for a point that leans far less than that.
pub fn FaintEdges.all_points(self) -> List<Point> {
  @meetings.map(meeting => edge.fit(meeting, @upright)).filter(point => {
    lead = @max_lean - lens.lean(@camera_lens.direction(point))
    most_luck = if lead > far_more_upright { faintest_luck } else { faint_luck }
    chance.luck(point, @leftovers) <= most_luck
  })
}
