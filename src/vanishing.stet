// Finds vanishing points by random sample consensus, one at a time. Each point's supporters are
// taken out of the pool before the next search.
import random
import ./chance
import ./edge { Edge, Point }
import ./photo { Photo }

// A room has three main directions. The other searches are for stairs, ceilings and furniture.
const usual_searches = 8

// Each thing that's set at an angle has two level points, which may come before the walls'. So
// there are up to this many searches, until `barren_searches` in a row have found only what luck
// could give.
const max_searches = 16
const barren_searches = 3

// If a tenth of the edges share a point, this many trials miss it once in 20,000 searches.
const trials = 1000

// Only the longest edges are searched, as they're the most exact. All may support what's found.
const searched_edges = 1000

pub data VanishingPoint {
  point: Point,
  segments: List<Size>,  // its supporters, by their positions in the photo's list
  lines: List<Edge>,     // the longest supporter on each separate line
}

// The points of a photo with marks.
pub data MarkedPoints { vertical: VanishingPoint, others: List<VanishingPoint> }

// What one search found. It's doubted if luck could explain it among the edges that were searched.
data Finding { found: VanishingPoint, is_doubted: Bool }

fn strongest_point(edges: [Edge], edit rng: random.Rng) -> Point? {
  if edges.size < 2 { return none }

  var best: Point? = none, best_score = 0.0
  for _ in 0..trials {
    first = rng.below(edges.size)
    second = rng.below(edges.size)
    candidate = edges[first].meet(edges[second]) else continue
    score = edge.consensus(candidate, edges)
    if score > best_score {
      best = candidate
      best_score = score
    }
  }

  edge.fit(try best, edges)
}

pub fn edge_at(photo: Photo, index: Size) -> Edge { Edge(photo.segments[index], photo.frame) }

pub fn longest_first(photo: Photo, indexes: [Size]) -> List<Edge> {
  claim result.size == indexes.size
  claim every each in result { is_listed(each, photo, indexes) }
  claim every index in indexes { edge.is_among(edge_at(photo, index), result) }

  indexes.map(index => edge_at(photo, index)).sorted_by(each => -each.length)
}

fn searched(photo: Photo, indexes: [Size]) -> List<Edge> {
  var edges = longest_first(photo, indexes)
  edges.truncate(searched_edges)
  edges
}

pub spec fn is_rising(indexes: [Size]) -> Bool {
  every j in 0..indexes.size {
    every i in 0..j { indexes[i] < indexes[j] }
  }
}

// The segment is neither very short nor ignored.
pub spec fn is_usable(photo: Photo, index: Int, min_length_px: F64) -> Bool {
  0 <= index < photo.segments.size
    and photo.segments[index].length() >= min_length_px
    and not photo.ignore.has(index)
}

pub spec fn is_listed(line: Edge, photo: Photo, indexes: [Size]) -> Bool {
  any index in indexes {
    index < photo.segments.size and identical(edge_at(photo, index), line)
  }
}

pub spec fn all_aim_at(point: Point, photo: Photo, indexes: [Size]) -> Bool {
  every index in indexes {
    index < photo.segments.size and edge_at(photo, index).aims_at(point)
  }
}

// The edges are some of the listed segments, and no two are on one line.
pub spec fn are_witnesses(lines: [Edge], photo: Photo, indexes: [Size]) -> Bool {
  lines.size <= indexes.size
    and edge.are_separate(lines)
    and every line in lines { is_listed(line, photo, indexes) }
}

// Its segments are listed once each and aim at it, and its lines are separate ones among them.
spec fn VanishingPoint.is_consistent(self, photo: Photo) -> Bool {
  is_rising(@segments)
    and all_aim_at(@point, photo, @segments)
    and are_witnesses(@lines, photo, @segments)
}

spec fn VanishingPoint.is_drawn_from(self, pool: [Size]) -> Bool {
  every index in @segments { pool.has(index) }
}

// None of its segments is very short or ignored.
spec fn VanishingPoint.has_only_usable(self, photo: Photo, min_length_px: F64) -> Bool {
  every index in @segments { is_usable(photo, index, min_length_px) }
}

spec fn are_apart(first: VanishingPoint, second: VanishingPoint) -> Bool {
  every index in second.segments { not first.segments.has(index) }
}

// No segment supports two of the points.
spec fn are_all_apart(points: [VanishingPoint]) -> Bool {
  every j in 0..points.size {
    every i in 0..j { are_apart(points[i], points[j]) }
  }
}

fn usable_segments(photo: Photo, min_length_px: F64) -> List<Size> {
  claim is_rising(result)
  claim every index in result { is_usable(photo, index, min_length_px) }
  claim every index in 0..photo.segments.size {
    if is_usable(photo, index, min_length_px) { result.has(index) }
  }

  var usable = List<Size>()
  for index, segment in photo.segments {
    if segment.length() >= min_length_px and not photo.ignore.has(index) { usable.push(index) }
  }

  usable
}

// Takes the point's supporters out of the pool.
fn gather(edit pool: List<Size>, photo: Photo, point: Point) -> VanishingPoint {
  proved require is_rising(pool)

  claim identical(result.point, point)
  claim result.is_consistent(photo)
  claim result.is_drawn_from(old pool)
  claim is_rising(pool)
  claim every index in pool { (old pool).has(index) and not result.segments.has(index) }
  claim every index in old pool {
    if edge_at(photo, index).aims_at(point) { result.segments.has(index) }
  }

  var segments = List<Size>(), others = List<Size>()
  for index in pool {
    invariant every taken in segments { pool.has(taken) }

    if edge_at(photo, index).aims_at(point) { segments.push(index) } else { others.push(index) }
  }

  pool = others
  lines = edge.separate_lines(longest_first(photo, segments))
  VanishingPoint { point, segments, lines }
}

fn has_run_dry(findings: [Finding]) -> Bool {
  findings.size >= usual_searches
    and findings.last_items(barren_searches).all(each => each.is_doubted)
}

// The edges that a coincidence adds to the clutter. If they're mostly pieces, each line counts
// once. Otherwise they all count, since a few strays that aim at one point are often in line by
// luck.
fn as_strays(lucky: VanishingPoint, photo: Photo) -> List<Edge> {
  if lucky.segments.size >= 2 * lucky.lines.size { return lucky.lines }
  searched(photo, lucky.segments)
}

// Whether luck could explain the point among the strays. An edge that aims better at a `later`
// point doesn't speak for it, or one broken beam could make a point with a few that it took from
// the walls.
fn is_still_lucky(
  doubted: VanishingPoint,
  later: [VanishingPoint],
  strays: [Edge],
  photo: Photo,
) -> Bool {
  own = searched(photo, doubted.segments)
    .filter(each => not later.any(other => each.vote(other.point) > each.vote(doubted.point)))
  edges = (own + strays).sorted_by(each => -each.length)
  chance.is_coincidence(doubted.point, edges.first_items(searched_edges))
}

// Drops the doubted points that luck could still explain. Each was judged against the whole pool,
// but a later point's edges weren't clutter after all, so this goes from the last to the first.
// That matters most to a few lines in many pieces, which get so many votes that they're found
// early.
fn without_coincidences(findings: [Finding], unused: [Size], photo: Photo) -> List<VanishingPoint> {
  proved require are_all_apart(findings.map(each => each.found))

  claim are_all_apart(result)
  claim every kept in result {
    any each in findings { identical(each.found, kept) }
  }

  var later = List<VanishingPoint>(), strays = searched(photo, unused)
  for each in reverse findings {
    if each.is_doubted and is_still_lucky(each.found, later, strays, photo) {
      strays += as_strays(each.found, photo)
    } else {
      later.insert(0, each.found)
    }
  }

  later
}

// Returns the points among the pool's segments, in the order that they were found.
fn search(take pool: List<Size>, photo: Photo, most_searches: Int) -> List<VanishingPoint> {
  proved require is_rising(pool)

  claim are_all_apart(result)
  claim every each in result { each.is_consistent(photo) and each.is_drawn_from(old pool) }

  // Every photo starts from the same seed, so its answer never depends on the rest of the batch.
  var rng = random.new(0), findings = List<Finding>()
  while findings.size < most_searches and not has_run_dry(findings) {
    invariant every index in pool { (old pool).has(index) }
    invariant every each in findings {
      each.found.is_consistent(photo)
        and each.found.is_drawn_from(old pool)
        and every index in pool { not each.found.segments.has(index) }
    }

    invariant are_all_apart(findings.map(each => each.found))

    edges = searched(photo, pool)
    point = strongest_point(edges, edit rng) else break

    // Even a doubted point's edges leave the pool, or the next search would find it again.
    found = gather(edit pool, photo, point)
    findings.push(Finding { found, is_doubted: chance.is_coincidence(point, edges) })
  }

  without_coincidences(findings, pool, photo)
}

// Returns the vanishing points of a photo without marks, in the order that they were found.
pub fn find(photo: Photo, min_length_px: F64) -> List<VanishingPoint> {
  claim are_all_apart(result)
  claim every each in result {
    each.is_consistent(photo) and each.has_only_usable(photo, min_length_px)
  }

  search(usable_segments(photo, min_length_px), photo, max_searches)
}

// The marks' point takes the place of the first search, and is believed however few segments aim at
// it. The walls are then known, so there are no extra searches for them.
pub fn find_with_marks(photo: Photo, min_length_px: F64, marks_point: Point) -> MarkedPoints {
  claim are_all_apart(result.others)
  claim every each in result.others { are_apart(result.vertical, each) }
  claim result.vertical.is_consistent(photo)
  claim result.vertical.has_only_usable(photo, min_length_px)
  claim every each in result.others {
    each.is_consistent(photo) and each.has_only_usable(photo, min_length_px)
  }

  // The vertical is the marks' point, with every usable segment that aims at it.
  claim identical(result.vertical.point, marks_point)
  claim every index in 0..photo.segments.size {
    if is_usable(photo, index, min_length_px) and edge_at(photo, index).aims_at(marks_point) {
      result.vertical.segments.has(index)
    }
  }

  var pool = usable_segments(photo, min_length_px)
  vertical = gather(edit pool, photo, marks_point)
  MarkedPoints { vertical, others: search(pool, photo, usual_searches - 1) }
}

// The longest of the edges that could have supported a point, and don't.
pub fn leftovers(photo: Photo, min_length_px: F64, points: [VanishingPoint]) -> List<Edge> {
  var is_taken = List.filled(photo.segments.size, false)
  for each in points {
    for index in each.segments { is_taken[index] = true }
  }

  searched(photo, usable_segments(photo, min_length_px).filter(index => not is_taken[index]))
}
