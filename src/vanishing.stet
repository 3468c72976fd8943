// Finds vanishing points by random sample consensus, one at a time. Each point's supporters are
// taken out of the pool before the next search.
import random
import ./chance
import ./edge { Edge, Point }
import ./photo { Photo }

// A room has three main directions. The other searches are for stairs, ceilings and furniture.
const usual_searches = 8

// Each thing that's set at an angle has two level points, which may come before the walls'. So
// there are up to this many searches, until `barren_searches` in a row have found only what luck
// could give.
const max_searches = 16
const barren_searches = 3

// If a tenth of the edges share a point, this many trials miss it once in 20,000 searches.
const trials = 1000

// Only the longest edges are searched, as they're the most exact. All may support what's found.
const searched_edges = 1000

pub data VanishingPoint {
  point: Point,
  segments: List<Size>,  // its supporters, by their positions in the photo's list
  lines: List<Edge>,     // the longest supporter on each separate line
}

fn strongest_point(edges: [Edge], edit rng: random.Rng) -> Point? {
  if edges.size < 2 { return none }

  var best: Point? = none, best_score = 0.0
  for _ in 0..trials {
    first = rng.below(edges.size)
    second = rng.below(edges.size)
    candidate = edges[first].meet(edges[second]) else continue
    score = edge.consensus(candidate, edges)
    if score > best_score {
      best = candidate
      best_score = score
    }
  }

  edge.fit(try best, edges)
}

pub fn edge_at(photo: Photo, index: Size) -> Edge { Edge(photo.segments[index], photo.frame) }

pub fn longest_first(photo: Photo, indexes: [Size]) -> List<Edge> {
  claim result.size == indexes.size
  claim every each in result { is_listed(each, photo, indexes) }
  claim every index in indexes { edge.is_among(edge_at(photo, index), result) }

  indexes.map(index => edge_at(photo, index)).sorted_by(each => -each.length)
}

fn searched(photo: Photo, indexes: [Size]) -> List<Edge> {
  var edges = longest_first(photo, indexes)
  edges.truncate(searched_edges)
  edges
}

pub spec fn is_rising(indexes: [Size]) -> Bool {
  every j in 0..indexes.size {
    every i in 0..j { indexes[i] < indexes[j] }
  }
}

// The segment is neither very short nor ignored.
pub spec fn is_usable(photo: Photo, index: Int, min_length_px: F64) -> Bool {
  0 <= index < photo.segments.size
    and photo.segments[index].length() >= min_length_px
    and not photo.ignore.has(index)
}

pub spec fn is_listed(line: Edge, photo: Photo, indexes: [Size]) -> Bool {
  any index in indexes {
    index < photo.segments.size and identical(edge_at(photo, index), line)
  }
}

pub spec fn all_aim_at(point: Point, photo: Photo, indexes: [Size]) -> Bool {
  every index in indexes {
    index < photo.segments.size and edge_at(photo, index).aims_at(point)
  }
}

// The edges are some of the listed segments, and no two are on one line.
pub spec fn are_witnesses(lines: [Edge], photo: Photo, indexes: [Size]) -> Bool {
  lines.size <= indexes.size
    and edge.are_separate(lines)
    and every line in lines { is_listed(line, photo, indexes) }
}

pub spec fn starts_with_all_of(
  found: [VanishingPoint],
  point: Point,
  photo: Photo,
  min_length_px: F64,
) -> Bool {
  found.size > 0 and identical(found[0].point, point) and every index in 0..photo.segments.size {
    if is_usable(photo, index, min_length_px) and edge_at(photo, index).aims_at(point) {
      found[0].segments.has(index)
    }
  }
}

fn usable_segments(photo: Photo, min_length_px: F64) -> List<Size> {
  claim is_rising(result)
  claim every index in result { is_usable(photo, index, min_length_px) }
  claim every index in 0..photo.segments.size {
    if is_usable(photo, index, min_length_px) { result.has(index) }
  }

  var usable = List<Size>()
  for index, segment in photo.segments {
    if segment.length() >= min_length_px and not photo.ignore.has(index) { usable.push(index) }
  }

  usable
}

fn take_supporters(edit pool: List<Size>, photo: Photo, point: Point) -> List<Size> {
  proved require is_rising(pool)

  claim all_aim_at(point, photo, result)
  claim is_rising(result) and is_rising(pool)
  claim every index in result { (old pool).has(index) }
  claim every index in pool { (old pool).has(index) and not result.has(index) }
  claim every index in old pool {
    if edge_at(photo, index).aims_at(point) { result.has(index) }
  }

  var supporters = List<Size>(), others = List<Size>()
  for index in pool {
    if edge_at(photo, index).aims_at(point) { supporters.push(index) } else { others.push(index) }
  }

  pool = others
  supporters
}

// The edges that a coincidence adds to the clutter. If they're mostly pieces, each line counts
// once. Otherwise they all count, since a few strays that aim at one point are often in line by
// luck.
fn as_strays(lucky: VanishingPoint, photo: Photo) -> List<Edge> {
  if lucky.segments.size >= 2 * lucky.lines.size { return lucky.lines }
  searched(photo, lucky.segments)
}

// Whether luck could explain the point among the strays. An edge that aims better at a `later`
// point doesn't speak for it, or one broken beam could make a point with a few that it took from
// the walls.
fn is_still_lucky(doubted: VanishingPoint, later: [Point], strays: [Edge], photo: Photo) -> Bool {
  own = searched(photo, doubted.segments)
    .filter(each => not later.any(point => each.vote(point) > each.vote(doubted.point)))
  edges = (own + strays).sorted_by(each => -each.length)
  chance.is_coincidence(doubted.point, edges.first_items(searched_edges))
}

// Returns the positions of the `doubted` points that are to be dropped, the last first. Each was
// judged against the whole pool, but a later point's edges weren't clutter after all. That matters
// most to a few lines in many pieces, which get so many votes that they're found early.
fn coincidences(
  found: [VanishingPoint],
  doubted: [Size],
  photo: Photo,
  pool: [Size],
) -> List<Size> {
  claim every index in result { doubted.has(index) }

  var lucky = List<Size>(), later = List<Point>(), strays = searched(photo, pool)
  for index, each in reverse found {
    if doubted.has(index) and is_still_lucky(each, later, strays, photo) {
      lucky.push(index)
      strays += as_strays(each, photo)
    } else {
      later.push(each.point)
    }
  }

  lucky
}

// Returns the photo's vanishing points, in the order that they were found. A `marked` point takes
// the place of the first search, and is believed however few segments aim at it. The walls are then
// known, so there are no extra searches for them.
pub fn find(photo: Photo, min_length_px: F64, marked: Point? = none) -> List<VanishingPoint> {
  // No segment supports two points, or is listed twice.
  claim every j in 0..result.size {
    every i in 0..j {
      every index in result[j].segments { not result[i].segments.has(index) }
    }
  }

  claim every each in result { is_rising(each.segments) }

  // A very short or ignored segment supports nothing.
  claim every each in result {
    every index in each.segments { is_usable(photo, index, min_length_px) }
  }

  // A point's segments aim at it, and its lines are separate ones among them.
  claim every each in result { all_aim_at(each.point, photo, each.segments) }
  claim every each in result { are_witnesses(each.lines, photo, each.segments) }

  // A marked point comes first, with every usable segment that aims at it.
  claim if marked is some(point) { starts_with_all_of(result, point, photo, min_length_px) }

  var pool = usable_segments(photo, min_length_px)

  // Every photo starts from the same seed, so its answer never depends on the rest of the batch.
  var rng = random.new(0), found = List<VanishingPoint>(), doubted = List<Size>()
  for search in 0..max_searches {
    invariant every index in pool { is_usable(photo, index, min_length_px) }
    invariant every each in found {
      every index in pool { not each.segments.has(index) }
    }

    invariant if marked is not none { not doubted.has(0) }
    invariant if search == 0 {
      found.is_empty() and pool == usable_segments(photo, min_length_px)
    } else if marked is some(first) {
      starts_with_all_of(found, first, photo, min_length_px)
    }

    is_barren = doubted.count(index => index >= search - barren_searches) == barren_searches
    if search >= usual_searches and (is_barren or marked is not none) { break }

    edges = searched(photo, pool)
    given = if search == 0 { marked } else { none }
    point = given else strongest_point(edges, edit rng) else break
    segments = take_supporters(edit pool, photo, point)

    // A coincidence's edges stay out of the pool, or the next search would find it again.
    if given is none and chance.is_coincidence(point, edges) { doubted.push(search) }
    lines = edge.separate_lines(longest_first(photo, segments))
    found.push(VanishingPoint { point, segments, lines })
  }

  for index in coincidences(found, doubted, photo, pool) { _ = found.remove(index) }

  found
}

// The longest of the edges that could have supported a point, and don't.
pub fn leftovers(photo: Photo, min_length_px: F64, points: [VanishingPoint]) -> List<Edge> {
  var is_taken = List.filled(photo.segments.size, false)
  for each in points {
    for index in each.segments { is_taken[index] = true }
  }

  searched(photo, usable_segments(photo, min_length_px).filter(index => not is_taken[index]))
}
