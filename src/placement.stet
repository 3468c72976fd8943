// Finds the most central place for a crop of a given size, among the whole-pixel places that some
// straight limits allow. Those may lie in a sliver that's under a pixel wide, where rounding a
// floating-point answer would miss them, so the search is exact.
import ./photo

// How many pixels a crop is from the canvas's left or top.
pub type Offset = Int where 0 <= it <= photo.max_side

// Where a crop's top left corner is.
pub data Spot { left: Offset, top: Offset }

// It allows the spots on one side of a line.
pub data Limit { per_left: i128, per_top: i128, base: i128 }

pub spec fn Limit.allows(self, left: Int, top: Int) -> Bool {
  @per_left * left + @per_top * top + @base >= 0
}

// A crop can slide as far as `max_left` and `max_top`, so it's centered at half of each.
pub data Leeway { max_left: Offset, max_top: Offset, limits: List<Limit> }

pub spec fn Leeway.allows(self, spot: Spot) -> Bool {
  spot.left <= @max_left
    and spot.top <= @max_top
    and every limit in @limits { limit.allows(spot.left, spot.top) }
}

// The square of twice the distance from the crop's center to the canvas's.
fn Leeway.off_center(self, spot: Spot) -> Int {
  (across, down) = (2 * spot.left - @max_left, 2 * spot.top - @max_top)
  across * across + down * down
}

fn Leeway.prefers(self, a: Spot, b: Spot) -> Bool {
  (@off_center(a), a.top, a.left) < (@off_center(b), b.top, b.left)
}

// The spots whose top is from `first` to `last`.
data Band { first: Offset, last: Offset, hope: Spot }

spec fn Band.has(self, spot: Spot) -> Bool { @first <= spot.top <= @last }

// No spot that's allowed in the band is better than its hope, and a single row's hope is allowed.
spec fn Leeway.has_true_hope(self, band: Band) -> Bool {
  band.first <= band.last <= @max_top
    and (band.first < band.last or @allows(band.hope))
    and every spot: Spot {
      if band.has(spot) and @allows(spot) { not @prefers(spot, band.hope) }
    }
}

// In a range, nothing is nearer half of `most` than the clamped half, and nothing lower is as near.
proof fn clamped_half_is_nearest(most: Offset, low: Offset, high: Offset, other: Offset) {
  require low <= other <= high

  spec nearest = (most / 2).clamp(low, high)
  spec lead = (2 * other - most) * (2 * other - most) - (2 * nearest - most) * (2 * nearest - most)
  claim lead > 0 or (lead == 0 and nearest <= other)
}

// Takes each limit on the row where it allows most. Returns none if even that leaves no spot.
fn Leeway.band(self, first: Offset, last: Offset) -> Band? {
  require first <= last <= @max_top
  claim if result is some(found) {
    found.first == first and found.last == last and @has_true_hope(found)
  }

  claim every spot: Spot {
    if first <= spot.top <= last and @allows(spot) { result is not none }
  }

  var low: i128 = 0, high: i128 = @max_left
  for index, limit in @limits {
    invariant 0 <= low <= high <= @max_left
    invariant every spot: Spot {
      if first <= spot.top <= last and @allows(spot) { low <= spot.left <= high }
    }

    invariant if first == last {
      every done in @limits[..index] { done.allows(low, first) and done.allows(high, first) }
    }

    spare = limit.per_top * (if limit.per_top > 0 { last } else { first }) + limit.base
    if limit.per_left * low + spare < 0 {
      if limit.per_left * high + spare < 0 { return none }
      low = -spare.floor_div(limit.per_left)
    } else if limit.per_left * high + spare < 0 {
      high = spare.floor_div(-limit.per_left)
    }
  }

  left = (@max_left / 2).clamp(Int(low), Int(high))
  hope = Spot { left, top: (@max_top / 2).clamp(first, last) }
  prove every spot: Spot {
    if low <= spot.left <= high and first <= spot.top <= last { not @prefers(spot, hope) }
  } by {
    clamped_half_is_nearest(@max_left, Int(low), Int(high), spot.left)
    clamped_half_is_nearest(@max_top, first, last, spot.top)
  }

  Band { first, last, hope }
}

// Returns the best of `best` and the band's allowed spots.
fn Leeway.search(self, rows: Band?, best: Spot?) -> Spot? {
  proved require if rows is some(given) { @has_true_hope(given) }
  claim result == best or (result is some(found) and @allows(found))
  claim if best is some(earlier) { result is some(found) and not @prefers(earlier, found) }
  claim every spot: Spot {
    if rows is some(given) and given.has(spot) and @allows(spot) {
      result is some(found) and not @prefers(spot, found)
    }
  }

  band = rows else return best
  if best is some(spot) and not @prefers(band.hope, spot) { return best }
  if band.first == band.last { return band.hope }

  middle = (band.first + band.last) / 2
  upper = @band(band.first, middle)
  lower = @band(middle + 1, band.last)

  // The more hopeful half goes first, since its answer usually rules out the other half.
  if upper is some(a) and lower is some(b) and @prefers(b.hope, a.hope) {
    @search(upper, @search(lower, best))
  } else {
    @search(lower, @search(upper, best))
  }
}

// On a tie it takes the highest, and then the leftmost. Returns none if no spot is allowed.
pub fn Leeway.most_central(self) -> Spot? {
  claim if result is some(found) { @allows(found) }
  claim every spot: Spot {
    if @allows(spot) { result is some(found) and not @prefers(spot, found) }
  }

  @search(@band(0, @max_top), none)
}
