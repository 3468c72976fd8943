// Finds the most central place for a crop of a given size, among the whole-pixel places that some
// straight limits allow. Those may lie in a sliver that's under a pixel wide, where rounding a
// floating-point answer would miss them, so the search is exact.
import ./photo

// How many pixels a crop is from the canvas's left or top.
pub type Offset = Int where 0 <= it <= photo.max_side

// Where a crop's top left corner is.
pub data Spot { left: Offset, top: Offset }

// It allows the spots where `per_left * left + per_top * top + base >= 0`.
pub data Limit { per_left: i128, per_top: i128, base: i128 }

// A crop can slide as far as `max_left` and `max_top`, so it's centered at half of each.
pub data Leeway { max_left: Offset, max_top: Offset, limits: List<Limit> }

// The square of twice the distance from the crop's center to the canvas's.
fn Leeway.off_center(self, spot: Spot) -> Int {
  (across, down) = (2 * spot.left - @max_left, 2 * spot.top - @max_top)
  across * across + down * down
}

fn Leeway.prefers(self, a: Spot, b: Spot) -> Bool {
  (@off_center(a), a.top, a.left) < (@off_center(b), b.top, b.left)
}

// The spots whose top is from `first` to `last`. None that's allowed is better than `hope`, and if
// there's only one row, `hope` itself is allowed.
data Band { first: Offset, last: Offset, hope: Spot }

// Takes each limit on the row where it allows most. Returns none if even that leaves no spot.
fn Leeway.band(self, first: Offset, last: Offset) -> Band? {
  var low: i128 = 0, high: i128 = @max_left
  for limit in @limits {
    spare = limit.per_top * (if limit.per_top > 0 { last } else { first }) + limit.base
    if limit.per_left * low + spare < 0 {
      if limit.per_left * high + spare < 0 { return none }
      low = -spare.floor_div(limit.per_left)
    } else if limit.per_left * high + spare < 0 {
      high = spare.floor_div(-limit.per_left)
    }
  }

  left = (@max_left / 2).clamp(Int(low), Int(high))
  Band { first, last, hope: Spot { left, top: (@max_top / 2).clamp(first, last) } }
}

// Returns the best of `best` and the band's allowed spots.
fn Leeway.search(self, rows: Band?, best: Spot?) -> Spot? {
  band = rows else return best
  if best is some(spot) and not @prefers(band.hope, spot) { return best }
  if band.first == band.last { return band.hope }

  middle = (band.first + band.last) / 2
  upper = @band(band.first, middle)
  lower = @band(middle + 1, band.last)

  // The more hopeful half goes first, since its answer usually rules out the other half.
  if upper is some(a) and lower is some(b) and @prefers(b.hope, a.hope) {
    @search(upper, @search(lower, best))
  } else {
    @search(lower, @search(upper, best))
  }
}

// On a tie it takes the highest, and then the leftmost. Returns none if no spot is allowed.
pub fn Leeway.most_central(self) -> Spot? { @search(@band(0, @max_top), none) }
