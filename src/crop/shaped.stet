// The exact search for the largest crop of a given shape. It tries multiples of the shape, and
// placement.stet finds the best place for each. proofs/shaped_crop.stet shows why it misses none.
part of crop

// A crop's size in pixels, wherever it's placed.
data Dimensions { width: Side, height: Side }

// A whole-pixel point comes from inside the photo if its product with each of these is at least 0.
fn exact_sides(back: Exact, frame: Frame) -> List<ExactRow> {
  claim every crop: Crop {
    crop.is_within(result, frame) == crop.corners_come_from_inside(back, frame)
  }

  [x, y, w] = back
  (right, bottom) = (far_side(x, w, frame.width), far_side(y, w, frame.height))
  horizon = [w[0], w[1], w[2] - 1]  // The third part has to be positive.
  all: List<ExactRow> = [x, y, right, bottom, horizon]
  prove every crop: Crop {
    crop.is_within(all, frame) == crop.corners_come_from_inside(back, frame)
  } by {
    sides_bound_corners(crop, all, back, frame)
  }

  all
}

fn far_side(row: ExactRow, w: ExactRow, side: Side) -> ExactRow {
  [w[0] * side - row[0], w[1] * side - row[1], w[2] * side - row[2]]
}

// Keeps a crop of this size on the inside, by whichever of its corners is nearest the side.
fn limit_from(side: ExactRow, size: Dimensions) -> Limit {
  base = side[2] + min(side[0], 0) * size.width + min(side[1], 0) * size.height
  Limit { per_left: side[0], per_top: side[1], base }
}

fn most_central(size: Dimensions, all_sides: [ExactRow], frame: Frame) -> Crop? {
  require size.width <= frame.width, size.height <= frame.height
  claim if result is some(found) { found.has_size(size) and found.is_within(all_sides, frame) }
  claim every other: Crop {
    if other.has_size(size) and other.is_within(all_sides, frame) {
      result is some(found) and not other.beats(found, frame)
    }
  }

  // If this size doesn't fit, nor does a larger one.
  claim every other: Crop {
    if other.can_hold(size) and other.is_within(all_sides, frame) { result is not none }
  }

  leeway = Leeway {
    max_left: frame.width - size.width,
    max_top: frame.height - size.height,
    limits: all_sides.map(side => limit_from(side, size)),
  }

  prove every other: Crop {
    if other.can_hold(size) and other.is_within(all_sides, frame) {
      leeway.allows(Spot { left: other.left, top: other.top })
    }
  }

  Spot { left, top } = try leeway.most_central()
  Crop { left, top, right: left + size.width, bottom: top + size.height }
}

// The largest multiple of the shape that would fit, if its corners could be between pixels.
fn likely_multiple(shape: Shape, to_original: Matrix, frame: Frame) -> Int {
  proportions = vec2(F64(shape.width), F64(shape.height))
  proposed = inscribed.largest(proportions, to_original, frame) else return 0
  (2.0 * proposed.half_size.x / proportions.x).floor().to_int_clamped(0, photo.max_side)
}

// Wherever a multiple fits, so does each smaller one, so this steps up or down from a guess. That
// takes two or three tries, and a bad guess could only make it slower.
fn largest_within(shape: Shape, all_sides: [ExactRow], frame: Frame, guess: Int) -> Crop? {
  claim if result is some(found) { found.has_shape(shape) and found.is_within(all_sides, frame) }
  claim every other: Crop {
    if other.has_shape(shape) and other.is_within(all_sides, frame) {
      result is some(found) and not other.beats(found, frame)
    }
  }

  var best: Crop? = none
  var fitting = 0, too_large = min(frame.width / shape.width, frame.height / shape.height) + 1
  while fitting + 1 < too_large {
    invariant 0 <= fitting < too_large
    invariant (too_large - 1) * shape.width <= frame.width
    invariant (too_large - 1) * shape.height <= frame.height
    invariant (best is none) == (fitting == 0)
    invariant if best is some(held) {
      held.is_multiple(shape, fitting) and held.is_within(all_sides, frame) and every other: Crop {
        if other.is_multiple(shape, fitting) and other.is_within(all_sides, frame) {
          not other.beats(held, frame)
        }
      }
    }

    invariant every other: Crop {
      if other.has_shape(shape) and other.is_within(all_sides, frame) {
        (other.right - other.left) / shape.width < too_large
      }
    }

    multiple = guess.clamp(fitting + 1, too_large - 1)
    size = Dimensions { width: multiple * shape.width, height: multiple * shape.height }
    if most_central(size, all_sides, frame) is some(found) {
      best = found
      fitting = multiple
    } else {
      too_large = multiple
    }
  }

  best
}

// Returns none if no multiple of the shape fits.
pub fn largest_of_shape(shape: Shape, warp: Transform, frame: Frame) -> Crop? {
  claim if result is some(found) {
    found.has_shape(shape)
      and found.is_inside(warp.to_original, frame)
      and found.is_filled(warp.to_corrected, frame)
  }

  claim is_unbeaten(result, shape, warp, frame)

  inverse = try exact_inverse(warp.to_corrected)
  all_sides = exact_sides(exact(warp.to_original), frame) + exact_sides(inverse, frame)
  prove every crop: Crop {
    crop.is_within(all_sides, frame)
      == (crop.is_inside(warp.to_original, frame) and crop.is_filled(warp.to_corrected, frame))
  } by {
    corners_decide(crop, warp, inverse, frame)
  }

  largest_within(shape, all_sides, frame, guess: likely_multiple(shape, warp.to_original, frame))
}
