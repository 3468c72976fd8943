// Why a crop is inside the corrected picture if its four corners are. Each side of the picture is
// a linear inequality, and over a rectangle, a linear function is least at a corner.
part of crop

spec fn is_at_least(crop: Crop, a: Int, b: Int, c: Int, least: Int) -> Bool {
  a * crop.left + b * crop.top + c >= least
    and a * crop.right + b * crop.top + c >= least
    and a * crop.left + b * crop.bottom + c >= least
    and a * crop.right + b * crop.bottom + c >= least
}

proof fn least_at_a_corner(
  crop: Crop,
  a: Int,
  b: Int,
  c: Int,
  least: Int,
  x: Int,
  y: Int,
  scale: Int,
) {
  require crop.contains(x, y, scale), is_at_least(crop, a, b, c, least)
  claim a * x + b * y + c * scale >= least * scale

  corner_x = if a >= 0 { crop.left } else { crop.right }
  corner_y = if b >= 0 { crop.top } else { crop.bottom }

  // The signs pick the corner where both terms are least.
  prove a * x >= a * corner_x * scale and b * y >= b * corner_y * scale
}

spec fn is_between(row: Row, w: Row, side: Int, x: Int, y: Int, scale: Int) -> Bool {
  product(w, x, y, scale) > 0 and 0 <= product(row, x, y, scale) <= product(w, x, y, scale) * side
}

// This covers one coordinate of the original, which has to be from 0 to `side`.
proof fn stays_between(crop: Crop, row: Row, w: Row, side: Int, x: Int, y: Int, scale: Int) {
  require crop.contains(x, y, scale)
  require is_between(row, w, side, crop.left, crop.top, 1)
  require is_between(row, w, side, crop.right, crop.top, 1)
  require is_between(row, w, side, crop.left, crop.bottom, 1)
  require is_between(row, w, side, crop.right, crop.bottom, 1)
  claim is_between(row, w, side, x, y, scale)

  least_at_a_corner(crop, w[0].units, w[1].units, w[2].units, 1, x, y, scale)
  least_at_a_corner(crop, row[0].units, row[1].units, row[2].units, 0, x, y, scale)
  a = w[0].units * side - row[0].units
  b = w[1].units * side - row[1].units
  c = w[2].units * side - row[2].units
  least_at_a_corner(crop, a, b, c, 0, x, y, scale)
}

proof fn corners_suffice(crop: Crop, to_original: Matrix, frame: Frame) {
  require crop.left < crop.right <= frame.width, crop.top < crop.bottom <= frame.height
  require is_covered(to_original, frame, crop.left, crop.top, 1)
  require is_covered(to_original, frame, crop.right, crop.top, 1)
  require is_covered(to_original, frame, crop.left, crop.bottom, 1)
  require is_covered(to_original, frame, crop.right, crop.bottom, 1)
  claim crop.is_inside(to_original, frame)

  prove every x: Int, y: Int, scale: Int {
    if crop.contains(x, y, scale) { is_covered(to_original, frame, x, y, scale) }
  } by {
    stays_between(crop, to_original[0], to_original[2], frame.width, x, y, scale)
    stays_between(crop, to_original[1], to_original[2], frame.height, x, y, scale)
  }
}
