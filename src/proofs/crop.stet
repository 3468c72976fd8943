// Why a crop is inside the corrected picture if its four corners are. Each side of the picture is
// a linear inequality, and over a rectangle, a linear function is least at a corner.
part of crop

spec fn is_at_least(crop: Crop, a: Int, b: Int, c: Int, least: Int) -> Bool {
  a * crop.left + b * crop.top + c >= least
    and a * crop.right + b * crop.top + c >= least
    and a * crop.left + b * crop.bottom + c >= least
    and a * crop.right + b * crop.bottom + c >= least
}

proof fn least_at_a_corner(
  crop: Crop,
  a: Int,
  b: Int,
  c: Int,
  least: Int,
  x: Int,
  y: Int,
  scale: Int,
) {
  require crop.contains(x, y, scale), is_at_least(crop, a, b, c, least)
  claim a * x + b * y + c * scale >= least * scale

  corner_x = if a >= 0 { crop.left } else { crop.right }
  corner_y = if b >= 0 { crop.top } else { crop.bottom }

  // The signs pick the corner where both terms are least.
  prove a * x >= a * corner_x * scale and b * y >= b * corner_y * scale
}

spec fn dot(row: ExactRow, x: Int, y: Int, scale: Int) -> Int {
  row[0] * x + row[1] * y + row[2] * scale
}

spec fn is_between(row: ExactRow, w: ExactRow, side: Int, x: Int, y: Int, scale: Int) -> Bool {
  dot(w, x, y, scale) > 0 and 0 <= dot(row, x, y, scale) <= dot(w, x, y, scale) * side
}

// This covers one coordinate of the original, which has to be from 0 to `side`.
proof fn stays_between(
  crop: Crop,
  row: ExactRow,
  w: ExactRow,
  side: Int,
  x: Int,
  y: Int,
  scale: Int,
) {
  require crop.contains(x, y, scale)
  require is_between(row, w, side, crop.left, crop.top, 1)
  require is_between(row, w, side, crop.right, crop.top, 1)
  require is_between(row, w, side, crop.left, crop.bottom, 1)
  require is_between(row, w, side, crop.right, crop.bottom, 1)
  claim is_between(row, w, side, x, y, scale)

  least_at_a_corner(crop, w[0], w[1], w[2], 1, x, y, scale)
  least_at_a_corner(crop, row[0], row[1], row[2], 0, x, y, scale)
  a = w[0] * side - row[0]
  b = w[1] * side - row[1]
  c = w[2] * side - row[2]
  least_at_a_corner(crop, a, b, c, 0, x, y, scale)
}

spec fn source(back: Exact, x: Int, y: Int, scale: Int) -> Place {
  Place {
    x: dot(back[0], x, y, scale),
    y: dot(back[1], x, y, scale),
    scale: dot(back[2], x, y, scale),
  }
}

spec fn Crop.comes_from_inside(self, back: Exact, frame: Frame) -> Bool {
  every x: Int, y: Int, scale: Int {
    if @contains(x, y, scale) { source(back, x, y, scale).is_in(frame) }
  }
}

proof fn corners_suffice(crop: Crop, back: Exact, frame: Frame) {
  require source(back, crop.left, crop.top, 1).is_in(frame)
  require source(back, crop.right, crop.top, 1).is_in(frame)
  require source(back, crop.left, crop.bottom, 1).is_in(frame)
  require source(back, crop.right, crop.bottom, 1).is_in(frame)
  claim crop.comes_from_inside(back, frame)

  prove every x: Int, y: Int, scale: Int {
    if crop.contains(x, y, scale) { source(back, x, y, scale).is_in(frame) }
  } by {
    stays_between(crop, back[0], back[2], frame.width, x, y, scale)
    stays_between(crop, back[1], back[2], frame.height, x, y, scale)
  }
}

spec fn times_column(row: Row, inverse: Exact, column: vectors.Axis) -> Int {
  product(row, inverse[0][column], inverse[1][column], inverse[2][column])
}

// Their product is the identity times a positive number.
spec fn undoes(inverse: Exact, matrix: Matrix) -> Bool {
  factor = times_column(matrix[2], inverse, 2)
  factor > 0
    and times_column(matrix[0], inverse, 0) == factor
    and times_column(matrix[1], inverse, 1) == factor
    and times_column(matrix[0], inverse, 1) == 0
    and times_column(matrix[0], inverse, 2) == 0
    and times_column(matrix[1], inverse, 0) == 0
    and times_column(matrix[1], inverse, 2) == 0
    and times_column(matrix[2], inverse, 0) == 0
    and times_column(matrix[2], inverse, 1) == 0
}

proof fn regroups(row: Row, inverse: Exact, x: Int, y: Int, scale: Int) {
  spec place = source(inverse, x, y, scale)
  claim product(row, place.x, place.y, place.scale)
    == times_column(row, inverse, 0) * x
      + times_column(row, inverse, 1) * y
      + times_column(row, inverse, 2) * scale
}

proof fn lands_back(inverse: Exact, matrix: Matrix, x: Int, y: Int, scale: Int) {
  require undoes(inverse, matrix), scale > 0
  claim source(inverse, x, y, scale).lands_on(matrix, x, y, scale)

  // The top row gives x times the factor.
  regroups(matrix[0], inverse, x, y, scale)

  // The middle row gives y times it, and the last gives the scale times it.
  regroups(matrix[1], inverse, x, y, scale)
  regroups(matrix[2], inverse, x, y, scale)
}

// The exact inverse names the place in the photo that lands on each point of the crop.
proof fn inverse_fills(crop: Crop, inverse: Exact, matrix: Matrix, frame: Frame) {
  require undoes(inverse, matrix), crop.comes_from_inside(inverse, frame)
  claim crop.is_filled(matrix, frame)

  prove every x: Int, y: Int, scale: Int {
    if crop.contains(x, y, scale) {
      any each: Place { each.is_in(frame) and each.lands_on(matrix, x, y, scale) }
    }
  } by {
    lands_back(inverse, matrix, x, y, scale)
  }
}
