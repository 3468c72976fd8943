// Decides whether a crop is inside the corrected picture, in exact arithmetic on the printed digits
// of both matrices. proofs/crop.stet shows why it's enough to look at the corners.
part of crop

// A matrix that takes the corrected picture to the original, times any positive number.
type ExactRow = [i128; 3]
type Exact = [ExactRow; 3]

fn exact_row(row: Row) -> ExactRow { [row[0].units, row[1].units, row[2].units] }

fn exact(matrix: Matrix) -> Exact {
  [exact_row(matrix[0]), exact_row(matrix[1]), exact_row(matrix[2])]
}

fn columns_crossed(matrix: Exact, i: vectors.Axis, j: vectors.Axis) -> ExactRow {
  [
    matrix[1][i] * matrix[2][j] - matrix[2][i] * matrix[1][j],
    matrix[2][i] * matrix[0][j] - matrix[0][i] * matrix[2][j],
    matrix[0][i] * matrix[1][j] - matrix[1][i] * matrix[0][j],
  ]
}

// The inverse times the determinant, if that's positive. Rounding has set it a little apart from
// the printed inverse. A straightening's terms stay under a third of what an i128 holds.
fn exact_inverse(matrix: Matrix) -> Exact? {
  claim if result is some(inverse) { undoes(inverse, matrix) and retraces(inverse, matrix) }
  claim (result is not none) == (determinant_of(matrix) > 0)

  m = exact(matrix)
  inverse = [columns_crossed(m, 1, 2), columns_crossed(m, 2, 0), columns_crossed(m, 0, 1)]
  determinant = m[2][0] * inverse[0][2] + m[2][1] * inverse[1][2] + m[2][2] * inverse[2][2]
  if determinant > 0 { inverse } else { none }
}

fn exact_product(row: ExactRow, x: Pixel, y: Pixel) -> i128 { row[0] * x + row[1] * y + row[2] }

fn is_corner_inside(back: Exact, frame: Frame, x: Pixel, y: Pixel) -> Bool {
  w = exact_product(back[2], x, y)
  w > 0
    and 0 <= exact_product(back[0], x, y) <= w * frame.width
    and 0 <= exact_product(back[1], x, y) <= w * frame.height
}

fn Crop.has_corners_inside(self, back: Exact, frame: Frame) -> Bool {
  claim if result { @comes_from_inside(back, frame) } by { corners_suffice(self, back, frame) }

  is_corner_inside(back, frame, @left, @top)
    and is_corner_inside(back, frame, @right, @top)
    and is_corner_inside(back, frame, @left, @bottom)
    and is_corner_inside(back, frame, @right, @bottom)
}

fn Crop.fits(self, warp: Transform, frame: Frame) -> Bool {
  claim if result {
    @is_inside(warp.to_original, frame) and @is_filled(warp.to_corrected, frame)
  }

  if not (@left < @right <= frame.width and @top < @bottom <= frame.height) { return false }
  inverse = exact_inverse(warp.to_corrected) else return false
  if not @has_corners_inside(inverse, frame) { return false }
  proof inverse_fills(self, inverse, warp.to_corrected, frame)

  @has_corners_inside(exact(warp.to_original), frame)
}
