// Why the search for a shape misses no crop. It looks only at corners, and those are inside the
// picture's sides whenever the whole crop is.
part of crop

spec fn Crop.has_size(self, size: Dimensions) -> Bool {
  @right - @left == size.width and @bottom - @top == size.height
}

spec fn Crop.can_hold(self, size: Dimensions) -> Bool {
  @right - @left >= size.width and @bottom - @top >= size.height
}

spec fn Crop.is_within(self, all_sides: [ExactRow], frame: Frame) -> Bool {
  @left < @right <= frame.width
    and @top < @bottom <= frame.height
    and every side in all_sides { is_at_least(self, side[0], side[1], side[2], 0) }
}

spec fn Crop.corners_come_from_inside(self, back: Exact, frame: Frame) -> Bool {
  @left < @right <= frame.width
    and @top < @bottom <= frame.height
    and source(back, @left, @top, 1).is_in(frame)
    and source(back, @right, @top, 1).is_in(frame)
    and source(back, @left, @bottom, 1).is_in(frame)
    and source(back, @right, @bottom, 1).is_in(frame)
}

spec fn row_times(row: ExactRow, matrix: Matrix, column: vectors.Axis) -> Int {
  dot(row, matrix[0][column].units, matrix[1][column].units, matrix[2][column].units)
}

// This is `undoes` in the other order: the inverse takes a place back from where it landed.
spec fn retraces(inverse: Exact, matrix: Matrix) -> Bool {
  every row in 0..3 {
    every column in 0..3 {
      row_times(inverse[row], matrix, column)
        == if row == column { determinant_of(matrix) } else { 0 }
    }
  }
}

proof fn regroups_landing(row: ExactRow, matrix: Matrix, place: Place, x: Int, y: Int) {
  require place.lands_on(matrix, x, y, 1)
  claim dot(row, x, y, 1) * product(matrix[2], place.x, place.y, place.scale)
    == row_times(row, matrix, 0) * place.x
      + row_times(row, matrix, 1) * place.y
      + row_times(row, matrix, 2) * place.scale
}

proof fn same_point(a: Place, a_times: Int, b: Place, b_times: Int, frame: Frame) {
  require a_times > 0, b_times > 0, b.is_in(frame)
  require a.x * a_times == b.x * b_times, a.y * a_times == b.y * b_times
  require a.scale * a_times == b.scale * b_times
  claim a.is_in(frame)
}

// Only one point lands on (x, y), so if that's in the photo, it's the one that the inverse names.
proof fn has_one_source(crop: Crop, inverse: Exact, matrix: Matrix, frame: Frame, x: Int, y: Int) {
  require retraces(inverse, matrix), determinant_of(matrix) > 0
  require crop.is_filled(matrix, frame), crop.contains(x, y, 1)
  claim source(inverse, x, y, 1).is_in(frame)

  prove every place: Place {
    if place.is_in(frame) and place.lands_on(matrix, x, y, 1) {
      source(inverse, x, y, 1).is_in(frame)
    }
  } by {
    regroups_landing(inverse[0], matrix, place, x, y)
    regroups_landing(inverse[1], matrix, place, x, y)
    regroups_landing(inverse[2], matrix, place, x, y)
    same_point(
      source(inverse, x, y, 1),
      product(matrix[2], place.x, place.y, place.scale),
      place,
      determinant_of(matrix),
      frame,
    )
  }
}

// A crop is inside by both matrices just when its corners are.
proof fn corners_decide(crop: Crop, warp: Transform, inverse: Exact, frame: Frame) {
  require undoes(inverse, warp.to_corrected), retraces(inverse, warp.to_corrected)
  require determinant_of(warp.to_corrected) > 0

  spec back = exact(warp.to_original)
  spec has_corners =
    crop.corners_come_from_inside(back, frame) and crop.corners_come_from_inside(inverse, frame)
  claim has_corners
    == (crop.is_inside(warp.to_original, frame) and crop.is_filled(warp.to_corrected, frame))

  if has_corners {
    corners_suffice(crop, back, frame)
    corners_suffice(crop, inverse, frame)  // Each matrix has its own sides.
    inverse_fills(crop, inverse, warp.to_corrected, frame)
  } else if crop.is_inside(warp.to_original, frame) and crop.is_filled(warp.to_corrected, frame) {
    has_one_source(crop, inverse, warp.to_corrected, frame, crop.left, crop.top)
    has_one_source(crop, inverse, warp.to_corrected, frame, crop.right, crop.top)
    has_one_source(crop, inverse, warp.to_corrected, frame, crop.left, crop.bottom)
    has_one_source(crop, inverse, warp.to_corrected, frame, crop.right, crop.bottom)
  }
}

spec fn are_sides(all: [ExactRow], back: Exact, frame: Frame) -> Bool {
  all.size == 5 and every i in 0..3 {
    all[0][i] == back[0][i]
      and all[1][i] == back[1][i]
      and all[2][i] == back[2][i] * frame.width - back[0][i]
      and all[3][i] == back[2][i] * frame.height - back[1][i]
      and all[4][i] == if i == 2 { back[2][i] - 1 } else { back[2][i] }
  }
}

proof fn sides_bound_corners(crop: Crop, all: [ExactRow], back: Exact, frame: Frame) {
  require are_sides(all, back, frame)
  claim crop.is_within(all, frame) == crop.corners_come_from_inside(back, frame)
}
