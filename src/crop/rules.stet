// What it means for a crop to be inside the corrected picture, to have a shape and to be the best
// of that shape. Only claims use these, and they share no code with the searches that they judge.
part of crop

// A row of a matrix times the point (x / scale, y / scale, 1), times `scale`.
pub spec fn product(row: Row, x: Int, y: Int, scale: Int) -> Int {
  row[0].units * x + row[1].units * y + row[2].units * scale
}

// Whether the point (x / scale, y / scale) of the corrected picture comes from inside the photo.
pub spec fn is_covered(to_original: Matrix, frame: Frame, x: Int, y: Int, scale: Int) -> Bool {
  w = product(to_original[2], x, y, scale)
  w > 0
    and 0 <= product(to_original[0], x, y, scale) <= w * frame.width
    and 0 <= product(to_original[1], x, y, scale) <= w * frame.height
}

pub spec fn Crop.contains(self, x: Int, y: Int, scale: Int) -> Bool {
  scale > 0 and @left * scale <= x <= @right * scale and @top * scale <= y <= @bottom * scale
}

// The crop isn't empty, is on the canvas, and has no blank point, even between pixels.
pub spec fn Crop.is_inside(self, to_original: Matrix, frame: Frame) -> Bool {
  @left < @right <= frame.width
    and @top < @bottom <= frame.height
    and every x: Int, y: Int, scale: Int {
      if @contains(x, y, scale) { is_covered(to_original, frame, x, y, scale) }
    }
}

// The point (x / scale, y / scale).
pub spec data Place { x: Int, y: Int, scale: Int }

pub spec fn Place.is_in(self, frame: Frame) -> Bool {
  @scale > 0 and 0 <= @x <= @scale * frame.width and 0 <= @y <= @scale * frame.height
}

// Whether the matrix takes this place to the point (x / scale, y / scale).
pub spec fn Place.lands_on(self, matrix: Matrix, x: Int, y: Int, scale: Int) -> Bool {
  w = product(matrix[2], @x, @y, @scale)
  w > 0
    and product(matrix[0], @x, @y, @scale) * scale == x * w
    and product(matrix[1], @x, @y, @scale) * scale == y * w
}

// The same rule for a user who warps with the other matrix: the photo lands on all of the crop.
pub spec fn Crop.is_filled(self, to_corrected: Matrix, frame: Frame) -> Bool {
  every x: Int, y: Int, scale: Int {
    if @contains(x, y, scale) {
      any source: Place {
        source.is_in(frame) and source.lands_on(to_corrected, x, y, scale)
      }
    }
  }
}

spec fn Crop.is_multiple(self, shape: Shape, multiple: Int) -> Bool {
  @right - @left == multiple * shape.width and @bottom - @top == multiple * shape.height
}

// Its width is a whole multiple of the shape's, and its height is the same multiple.
pub spec fn Crop.has_shape(self, shape: Shape) -> Bool {
  @is_multiple(shape, (@right - @left) / shape.width)
}

// The square of twice the distance from its center to the canvas's.
spec fn Crop.off_center(self, frame: Frame) -> Int {
  (across, down) = (@left + @right - frame.width, @top + @bottom - frame.height)
  across * across + down * down
}

// Of two crops of one shape, the larger wins, then the more central, the higher and the leftmost.
pub spec fn Crop.beats(self, other: Crop, frame: Frame) -> Bool {
  if @right - @left != other.right - other.left { return @right - @left > other.right - other.left }
  if @off_center(frame) != other.off_center(frame) {
    return @off_center(frame) < other.off_center(frame)
  }

  if @top != other.top { @top < other.top } else { @left < other.left }
}

// It's positive unless the matrix mirrors or flattens the picture.
spec fn determinant_of(matrix: Matrix) -> Int {
  [x, y, w] = matrix
  product(
    w,
    x[1].units * y[2].units - x[2].units * y[1].units,
    x[2].units * y[0].units - x[0].units * y[2].units,
    x[0].units * y[1].units - x[1].units * y[0].units,
  )
}

// If any crop of the shape is inside the corrected picture, one is chosen that it doesn't beat.
pub spec fn is_unbeaten(chosen: Crop?, shape: Shape, warp: Transform, frame: Frame) -> Bool {
  every other: Crop {
    if determinant_of(warp.to_corrected) > 0
        and other.has_shape(shape)
        and other.is_inside(warp.to_original, frame)
        and other.is_filled(warp.to_corrected, frame) {
      chosen is some(found) and not other.beats(found, frame)
    }
  }
}
