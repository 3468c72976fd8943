// The largest crop that fits inside the corrected picture. For the photo's own proportions,
// floating point proposes it, and exact arithmetic decides whether it's inside. For a given shape,
// the whole search is exact.
import json { Json }
import vectors { Vec2, Vec3, vec2, vec3 }
import extra/space { Mat3 }
import ./photo { Frame, Side }
import ./placement { Leeway, Spot }
import ./shape { Shape }
import ./transform { Matrix, Row, Transform }

part proofs/crop, proofs/shaped_crop

pub type Pixel = Int where 0 <= it <= photo.max_side

// These are the lines between pixels, so the crop is `right - left` pixels wide.
pub data Crop is Json { left: Pixel, top: Pixel, right: Pixel, bottom: Pixel }

// A row of a matrix times the point (x / scale, y / scale, 1), times `scale`.
pub spec fn product(row: Row, x: Int, y: Int, scale: Int) -> Int {
  row[0].units * x + row[1].units * y + row[2].units * scale
}

// Whether the point (x / scale, y / scale) of the corrected picture comes from inside the photo.
pub spec fn is_covered(to_original: Matrix, frame: Frame, x: Int, y: Int, scale: Int) -> Bool {
  w = product(to_original[2], x, y, scale)
  w > 0
    and 0 <= product(to_original[0], x, y, scale) <= w * frame.width
    and 0 <= product(to_original[1], x, y, scale) <= w * frame.height
}

pub spec fn Crop.contains(self, x: Int, y: Int, scale: Int) -> Bool {
  scale > 0 and @left * scale <= x <= @right * scale and @top * scale <= y <= @bottom * scale
}

// The crop isn't empty, is on the canvas, and has no blank point, even between pixels.
pub spec fn Crop.is_inside(self, to_original: Matrix, frame: Frame) -> Bool {
  @left < @right <= frame.width
    and @top < @bottom <= frame.height
    and every x: Int, y: Int, scale: Int {
      if @contains(x, y, scale) { is_covered(to_original, frame, x, y, scale) }
    }
}

// The point (x / scale, y / scale).
pub spec data Place { x: Int, y: Int, scale: Int }

pub spec fn Place.is_in(self, frame: Frame) -> Bool {
  @scale > 0 and 0 <= @x <= @scale * frame.width and 0 <= @y <= @scale * frame.height
}

// Whether the matrix takes this place to the point (x / scale, y / scale).
pub spec fn Place.lands_on(self, matrix: Matrix, x: Int, y: Int, scale: Int) -> Bool {
  w = product(matrix[2], @x, @y, @scale)
  w > 0
    and product(matrix[0], @x, @y, @scale) * scale == x * w
    and product(matrix[1], @x, @y, @scale) * scale == y * w
}

// The same rule for a user who warps with the other matrix: the photo lands on all of the crop.
pub spec fn Crop.is_filled(self, to_corrected: Matrix, frame: Frame) -> Bool {
  every x: Int, y: Int, scale: Int {
    if @contains(x, y, scale) {
      any source: Place {
        source.is_in(frame) and source.lands_on(to_corrected, x, y, scale)
      }
    }
  }
}

spec fn Crop.is_multiple(self, shape: Shape, multiple: Int) -> Bool {
  @right - @left == multiple * shape.width and @bottom - @top == multiple * shape.height
}

// Its width is a whole multiple of the shape's, and its height is the same multiple.
pub spec fn Crop.has_shape(self, shape: Shape) -> Bool {
  @is_multiple(shape, (@right - @left) / shape.width)
}

// The square of twice the distance from its center to the canvas's.
spec fn Crop.off_center(self, frame: Frame) -> Int {
  (across, down) = (@left + @right - frame.width, @top + @bottom - frame.height)
  across * across + down * down
}

// Of two crops of one shape, the larger wins, then the more central, the higher and the leftmost.
pub spec fn Crop.beats(self, other: Crop, frame: Frame) -> Bool {
  if @right - @left != other.right - other.left { return @right - @left > other.right - other.left }
  if @off_center(frame) != other.off_center(frame) {
    return @off_center(frame) < other.off_center(frame)
  }

  if @top != other.top { @top < other.top } else { @left < other.left }
}

// It's positive unless the matrix mirrors or flattens the picture.
spec fn determinant_of(matrix: Matrix) -> Int {
  [x, y, w] = matrix
  product(
    w,
    x[1].units * y[2].units - x[2].units * y[1].units,
    x[2].units * y[0].units - x[0].units * y[2].units,
    x[0].units * y[1].units - x[1].units * y[0].units,
  )
}

// If any crop of the shape is inside the corrected picture, one is chosen that it doesn't beat.
pub spec fn is_unbeaten(chosen: Crop?, shape: Shape, warp: Transform, frame: Frame) -> Bool {
  every other: Crop {
    if determinant_of(warp.to_corrected) > 0
        and other.has_shape(shape)
        and other.is_inside(warp.to_original, frame)
        and other.is_filled(warp.to_corrected, frame) {
      chosen is some(found) and not other.beats(found, frame)
    }
  }
}

pub fn whole(frame: Frame) -> Crop {
  claim result.is_inside(transform.unchanged.to_original, frame)
  claim result.is_filled(transform.unchanged.to_corrected, frame)

  Crop { left: 0, top: 0, right: frame.width, bottom: frame.height }
}

// Differences of less than this many pixels are rounding error.
const rounding_px = 1e-6

// A crop is searched for as a vector of its center's x and y and its radius. Each side of the
// picture then limits it to where `weights.dot(crop) + offset >= 0`, which is a linear program.
data Limit { weights: Vec3<F64>, offset: F64 }

fn diagonal_direction(frame: Frame) -> Vec2<F64> { frame.center().scale(1.0 / frame.radius()) }

fn floats(row: Row) -> Vec3<F64> {
  vec3(F64(row[0].units), F64(row[1].units), F64(row[2].units))
}

// The four lines that keep a matrix's results inside the frame, each with the inside positive.
fn sides(matrix: Matrix, frame: Frame) -> List<Vec3<F64>> {
  (x, y, w) = (floats(matrix[0]), floats(matrix[1]), floats(matrix[2]))
  [x, y, w.scale(F64(frame.width)) - x, w.scale(F64(frame.height)) - y]
}

// The corrected picture is the part of the warped photo that's on a canvas of the original size.
fn limits(to_original: Matrix, frame: Frame, proportions: Frame) -> List<Limit> {
  lines = sides(to_original, frame) + sides(transform.unchanged.to_original, frame)
  lines.filter_map(line => {
    normal = try line.xy().normalize()  // A side that's sent to infinity limits nothing.
    nearest_corner = normal.abs().dot(diagonal_direction(proportions))
    Limit { weights: Vec3.of(normal, -nearest_corner), offset: line.z / line.xy().length() }
  })
}

// The crops that touch three limits and break none. The largest crop is among them.
fn vertices(all: [Limit]) -> List<Vec3<F64>> {
  var found = List<Vec3<F64>>()
  for i, a in all {
    for j, b in all[..i] {
      for c in all[..j] {
        solver =
          Mat3 { x: a.weights, y: b.weights, z: c.weights }.transpose().inverse() else continue
        vertex = solver.apply(-vec3(a.offset, b.offset, c.offset))
        if all.all(limit => limit.weights.dot(vertex) + limit.offset >= -rounding_px) {
          found.push(vertex)
        }
      }
    }
  }

  found
}

// If the largest crop has room to slide, this takes the middle of that room.
fn optimum(all: [Limit]) -> Vec3<F64>? {
  candidates = vertices(all)
  best = try candidates.max_by(each => each.z)
  var low = best, high = best
  for each in candidates {
    if each.z < best.z - rounding_px { continue }
    low = low.min(each)
    high = high.max(each)
  }

  low.mix(high, 0.5)
}

fn pixel(whole_number: F64) -> Pixel? { Pixel.of(try whole_number.to_int()) }

fn rounded_inward(center: Vec2<F64>, half_size: Vec2<F64>) -> Crop? {
  Crop {
    left: try pixel((center.x - half_size.x).ceil()),
    top: try pixel((center.y - half_size.y).ceil()),
    right: try pixel((center.x + half_size.x).floor()),
    bottom: try pixel((center.y + half_size.y).floor()),
  }
}

// A matrix that takes the corrected picture to the original, times any positive number.
type ExactRow = [i128; 3]
type Exact = [ExactRow; 3]

fn exact_row(row: Row) -> ExactRow { [row[0].units, row[1].units, row[2].units] }

fn exact(matrix: Matrix) -> Exact {
  [exact_row(matrix[0]), exact_row(matrix[1]), exact_row(matrix[2])]
}

fn columns_crossed(matrix: Exact, i: vectors.Axis, j: vectors.Axis) -> ExactRow {
  [
    matrix[1][i] * matrix[2][j] - matrix[2][i] * matrix[1][j],
    matrix[2][i] * matrix[0][j] - matrix[0][i] * matrix[2][j],
    matrix[0][i] * matrix[1][j] - matrix[1][i] * matrix[0][j],
  ]
}

// The inverse times the determinant, if that's positive. Rounding has set it a little apart from
// the printed inverse. A straightening's terms stay under a third of what an i128 holds.
fn exact_inverse(matrix: Matrix) -> Exact? {
  claim if result is some(inverse) { undoes(inverse, matrix) and retraces(inverse, matrix) }
  claim (result is not none) == (determinant_of(matrix) > 0)

  m = exact(matrix)
  inverse = [columns_crossed(m, 1, 2), columns_crossed(m, 2, 0), columns_crossed(m, 0, 1)]
  determinant = m[2][0] * inverse[0][2] + m[2][1] * inverse[1][2] + m[2][2] * inverse[2][2]
  if determinant > 0 { inverse } else { none }
}

fn exact_product(row: ExactRow, x: Pixel, y: Pixel) -> i128 { row[0] * x + row[1] * y + row[2] }

fn is_corner_inside(back: Exact, frame: Frame, x: Pixel, y: Pixel) -> Bool {
  w = exact_product(back[2], x, y)
  w > 0
    and 0 <= exact_product(back[0], x, y) <= w * frame.width
    and 0 <= exact_product(back[1], x, y) <= w * frame.height
}

fn Crop.has_corners_inside(self, back: Exact, frame: Frame) -> Bool {
  claim if result { @comes_from_inside(back, frame) } by { corners_suffice(self, back, frame) }

  is_corner_inside(back, frame, @left, @top)
    and is_corner_inside(back, frame, @right, @top)
    and is_corner_inside(back, frame, @left, @bottom)
    and is_corner_inside(back, frame, @right, @bottom)
}

fn Crop.fits(self, warp: Transform, frame: Frame) -> Bool {
  claim if result {
    @is_inside(warp.to_original, frame) and @is_filled(warp.to_corrected, frame)
  }

  if not (@left < @right <= frame.width and @top < @bottom <= frame.height) { return false }
  inverse = exact_inverse(warp.to_corrected) else return false
  if not @has_corners_inside(inverse, frame) { return false }
  proof inverse_fills(self, inverse, warp.to_corrected, frame)

  @has_corners_inside(exact(warp.to_original), frame)
}

// Returns none if rounding leaves nothing, which takes a picture just a few pixels across.
pub fn largest(warp: Transform, frame: Frame) -> Crop? {
  claim if result is some(found) {
    found.is_inside(warp.to_original, frame) and found.is_filled(warp.to_corrected, frame)
  }

  best = try optimum(limits(warp.to_original, frame, proportions: frame))
  half_size = diagonal_direction(frame).scale(best.z)

  // A side that's within rounding error of a whole pixel keeps it, if the exact check agrees.
  for allowance in [rounding_px, -0.5] {
    crop = rounded_inward(best.xy(), half_size + vec2(allowance, allowance)) else continue
    if crop.fits(warp, frame) { return crop }
  }

  none
}

// A whole-pixel point comes from inside the photo if its product with each of these is at least 0.
fn exact_sides(back: Exact, frame: Frame) -> List<ExactRow> {
  claim every crop: Crop {
    crop.is_within(result, frame) == crop.corners_come_from_inside(back, frame)
  }

  [x, y, w] = back
  (right, bottom) = (far_side(x, w, frame.width), far_side(y, w, frame.height))
  horizon = [w[0], w[1], w[2] - 1]  // The third part has to be positive.
  all: List<ExactRow> = [x, y, right, bottom, horizon]
  prove every crop: Crop {
    crop.is_within(all, frame) == crop.corners_come_from_inside(back, frame)
  } by {
    sides_bound_corners(crop, all, back, frame)
  }

  all
}

fn far_side(row: ExactRow, w: ExactRow, side: Side) -> ExactRow {
  [w[0] * side - row[0], w[1] * side - row[1], w[2] * side - row[2]]
}

// Keeps a crop of this size on the inside, by whichever of its corners is nearest the side.
fn limit_from(side: ExactRow, size: Frame) -> placement.Limit {
  base = side[2] + min(side[0], 0) * size.width + min(side[1], 0) * size.height
  placement.Limit { per_left: side[0], per_top: side[1], base }
}

fn most_central(size: Frame, all_sides: [ExactRow], frame: Frame) -> Crop? {
  require size.width <= frame.width, size.height <= frame.height
  claim if result is some(found) { found.has_size(size) and found.is_within(all_sides, frame) }
  claim every other: Crop {
    if other.has_size(size) and other.is_within(all_sides, frame) {
      result is some(found) and not other.beats(found, frame)
    }
  }

  // If this size doesn't fit, nor does a larger one.
  claim every other: Crop {
    if other.can_hold(size) and other.is_within(all_sides, frame) { result is not none }
  }

  leeway = Leeway {
    max_left: frame.width - size.width,
    max_top: frame.height - size.height,
    limits: all_sides.map(side => limit_from(side, size)),
  }

  prove every other: Crop {
    if other.can_hold(size) and other.is_within(all_sides, frame) {
      leeway.allows(Spot { left: other.left, top: other.top })
    }
  }

  Spot { left, top } = try leeway.most_central()
  Crop { left, top, right: left + size.width, bottom: top + size.height }
}

// The largest multiple of the shape that would fit, if its corners could be between pixels.
fn likely_multiple(shape: Shape, to_original: Matrix, frame: Frame) -> Int {
  unit = Frame { width: shape.width, height: shape.height }
  best = optimum(limits(to_original, frame, proportions: unit)) else return 0
  (best.z / unit.radius()).floor().to_int_clamped(0, photo.max_side)
}

// Wherever a multiple fits, so does each smaller one, so this steps up or down from a guess. That
// takes two or three tries, and a bad guess could only make it slower.
fn largest_within(shape: Shape, all_sides: [ExactRow], frame: Frame, guess: Int) -> Crop? {
  claim if result is some(found) { found.has_shape(shape) and found.is_within(all_sides, frame) }
  claim every other: Crop {
    if other.has_shape(shape) and other.is_within(all_sides, frame) {
      result is some(found) and not other.beats(found, frame)
    }
  }

  var best: Crop? = none
  var fitting = 0, too_large = min(frame.width / shape.width, frame.height / shape.height) + 1
  while fitting + 1 < too_large {
    invariant 0 <= fitting < too_large
    invariant (too_large - 1) * shape.width <= frame.width
    invariant (too_large - 1) * shape.height <= frame.height
    invariant (best is none) == (fitting == 0)
    invariant if best is some(held) {
      held.is_multiple(shape, fitting) and held.is_within(all_sides, frame) and every other: Crop {
        if other.is_multiple(shape, fitting) and other.is_within(all_sides, frame) {
          not other.beats(held, frame)
        }
      }
    }

    invariant every other: Crop {
      if other.has_shape(shape) and other.is_within(all_sides, frame) {
        (other.right - other.left) / shape.width < too_large
      }
    }

    multiple = guess.clamp(fitting + 1, too_large - 1)
    size = Frame { width: multiple * shape.width, height: multiple * shape.height }
    if most_central(size, all_sides, frame) is some(found) {
      best = found
      fitting = multiple
    } else {
      too_large = multiple
    }
  }

  best
}

// Returns none if no multiple of the shape fits.
pub fn largest_of_shape(shape: Shape, warp: Transform, frame: Frame) -> Crop? {
  claim if result is some(found) {
    found.has_shape(shape)
      and found.is_inside(warp.to_original, frame)
      and found.is_filled(warp.to_corrected, frame)
  }

  claim is_unbeaten(result, shape, warp, frame)

  inverse = try exact_inverse(warp.to_corrected)
  all_sides = exact_sides(exact(warp.to_original), frame) + exact_sides(inverse, frame)
  prove every crop: Crop {
    crop.is_within(all_sides, frame)
      == (crop.is_inside(warp.to_original, frame) and crop.is_filled(warp.to_corrected, frame))
  } by {
    corners_decide(crop, warp, inverse, frame)
  }

  largest_within(shape, all_sides, frame, guess: likely_multiple(shape, warp.to_original, frame))
}
