import ./lens { Lens }
import ./scene { warp }
import ./transform { Attitude }

type Degrees = Int where -35 <= it <= 35
type RealSide = Int where 200 <= it <= 8000

const frame = Frame { width: 400, height: 300 }

fn undoing(tilt: F64, roll: F64, size: Frame = frame, focal: F64 = 0.8) -> Transform {
  attitude = Attitude { tilt: tilt.to_radians(), roll: roll.to_radians() }
  transform.straightening(attitude, Lens { focal }, size)
}

fn shows_photo(matrix: Matrix, size: Frame, x: Int, y: Int) -> Bool {
  source = warp(matrix, vec2(F64(x), F64(y)))
  -1e-9 <= source.x <= F64(size.width) + 1e-9 and -1e-9 <= source.y <= F64(size.height) + 1e-9
}

fn has_no_blank_corner(crop: Crop, matrix: Matrix, size: Frame) -> Bool {
  [crop.left, crop.right].all(
    x => [crop.top, crop.bottom].all(y => shows_photo(matrix, size, x, y))
  )
}

test "a level photo loses nothing" (size: Frame) {
  expect largest(undoing(0.0, 0.0, size), size) == whole(size)
}

// By hand, the scale is 300 / (400 sin 10° + 300 cos 10°) = 0.822, which is 328.9 by 246.6.
test "a roll alone gives a centered crop" {
  expect largest(undoing(0.0, each(10.0, -10.0)), frame)
    == Crop { left: 36, top: 27, right: 364, bottom: 273 }
}

test "there's always a crop, with the photo's proportions" (
  tilt: Degrees,
  roll: Degrees,
  width: RealSide,
  height: RealSide,
) {
  size = Frame { width, height }
  for focal in [0.2, 1.0, 200.0] {
    both = undoing(F64(tilt), F64(roll), size, focal)
    crop = largest(both, size) else panic("there's no crop")
    expect has_no_blank_corner(crop, both.to_original, size)

    // Rounding takes at most three pixels off each dimension.
    expect -3 * height
      <= (crop.right - crop.left) * height - (crop.bottom - crop.top) * width
      <= 3 * width
  }
}

// The printed digits limit this, to a thousandth of a pixel in a usual photo and 0.2 in the
// largest.
fn agree_at_corners(both: Transform, crop: Crop, size: Frame) -> Bool {
  allowance = 0.001 + 1e-11 * size.diagonal().powi(2)
  [crop.left, crop.right].all(x => [crop.top, crop.bottom].all(y => {
    corner = vec2(F64(x), F64(y))
    (warp(both.to_corrected, warp(both.to_original, corner)) - corner).length() <= allowance
  }))
}

test "the two matrices undo each other on the crop, at any size and through any lens" (
  tilt: Degrees,
  roll: Degrees,
  size: Frame,
) {
  for focal in [0.2, 0.5, 1.0, 3.0, 200.0] {
    both = undoing(F64(tilt), F64(roll), size, focal)
    if largest(both, size) is some(crop) { expect agree_at_corners(both, crop, size) }
  }
}

// These have the largest entries, which the exact check mustn't overflow on.
test "they undo each other at the extremes of size, shape, lens and lean" {
  size = Frame { width: each(200, 100_000), height: each(200, 100_000) }
  both = undoing(each(-35.0, 0.01, 35.0), each(-35.0, 0.0, 35.0), size, each(0.2, 200.0))
  if largest(both, size) is some(crop) {
    expect agree_at_corners(both, crop, size)
  } else {
    expect size.width != size.height  // Only a sliver of a picture can be left with no crop.
  }
}

test "a search of every position finds no larger crop" (tilt: Degrees, roll: Degrees) {
  both = undoing(F64(tilt), F64(roll))
  crop = largest(both, frame) else panic("there's no crop")
  width = crop.right - crop.left + 3
  height = crop.bottom - crop.top + 3
  for left in 0..=400 - width {
    for top in 0..=300 - height {
      larger = Crop { left, top, right: left + width, bottom: top + height }
      expect not has_no_blank_corner(larger, both.to_original, frame)
    }
  }
}

test "the exact check sees a corner that's out by the last printed digit, in either matrix" {
  nudged = each(
    Transform {
      ..transform.unchanged,
      to_original: [[1, 0, 0.000000000001], [0, 1, 0], [0, 0, 1]],
    },
    Transform {
      ..transform.unchanged,
      to_corrected: [[1, 0, -0.000000000001], [0, 1, 0], [0, 0, 1]],
    },
  )
  expect not whole(frame).fits(nudged, frame)
  expect largest(nudged, frame) == Crop { left: 1, top: 1, right: 399, bottom: 299 }
}

test "the largest picture has a crop, and a single pixel has none" {
  huge = Frame { width: 100_000, height: 100_000 }
  expect largest(undoing(35.0, -35.0, huge, each(0.2, 200.0)), huge) is not none

  dot = Frame { width: 1, height: 1 }
  expect largest(undoing(5.0, 5.0, dot), dot) is none
}

test "a level photo is cropped to a shape about its center, and a tall one isn't turned" {
  expect largest_of_shape(Shape(4, 3), transform.unchanged, frame) == whole(frame)
  expect largest_of_shape(Shape(16, 9), transform.unchanged, frame)
    == Crop { left: 0, top: 37, right: 400, bottom: 262 }
  expect largest_of_shape(Shape(16, 9), transform.unchanged, Frame { width: 300, height: 400 })
    == Crop { left: 6, top: 119, right: 294, bottom: 281 }
  expect largest_of_shape(each(Shape(401, 1), Shape(1, 301)), transform.unchanged, frame) is none
}

test "a crop of a shape can't be out by the last printed digit, in either matrix" {
  nudged = each(
    Transform {
      ..transform.unchanged,
      to_original: [[1, 0, 0], [0, 1, -0.000000000001], [0, 0, 1]],
    },
    Transform {
      ..transform.unchanged,
      to_corrected: [[1, 0, 0], [0, 1, 0.000000000001], [0, 0, 1]],
    },
  )
  expect largest_of_shape(Shape(1, 1), nudged, frame)
    == Crop { left: 50, top: 1, right: 349, bottom: 300 }
}

// Tries every size from the largest down, in every place from the highest and then the leftmost.
fn best_by_trial(wide: Int, high: Int, both: Transform, size: Frame) -> Crop? {
  for width in reverse 1..=size.width {
    if width * high % wide != 0 { continue }
    height = width * high / wide
    var fitting = List<Crop>()
    for top in 0..=size.height - height {
      for left in 0..=size.width - width {
        crop = Crop { left, top, right: left + width, bottom: top + height }
        if crop.fits(both, size) { fitting.push(crop) }
      }
    }

    nearest = fitting.min_by(crop => {
      (crop.left + crop.right - size.width).pow(2) + (crop.top + crop.bottom - size.height).pow(2)
    })

    if nearest is some(crop) { return crop }
  }

  none
}

type SmallSide = Int where 1 <= it <= 60
type SmallTerm = Int where 1 <= it <= 8

test "a crop of a shape is the one that trying every size and place finds" (
  tilt: Degrees,
  roll: Degrees,
  width: SmallSide,
  height: SmallSide,
  wide: SmallTerm,
  high: SmallTerm,
) {
  size = Frame { width, height }
  for focal in [0.2, 1.0, 200.0] {
    both = undoing(F64(tilt), F64(roll), size, focal)
    expect largest_of_shape(Shape(wide, high), both, size) == best_by_trial(wide, high, both, size)
  }
}

test "the largest picture has a crop of the most extreme shapes, at any lean and through any lens" {
  huge = Frame { width: 100_000, height: 100_000 }
  both = undoing(each(-35.0, 0.0, 35.0), each(-35.0, 0.0, 0.01), huge, each(0.2, 200.0))
  (wide, high) = each((1, 1), (10_000, 1), (1, 10_000), (10_000, 9999))
  crop = largest_of_shape(Shape(wide, high), both, huge) else panic("there's no crop")
  expect crop.fits(both, huge)
  expect (crop.right - crop.left) * high == (crop.bottom - crop.top) * wide
}
