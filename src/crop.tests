import ./lens { Lens }
import ./scene { warp }
import ./transform { Attitude }

type Degrees = Int where -35 <= it <= 35
type RealSide = Int where 200 <= it <= 8000

const frame = Frame { width: 400, height: 300 }

fn undoing(tilt: F64, roll: F64, size: Frame = frame, focal: F64 = 0.8) -> Transform {
  attitude = Attitude { tilt: tilt.to_radians(), roll: roll.to_radians() }
  transform.straightening(attitude, Lens { focal }, size)
}

fn shows_photo(matrix: Matrix, size: Frame, x: Int, y: Int) -> Bool {
  source = warp(matrix, vec2(F64(x), F64(y)))
  -1e-9 <= source.x <= F64(size.width) + 1e-9 and -1e-9 <= source.y <= F64(size.height) + 1e-9
}

fn has_no_blank_corner(crop: Crop, matrix: Matrix, size: Frame) -> Bool {
  [crop.left, crop.right].all(
    x => [crop.top, crop.bottom].all(y => shows_photo(matrix, size, x, y))
  )
}

test "a level photo loses nothing" (size: Frame) {
  expect largest(undoing(0.0, 0.0, size), size) == whole(size)
}

// By hand, the scale is 300 / (400 sin 10° + 300 cos 10°) = 0.822, which is 328.9 by 246.6.
test "a roll alone gives a centered crop" {
  expect largest(undoing(0.0, each(10.0, -10.0)), frame)
    == Crop { left: 36, top: 27, right: 364, bottom: 273 }
}

test "there's always a crop, with the photo's proportions" (
  tilt: Degrees,
  roll: Degrees,
  width: RealSide,
  height: RealSide,
) {
  size = Frame { width, height }
  for focal in [0.2, 1.0, 200.0] {
    both = undoing(F64(tilt), F64(roll), size, focal)
    crop = largest(both, size) else panic("there's no crop")
    expect has_no_blank_corner(crop, both.to_original, size)

    // Rounding takes at most three pixels off each dimension.
    expect -3 * height
      <= (crop.right - crop.left) * height - (crop.bottom - crop.top) * width
      <= 3 * width
  }
}

// The printed digits limit this, to a thousandth of a pixel in a usual photo and 0.2 in the
// largest.
fn agree_at_corners(both: Transform, crop: Crop, size: Frame) -> Bool {
  allowance = 0.001 + 1e-11 * size.diagonal().powi(2)
  [crop.left, crop.right].all(x => [crop.top, crop.bottom].all(y => {
    corner = vec2(F64(x), F64(y))
    (warp(both.to_corrected, warp(both.to_original, corner)) - corner).length() <= allowance
  }))
}

test "the two matrices undo each other on the crop, at any size and through any lens" (
  tilt: Degrees,
  roll: Degrees,
  size: Frame,
) {
  for focal in [0.2, 0.5, 1.0, 3.0, 200.0] {
    both = undoing(F64(tilt), F64(roll), size, focal)
    if largest(both, size) is some(crop) { expect agree_at_corners(both, crop, size) }
  }
}

// These have the largest entries, which the exact check mustn't overflow on.
test "they undo each other at the extremes of size, shape, lens and lean" {
  size = Frame { width: each(200, 100_000), height: each(200, 100_000) }
  both = undoing(each(-35.0, 0.01, 35.0), each(-35.0, 0.0, 35.0), size, each(0.2, 200.0))
  if largest(both, size) is some(crop) {
    expect agree_at_corners(both, crop, size)
  } else {
    expect size.width != size.height  // Only a sliver of a picture can be left with no crop.
  }
}

test "a search of every position finds no larger crop" (tilt: Degrees, roll: Degrees) {
  both = undoing(F64(tilt), F64(roll))
  crop = largest(both, frame) else panic("there's no crop")
  width = crop.right - crop.left + 3
  height = crop.bottom - crop.top + 3
  for left in 0..=400 - width {
    for top in 0..=300 - height {
      larger = Crop { left, top, right: left + width, bottom: top + height }
      expect not has_no_blank_corner(larger, both.to_original, frame)
    }
  }
}

test "the exact check sees a corner that's out by the last printed digit, in either matrix" {
  nudged = each(
    Transform {
      ..transform.unchanged,
      to_original: [[1, 0, 0.000000000001], [0, 1, 0], [0, 0, 1]],
    },
    Transform {
      ..transform.unchanged,
      to_corrected: [[1, 0, -0.000000000001], [0, 1, 0], [0, 0, 1]],
    },
  )
  expect not whole(frame).fits(nudged, frame)
  expect largest(nudged, frame) == Crop { left: 1, top: 1, right: 399, bottom: 299 }
}

test "the largest picture has a crop, and a single pixel has none" {
  huge = Frame { width: 100_000, height: 100_000 }
  expect largest(undoing(35.0, -35.0, huge, each(0.2, 200.0)), huge) is not none

  dot = Frame { width: 1, height: 1 }
  expect largest(undoing(5.0, 5.0, dot), dot) is none
}
