// The largest crop that fits inside the corrected picture. For the photo's own proportions,
// inscribed.stet proposes one in floating point, and crop/exact.stet decides whether it's inside.
// For a given shape, crop/shaped.stet searches exactly. crop/rules.stet specifies both.
import json { Json }
import vectors { vec2 }
import ./inscribed { Rectangle }
import ./photo { Frame, Side }
import ./placement { Leeway, Limit, Spot }
import ./shape { Shape }
import ./transform { Matrix, Row, Transform }

part crop/rules, crop/exact, crop/shaped, proofs/crop, proofs/shaped_crop

pub type Pixel = Int where 0 <= it <= photo.max_side

// These are the lines between pixels, so the crop is `right - left` pixels wide.
pub data Crop is Json { left: Pixel, top: Pixel, right: Pixel, bottom: Pixel }

pub fn whole(frame: Frame) -> Crop {
  claim result.is_inside(transform.unchanged.to_original, frame)
  claim result.is_filled(transform.unchanged.to_corrected, frame)

  Crop { left: 0, top: 0, right: frame.width, bottom: frame.height }
}

fn pixel(whole_number: F64) -> Pixel? { Pixel.of(try whole_number.to_int()) }

// Moves each side out by `outward_px`, and then in to the next whole pixel.
fn rounded_inward(rectangle: Rectangle, outward_px: F64) -> Crop? {
  center = rectangle.center
  half_size = rectangle.half_size + vec2(outward_px, outward_px)
  Crop {
    left: try pixel((center.x - half_size.x).ceil()),
    top: try pixel((center.y - half_size.y).ceil()),
    right: try pixel((center.x + half_size.x).floor()),
    bottom: try pixel((center.y + half_size.y).floor()),
  }
}

// The proposal usually touches the picture's sides, so the exact check may find a corner just
// outside. Rounding sets the two printed matrices up to 0.2 pixels apart, so drawing back by this
// much clears both, and costs at most one more pixel on each side.
const retreat_px = 0.5

// Returns none if rounding leaves nothing, which takes a picture just a few pixels across.
pub fn largest(warp: Transform, frame: Frame) -> Crop? {
  claim if result is some(found) {
    found.is_inside(warp.to_original, frame) and found.is_filled(warp.to_corrected, frame)
  }

  proportions = vec2(F64(frame.width), F64(frame.height))
  proposed = try inscribed.largest(proportions, warp.to_original, frame)

  // A side that's within rounding error of a whole pixel keeps it, if the exact check agrees.
  for outward_px in [inscribed.rounding_px, -retreat_px] {
    crop = rounded_inward(proposed, outward_px) else continue
    if crop.fits(warp, frame) { return crop }
  }

  none
}
