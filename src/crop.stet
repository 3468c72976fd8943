// The largest crop that fits inside the corrected picture. For the photo's own proportions,
// floating point proposes it, and exact arithmetic decides whether it's inside. For a given shape,
// the whole search is exact.
import json { Json }
import vectors { Vec2, Vec3, vec2, vec3 }
import extra/space { Mat3 }
import ./photo { Frame, Side }
import ./placement { Leeway, Spot }
import ./shape { Shape }
import ./transform { Matrix, Row, Transform }

part crop/rules, crop/exact, crop/shaped, proofs/crop, proofs/shaped_crop

pub type Pixel = Int where 0 <= it <= photo.max_side

// These are the lines between pixels, so the crop is `right - left` pixels wide.
pub data Crop is Json { left: Pixel, top: Pixel, right: Pixel, bottom: Pixel }

pub fn whole(frame: Frame) -> Crop {
  claim result.is_inside(transform.unchanged.to_original, frame)
  claim result.is_filled(transform.unchanged.to_corrected, frame)

  Crop { left: 0, top: 0, right: frame.width, bottom: frame.height }
}

// Differences of less than this many pixels are rounding error.
const rounding_px = 1e-6

// A crop is searched for as a vector of its center's x and y and its radius. Each side of the
// picture then limits it to where `weights.dot(crop) + offset >= 0`, which is a linear program.
data Limit { weights: Vec3<F64>, offset: F64 }

fn diagonal_direction(frame: Frame) -> Vec2<F64> { frame.center().scale(1.0 / frame.radius()) }

fn floats(row: Row) -> Vec3<F64> {
  vec3(F64(row[0].units), F64(row[1].units), F64(row[2].units))
}

// The four lines that keep a matrix's results inside the frame, each with the inside positive.
fn sides(matrix: Matrix, frame: Frame) -> List<Vec3<F64>> {
  (x, y, w) = (floats(matrix[0]), floats(matrix[1]), floats(matrix[2]))
  [x, y, w.scale(F64(frame.width)) - x, w.scale(F64(frame.height)) - y]
}

// The corrected picture is the part of the warped photo that's on a canvas of the original size.
fn limits(to_original: Matrix, frame: Frame, proportions: Frame) -> List<Limit> {
  lines = sides(to_original, frame) + sides(transform.unchanged.to_original, frame)
  lines.filter_map(line => {
    normal = try line.xy().normalize()  // A side that's sent to infinity limits nothing.
    nearest_corner = normal.abs().dot(diagonal_direction(proportions))
    Limit { weights: Vec3.of(normal, -nearest_corner), offset: line.z / line.xy().length() }
  })
}

// The crops that touch three limits and break none. The largest crop is among them.
fn vertices(all: [Limit]) -> List<Vec3<F64>> {
  var found = List<Vec3<F64>>()
  for i, a in all {
    for j, b in all[..i] {
      for c in all[..j] {
        solver =
          Mat3 { x: a.weights, y: b.weights, z: c.weights }.transpose().inverse() else continue
        vertex = solver.apply(-vec3(a.offset, b.offset, c.offset))
        if all.all(limit => limit.weights.dot(vertex) + limit.offset >= -rounding_px) {
          found.push(vertex)
        }
      }
    }
  }

  found
}

// If the largest crop has room to slide, this takes the middle of that room.
fn optimum(all: [Limit]) -> Vec3<F64>? {
  candidates = vertices(all)
  best = try candidates.max_by(each => each.z)
  var low = best, high = best
  for each in candidates {
    if each.z < best.z - rounding_px { continue }
    low = low.min(each)
    high = high.max(each)
  }

  low.mix(high, 0.5)
}

fn pixel(whole_number: F64) -> Pixel? { Pixel.of(try whole_number.to_int()) }

fn rounded_inward(center: Vec2<F64>, half_size: Vec2<F64>) -> Crop? {
  Crop {
    left: try pixel((center.x - half_size.x).ceil()),
    top: try pixel((center.y - half_size.y).ceil()),
    right: try pixel((center.x + half_size.x).floor()),
    bottom: try pixel((center.y + half_size.y).floor()),
  }
}

// Returns none if rounding leaves nothing, which takes a picture just a few pixels across.
pub fn largest(warp: Transform, frame: Frame) -> Crop? {
  claim if result is some(found) {
    found.is_inside(warp.to_original, frame) and found.is_filled(warp.to_corrected, frame)
  }

  best = try optimum(limits(warp.to_original, frame, proportions: frame))
  half_size = diagonal_direction(frame).scale(best.z)

  // A side that's within rounding error of a whole pixel keeps it, if the exact check agrees.
  for allowance in [rounding_px, -0.5] {
    crop = rounded_inward(best.xy(), half_size + vec2(allowance, allowance)) else continue
    if crop.fits(warp, frame) { return crop }
  }

  none
}
