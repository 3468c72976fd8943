// Finds the largest rectangle of given proportions inside the corrected picture, in floating point.
// Its corners may be between pixels or a rounding error outside, so it only proposes a crop.
import vectors { Vec2, Vec3, vec3 }
import extra/space { Mat3 }
import ./photo { Frame }
import ./transform { Matrix, Row }

// Differences of less than this many pixels are rounding error.
pub const rounding_px = 1e-6

// In pixels of the corrected picture.
pub data Rectangle { center: Vec2<F64>, half_size: Vec2<F64> }

// A rectangle is searched for as a vector of its center's x and y and its radius. Each side of the
// picture constrains that to where `weights.dot(it) + offset >= 0`, which is a linear program.
data Constraint { weights: Vec3<F64>, offset: F64 }

fn floats(row: Row) -> Vec3<F64> {
  vec3(F64(row[0].units), F64(row[1].units), F64(row[2].units))
}

// The four lines that keep a matrix's results inside the frame, each with the inside positive.
fn sides(matrix: Matrix, frame: Frame) -> List<Vec3<F64>> {
  (x, y, w) = (floats(matrix[0]), floats(matrix[1]), floats(matrix[2]))
  [x, y, w.scale(F64(frame.width)) - x, w.scale(F64(frame.height)) - y]
}

// The corrected picture is the part of the warped photo that's on a canvas of the original size.
// `diagonal` is the unit vector from the rectangle's center toward a corner.
fn constraints(diagonal: Vec2<F64>, to_original: Matrix, frame: Frame) -> List<Constraint> {
  lines = sides(to_original, frame) + sides(transform.unchanged.to_original, frame)
  lines.filter_map(line => {
    normal = try line.xy().normalize()  // A side that's sent to infinity bounds nothing.
    nearest_corner = normal.abs().dot(diagonal)
    Constraint { weights: Vec3.of(normal, -nearest_corner), offset: line.z / line.xy().length() }
  })
}

// The rectangles that touch three constraints and break none. The largest is among them.
fn vertices(all: [Constraint]) -> List<Vec3<F64>> {
  var found = List<Vec3<F64>>()
  for i, a in all {
    for j, b in all[..i] {
      for c in all[..j] {
        solver =
          Mat3 { x: a.weights, y: b.weights, z: c.weights }.transpose().inverse() else continue
        vertex = solver.apply(-vec3(a.offset, b.offset, c.offset))
        if all.all(each => each.weights.dot(vertex) + each.offset >= -rounding_px) {
          found.push(vertex)
        }
      }
    }
  }

  found
}

// If the largest has room to slide, this takes the middle of that room.
fn optimum(all: [Constraint]) -> Vec3<F64>? {
  candidates = vertices(all)
  best = try candidates.max_by(each => each.z)
  var low = best, high = best
  for each in candidates {
    if each.z < best.z - rounding_px { continue }
    low = low.min(each)
    high = high.max(each)
  }

  low.mix(high, 0.5)
}

// `proportions` is a width and a height, in any unit.
pub fn largest(proportions: Vec2<F64>, to_original: Matrix, frame: Frame) -> Rectangle? {
  diagonal = proportions.scale(1.0 / proportions.length())
  best = try optimum(constraints(diagonal, to_original, frame))
  Rectangle { center: best.xy(), half_size: diagonal.scale(best.z) }
}
