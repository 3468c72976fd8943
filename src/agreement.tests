import math { tau }
import random
import ./photo { Frame, Segment }

// Its center is (400, 300) and its radius is 500.
const frame = Frame { width: 800, height: 600 }

fn point_at(pixel: Vec2<F64>) -> Point {
  vec3(pixel.x - 400.0, pixel.y - 300.0, 500.0).normalize_or_zero()
}

fn unit(radians: F64) -> Vec2<F64> { vec2(radians.cos(), radians.sin()) }

// An edge that misses the target by that many degrees.
fn toward(target: Vec2<F64>, middle: Vec2<F64>, length: F64, degrees: F64 = 0.0) -> Edge {
  half =
    (target - middle).normalize_or_zero().rotate(unit(degrees.to_radians())).scale(length / 2.0)
  Edge(Segment { from: middle - half, to: middle + half }, frame)
}

fn anywhere(edit rng: random.Rng) -> Vec2<F64> { vec2(800.0 * rng.float(), 600.0 * rng.float()) }

// It's from ten pixels to a million from the center.
fn any_target(edit rng: random.Rng) -> Vec2<F64> {
  frame.center() + unit(tau * rng.float()).scale(10.0.pow(1.0 + 5.0 * rng.float()))
}

fn edges_toward(target: Vec2<F64>, degrees: F64, edit rng: random.Rng) -> List<Edge> {
  List.filled_by(3 + rng.below(10), _ => {
    middle = anywhere(edit rng)
    length = min(2.0 + 400.0 * rng.float().powi(2), 1.999 * (target - middle).length())
    toward(target, middle, [length, -length][rng.below(2)], [degrees, -degrees][rng.below(2)])
  })
}

test "edges that meet give exactly that point" (seed: u32) {
  var rng = random.new(seed)
  target = any_target(edit rng)
  found = common_point(edges_toward(target, 0.0, edit rng)) else panic("they disagree")
  expect found.cross(point_at(target)).length() < 1e-12
}

test "edges agree if there's a point that each of them only just aims at" (seed: u32) {
  var rng = random.new(seed)
  for _ in 0..50 {
    expect common_point(edges_toward(any_target(edit rng), 1.499999, edit rng)) is not none
  }
}

test "two edges through one middle agree only if they're within 3 degrees" {
  (degrees, agree) = each((1.499, true), (1.501, false), (45.0, false))
  edges = [degrees, -degrees].map(off => toward(vec2(0.0, 0.0), vec2(90.0, 400.0), 200.0, off))
  expect (common_point(edges) is not none) == agree
}

test "a short edge draws the point no further from the long ones than it has to" {
  target = vec2(400.0, -4000.0)
  long = [50.0, 400.0, 750.0].map(x => toward(target, vec2(x, 300.0), 500.0))
  found = common_point(long + [toward(target, vec2(300.0, 300.0), 30.0, each(1.7, -1.7))])
    else panic("they disagree")
  expect long.all(each => 0.1 < each.miss(found).to_degrees() < 0.3)
}

test "edges that stop just short of their meeting agree, and ones that just pass it don't" {
  (gap, agree) = each((0.001, true), (-0.001, false))
  target = vec2(300.0, 300.0)
  edges =
    [0.1, 2.0, 4.0].map(angle => toward(target, target + unit(angle).scale(100.0 + gap), 200.0))
  expect (common_point(edges) is not none) == agree
}

test "edges agree on a point that's barely past all of their ends" (seed: u32) {
  var rng = random.new(seed)
  for _ in 0..20 {
    target = anywhere(edit rng)
    edges = List.filled_by(2 + rng.below(6), _ => {
      reach = 2.0 + 200.0 * rng.float()
      middle = target + unit(tau * rng.float()).scale(reach)
      toward(target, middle, 1.999999 * reach, 2.99 * (rng.float() - 0.5))
    })

    expect common_point(edges) is not none
  }
}

// Whatever the edges all aim at has corners, and most are where two edges' limits cross.
fn agree_by_trying_corners(edges: [Edge]) -> Bool {
  limits = edges.flat_map(each => [1.4999, -1.4999].map(degrees => {
    normal = each.line.xy().rotate(unit(degrees.to_radians()))
    Vec3.of(normal, -normal.dot(each.middle))
  }))

  limits.any(a => limits.any(b => {
    a.cross(b).normalize() is some(corner) and edges.all(each => each.aims_at(corner))
  }))
}

test "a slow search finds no point for edges that disagree" (seed: u32) {
  var rng = random.new(seed)
  for _ in 0..20 {
    edges = edges_toward(any_target(edit rng), 1.5 + rng.float(), edit rng)
    match common_point(edges) {
      some(found) => expect edges.all(each => each.aims_at(found))
      none => expect not agree_by_trying_corners(edges)
    }
  }
}

test "one edge agrees with itself, and with its copies and its other pieces" {
  step = each(0.0, 1.0, 20.0, 25.0)
  edges = List.filled_by(each(1, 2, 20), piece => {
    toward(vec2(100.0, -900.0), vec2(100.0, 20.0 + step * F64(piece)), 20.0)
  })

  expect common_point(edges) is not none
}
