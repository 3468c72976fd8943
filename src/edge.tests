import vectors { vec3 }

// Its center is (400, 300) and its radius is 500.
const frame = Frame { width: 800, height: 600 }

fn edge(x1: F64, y1: F64, x2: F64, y2: F64) -> Edge {
  Edge(Segment { from: vec2(x1, y1), to: vec2(x2, y2) }, frame)
}

fn point_at(x: F64, y: F64) -> Point {
  vec3(x - 400.0, y - 300.0, 500.0).normalize() else panic("z isn't 0")
}

fn is_same(a: Point, b: Point) -> Bool { a.cross(b).length() < 1e-9 }

test "edges meet where their lines cross, which is at infinity if they're parallel" {
  left = edge(0.0, 600.0, 100.0, 300.0)
  expect left.meet(edge(800.0, 600.0, 700.0, 300.0)) is some(top)
    and is_same(top, point_at(400.0, -600.0))
  expect left.meet(edge(50.0, 600.0, 150.0, 300.0)) is some(far) and far.z.abs() < 1e-12
  expect left.meet(left) is none
}

test "an edge aims at a point that it misses by up to 1.5 degrees" {
  plumb = edge(400.0, 250.0, 400.0, 350.0)
  expect plumb.aims_at(point_at(426.0, -700.0))
  expect not plumb.aims_at(point_at(427.0, -700.0))
  expect plumb.aims_at(vec3(0.0, each(1.0, -1.0), 0.0))
}

test "an edge doesn't aim at a point on itself" {
  expect not edge(400.0, 250.0, 400.0, 350.0).aims_at(point_at(400.0, each(300.0, 340.0)))
}

test "a long edge's exact aim is worth three that miss by half a degree" {
  plumb = edge(400.0, 50.0, 400.0, 550.0)
  expect 3.0 * plumb.vote(point_at(409.0, -700.0)) < plumb.vote(point_at(400.0, -700.0)) <= 1.0
  expect plumb.vote(point_at(427.0, -700.0)) == 0.0
}

test "short pieces that a detector skewed are one line, and the next post is another" {
  post = [edge(100.0, 20.0, 101.0, 45.0), edge(101.0, 550.0, 100.0, 575.0)]
  expect separate_lines(post) == post[..1]
  expect separate_lines(post + [edge(200.0, 550.0, 200.0, 575.0)]).size == 2
}

test "refitting closes in on the point that the edges share, and ignores other edges" {
  edges = [
    edge(0.0, 600.0, 100.0, 300.0),
    edge(400.0, 500.0, 400.0, 100.0),
    edge(800.0, 600.0, 700.0, 300.0),
    edge(0.0, 0.0, 800.0, 50.0),
  ]
  point = fit(point_at(405.0, -620.0), edges)
  expect is_same(point, point_at(400.0, -600.0))
}

test "refitting to a single line leaves the point alone" {
  point = point_at(401.0, -600.0)
  expect refit(point, [edge(400.0, 0.0, 400.0, 90.0), edge(400.0, 200.0, 400.0, 500.0)]) == point
}
