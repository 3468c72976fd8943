// The lens turns a vanishing point into the direction that its edges have in the room.
import vectors { Vec3 }
import ./edge { Edge, Point }

// A unit vector on the camera's axes: x is to the right, y is down and z is ahead. An edge runs
// both ways, so its negative is the same direction.
pub type Direction = Vec3<F64>

// The vertical, as a level camera sees it.
pub const upright: Direction = vectors.vec3(0.0, 1.0, 0.0)

// How many degrees a corner may be off a right angle.
const square_tolerance = 3.0

// `focal` is the focal length, as a multiple of the picture's radius.
pub data Lens { focal: F64 }

pub fn Lens.direction(self, point: Point) -> Direction {
  Vec3.of(point.xy(), point.z * @focal).normalize() else panic("a focal length isn't 0")
}

// The normal of the plane through the camera and the edge. Its direction in the room is in that
// plane.
pub fn Lens.plane(self, seen: Edge) -> Direction {
  Vec3.of(seen.line.xy(), seen.line.z / @focal).normalize() else panic("a line has a unit normal")
}

// From 0 to 90.
pub fn degrees_between(a: Direction, b: Direction) -> F64 {
  a.cross(b).length().atan2(a.dot(b).abs()).to_degrees()
}

// How many degrees the camera is off level, if this direction is the vertical.
pub fn lean(direction: Direction) -> F64 { degrees_between(direction, upright) }

pub fn is_square(a: Direction, b: Direction) -> Bool {
  degrees_between(a, b) >= 90.0 - square_tolerance
}

// Whether the directions could be the three edges at a room's corner.
pub fn is_corner(a: Direction, b: Direction, c: Direction) -> Bool {
  is_square(a, b) and is_square(b, c) and is_square(a, c)
}

// Whether the direction makes a corner with any two of the others.
pub fn makes_a_corner(direction: Direction, others: [Direction]) -> Bool {
  others.any(a => others.any(b => is_corner(direction, a, b)))
}
