// Marks a few plumb edges in drawn rooms, as a reviewer would, to hold down how often a marked
// photo still goes for review, and how often its walls are left leaning.
import ../src/photo { Photo }
import ../src/rooms { Kind, Room }
import ../src/scene
import ./tally { Limits }

// The four longest edges that are within half a degree of plumb.
fn marks_in(room: Room) -> List<Size> {
  var found = List<Size>()
  for index, segment in room.photo.segments {
    off_plumb = room.camera.heading(scene.plumb, segment.from).cross(segment.to - segment.from)
    if off_plumb.abs() < 0.5.to_radians() * segment.length() { found.push(index) }
  }

  found.sorted_by(index => -room.photo.segments[index].length()).first_items(4).sorted()
}

fn is_within_limits(kind: Kind, most: Limits) -> Bool {
  tally.is_within_limits(kind, most, room => Photo { ..room.photo, plumb: marks_in(room) })
}

fn main() -> u8 {
  results = [
    is_within_limits(:attic, Limits { rooms: 1000, leaning: 2, reviewed: 21 }),
    is_within_limits(:ridge_mansard, Limits { rooms: 1000, leaning: 2, reviewed: 19 }),
    is_within_limits(:sparse_facing, Limits { rooms: 1000, leaning: 1, reviewed: 30 }),
  ]

  if results.has(false) { 1 } else { 0 }
}
