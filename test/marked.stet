// Marks a few plumb edges in drawn rooms, as a reviewer would, to hold down how often a marked
// photo still goes for review, and how often its walls are left leaning.
import ../src/photo { Photo }
import ../src/report
import ../src/rooms { Kind, Room }
import ../src/scene

const rooms_of_each_kind = 1000

// Walls lean if a plumb edge at the picture's side ends up this many degrees off.
const visible_lean = 2.0

// The four longest edges that are within half a degree of plumb.
fn marks_in(room: Room) -> List<Size> {
  var found = List<Size>()
  for index, segment in room.photo.segments {
    off_plumb = room.camera.heading(scene.plumb, segment.from).cross(segment.to - segment.from)
    if off_plumb.abs() < 0.5.to_radians() * segment.length() { found.push(index) }
  }

  found.sorted_by(index => -room.photo.segments[index].length()).first_items(4).sorted()
}

fn is_within_limits(kind: Kind, most_reviewed: Int, most_leaning: Int) -> Bool {
  var reviewed = 0, leaning = 0
  for seed in 0..rooms_of_each_kind {
    room = rooms.draw(kind, seed)
    answer = report.estimate(Photo { ..room.photo, plumb: marks_in(room) })
    if answer.verdict.value is :review(_) {
      reviewed += 1
    } else if room.camera.worst_lean(answer.transform.to_corrected) >= visible_lean {
      leaning += 1
    }
  }

  Console.print(
    "{kind.name}: of {rooms_of_each_kind}, {reviewed} go for review (at most {most_reviewed}), "
      + "and {leaning} lean (at most {most_leaning})"
  )
  reviewed <= most_reviewed and leaning <= most_leaning
}

// The seeds are fixed, so the counts repeat exactly. The limits are just above today's counts.
fn main() -> u8 {
  results = [
    is_within_limits(:attic, most_reviewed: 21, most_leaning: 2),
    is_within_limits(:ridge_mansard, most_reviewed: 19, most_leaning: 2),
    is_within_limits(:sparse_facing, most_reviewed: 30, most_leaning: 1),
  ]

  if results.has(false) { 1 } else { 0 }
}
