// Counts how drawn rooms come out, for survey.stet and marked.stet.
import ../src/photo { Photo }
import ../src/report
import ../src/rooms { Kind, Room }

// Walls lean if a plumb edge at the picture's side ends up this many degrees off.
const visible_lean = 2.0

// How many rooms to draw, and how many of those may lean or go for review. The seeds are fixed, so
// the counts repeat exactly, and each limit is set just above today's count.
pub data Limits { rooms: Int, leaning: Int, reviewed: Int }

// Prints the counts too. `photo_of` gives the photo that's sent in for a room.
pub fn is_within_limits(kind: Kind, most: Limits, photo_of: fn(Room) -> Photo) -> Bool {
  var leaning_seeds = List<Int>(), reviewed = 0
  for seed in 0..most.rooms {
    room = rooms.draw(kind, seed)
    answer = report.estimate(photo_of(room))
    if answer.verdict.value is :review(_) {
      reviewed += 1
    } else if room.camera.worst_lean(answer.transform.to_corrected) >= visible_lean {
      leaning_seeds.push(seed)
    }
  }

  Console.print(
    "{kind.name}: of {most.rooms}, {reviewed} go for review (at most {most.reviewed}), "
      + "and {leaning_seeds.size} lean (at most {most.leaning}), such as {leaning_seeds.first_items(8)}"
  )
  leaning_seeds.size <= most.leaning and reviewed <= most.reviewed
}
