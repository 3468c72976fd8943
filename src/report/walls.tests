// Rooms in which a rail, a roof or furniture could be taken for the walls, or could hide them.
import ../photo { Photo }
import ../report { estimate }
import ../rooms { Room }
import ../scene { Camera, Scene, across, ahead, climbing, plumb, turned }

fn is_straight_or_reviewed(room: Room) -> Bool {
  report = estimate(room.photo)
  report.verdict.value is :review(_) or room.camera.worst_lean(report.transform.to_corrected) < 1.0
}

// Each of these was once straightened to a point that the rail shared with some of the verticals.
test "a stair rail along a side wall doesn't leave the walls leaning" {
  expect is_straight_or_reviewed(rooms.draw(:stairs, each(377, 807, 936, 959, 993)))
}

// Each of these has a few true verticals, and was once straightened to its rafters.
test "steep rafters that climb from a side wall don't stand in for faint verticals" {
  expect is_straight_or_reviewed(rooms.draw(:attic, each(17, 146, 203, 253, 259, 301)))
}

// The roof's two pitches and its ridge make a corner, which looks more upright than the room's.
test "a mansard roof doesn't stand in for verticals that are in plain view" {
  camera = Camera { pan: 25.0, tilt: -12.0 }
  scene = Scene.room(camera).edges(climbing(72.0), 12).edges(climbing(-18.0), 12)
  expect is_straight_or_reviewed(Room { camera, photo: scene.photo() })
}

// Through a lens that's twice as long, the ceiling would be square to the floor.
test "an estimated lens doesn't make a steep ceiling win over verticals that are in plain view" {
  camera = Camera { tilt: -15.0 }
  scene = Scene.room(camera).edges(climbing(79.0), 20)
  expect is_straight_or_reviewed(Room { camera, photo: Photo { ..scene.photo(), focal_px: none } })
}

// Each of these has some true verticals, but too few among its clutter to be listed.
test "a ceiling that makes a corner doesn't stand in for faint verticals" {
  expect is_straight_or_reviewed(rooms.draw(:facing_slope, each(31, 629)))
  expect is_straight_or_reviewed(rooms.draw(:mansard, 877))
}

test "a room is straightened with up to six things set at an angle" {
  camera = Camera { pan: each(-30.0, 5.0, 40.0), tilt: -7.0, roll: 2.0 }
  things = each(0..=6)
  var room = Scene(camera, seed: things).edges(plumb, 10)

  // The first two sides are the walls.
  for thing in 0..=things {
    angle = 90.0 * F64(thing) / F64(things + 1)
    room = room.edges(turned(angle), 18).edges(turned(angle + 90.0), 18)
  }

  report = estimate(room.photo())
  expect report.verdict.value is :straightened(_)
  expect camera.worst_lean(report.transform.to_corrected) < 0.5
}

test "a steep ceiling isn't straightened, even if a wrong lens would square it with the floor" {
  scene = Scene(Camera { tilt: -13.0, focal_px: 3000.0 }).edges(across, 25).edges(ahead, 25)
  photo = Photo { ..scene.edges(climbing(60.0), 30).photo(), focal_px: none }
  expect estimate(photo).verdict.value is :review(_)
}
