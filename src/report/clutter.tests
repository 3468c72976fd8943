// Rooms with a slope and some clutter. Each has to be straightened, unless one of the three
// functions at the end finds that its clutter excuses a review.
import vectors { Vec3 }
import ../lens { Lens }
import ../photo { Photo }
import ../report { Report, Review, estimate }
import ../scene { Camera, Scene, climbing, least_px, plumb }
import ../second_look { FaintEdges }
import ../vanishing
import ./helpers { Pan, Roll, Tilt }
import ./printed { degrees_apart, printed_directions, printing_error, shows_more_upright }

type Pitch = Int where 25 <= it <= 70

// How many degrees noise and strays may move a cluttered room's vertical.
const cluttered_error = 0.75

// A photo's segments are the room's, then the slope's, and then the clutter.
const slope_edges = 30
const first_clutter = scene.room_edges + slope_edges

test "a cluttered room with a slope is straightened, unless it shows a rival to its walls" (
  pan: Pan,
  tilt: Tilt,
  roll: Roll,
  pitch: Pitch,
  seed: u16,
) {
  check_cluttered_room(Camera { pan: F64(pan), tilt: F64(tilt), roll: F64(roll) }, pitch, seed)
}

test "clutter that makes a corner with a slope may cause a needless review" {
  check_cluttered_room(Camera { pan: 31.0, tilt: 5.0, roll: 4.0 }, 25, 2)
  check_cluttered_room(Camera { pan: 7.0, tilt: 14.0, roll: 1.0 }, 33, 2540)
}

test "clutter whose point leans less than the walls' may cause a needless review" {
  check_cluttered_room(Camera { pan: 44.0, tilt: -3.0, roll: -3.0 }, 42, 32538)
}

test "clutter that hints at a more upright direction may cause a needless review" {
  check_cluttered_room(Camera { pan: 45.0, tilt: -13.0, roll: 1.0 }, 32, 1980)
}

test "noise and strays may leave a cluttered room leaning by just over half a degree" {
  check_cluttered_room(Camera { pan: 0.0, tilt: 3.0, roll: -3.0 }, 25, 18307)
}

fn check_cluttered_room(camera: Camera, pitch: Pitch, seed: u16) {
  slope = climbing(F64(pitch))
  photo = Scene.room(camera, seed).edges(slope, slope_edges).clutter(20).photo()
  report = estimate(photo)
  :straightened(found) = report.verdict.value else {
    listed = printed_directions(report, camera.frame, camera.focal_px)
    walls = listed.min_by(each => degrees_apart(each, camera.sees(plumb))) else panic("no points")
    expect degrees_apart(walls, camera.sees(plumb)) < cluttered_error
    if report.verdict.value == :review(Review { reason: :too_few_verticals }) {
      expect has_more_upright_clutter(report, listed, walls)
      return
    }

    expect report.verdict.value == :review(Review { reason: :ambiguous_vertical })
    expect shows_more_upright(listed, walls, -printing_error)
      or has_clutter_corner(photo, camera, slope)
      or has_faint_upright_clutter(photo, camera, walls)
    return
  }

  expect found.tilt_degrees.is_near(camera.tilt, cluttered_error)
    and found.roll_degrees.is_near(camera.roll, cluttered_error)
  expect camera.worst_lean(report.transform.to_corrected) < cluttered_error
  expect report.vanishing_points[found.vertical].segments.count(
    index => index < scene.room_verticals
  ) >= 10
}

fn is_mostly_clutter(segments: [Size]) -> Bool {
  2 * segments.count(index => index >= first_clutter) > segments.size
}

// Whether the clutter gives a direction other than the walls', which makes a corner with the slope
// and another listed point. It's faint, or else a listed point whose segments are mostly clutter.
fn has_clutter_corner(photo: Photo, camera: Camera, slope: Vec3<F64>) -> Bool {
  true_lens = Lens { focal: camera.focal_px / camera.frame.radius() }
  points = vanishing.find(photo, least_px)
  leftovers = vanishing.leftovers(photo, least_px, points)
  var lucky = points.filter(each => is_mostly_clutter(each.segments)).map(each => each.point)
  if FaintEdges(leftovers, 35.0, true_lens).likeliest_point() is some(faint) { lucky.push(faint) }

  listed = points.map(each => true_lens.direction(each.point))
  sloped = listed.min_by(each => degrees_apart(each, camera.sees(slope))) else return false
  lucky.map(point => true_lens.direction(point)).any(rival => {
    degrees_apart(rival, camera.sees(plumb)) > 5.0 and listed.any(third => {
      [(rival, sloped), (rival, third), (sloped, third)].all(
        ((a, b)) => degrees_apart(a, b) >= 87.0
      )
    })
  })
}

// Whether a listed point that's mostly clutter leans less than the walls' point.
fn has_more_upright_clutter(report: Report, listed: [Vec3<F64>], walls: Vec3<F64>) -> Bool {
  for index, each in report.vanishing_points {
    leans_less = degrees_apart(listed[index], plumb) < degrees_apart(walls, plumb)
    if leans_less and is_mostly_clutter(each.segments) { return true }
  }

  false
}

// Whether the edges that support no point hint at a more upright direction than the walls'.
fn has_faint_upright_clutter(photo: Photo, camera: Camera, walls: Vec3<F64>) -> Bool {
  true_lens = Lens { focal: camera.focal_px / camera.frame.radius() }
  leftovers = vanishing.leftovers(photo, least_px, vanishing.find(photo, least_px))
  lean = degrees_apart(walls, plumb)
  FaintEdges(leftovers, lean, true_lens)
    .all_points()
    .any(faint => shows_more_upright([true_lens.direction(faint)], walls, -printing_error))
}
