// Reports on photos with marks. ../marks.tests has the reasons to doubt the marks themselves.
import vectors { vec3 }
import ../photo { Photo }
import ../report { Review, Thresholds, estimate }
import ../scene { Camera, Scene, across, climbing }
import ./helpers { Pan, Roll, Tilt, thin_strip }
import ./printed { degrees_off, printing_error, run_of }

// Adds three door frames, and marks them.
fn with_marked_doors(take scene: Scene) -> Photo {
  first = scene.photo().segments.size
  with_doors = scene.posts([700.0, 2100.0, 3300.0], top: 700.0, length_px: 1500.0)
  Photo { ..with_doors.photo(), plumb: [first, first + 1, first + 2] }
}

test "marks outrank a more upright direction, a rival corner and any clutter" {
  camera = Camera { pan: 25.0, tilt: -12.0, roll: 2.0 }
  photo = with_marked_doors(
    each(
      Scene.room(camera).edges(climbing(78.0), 40),
      Scene.room(camera).edges(climbing(72.0), 12).edges(climbing(-18.0), 12),
      Scene(camera).clutter(1500),
    )
  )

  expect estimate(Photo { ..photo, plumb: [] }).verdict.value is :review(_)
  report = estimate(photo, Thresholds { min_verticals: 50 })
  expect report.verdict.value is :straightened(found) and found.vertical == 0
  expect camera.worst_lean(report.transform.to_corrected) < 0.2
}

test "marks correct a photo that would have been straightened to its roof" {
  camera = Camera { pan: 25.0, tilt: -14.0 }
  roof = Scene(camera).edges(across, 20).edges(climbing(72.0), 20).edges(climbing(-18.0), 20)
  photo = with_marked_doors(roof)
  unmarked = estimate(Photo { ..photo, plumb: [] })
  expect unmarked.verdict.value is :straightened(_)
  expect camera.worst_lean(unmarked.transform.to_corrected) > 10.0
  expect camera.worst_lean(estimate(photo).transform.to_corrected) < 0.2
}

test "whatever else aims at the marked vertical supports it, and doesn't move it" (
  pan: Pan,
  tilt: Tilt,
  roll: Roll,
  seed: u16,
) {
  camera = Camera { pan: F64(pan), tilt: F64(tilt), roll: F64(roll) }
  photo = Photo { ..with_marked_doors(Scene.room(camera, seed)), ignore: Set.of<Size>([0, 1, 30]) }
  report = estimate(photo, Thresholds { min_length: 4.0 })
  alone = estimate(Photo {
    ..photo,
    segments: photo.segments[scene.room_edges..],
    plumb: [0, 1, 2],
    ignore: Set(),
  })

  expect report.transform == alone.transform and report.crop == alone.crop

  listed = report.vanishing_points[0]
  for index, segment in photo.segments {
    is_left_out = photo.ignore.has(index) or run_of(segment).length() < 200.0
    miss = degrees_off(segment, listed.point)
    if is_left_out or miss > 1.5 { expect not listed.segments.has(index) }
    if not is_left_out and miss < 1.5 - printing_error { expect listed.segments.has(index) }
  }
}

test "up to seven more points follow the marked one" {
  var scene = Scene(Camera {}, noise_px: 0.0)
  for family in -5..=5 { scene = scene.edges(vec3(1.0, 0.25 * F64(family), 0.0), 20) }
  expect estimate(with_marked_doors(scene)).vanishing_points.size == 8
}

test "a marked picture that's too small to crop lists no points" {
  report = estimate(Photo { ..thin_strip(height: 1, posts: 3), plumb: [0, 1, 2] })
  expect report.verdict.value == :review(Review { reason: :no_crop })
  expect report.marked == true and report.vanishing_points.is_empty()
}
