import ./scene { Camera, Scene, climbing, least_px, plumb }
import ./vanishing

fn lens_of(scene: Scene, focal_px: F64? = none) -> (Lens, Source) {
  photo = Photo { ..scene.photo(), focal_px }
  lens_for(photo, vanishing.find(photo, least_px).map(each => each.point))
}

test "a focal length that's given is used, whatever the room suggests" {
  expect lens_of(Scene.room(Camera { pan: 30.0 }), 5000.0) == (Lens { focal: 2.0 }, :given)
}

test "a room's corner gives the focal length to 2%, despite a stair rail" {
  camera = Camera { pan: each(12.0, 40.0), tilt: each(0.0, -9.0), focal_px: each(1500.0, 4000.0) }
  (found, source) = lens_of(Scene.room(camera).edges(climbing(36.0), 30))
  expect source == :estimated
  expect (found.focal * 2500.0 / camera.focal_px).is_near(1.0, 0.02)
}

test "a usual lens is assumed if there's no corner, or the camera faces a wall squarely" {
  expect lens_of(Scene(Camera { tilt: 8.0 }).edges(plumb, 20)) == (typical, :assumed)
  expect lens_of(Scene.room(Camera { roll: 3.0 })) == (typical, :assumed)
}
