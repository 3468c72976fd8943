import vectors { vec2 }
import ./scene { Camera, across, plumb, warp }

type Degrees = Int where -25 <= it <= 25
type Column = Int where 0 <= it <= 4000
type Line = Int where 0 <= it <= 3000

fn transform_for(camera: Camera) -> Transform {
  straightening(Attitude.from_vertical(camera.sees(plumb)), Lens { focal: 0.8 }, camera.frame)
}

test "the tilt and roll are the camera's, whichever way the vertical points" (
  tilt: Degrees,
  roll: Degrees,
) {
  camera = Camera { pan: 20.0, tilt: F64(tilt), roll: F64(roll) }
  for sign in [1.0, -1.0] {
    attitude = Attitude.from_vertical(camera.sees(plumb).scale(sign))
    expect attitude.tilt.to_degrees().is_near(camera.tilt, 1e-9)
    expect attitude.roll.to_degrees().is_near(camera.roll, 1e-9)
  }
}

test "a square on the facing wall becomes an upright square" (tilt: Degrees, roll: Degrees) {
  camera = Camera { tilt: F64(tilt), roll: F64(roll) }
  top_left = vec3(0.5, -1.5, 4.0)
  corners = [top_left, top_left + across, top_left + plumb].map(corner => {
    seen = camera.sees(corner)
    pixel = seen.xy().scale(camera.focal_px / seen.z) + vec2(2000.0, 1500.0)
    warp(transform_for(camera).to_corrected, pixel)
  })

  side = corners[1].x - corners[0].x
  expect side > 400.0
  expect (corners[1] - corners[0] - vec2(side, 0.0)).length() < 0.001
  expect (corners[2] - corners[0] - vec2(0.0, side)).length() < 0.001
}

test "the two matrices undo each other, and keep the center" (
  tilt: Degrees,
  roll: Degrees,
  x: Column,
  y: Line,
) {
  transform = transform_for(Camera { tilt: F64(tilt), roll: F64(roll) })
  pixel = vec2(F64(x), F64(y))
  center = vec2(2000.0, 1500.0)
  expect (warp(transform.to_original, warp(transform.to_corrected, pixel)) - pixel).length() < 0.001
  expect (warp(transform.to_corrected, center) - center).length() < 0.001
}

test "a level camera needs no change" { expect transform_for(Camera { pan: 30.0 }) == unchanged }
