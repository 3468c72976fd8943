// The camera's tilt and roll, and the homography that undoes them.
import json { Json }
import vectors { Vec2, Vec3, vec3 }
import extra/space { Mat3 }
import ./lens { Direction, Lens }
import ./photo { Frame }

// In radians. The tilt is positive if the camera pointed up, and the roll if it was turned
// clockwise as the photographer saw it.
pub data Attitude { tilt: F64, roll: F64 }

pub fn Attitude.from_vertical(vertical: Direction) -> Attitude {
  down = if vertical.y < 0.0 { -vertical } else { vertical }
  Attitude { tilt: (-down.z).atan2(down.xy().length()), roll: down.x.atan2(down.y) }
}

// A matrix is rounded before its crop is checked, so the check is on the digits that are printed.
pub type Entry = Decimal(12)
pub type Row = [Entry; 3]

// It multiplies the column (x, y, 1), and the result is then divided by its third part.
pub type Matrix = [Row; 3]

pub data Transform is Json { to_corrected: Matrix, to_original: Matrix }

const identity: Matrix = [[1, 0, 0], [0, 1, 0], [0, 0, 1]]

pub const unchanged = Transform { to_corrected: identity, to_original: identity }

fn shift(by: Vec2<F64>) -> Mat3<F64> { Mat3 { ..Mat3.identity<F64>(), z: Vec3.of(by, 1.0) } }

fn rounded_entry(value: F64) -> Entry {
  Entry.from_float(value, :half_even)
    else panic("no entry is more than a few times a picture's side")
}

fn rounded_row(row: Vec3<F64>) -> Row {
  [rounded_entry(row.x), rounded_entry(row.y), rounded_entry(row.z)]
}

fn rounded(matrix: Mat3<F64>) -> Matrix {
  rows = matrix.transpose()
  [rounded_row(rows.x), rounded_row(rows.y), rounded_row(rows.z)]
}

// Gives the view of a level camera in the same place. It's shifted and scaled so that the
// picture's center stays where it is, and the row through it keeps its length.
pub fn straightening(attitude: Attitude, camera_lens: Lens, frame: Frame) -> Transform {
  Attitude { tilt, roll } = attitude
  focal_px = camera_lens.focal * frame.radius()

  // The first two columns are the room's right and down, as the real camera saw them.
  about_center = Mat3 {
    x: vec3(roll.cos(), -roll.sin(), 0.0),
    y: vec3(roll.sin() * tilt.cos(), roll.cos() * tilt.cos(), -tilt.sin() / focal_px),
    z: vec3(0.0, 0.0, 1.0),
  }

  inverse = about_center.inverse() else panic("the camera didn't point straight up or down")

  Transform {
    to_corrected: rounded(shift(frame.center()).times(inverse).times(shift(-frame.center()))),
    to_original: rounded(shift(frame.center()).times(about_center).times(shift(-frame.center()))),
  }
}
