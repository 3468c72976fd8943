// Reports that are cropped to a shape. ../crop.tests has the search for the crop itself.
import ../crop { Crop }
import ../lens { Lens }
import ../photo { Photo }
import ../report { Report, Review, estimate }
import ../rooms { Kind }
import ../shape { Shape }
import ../transform { Attitude }
import ./helpers { thin_strip }

type SmallTerm = Int where 1 <= it <= 200

test "a shape changes only a straightened room's crop, with or without marks" (
  kind: Kind,
  seed: u32,
  is_marked: Bool,
  wide: SmallTerm,
  high: SmallTerm,
) {
  room = rooms.draw(kind, seed).photo
  photo = if is_marked and room.segments.size >= 4 {
    Photo { ..room, plumb: [0, 1, 2, 3] }
  } else {
    room
  }

  plain = estimate(photo)
  shaped = plain.cropped_to(Shape(wide, high), photo)
  if plain.verdict.value is :review(_) {
    expect shaped == plain
  } else {
    Crop { left, top, right, bottom } = shaped.crop
    expect (right - left) * high == (bottom - top) * wide
    expect shaped == Report { ..plain, crop: shaped.crop }
  }
}

test "a shape doesn't straighten a sliver that has no crop of its own" {
  photo = Photo { ..thin_strip(height: 3, posts: 3), plumb: [0, 1, 2] }
  attitude = Attitude { tilt: 0.0, roll: 5.0.to_radians() }
  unrolled = transform.straightening(attitude, Lens { focal: 1.0 }, photo.frame)
  expect crop.largest_of_shape(Shape(1, 1), unrolled, photo.frame) is not none
  expect estimate(photo).verdict.value == :review(Review { reason: :no_crop })
  expect estimate(photo).cropped_to(Shape(1, 1), photo) == estimate(photo)
}
