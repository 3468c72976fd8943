// What several tests of reports share.
import ../photo { Frame, Photo, Side }
import ../scene { Camera, Scene, spaced }

// The degrees that a usual camera is turned by.
pub type Pan = Int where -45 <= it <= 45
pub type Tilt = Int where -18 <= it <= 18
pub type Roll = Int where -8 <= it <= 8

// A picture that's rolled by 5 degrees and is too thin to crop, with posts from side to side.
pub fn thin_strip(height: Side, posts: Size) -> Photo {
  xs = spaced(posts, first: 500.0, apart: 3000.0 / F64(posts - 1))
  Scene(Camera { roll: 5.0, frame: Frame { width: 4000, height } }, noise_px: 0.0)
    .posts(xs, top: -60.0, length_px: 120.0)
    .photo()
}
