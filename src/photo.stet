// A photo as the edge detector describes it. Positions are in pixels from the picture's top left
// corner, with y growing downward, so the opposite corner is at (width, height).
import json { Json }
import vectors { Vec2, vec2 }

// The limit lets the crop be checked in exact arithmetic. A JPEG's sides stop at 65,535.
pub const max_side = 100_000

pub type Side = Int where 1 <= it <= max_side

pub data Frame { width: Side, height: Side }

pub fn Frame.center(self) -> Vec2<F64> { vec2(F64(@width) / 2.0, F64(@height) / 2.0) }

pub fn Frame.diagonal(self) -> F64 { vec2(F64(@width), F64(@height)).length() }

// The distance from the center to a corner.
pub fn Frame.radius(self) -> F64 { @diagonal() / 2.0 }

pub data Segment { from: Vec2<F64>, to: Vec2<F64> }

pub fn Segment.length(self) -> F64 { (@to - @from).length() }

pub data Photo {
  id: Text,
  frame: Frame,
  focal_px: F64?,
  segments: List<Segment>,
  plumb: List<Size> = [],     // the segments that a reviewer marked as vertical, in rising order
  ignore: Set<Size> = Set(),  // the segments that a reviewer left out
} where every index in plumb { index < segments.size and not ignore.has(index) }

pub fn Photo.has_marks(self) -> Bool { not @plumb.is_empty() }

// Why a line of input isn't a photo. It has the photo's id if that much could be read.
pub data InvalidPhoto { id: Text?, problem: Text }

data PhotoLine is Json {
  id: Text,
  width: Side,
  height: Side,
  focal_px: F64?,
  segments: List<[F64; 4]>,
  plumb: List<F64> = [],
  ignore: List<F64> = [],
}

// Detectors overshoot the border a little. A point that's further out means that the segments
// were found at another size or orientation, which would give a wrong tilt.
fn Frame.is_near(self, point: Vec2<F64>) -> Bool {
  margin = 0.02 * @diagonal()
  -margin <= point.x <= F64(@width) + margin and -margin <= point.y <= F64(@height) + margin
}

// This allows about 4 mm to 4,000 mm on a full-frame camera, and so catches a length in mm.
fn Frame.is_possible_focal(self, focal_px: F64) -> Bool {
  0.1 * @diagonal() <= focal_px <= 100.0 * @diagonal()
}

fn id_in(line: [u8]) -> Text? {
  document = json.parse(line) catch _ { return none }
  document.at("id").as_text()
}

data WrittenId is Json { id: json.RawJson }

// Half a surrogate pair would be read as U+FFFD, so this looks at the id as it was written. It
// can't use `json.parse`, which refuses a line that repeats an unknown field, though that's still a
// photo.
fn id_has_half_a_pair(line: [u8]) -> Bool {
  if not json.has_lone_surrogate(line) { return false }  // This saves reading most lines twice.

  // A line that isn't JSON, or whose id isn't one string, has another problem to report.
  written = json.decode<WrittenId>(line) catch _ { return false }
  written.id.text().starts_with(`"`) and json.has_lone_surrogate(written.id.text())
}

// The numbers are read as floats, so that one too large for an Int is just past the last segment.
fn PhotoLine.segment_numbers(self, field: Str, numbers: [F64]) -> List<Size> {
  var indexes = List<Size>()
  for position, number in numbers {
    if not (0.0 <= number < F64(@segments.size) and number == number.floor()) {
      fail InvalidPhoto { id: @id, problem: "\"{field}[{position}]\": is not a segment" }
    }

    indexes.push(number.to_int() else panic("it's below the list's size"))
  }

  indexes
}

pub fn Photo.parse(line: [u8]) -> Photo {
  if id_has_half_a_pair(line) {
    fail InvalidPhoto { id: none, problem: `"id": must be valid Unicode` }
  }

  given = json.decode<PhotoLine>(line, accepts_non_finite: false) catch e {
    fail InvalidPhoto { id: id_in(line), problem: "{e}" }
  }

  frame = Frame { width: given.width, height: given.height }
  if given.focal_px is some(focal_px) and not frame.is_possible_focal(focal_px) {
    problem = `"focal_px": must be in pixels, from 0.1 to 100 times the picture's diagonal`
    fail InvalidPhoto { id: given.id, problem }
  }

  segments =
    given.segments.map(ends => Segment { from: vec2(ends[0], ends[1]), to: vec2(ends[2], ends[3]) })
  for index, segment in segments {
    if not frame.is_near(segment.from) or not frame.is_near(segment.to) {
      fail InvalidPhoto { id: given.id, problem: "\"segments[{index}]\": is outside the picture" }
    }
  }

  marks = Set.of(given.segment_numbers("plumb", given.plumb))
  ignore = given.segment_numbers("ignore", given.ignore)
  if ignore.find_where(index => marks.has(index)) is some(position) {
    fail InvalidPhoto { id: given.id, problem: "\"ignore[{position}]\": is also in \"plumb\"" }
  }

  plumb = marks.keys().sorted()
  Photo { id: given.id, frame, focal_px: given.focal_px, segments, plumb, ignore: Set.of(ignore) }
}
