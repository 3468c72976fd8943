fn parse_with(fields: Str) -> Photo {
  Photo.parse(`{"id":"hall","width":400,"height":300,` + fields + "}")
}

fn problem_with(fields: Str) -> Text {
  _ = parse_with(fields) catch e {
    expect e.id == "hall"
    return e.problem
  }

  panic("the photo was accepted")
}

test "a photo is read, and the detector's other fields are skipped" {
  photo = parse_with(`"focal_px":250,"detector":"lsd","segments":[[1,2,4,6]]`)
  expect photo.id == "hall" and photo.focal_px == 250.0
  expect photo.frame.center() == vec2(200.0, 150.0) and photo.frame.diagonal() == 500.0
  expect photo.segments == [Segment { from: vec2(1.0, 2.0), to: vec2(4.0, 6.0) }]
  expect photo.segments[0].length() == 5.0
}

test "a segment may overshoot the border, but only a little" {
  expect parse_with(`"segments":[[-10,-10,410,310]]`).segments.size == 1
  outside = each("[-11,0,5,5]", "[0,-11,5,5]", "[0,0,411,5]", "[0,0,5,311]", "[0,0,5,1e300]")
  expect problem_with(`"segments":[[0,0,1,1],` + outside + "]")
    == `"segments[1]": is outside the picture`
}

test "a segment is four finite numbers" {
  segment = each("[1,2,3]", "[1,2,3,4,5]", `[1,2,3,"NaN"]`, "[1,2,3,1e999]", "null")
  expect problem_with(`"segments":[` + segment + "]").starts_with(`"segments[0]`)
}

test "a focal length that can't be in pixels is refused" {
  focal = each("24", "0", "-250", "1e300")
  expect problem_with(`"segments":[],"focal_px":` + focal).starts_with(`"focal_px": must be`)
}

test "a picture needs a size" {
  expect Photo.parse(`{"id":"a","width":0,"height":3,"segments":[]}`) fails InvalidPhoto {
    id: some("a"),
    problem: `"width": must be 1 to 100000`,
  }
}

test "a line with no readable id is refused without one" {
  expect Photo.parse(each("nonsense", "[]", `{"id":7}`)) fails InvalidPhoto { id: none, .. }
}

// Pieces of an id, as JSON spells them and as they should be read. Half a pair reads as nothing.
table Piece   | spelled: Str | text: Str {
  high_half   | `\ud83c`     | ""
  low_half    | `\uDFE0`     | ""
  replacement | `\ufffd`     | "\u{fffd}"
  unescaped   | "é\u{fffd}"  | "é\u{fffd}"
  backslash   | `\\`         | `\`
  quote       | `\"`         | `"`
  hex_letters | "udce9"      | "udce9"
}

// Returns none if a half has no partner.
fn meaning(pieces: [Piece]) -> Text? {
  match pieces {
    [] => ""
    [:high_half, :low_half, ..] => "\u{1f3e0}" + (try meaning(pieces[2..]))
    [:high_half | :low_half, ..] => none
    [first, ..] => first.text + (try meaning(pieces[1..]))
  }
}

// The first three make a photo, and the others each have a problem of their own.
const other_fields = [
  `"width":40,"height":30,"segments":[]`,
  `"width":40.0,"height":30,"segments":[],"\udce9":{"id":"\udce9"}`,
  `"width":40,"height":30,"segments":[],"note":1,"note":2`,
  `"width":0,"height":30,"segments":[],"note":"\udce9"`,
  `"width":40,"height":30,"segments":[],"focal_px":1`,
  `"width":40,"height":30,"segments":[[0,0,99,99]]`,
  `"width":40,"height":30,"segments":"\udce9"`,
  `"width":40`,
]

test "an id is read exactly as it was given, or else is the line's problem" {
  pieces = List.filled_by(each(0..=3), _ => each(Piece.all))
  id_field = `"id":"` + pieces.map(piece => piece.spelled).join("") + `"`
  for others in other_fields {
    for line in ["\{{id_field},{others}}", "\{{others},{id_field}}"] {
      if meaning(pieces) is some(id) {
        expect id_read_from(line) == id
      } else {
        expect Photo.parse(line) fails InvalidPhoto {
          id: none,
          problem: `"id": must be valid Unicode`,
        }
      }
    }
  }
}

fn id_read_from(line: Str) -> Text? {
  (Photo.parse(line) catch e { return e.id }).id
}

test "half a pair isn't the problem if the line isn't JSON, or its id isn't one string" {
  (line, problem) = each(
    (`{"id":"\udce9","width":40`, "must be JSON, but ends too soon"),
    (`{"id":["\udce9"]}`, `"id": must be a string`),
    (`{"id":"\udce9","id":"a"}`, `"id": appears twice`),
  )

  expect Photo.parse(line) fails InvalidPhoto { id: none, problem: found } and found == problem
}

const three_segments = `"segments":[[1,1,1,9],[8,1,8,9],[15,1,15,9]],`

test "segments are listed by number, in any order, and null is an empty list" {
  (listed, numbers) =
    each(("[2,0,2.0]", Set.of<Size>([0, 2])), ("[]", Set<Size>()), ("null", Set<Size>()))
  expect parse_with(three_segments + `"ignore":` + listed).ignore == numbers
  expect parse_with(three_segments + `"plumb":` + listed).plumb == numbers.keys()
}

test "a number that isn't a segment's is refused" {
  number = each("3", "-1", "0.5", "99999999999999999999", "1e300")
  field = each("plumb", "ignore")
  expect problem_with(three_segments + "\"{field}\":[2,2,{number},7]")
    == "\"{field}[2]\": is not a segment"
}

test "anything but a list of numbers is refused" {
  value = each("0", "true", `"0"`, `{}`, `["0"]`, `["NaN"]`, "[null]", "[true]", "[[0]]", "[1e999]")
  field = each("plumb", "ignore")
  expect problem_with(three_segments + "\"{field}\":{value}").starts_with("\"{field}")
}
