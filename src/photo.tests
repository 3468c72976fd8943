fn parse_with(fields: Str) -> Photo {
  Photo.parse(`{"id":"hall","width":400,"height":300,` + fields + "}")
}

fn problem_with(fields: Str) -> Text {
  _ = parse_with(fields) catch e {
    expect e.id == "hall"
    return e.problem
  }

  panic("the photo was accepted")
}

test "a photo is read, and the detector's other fields are skipped" {
  photo = parse_with(`"focal_px":250,"detector":"lsd","segments":[[1,2,4,6]]`)
  expect photo.id == "hall" and photo.focal_px == 250.0
  expect photo.frame.center() == vec2(200.0, 150.0) and photo.frame.diagonal() == 500.0
  expect photo.segments == [Segment { from: vec2(1.0, 2.0), to: vec2(4.0, 6.0) }]
  expect photo.segments[0].length() == 5.0
}

test "a segment may overshoot the border, but only a little" {
  expect parse_with(`"segments":[[-10,-10,410,310]]`).segments.size == 1
  outside = each("[-11,0,5,5]", "[0,-11,5,5]", "[0,0,411,5]", "[0,0,5,311]", "[0,0,5,1e300]")
  expect problem_with(`"segments":[[0,0,1,1],` + outside + "]")
    == `"segments[1]": is outside the picture`
}

test "a segment is four finite numbers" {
  segment = each("[1,2,3]", "[1,2,3,4,5]", `[1,2,3,"NaN"]`, "[1,2,3,1e999]", "null")
  expect problem_with(`"segments":[` + segment + "]").starts_with(`"segments[0]`)
}

test "a focal length that can't be in pixels is refused" {
  focal = each("24", "0", "-250", "1e300")
  expect problem_with(`"segments":[],"focal_px":` + focal).starts_with(`"focal_px": must be`)
}

test "a picture needs a size" {
  expect Photo.parse(`{"id":"a","width":0,"height":3,"segments":[]}`) fails InvalidPhoto {
    id: some("a"),
    problem: `"width": must be 1 to 100000`,
  }
}

test "a line with no readable id is refused without one" {
  expect Photo.parse(each("nonsense", "[]", `{"id":7}`)) fails InvalidPhoto { id: none, .. }
}
