// Every test here runs the real main on a simulated machine.
import server/scenarios { CommandResult, run_command }
import ./crop { Crop }
import ./rooms { Kind }

const examples: Str = embed "../examples/photos.jsonl"
const attic: Str = embed "../examples/attic.jsonl"
const readme: Str = embed "../README.md"

const stairs_report = `{"status":"straightened","id":"stairs","transform":{"to_corrected":[`
  + "[1.000000000000,0.100000000000,-30.000000000000],"
  + "[0.000000000000,1.082782218537,-24.834665561196],"
  + `[0.000000000000,0.000250000000,0.925000000000]],"to_original":[`
  + "[1.000000000000,-0.099227787671,29.768336301410],"
  + "[0.000000000000,0.917857035960,24.642889211957],"
  + "[0.000000000000,-0.000248069469,1.074420840754]]},"
  + `"crop":{"left":26,"top":0,"right":774,"bottom":561},"vanishing_points":[`
  + `{"point":[0.819232,-0.573462,0],"segments":[6,7,8,9,10,11,12]},`
  + `{"point":[400,-3700,1],"segments":[0,1,2,3,4,5]}],`
  + `"tilt_degrees":7.13,"roll_degrees":0,"focal_px":500,"focal_source":"given","vertical":1}`

fn with_tool(scene: fn()) {
  scenarios.run(main, autostart: false, files: [("photos", examples)], scene)
}

// In a file of cases, each photo's line is followed by its exact report.
const mark_cases: Str = embed "../test/cases/marks.jsonl"
const refusal_cases: Str = embed "../test/cases/refusals.jsonl"
const roof_cases: Str = embed "../test/cases/roofs.jsonl"
const shape_cases: Str = embed "../test/cases/shapes.jsonl"  // The reports are without --aspect.
const wall_cases: Str = embed "../test/cases/walls.jsonl"  // In each, the walls are easily missed.

data Case { input: Text, output: Text }

// All the photos with these ids, and their reports.
fn case_for(cases: Str, ids: [Str]) -> Case {
  var input = "", output = ""
  for id in ids {
    if not cases.contains(json.quote(id)) { panic("no photo has this id") }
    for pair in cases.lines().chunks(2) {
      if not pair[0].contains(json.quote(id)) { continue }
      input.add("{pair[0]}\n")
      output.add("{pair[1]}\n")
    }
  }

  Case { input, output }
}

fn expect_reports(cases: Str, ids: [Str], options: Str = "") {
  Case { input, output } = case_for(cases, ids)
  with_tool(() => {
    expect run_command(options, input) == CommandResult { stdout: output }
  })
}

test "each photo gets a report, and one for review isn't a failure" with scenarios {
  with_tool(() => {
    run = run_command(each("photos", "-", ""), input: examples)
    expect run.exit_code == 0 and run.stderr == ""
    [stairs, bare_wall] = run.stdout.lines() else panic("there should be two reports")
    expect stairs == stairs_report
    expect bare_wall.starts_with(`{"status":"review","id":"bare-wall",`)
    expect bare_wall.ends_with(`"vanishing_points":[],"reason":"too_few_verticals"}`)
  })
}

test "README.md shows the examples in full, with their real reports" with scenarios {
  input = each(examples, attic)
  with_tool(() => {
    reports = run_command("", input).stdout.lines()
    expect reports.size == 2
    for line in input.lines() + reports { expect readme.contains("\n    {line}\n") }
  })
}

test "a bad line is reported in its place, and doesn't affect the others" with scenarios {
  stairs = examples.lines()[0]
  invalid = `{"id":"a","status":"invalid","line":3,"problem":"\"width\": is needed"}`
  with_tool(() => {
    expect run_command("", input: "{stairs}\r\n \n\{\"id\":\"a\"}\n{stairs}") == CommandResult {
      exit_code: 1,
      stdout: "{stairs_report}\n{invalid}\n{stairs_report}\n",
      stderr: "upright: line 3: \"width\": is needed\n",
    }
  })
}

fn empty_report(id: Str, width: Int = 40, height: Int = 30) -> Text {
  identity = "[[1.000000000000,0.000000000000,0.000000000000],"
    + "[0.000000000000,1.000000000000,0.000000000000],"
    + "[0.000000000000,0.000000000000,1.000000000000]]"
  `{"status":"review","id":"ID","transform":{"to_corrected":MATRIX,"to_original":MATRIX},`
      .replace("MATRIX", identity)
      .replace("ID", id)
    + `"crop":{"left":0,"top":0,"right":`
    + "{width}"
    + `,"bottom":`
    + "{height}"
    + "},"
    + `"vanishing_points":[],"reason":"too_few_verticals"}`
}

test "an id with half a surrogate pair is invalid, and the batch goes on" with scenarios {
  lines = [
    `{"id":"caf\udce9.jpg","width":40,"height":30,"segments":[]}`,
    `{"id":"hall\ud83c","width":0,"height":30,"segments":[]}`,
    `{"id":"\ud83c\udfe0 caf\ufffd.jpg","width":40,"height":30,"note":"\udce9","segments":[]}`,
    `{"id":"shoots\\udce9.jpg","width":40.0,"height":30,"segments":[]}`,
  ]

  answers: List<Text> = [
    `{"status":"invalid","line":1,"problem":"\"id\": must be valid Unicode"}`,
    `{"status":"invalid","line":2,"problem":"\"id\": must be valid Unicode"}`,
    empty_report("\u{1f3e0} caf\u{fffd}.jpg"),
    empty_report(`shoots\\udce9.jpg`),
  ]

  with_tool(() => {
    expect run_command("", input: lines.join("\n")) == CommandResult {
      exit_code: 1,
      stdout: answers.join("\n") + "\n",
      stderr: "upright: line 1: \"id\": must be valid Unicode\n"
        + "upright: line 2: \"id\": must be valid Unicode\n",
    }
  })
}

test "each kind of invalid line says what's wrong, and a little overshoot is fine" with scenarios {
  lines = [
    `{"id":"in-mm","width":160,"height":120,"focal_px":16,"segments":[]}`,
    "",
    `{"id":"wide","width":100001,"height":120,"segments":[]}`,
    `{"id":7,"width":160,"height":120,"segments":[]}`,
    `{"id":"overshoot","width":160,"height":120,"segments":[[-4,-4,164,124]]}`,
    `{"id":"outside","width":160,"height":120,"segments":[[0,0,9,9],[0,0,164.5,9]]}`,
    `{"id":"empty","width":160,"height":120,"segments":[],"detector":"lsd"}`,
  ]

  answers: List<Text> = [
    `{"id":"in-mm","status":"invalid","line":1,"problem":"\"focal_px\": must be in pixels, `
      + `from 0.1 to 100 times the picture's diagonal"}`,
    `{"id":"wide","status":"invalid","line":3,"problem":"\"width\": must be 1 to 100000"}`,
    `{"status":"invalid","line":4,"problem":"\"id\": must be a string"}`,
    empty_report("overshoot", 160, 120),
    `{"id":"outside","status":"invalid","line":6,`
      + `"problem":"\"segments[1]\": is outside the picture"}`,
    empty_report("empty", 160, 120),
  ]

  with_tool(() => {
    run = run_command("", input: lines.join("\n") + "\n")
    expect run.exit_code == 1 and run.stdout == answers.join("\n") + "\n"
    expect run.stderr.contains("line 3")
  })
}

test "a named file is read in place of standard input, and may end in CR LF" with scenarios {
  tilted = case_for(refusal_cases, ["tilted"])
  with_tool(() => {
    scenarios.write_file("day.jsonl", tilted.input.replace("\n", "\r\n"))
    expect run_command("day.jsonl", input: `{"id":"empty","width":160,"height":120,"segments":[]}`)
      == CommandResult { stdout: tilted.output }
  })
}

test "verticals alone may lean by 15 degrees, or roll by 6" with scenarios {
  expect_reports(refusal_cases, ["tilted", "tilted-more", "rolled", "rolled-more"])
}

test "with a corner, they may lean by 20 degrees" with scenarios {
  expect_reports(refusal_cases, ["corner", "no-corner", "steep-corner"])
}

test "a photo that breaks two rules gets the earlier one's reason" with scenarios {
  expect_reports(refusal_cases, ["steep-and-outranked", "steep-with-a-rival", "radiator"])
}

test "three verticals can be enough, and --min-length leaves out a fourth" with scenarios {
  expect_reports(refusal_cases, ["three-doors"], "--min-verticals 3 --min-length 20")
}

test "a photo for review keeps its reason and its whole picture with --aspect" with scenarios {
  expect_reports(refusal_cases, ["four-doors", "tilted-more"], "--aspect 16:9")
}

// Only the roof makes a corner. The second has no focal length, and the third has no verticals.
test "a nearly level photo isn't tipped over to suit a mansard roof" with scenarios {
  expect_reports(roof_cases, [each("mansard", "side-mansard", "bare-mansard")])
}

test "a good room goes for review if its ceiling looks more upright than its walls" with scenarios {
  expect_reports(roof_cases, ["upright-slope"])
}

test "a room is straightened if nothing looks more upright than its walls" with scenarios {
  expect_reports(roof_cases, [each("steep-slope", "shallow-ceiling", "looking-down")])
}

test "ignoring the rafters settles an attic, if enough verticals are left" with scenarios {
  expect_reports(mark_cases, [each("no-rafters", "four-left")])
}

test "marking three of its walls' edges settles an attic that went for review" with scenarios {
  expect_reports(mark_cases, ["attic"])
}

test "wrong marks that agree are believed" with scenarios {
  with_tool(() => {
    printed = run_command("", input: attic.lines()[1].replace("[0,2,5]", "[6,9,13]")).stdout
    expect printed.contains(
      `"vanishing_points":[{"point":[20,960,1],"segments":[6,7,8,9,10,11,12,13]}`
    )
    expect printed.ends_with(`"vertical":0}` + "\n")
  })
}

test "three marks are enough, whatever --min-verticals says" with scenarios {
  expect_reports(mark_cases, ["bare"], "--min-verticals 8")
}

test "marks are believed up to a lean of 35 degrees" with scenarios {
  expect_reports(mark_cases, [each("stairwell", "steeper")])
}

test "only a corner with the marked vertical gives the focal length" with scenarios {
  expect_reports(mark_cases, [each("corner", "roof-corner")])
}

test "marks that disagree, are too few or are too close go for review" with scenarios {
  expect_reports(mark_cases, [each("rafter-marked", "two-lines", "one-door")])
}

test "--min-length applies to marks" with scenarios {
  expect_reports(
    mark_cases,
    [each("short-mark", "short-and-alone", "long-marks")],
    "--min-length 27",
  )
}

test "a wrong number comes after other problems, plumb's first, and then one in both lists"
    with scenarios {
  posts = `"segments":[[10,10,10,90],[80,10,80,90],[150,10,150,90]]`
  (fields, problem) = each(
    (`"ignore":[7],"plumb":[0,3,4],` + posts, `"plumb[1]": is not a segment`),
    (`"plumb":[0],"ignore":[0,3],` + posts, `"ignore[1]": is not a segment`),
    (`"plumb":[0,1],"ignore":[2,1,0],` + posts, `"ignore[1]": is also in "plumb"`),
    (`"plumb":[5],` + `"segments":[[0,0,900,0]]`, `"segments[0]": is outside the picture`),
  )

  with_tool(() => {
    expect run_command("", input: `{"id":"a","width":160,"height":120,` + fields + "}")
      == CommandResult {
        exit_code: 1,
        stdout: `{"id":"a","status":"invalid","line":1,"problem":` + json.quote(problem) + "}\n",
        stderr: "upright: line 1: {problem}\n",
      }
  })
}

test "without --aspect, a crop has the photo's own shape" with scenarios {
  expect_reports(shape_cases, ["lounge", "kitchen", "hall", "stairwell", "level", "tall"])
}

test "--aspect gives the largest and most central crop of its shape, and changes nothing else"
    with scenarios {
  (id, aspect, expected) = each(
    ("lounge", "16:9", Crop { left: 8, top: 19, right: 152, bottom: 100 }),
    ("kitchen", "16:9", Crop { left: 8, top: 19, right: 152, bottom: 100 }),
    ("lounge", "2048:1536", Crop { left: 10, top: 3, right: 154, bottom: 111 }),
    ("hall", "1:1", Crop { left: 22, top: 0, right: 138, bottom: 116 }),
    ("lounge", "1:1", Crop { left: 12, top: 0, right: 125, bottom: 113 }),
    ("stairwell", "4:5", Crop { left: 36, top: 8, right: 124, bottom: 118 }),
    ("level", "3:2", Crop { left: 0, top: 7, right: 159, bottom: 113 }),
    ("tall", "3:2", Crop { left: 0, top: 40, right: 120, bottom: 120 }),
  )

  plain = case_for(shape_cases, [id])
  (before, some(rest)) = plain.output.cut_text(`"crop":`) else panic("no crop")
  after = rest.cut('}').1 else panic("the crop has no end")
  with_tool(() => {
    expect run_command("--aspect {aspect}", input: plain.input)
      == CommandResult { stdout: "{before}\"crop\":{json.encode(expected)}{after}" }
  })
}

test "a photo that the shape doesn't fit is left unchanged, and sent for review" with scenarios {
  expected = empty_report("lounge", 160, 120)
    .replace("[]", `[{"point":[104,-470,1],"segments":[0,1,2,3,4,5]}]`)
    .replace("too_few_verticals", "no_crop")
  with_tool(() => {
    expect run_command("--aspect 191:100", input: case_for(shape_cases, ["lounge"]).input)
      == CommandResult { stdout: "{expected}\n" }
  })
}

test "a wrong --aspect exits with 2, and answers no photo" with scenarios {
  wrong = each("4:0", "1.5:1", "20000:10000", "-4:3", "16", "")
  with_tool(() => {
    run = run_command("--aspect {wrong}", input: case_for(shape_cases, ["lounge"]).input)
    expect run.exit_code == 2 and run.stdout == "" and run.stderr.contains("--aspect")
  })
}

test "a room whose verticals come in pieces isn't tipped over to suit its roof" with scenarios {
  expect_reports(wall_cases, ["mansard-in-pieces"])
}

test "five posts in pieces are enough, and four are listed but too few" with scenarios {
  expect_reports(wall_cases, [each("five-posts", "four-posts")])
}

test "clutter that hides a room's verticals doesn't tip it over" with scenarios {
  expect_reports(wall_cases, ["cluttered-mansard"])
}

test "a shot up a stairwell isn't straightened to the rails, with or without its focal length"
    with scenarios {
  expect_reports(wall_cases, [each("up-the-stairs", "no-lens")])
}

test "a room whose only corner is its gable's needs marks, or a corner of its own" with scenarios {
  expect_reports(wall_cases, [each("gable", "gable-marked", "gable-with-end-wall")])
}

test "furniture that's set at an angle doesn't hide the walls" with scenarios {
  expect_reports(wall_cases, ["rug-bed-and-sofa"])
}

fn line_of(room: Photo) -> Text {
  segments = room.segments.map(each => [each.from.x, each.from.y, each.to.x, each.to.y])
  focal = if room.focal_px is some(focal_px) { `"focal_px":` + "{focal_px}," } else { "" }
  size = `"width":` + "{room.frame.width}," + `"height":` + "{room.frame.height},"
  `{"id":"same",` + size + focal + `"segments":` + json.encode(segments) + "}"
}

type Entry = room(Kind, u8) | blank | nonsense
type Batch = List<Entry> where it.size <= 6

test "each photo gets the answer that it would get alone, whatever else is in the batch" (
  batch: Batch,
) with scenarios {
  set_time_limit(120s)
  lines = batch.map(entry => match entry {
    :room(kind, seed) => line_of(rooms.draw(kind, seed).photo)
    :blank => " "
    :nonsense => "nonsense"
  })

  with_tool(() => {
    // Blank lines keep each one's number, which an invalid line's answer has.
    var alone = ""
    for index, line in lines {
      alone.add(run_command("", input: "\n".repeat(index) + line).stdout)
    }

    together = run_command("", input: lines.join("\n"))
    expect together.stdout == alone
    expect alone.count("\n") == batch.count(entry => entry != :blank)
    expect alone.count(`"invalid"`) == batch.count(entry => entry == :nonsense)
    expect together.exit_code == if batch.has(:nonsense) { 1 } else { 0 }
  })
}

test "the options move the thresholds" with scenarios {
  with_tool(() => {
    // The stairs have six verticals, which are each 42% of the diagonal.
    for options in ["--min-verticals 6", "--min-length 42"] {
      expect run_command("photos {options}").stdout.starts_with(stairs_report)
    }

    for options in ["--min-verticals 7", "--min-length 43"] {
      expect run_command("photos {options}").stdout.starts_with(`{"status":"review"`)
    }
  })
}

test "a wrong option or a missing file exits with 2, and no input is fine" with scenarios {
  with_tool(() => {
    expect run_command("--min-length 0").exit_code == 2
    expect run_command("--min-verticals 2").exit_code == 2
    for name in ["x", "missing.jsonl"] {
      expect run_command(name)
        == CommandResult { exit_code: 2, stderr: "upright: \"{name}\": no such file or folder\n" }
    }

    expect run_command("") == CommandResult {}
  })
}
