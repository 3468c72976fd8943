# upright

upright works out how to make the walls stand straight in room photos. It's for a property photography
service, which handles thousands of photos a day and can't have leaning walls in a listing.

It doesn't open pictures. You give it the straight edges, or *segments*, that a line detector found in each
photo. It looks for *vanishing points*, where parallel edges appear to meet, and tells the walls' point from
those of stair rails and sloped ceilings. Then it reports the camera's tilt and roll, a transform that undoes
them, and a crop. If it isn't sure, it leaves the photo unchanged and sends it for review by a person.

- [An example](#an-example) and [applying a report](#applying-a-report) are enough to start.
- [Running it](#running-it), [input](#input) and [output](#output) give the details.
- [What's proved and what's tested](#whats-proved-and-whats-tested) and [limits](#limits) say how far to
  trust it.
- [Why a photo goes for review](#why-a-photo-goes-for-review) and [settling a photo](#settling-a-photo)
  are for reviewers.

## An example
examples/photos.jsonl has two photos, one on each line. The first has six upright edges, seven stair rails
and one very short edge. The second has only two edges.

    {"id":"stairs","width":800,"height":600,"focal_px":500,"segments":[[40,500,76,80],[160,500,184,80],[300,500,310,80],[520,500,508,80],[640,500,616,80],[770,500,733,80],[100,560,500,280],[100,520,500,240],[100,480,500,200],[100,440,500,160],[100,400,500,120],[100,360,500,80],[100,320,500,40],[400,300,400,310]]}
    {"id":"bare-wall","width":800,"height":600,"segments":[[40,500,76,80],[160,500,184,80]]}

From the top of this project, build the program and run it on that file:

    stet build
    tmp/main examples/photos.jsonl

It prints one report for each photo:

    {"status":"straightened","id":"stairs","transform":{"to_corrected":[[1.000000000000,0.100000000000,-30.000000000000],[0.000000000000,1.082782218537,-24.834665561196],[0.000000000000,0.000250000000,0.925000000000]],"to_original":[[1.000000000000,-0.099227787671,29.768336301410],[0.000000000000,0.917857035960,24.642889211957],[0.000000000000,-0.000248069469,1.074420840754]]},"crop":{"left":26,"top":0,"right":774,"bottom":561},"vanishing_points":[{"point":[0.819232,-0.573462,0],"segments":[6,7,8,9,10,11,12]},{"point":[400,-3700,1],"segments":[0,1,2,3,4,5]}],"tilt_degrees":7.13,"roll_degrees":0,"focal_px":500,"focal_source":"given","vertical":1}
    {"status":"review","id":"bare-wall","transform":{"to_corrected":[[1.000000000000,0.000000000000,0.000000000000],[0.000000000000,1.000000000000,0.000000000000],[0.000000000000,0.000000000000,1.000000000000]],"to_original":[[1.000000000000,0.000000000000,0.000000000000],[0.000000000000,1.000000000000,0.000000000000],[0.000000000000,0.000000000000,1.000000000000]]},"crop":{"left":0,"top":0,"right":800,"bottom":600},"vanishing_points":[],"reason":"too_few_verticals"}

The first photo is straightened. Its `vertical` is point 1, which segments 0 to 5 support, so the rails
weren't taken for the walls. The camera pointed up by 7.13°. The second photo goes for review, because two
edges are too few.

## Applying a report
Look at `status` first, since only a `straightened` photo is ready to use. Then use any image library:

1. Warp the photo onto a canvas of the same width and height, with a perspective transform. The matrix
   `to_corrected` takes a place in the photo to its place on the canvas. If your library asks where each
   place on the canvas comes from, give it `to_original`.
2. Cut the `crop` out of that canvas. Keep the columns from `left` to `right - 1`, and the rows from `top`
   to `bottom - 1`. For the stairs, that leaves 748×561 pixels, with no blank area.

Each matrix is given by rows. To apply one by hand, multiply it by the column (x, y, 1), and divide by the
third part. The stairs' first segment starts at (40, 500), which gives (60, 516.56, 1.05), and so lands at
(57.1, 492.0). Its other end, (76, 80), lands at (57.1, 65.4), which is straight above.

Places are measured from the picture's top left corner, so the first pixel's center is (0.5, 0.5). If your
library puts that center at (0, 0), add 0.5 to x and y before the matrix, and take it off afterward.

Only the tilt and the roll are undone, so a wall that was shot at an angle stays at that angle.

## Running it
The program reads the file that you name, or else standard input.

    tmp/main --min-length 3 --min-verticals 6 < examples/photos.jsonl
    tmp/main --aspect 16:9 examples/photos.jsonl

- `--min-length` ignores segments under that percentage of the picture's diagonal (2 by default).
- `--min-verticals` sends a photo without marks for review if fewer separate lines agree (5 by default).
- `--aspect` [crops photos to a shape](#cropping-to-a-shape) in place of their own.

It exits with 0 even if photos need review, with 1 if a line was invalid, with 2 for a wrong option
or unreadable input, and with 101 if its output couldn't be written. 5,000 photos of 300 segments
take about 16 seconds, with or without `--aspect`.

## Input
Each line is one photo, as a JSON object with an `id`, a `width` and a `height` in pixels, and its
`segments`. A segment is `[x1, y1, x2, y2]`, in pixels from the top left corner. `focal_px` is the focal
length in pixels. It's optional, but with it the tilt is more reliable, and a steep ceiling is less likely
to pass for the walls.

A reviewer may add *marks* in `plumb`, and leave segments out with `ignore`, to
[settle a photo](#settling-a-photo).

## Output
Each photo gets one line of JSON, in the same order.

| Field | Meaning |
|-|-|
| `id`, `status` | The status is `straightened`, `review` or `invalid`. |
| `marked` | It's `true` if the photo has marks, and is otherwise left out. |
| `transform` | It has `to_corrected` and its inverse `to_original`, which are each a 3×3 matrix by rows. |
| `crop` | It has `left`, `top`, `right` and `bottom` in the corrected picture. It's the largest with the photo's proportions, rounded inward, or with the shape that `--aspect` gives. |
| `vanishing_points` | Each has a `point`, which is `[x, y, 1]` in the original or `[dx, dy, 0]` at infinity, and the `segments` that support it, counted from 0. There are at most 16, or 8 with marks. |

A straightened photo also has these:

| Field | Meaning |
|-|-|
| `vertical` | This says which vanishing point is the vertical, counted from 0. Its segments support the transform. |
| `tilt_degrees`, `roll_degrees` | They're positive if the camera pointed up, or was turned clockwise as the photographer saw it. |
| `focal_px`, `focal_source` | The focal length was `given`, `estimated` from the room's right angles, or `assumed`. If it's wrong, the walls still stand straight, but the tilt and the picture's height are off. |

A photo for review has identity matrices, the whole picture as its crop, and a `reason`:

| Reason | Meaning |
|-|-|
| `mark_too_short`, `marks_disagree` | Only a photo [with marks](#settling-a-photo) gets these. |
| `too_few_verticals` | Too few verticals agree, or no more than clutter could explain. |
| `verticals_too_close` | They're bunched in a narrow strip. |
| `rests_on_one_line` | Leaving out one of them changes the answer. |
| `ambiguous_vertical` | Another direction could as well be the vertical, even one with too few edges to be listed. |
| `leans_too_far` | It's a deliberate angle, a steep ceiling or rafters. |
| `no_crop` | The picture is too small to crop, or no crop of the `--aspect` shape fits. |

An invalid line has just its `line` number, the `problem`, and its `id` if that could be read.
An id with half a surrogate pair, such as `\udce9` from a Latin-1 file name, can't be. Its problem is
`"id": must be valid Unicode`, which comes before any in another field. A whole pair or a real U+FFFD
is fine, and so is half a pair in an unknown field.

## What's proved and what's tested
A proof covers every input, while a test covers only the inputs that it tries. `stet prove` checks the proofs,
and `stet test --scripts` runs the tests. These are proved of every report that's made:
- No segment supports two vanishing points or is listed twice, and one that's ignored or under the
  least length supports none. Each listed segment aims at its point.
- The crop has whole-pixel corners, isn't empty, is on the canvas and shows no blank area, whichever of
  the two printed matrices you use. Without `--aspect`, a straightened photo's four crop corners are
  checked on every call, and the proof shows that this is enough.
- A photo that's straightened with `--aspect` has a crop of exactly that shape, and nothing else in its
  report changes. No other crop of the shape that fits is larger, or is as large and better placed.
  The option sends a photo for review only if none fits. This relies on the transform not mirroring
  the picture, which is checked on every call.
- A straightened photo's matrices, tilt and roll are worked out from its vertical's point. Any other
  photo is sent for review, with identity matrices and nothing cropped.
- A photo without marks is straightened only if its vertical lists at least `--min-verticals` segments
  that lie on separate lines, and its listed points show no more upright direction. If any of them make
  a corner, its vertical is in one. The other [rules for review](#why-a-photo-goes-for-review) are only
  tested, and so are finding the points and noticing faint edges. If both of those miss the walls, a roof
  can win though it leans more.
- If a photo with marks is straightened, its vertical is listed first, every mark supports it, and three
  of them lie on separate lines. That they all aim at it is checked on every call. If it goes for review,
  it lists no points. A report is `marked` just when its photo has marks.
- Answering a line of input prints exactly once. A photo's report depends only on its line and the
  options.

Those proofs use the program's own geometry, and its vanishing points before they're rounded for
printing. These are only tested:
- The geometry agrees with a separate version on lengths, leans and angles, and on what counts as aiming at
  a point or as one line. The matrices stand the vertical upright.
- The focal length is right, and so are the tilt and roll (to 0.75°, in rooms with 20 verticals and
  `focal_px`).
- The two matrices undo each other, to a thousandth of a pixel or so, and 0.2 at the largest size.
- A crop without `--aspect` has the photo's own proportions and is the largest, to within 3 pixels.
- The options are read and passed on, and JSON is read and printed correctly, including `plumb` and `ignore`.
- An id comes back exactly as it was given, every photo is answered and in order, and odd input causes no
  crash.
- A point is found whenever a photo's marks all aim at one. It fits them closely, no other segment moves it,
  and a review gives the right reason, apart from the [limits](#a-misleading-answer) below.
- Where an ignored segment lies makes no difference.

Nothing proves that a good photo gets straightened, or that the chosen vertical is the walls', and
sometimes it isn't. Both are measured on simulated rooms, and never on real photos. test/survey.stet
fails if the rates grow too high. The rooms below were drawn from other seeds, and half of them give
`focal_px`. Each room starts with up to 30 *strays*, which are edges that run in no particular direction.
The verticals are often bunched or out of sight, and each is one whole segment unless the table says
otherwise.

| Rooms | Verticals | Sent for review | Straightened, but the walls lean by 2° or more |
|-|-|-|-|
| Plain | 6 to 25 | 12% | 6 of 10,000 |
| A stair along a side wall | 6 to 25 | 15% | 3 of 10,000 |
| 400 more short strays | 25 | 3% | 1 of 1,000 |
| A slope of 25° to 80° | 0 to 25 | 35% | 47 of 10,000 |
| Rafters of 70° to 80° from a side wall | 6 to 15 | 37% | 12 of 10,000 |
| The same rafters | 0 to 4 | 99% | 71 of 10,000 |
| A mansard roof of 55° to 80°, over two clear walls | 15 to 25 | 36% | 1 of 10,000 |
| The same roof | 5 to 10 | 64% | 39 of 10,000 |
| The same roof | 0 | 96% | 363 of 10,000 |
| The same roof, with level edges only along its ridge | 15 to 25 | 84% | 274 of 10,000 |
| Facing a wall, under a slope of 55° to 80° | 15 to 25 | 29% | 5 of 10,000 |
| The same slope | 5 to 10 | 55% | 172 of 10,000 |
| Plain, with each vertical in 2 to 8 noisy pieces | 5 to 7 | 50% | 0 of 10,000 |
| Such pieces, nearly level, under a ridge-only mansard of 70° to 80° | 5 to 7 | 96% | 7 of 10,000 |
| That roof, with whole verticals and 15 more strays | 5 to 8 | 90% | 695 of 10,000 |
| A shot 25° to 45° up a stairwell | 8 to 25 | 92% | 827 of 10,000 |
| Three to six things set at an angle | 6 to 14 | 29% | 14 of 10,000 |

These pictures are 1920×1080 or larger. At 1024×768 or less, with a detector that's off by 0.5 to 1
pixel, about a third of plain rooms go for review, and up to 1 in 100 lean.

test/marked.stet marks the four longest plumb edges in 3,000 rooms with rafters, a mansard roof or a faced
slope. Of those, 2% still go for review, and 5 lean.

## Why a photo goes for review
The likeliest vertical is a listed point that leans by at most 35°. One that's *confirmed* is preferred,
and then the one that leans least. A point is confirmed if it makes a *corner* with two other listed points,
which means that all three are within 3° of square. With or without marks, angles are measured through
the photo's one focal length, whether that's given, estimated or assumed. Only a rival corner is sought
through others too, and NOTES.md gives the exact limits for each kind of rival.

A photo without marks gets the reason of the first rule below that applies.

| Rule | It applies if | Reason |
|-|-|-|
| Too few | There's no likeliest vertical, or it has fewer separate lines than `--min-verticals`. | `too_few_verticals` |
| Too close | Its lines span under a tenth of the diagonal. Of five or more, the outer two aren't counted. | `verticals_too_close` |
| One line | Leaving out one of its lines moves it by over 1°. | `rests_on_one_line` |
| Close fit | A point 1.5° to 8° from it fits the nearby lines about as well. | `ambiguous_vertical` |
| Plain rival | It isn't confirmed, and another direction is about as upright. | `ambiguous_vertical` |
| Too far | It leans by over 20°. If it isn't confirmed, the limit is 15°, or 6° of roll. | `leans_too_far` |
| Rival corner | It's confirmed, but so is another point that's about as upright, as under a mansard roof. | `ambiguous_vertical` |
| Left out of a corner | It isn't confirmed, and three other listed points make a corner. | `ambiguous_vertical` |
| More upright direction | Another direction is over 5° from it and leans less. An equal lean isn't less. | `ambiguous_vertical` |
| Faint rival | Edges that are too faint to be listed show a plain rival, a rival corner or a more upright direction. | `ambiguous_vertical` |
| No crop | The picture is too small to crop, or no crop of the `--aspect` shape fits. | `no_crop` |

Each listed point is a direction, and so is the one that's square to any two of them that are within 3° of
square to each other. Even a confirmed vertical loses to a more upright direction, so a good room goes for
review if its ceiling looks more upright than its walls. The rule on being left out of a corner keeps the
rails from being stood upright in a shot up a stairwell, but a good gabled room may need marks.

## Settling a photo
A reviewer who can see which edges are the walls' can add two fields to the line, and run it again.
`plumb` marks segments that are truly vertical, and `ignore` leaves segments out. Each lists them by
number, from 0. Order and repeats don't matter, and `null` or `[]` is the same as no field. Any other
value makes the line invalid, and so does a segment that's in both lists.

`tmp/main examples/attic.jsonl` answers one attic twice. Here is each line of that file, and its report.
At first the rafters could be the walls:

    {"id":"attic","width":160,"height":120,"focal_px":100,"segments":[[6,110,15.8,52],[24,100,30.8,51.55],[92,112,93.26,50.89],[112,104,111.32,55.21],[132,110,129.06,49.1],[152,112,146.96,50.89],[4,2,5.2,73.85],[17,4,17.225,75.7],[30,2,29.25,73.85],[98,4,92.15,75.7],[112,2,105.1,73.85],[126,4,118.05,75.7],[140,2,131,73.85],[154,4,143.95,75.7],[60,100,60.22,97.15]]}
    {"status":"review","id":"attic","transform":{"to_corrected":[[1.000000000000,0.000000000000,0.000000000000],[0.000000000000,1.000000000000,0.000000000000],[0.000000000000,0.000000000000,1.000000000000]],"to_original":[[1.000000000000,0.000000000000,0.000000000000],[0.000000000000,1.000000000000,0.000000000000],[0.000000000000,0.000000000000,1.000000000000]]},"crop":{"left":0,"top":0,"right":160,"bottom":120},"vanishing_points":[{"point":[20,960,1],"segments":[6,7,8,9,10,11,12,13]},{"point":[104,-470,1],"segments":[0,1,2,3,4,5]}],"reason":"ambiguous_vertical"}

With three of the walls' edges marked, it's straightened:

    {"id":"attic","width":160,"height":120,"focal_px":100,"plumb":[0,2,5],"segments":[[6,110,15.8,52],[24,100,30.8,51.55],[92,112,93.26,50.89],[112,104,111.32,55.21],[132,110,129.06,49.1],[152,112,146.96,50.89],[4,2,5.2,73.85],[17,4,17.225,75.7],[30,2,29.25,73.85],[98,4,92.15,75.7],[112,2,105.1,73.85],[126,4,118.05,75.7],[140,2,131,73.85],[154,4,143.95,75.7],[60,100,60.22,97.15]]}
    {"status":"straightened","id":"attic","marked":true,"transform":{"to_corrected":[[0.992155112732,0.195871174916,-11.124679513558],[-0.051149100284,1.129542631264,-3.680629853137],[-0.000085264818,0.001882931404,0.893845301198]],"to_original":[[0.998976298198,-0.192633554699,11.639909426163],[0.045236662560,0.870555487584,4.147737740173],[0.000000000000,-0.001852245718,1.111134743096]]},"crop":{"left":10,"top":0,"right":154,"bottom":109},"vanishing_points":[{"point":[104,-470,1],"segments":[0,1,2,3,4,5]},{"point":[20,960,1],"segments":[6,7,8,9,10,11,12,13]}],"tilt_degrees":10.67,"roll_degrees":-2.59,"focal_px":100,"focal_source":"given","vertical":0}

Leaving out the rafters, with `"ignore":[6,7,8,9,10,11,12,13]`, would settle it too. An ignored segment
is treated like a very short one, and without marks all the usual rules still apply.

The marks alone set the vertical. They outrank a more upright direction, a rival corner and any clutter,
so **wrong marks that agree are believed**: mark three rafters, and it's the rafters that stand straight.
Their point is listed first, with every segment that aims at it and is neither ignored nor very short.
Up to seven more follow. Without `focal_px`, only a corner that includes it can give the focal length.

A photo with marks goes for review only for the first of these that applies, and then lists no points:

| Reason | Meaning |
|-|-|
| `mark_too_short` | A mark is under the least length. |
| `marks_disagree` | There's no point that they all aim at, within 1.5°. A listed point's segments always agree. |
| `too_few_verticals` | They lie on fewer than three separate lines, whatever `--min-verticals` says. |
| `verticals_too_close` | They span under a tenth of the diagonal. |
| `leans_too_far` | Their direction leans over 35°. |
| `no_crop` | The picture is too small to crop, or no crop of the `--aspect` shape fits. |

## Cropping to a shape
`--aspect W:H` gives crops that are ready for a listing site. W and H are whole numbers from 1 to 10000.
It's width to height, even for a tall photo, and `1920:1080` is the same as `16:9`.

The shape is exact, so at 16:9 the width is a whole multiple of 16, and the height is the same multiple
of 9. The crop is the largest of that shape that fits. If it fits in several places, it's the one whose
center is nearest the canvas's, then the highest, and then the leftmost.

Nothing else in the report changes, with or without marks, unless no crop of the shape fits. Then the
photo goes for review with `no_crop`. A photo that goes for review without the option gets the same
report with it, so its crop is the whole picture and needn't have the shape. That includes a sliver with no
crop of its own proportions, even if one of the given shape would fit.

## Limits
### The walls still lean
- A roof that looks more upright than the walls can still pass for them, even if there are clear
  verticals. In the simulated rooms, that left the walls leaning by up to 32°.
- With under five verticals, or heavy clutter, a roof can win though it leans more than the walls. They've
  been left leaning by 12° under bare rafters, and by 26° among 100 strays. A few dozen strays can be
  enough, if there are only five or six verticals or other points take some of them.
- Without `focal_px`, a steep slope that the camera faces can pass for the walls. Of such rooms with
  no verticals, 18% lean without it, and 4% with it.
- A shot of the floor or ceiling, or a steep one that shows no corner, can be wrongly straightened. In the
  simulated stairwells, the walls were left leaning by up to 58°.
- Wrong marks that agree are believed.
- Hundreds of strays can pull a few verticals off, by 10° in one room.
- A few bunched verticals, with a rail or strays that happen to agree, can leave the walls leaning by
  2° to 8°.
- Curtains or a leaning mirror can leave the walls leaning by several degrees.
- Even with 20 verticals, noise or strays leave about 6 cluttered rooms in 100,000 leaning by just over
  half a degree. About 1 in 100,000 leans by over 0.75°, which is the most that their test allows.

### A good photo goes for review
- Over six things set at an angle can use up the 16 points, and cause `too_few_verticals`.
- Short, noisy pieces, duplicated segments or hundreds of noisy verticals can cause a needless review.
- So, rarely, can clutter that happens to make a corner with a slope, to hint at a more upright direction,
  or to give a listed point that leans less than the walls' point, which can cause `too_few_verticals`.
- A mark of exactly the least length can get `mark_too_short` through rounding, as one from y = 28.2 to
  128.2 does at 4000×3000.

### A misleading answer
- Without `focal_px`, a stair can set the estimated lens. The walls then stand straight, but the
  reported tilt is off by up to 9°.
- Level edges that are marked by mistake can get `verticals_too_close` in place of `leans_too_far`.
- An invalid line can lose its id if another field is repeated.

### An awkward crop
- The largest `--aspect` crop can lie far off center, for next to no gain.
