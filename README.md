# upright

Estimates how to straighten room photos. From the edge segments that were already detected in a
picture, it finds vanishing points by random sample consensus, tells the vertical one from stair
rails and sloped ceilings, and reports the camera's tilt and roll, a transform and a crop.

    stet build
    tmp/main examples/photos.jsonl
    tmp/main --min-length 3 --min-verticals 8 < examples/photos.jsonl

`--min-length` ignores segments under that percentage of the picture's diagonal (2 by default).
`--min-verticals` sends a photo for review if fewer separate lines agree (5 by default).

It exits with 0 even if photos need review, with 1 if a line was invalid, and with 2 for a wrong
option or unreadable input. 5,000 photos of 300 segments take about 16 seconds.

## Input
Each line is one photo. A segment is `[x1, y1, x2, y2]`, in pixels from the top left corner.
`focal_px` is the focal length in pixels. It's optional, but the tilt is more reliable with it.

    {"id":"stairs","width":800,"height":600,"focal_px":500,"segments":[[40,500,76,80],[160,500,184,80]]}

## Output
Each photo gets one line of JSON, in the same order.

| Field | Meaning |
|-|-|
| `id`, `status` | The status is `straightened`, `review` or `invalid`. |
| `transform` | `to_corrected` and its inverse `to_original`, each a 3×3 matrix by rows. Multiply it by the column (x, y, 1), and divide by the third part. The corrected picture has a canvas of the original's size. |
| `crop` | `left`, `top`, `right` and `bottom` in the corrected picture. It's `right - left` pixels wide, and is the largest with the photo's proportions, rounded inward. |
| `vanishing_points` | Each has a `point`, which is `[x, y, 1]` in the original or `[dx, dy, 0]` at infinity, and the `segments` that support it, counted from 0. |

A straightened photo also has these:

| Field | Meaning |
|-|-|
| `vertical` | Which vanishing point is the vertical, counted from 0. Its segments support the transform. |
| `tilt_degrees`, `roll_degrees` | Positive if the camera pointed up, or was turned clockwise as the photographer saw it. |
| `focal_px`, `focal_source` | The focal length was `given`, `estimated` from the room's right angles, or `assumed`. If it's wrong, the walls still stand straight, but the tilt and the picture's height are off. |

A photo for review has identity matrices, the whole picture as its crop, and a `reason`:

| Reason | Meaning |
|-|-|
| `too_few_verticals` | Too few agree, or no more than clutter could explain. |
| `verticals_too_close` | They're bunched in a narrow strip. |
| `rests_on_one_line` | Leaving out one of them changes the answer. |
| `ambiguous_vertical` | Another direction could as well be the vertical. |
| `leans_too_far` | It's a deliberate angle, or a steep ceiling. |
| `no_crop` | The picture is too small to crop. |

An invalid line has just its `line` number, the `problem`, and its `id` if that could be read.

## What's proved and what's tested
These are proved of every report that's made:
- No segment supports two vanishing points or is listed twice, and one under the least length
  supports none.
- The crop has whole-pixel corners, isn't empty and is on the canvas, and `to_original` takes every
  point of it to a point inside the photo. A straightened photo's four crop corners are checked on
  every call, in exact arithmetic on the matrix's printed digits. The proof shows that this is enough.
- A straightened photo's vertical lists at least `--min-verticals` segments. Any other photo is sent
  for review, with identity matrices and nothing cropped.

The rest is only tested, mostly on simulated rooms and never on real photos: measuring lengths, that
the listed segments aim at their point, that a good photo gets straightened, the choice of the
vertical, the tilt and roll (to half a degree), the focal length, that the two matrices undo each
other, that the crop is the largest, reading and printing JSON, and that odd input causes no crash.
