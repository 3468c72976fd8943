# Notes

## Rules that must always hold
1. No segment supports two vanishing points.
2. A very short segment supports nothing. Nor does an ignored one, and where that lies in the picture
   makes no difference.
3. The crop has whole-pixel corners, and shows no blank area from outside the corrected picture.
4. A photo with too few agreeing verticals is left unchanged and sent for review. If it has marks,
   only they count, and three separate lines are enough.
5. In a straightened photo it's the walls that stand straight, not a stair rail or a sloped ceiling.
   The only exceptions are the limits that README.md states, such as wrong marks that agree.
6. Every photo gets one answer, which is the same on every run and whatever else is in the batch.
7. No photo without marks is straightened if its listed points show a more upright direction, as
   README.md defines it.
8. An id in an answer is exactly the id that its line gave.
9. If a photo with marks is straightened, every marked segment supports its vertical.
10. A photo that's cropped to a shape has exactly that shape, and is never a pixel off.
11. If a crop of the shape fits, `--aspect` changes nothing else in the report.
12. Without `--aspect`, every answer is as it was before there was such an option, except where a fix to
    finding the walls needs to change it. The owner's old cases keep theirs.
13. No photo without marks is straightened if its listed points make a corner and its vertical is in none.

## Other rules
- The lens is taken to have no distortion, and its axis to pass through the picture's center.
- Only tilt and roll are undone. A wall that was shot at an angle stays at that angle.
- A line is invalid if a side is over 100,000 pixels, if `focal_px` isn't 0.1 to 100 times the
  diagonal, or if a segment ends more than 2% of the diagonal outside the picture, even an ignored one.
- Blank lines and unknown fields are skipped, and ids needn't be unique.
- A line that isn't JSON, or whose id is repeated or isn't a string, gets its usual problem, even if
  the id has half a surrogate pair.
- A segment supports the first vanishing point found that it aims at within 1.5°.
- There are 8 searches for a point. Without marks they go on, to at most 16, until three in a row have
  found only what luck could give. A point that's dropped still uses up its search.
- A point that luck could explain is dropped, and its segments support nothing. So a cluttered photo
  may need more verticals than `--min-verticals`, though fewer if they're long or aim precisely.
  Before it's dropped, it's judged again without the edges that belong to a later listed point.
- The pieces of one straight edge count as one vertical, and so do short edges that could be.
  A segment's ends are taken to be off by about 1/4,000 of the diagonal, and by at least half a pixel.
- If several corners give different focal lengths, the most upright wins, and then the most usual lens.
- With no `focal_px` and no corner to estimate it from, it's taken as half the diagonal.

### Without marks
- A stray that happens to agree counts as a vertical, so a floorboard can be the fifth.
- A lean of up to 20° is corrected if a corner of the room confirms the vertical. Otherwise the limit is
  15°, or 6° of roll.
- The verticals have to span a tenth of the diagonal, and leaving one out may move the answer by 1°.
- A vertical is ambiguous if a point 1.5° to 8° from it fits the nearby lines about as well.
- A vertical that no corner confirms has to lean 10° less than any rival, and have none that leans
  under 15°.
- One that a corner confirms has to lean 10° less than any rival that makes a corner too, as a mansard
  roof does, and have no such rival that leans under 20°. With no `focal_px`, a corner through any lens
  of about 10 mm to 54 mm counts. The room goes for review even if it would have come out right.
- Edges that are too few to be listed as a vanishing point can still be either kind of rival. They're
  always one if their own direction is more upright, and it takes less if it leans over 10° less.
- A more upright direction, or a corner that leaves the vertical out, is the reason for review only if
  there's no other, apart from `no_crop`.
- Leans within a billionth of a degree are equal, so that rounding doesn't break a tie.
- A direction that leans over 35° isn't counted as vertical at all.

### Marking and ignoring
- In `plumb` and `ignore`, 2.0 is segment 2. A negative number or a fraction gets the same problem as a
  number past the last segment. A value of another type is refused as it is in any field.
- The marks' point is never dropped as luck.
- It's the usual fit to the marks, if they all aim at that. Otherwise it's the best by least squares of
  the points that they do all aim at, where a longer mark counts for more.
- Marks that agree with under a millionth of a degree to spare may be taken to disagree.
- Marks that span exactly a tenth of the diagonal, or lean by exactly 35°, pass however that's rounded.
- Their lean is measured through the photo's one focal length, whether given, estimated or assumed.

### Cropping to a shape
- W and H are written in digits alone, so `016:9` is fine, and `+16:9` and `16.0:9` are wrong. Their limit
  applies as they're written, so `20000:10000` is wrong too.
- A crop fits if it's inside the picture by both matrices, exactly as they're printed. It may touch the
  picture's edge, but a corner that's out by the last digit doesn't fit.
- A photo that goes for review without `--aspect` gets the same report with it. So a sliver with no crop
  of its own shape gets `no_crop`, even if one of the given shape would fit.
