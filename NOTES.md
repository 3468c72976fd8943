# Notes

## Rules that must always hold
1. No segment supports two vanishing points.
2. A very short segment supports nothing. Nor does an ignored one, and where that lies in the picture
   makes no difference.
3. The crop has whole-pixel corners, and shows no blank area from outside the corrected picture.
4. A photo with too few agreeing verticals is left unchanged and sent for review. If it has marks,
   only they count, and three separate lines are enough.
5. In a straightened photo it's the walls that stand straight, not a stair rail or a sloped ceiling.
   The only exceptions are the limits that README.md states, such as wrong marks that agree.
6. Every photo gets one answer, which is the same on every run and whatever else is in the batch.
7. No photo without marks is straightened if its listed points speak against its vertical, by showing a more
   upright direction or by making a corner while the vertical is in none. README.md defines both.
8. An id in an answer is exactly the id that its line gave.
9. If a photo with marks is straightened, every marked segment supports its vertical.
10. A photo that's cropped to a shape has exactly that shape, and is never a pixel off. If a crop of the
    shape fits, `--aspect` changes nothing else in the report.

## Other rules

### Input
- A line is invalid if a side is over 100,000 pixels, if `focal_px` isn't 0.1 to 100 times the
  diagonal, or if a segment ends more than 2% of the diagonal outside the picture, even an ignored one.
- Blank lines and unknown fields are skipped, and ids needn't be unique.
- A line that isn't JSON, or whose id is repeated or isn't a string, gets its usual problem, even if
  the id has half a surrogate pair.
- In `plumb` and `ignore`, 2.0 is segment 2. A negative number or a fraction gets the same problem as a
  number past the last segment. A value of another type is refused as it is in any field.

### Vanishing points and the lens
- A segment supports the first vanishing point found that it aims at within 1.5°. That goes for a stray
  that happens to agree too, so a floorboard can be the fifth vertical.
- There are 8 searches for a point. Without marks they go on, to at most 16, until three in a row have
  found only what luck could give. A point that's dropped still uses up its search.
- A point that luck could explain is dropped, unless it's the marks', and its segments support nothing. So a
  cluttered photo may need more verticals than `--min-verticals`, though fewer if they're long or aim
  precisely. Before it's dropped, it's judged again without the edges that belong to a later listed point.
- The pieces of one straight edge count as one vertical, and so do short edges that could be.
  A segment's ends are taken to be off by about 1/4,000 of the diagonal, and by at least half a pixel.
- The marks' point is the usual fit to the marks, if they all aim at that. Otherwise it's the best by least
  squares of the points that they do all aim at, where a longer mark counts for more.
- The lens is taken to have no distortion, and its axis to pass through the picture's center.
- With no `focal_px`, if several corners give different focal lengths, the most upright wins, and then the
  most usual lens. If none gives one, it's taken as half the diagonal.

### Review
- A rival is over 5° from the vertical, and sends a photo without marks for review even if it would have
  come out right. It counts unless the vertical leans 10° less than it does. Even then, a plain rival
  counts if it leans under 15°, and a rival corner if it leans under 20°. With no `focal_px`, a corner
  through any lens of about 10 mm to 54 mm counts. Faint edges can be either kind of rival. They're always
  one if their own direction is more upright, and it takes less evidence if it leans over 10° less.
- Rounding doesn't decide a tie. Leans within a billionth of a degree are equal, and marks that span exactly
  a tenth of the diagonal, or lean by exactly 35°, pass. But marks that agree with under a millionth of a
  degree to spare may be taken to disagree.

### Cropping to a shape
- W and H are written in digits alone, so `016:9` is fine, and `+16:9` and `16.0:9` are wrong. Their limit
  applies as they're written, so `20000:10000` is wrong too.
- A crop fits if it's inside the picture by both matrices, exactly as they're printed. It may touch the
  picture's edge, but a corner that's out by the last digit doesn't fit.
