# Notes

## Open questions
- The spec gives no formats. Photos come in as JSON Lines, and reports go out the same way.
- How short is "very short", and how few are "too few"? We chose under 2% of the picture's diagonal,
  and under 5 separate lines. Both are options, and neither has been tuned on real photos.
- What shape should the crop have? We keep the photo's own proportions, so that it fits the same
  slot in a listing.

## Rules that must always hold
1. No segment supports two vanishing points.
2. A very short segment supports nothing.
3. The crop has whole-pixel corners, and shows no blank area from outside the corrected picture.
4. A photo with too few agreeing verticals is left unchanged and sent for review.
5. In a straightened photo it's the walls that stand straight, not a stair rail or a sloped ceiling.
6. Every photo gets one answer, which is the same on every run and whatever else is in the batch.
