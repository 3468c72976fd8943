# Reviews

## 2027-01-08, at 380c4d2

### Bugs, worst first
**1. A nearly level room is tipped over to suit its roof, if its verticals come in pieces.** This is the
first photo in test/roofs.jsonl, shot with a tilt of -3° and a roll of 1°. It keeps five of its verticals,
each cut in three, as segments 0 to 14.

    {"id":"mansard","width":4000,"height":3000,"focal_px":2000,"segments":[[385,970,373,766],[373,766,361,562],[361,562,349,358],[2255,2512,2253,2316],[2253,2316,2251,2120],[2251,2120,2249,1924],[1490,1833,1484,1634],[1484,1634,1478,1434],[1478,1434,1472,1235],[1977,2164,1973,1966],[1973,1966,1970,1768],[1970,1768,1966,1570],[2529,1503,2528,1302],[2528,1302,2528,1100],[2528,1100,2527,899],[0,1296,728,1299],[677,747,1345,816],[1218,701,1822,775],[1658,637,2210,718],[2302,2580,2777,2430],[2717,2756,3143,2585],[3430,2154,3771,2055],[349,1489,374,931],[3416,1540,3236,980],[1601,836,1542,323],[1970,1672,1887,1102],[2502,2944,2383,2290],[3035,889,2880,372],[3721,982,3521,459],[290,613,477,963],[851,342,908,755],[1447,271,1365,700],[2109,107,1873,574],[2830,1976,2427,2009],[3278,1470,2770,1620],[3841,986,3203,1249]]}

- Right: review as `ambiguous_vertical`, or else straightened to the walls, by rule 5 in NOTES.md.
  README.md's limits excuse a roof that looks more upright than the walls, but this one leans 16° to their
  3°. It does go for review if the five edges are whole, or if two pieces of each are ignored, with
  `"ignore":[1,2,4,5,7,8,10,11,13,14]`.
- Got: `straightened`, with a tilt of 13.33° and a roll of 8.71°, so the walls lean by 20°. The walls'
  point isn't listed.
- With a pixel of noise on the pieces' ends, 1,000 tries each gave that answer 868 times for five
  verticals in halves, 626 times for six in thirds, and 128 times for all seven in fifths. Whole edges
  never gave it.

**2. A room with enough verticals and no clutter gets `too_few_verticals`, if they come in pieces.** This
has five exactly plumb posts, 600 pixels apart and in 12 pieces each, and 20 exactly level edges:

    python3 -c 'import json; print(json.dumps({"id":"posts","width":4000,"height":3000,"focal_px":2000,"segments":[[500+600*i,300+200*j,500+600*i,480+200*j] for i in range(5) for j in range(12)]+[[1200,100+45*k,2200,100+45*k] for k in range(20)]}))' | tmp/main

- Right: `straightened`, with no tilt or roll. NOTES.md counts an edge's pieces as one vertical, so five
  agree. That's the answer if the posts are whole, or if all but the first piece of each are ignored.
- Got: review as `too_few_verticals`, with only the level edges' point listed.
- Of 1,000 drawn rooms with six verticals in eight pieces each, 40 level edges, the usual noise and no
  strays, 970 got that reason. With the same verticals whole, 7 did.

**3. A mark of exactly the least length can be called too short.** This one is slight.

    {"id":"exact","width":4000,"height":3000,"plumb":[0,1,2],"segments":[[500,28.2,500,128.2],[2000,28.2,2000,128.2],[3500,28.2,3500,128.2]]}

- Right: `straightened`, as it is with marks from 0 to 100. They're 100 pixels long, which is 2% of the
  diagonal, and README.md refuses only a mark that's under that.
- Got: review as `mark_too_short`.

### For the owner to decide
- **Should short, noisy pieces cost so many reviews?** Apart from bug 2, rooms with only eight long
  verticals, in 12 pieces each, went for review 844 times in 1,000, mostly as `rests_on_one_line` or
  `ambiguous_vertical`. With whole edges it was 3 times. No room in README.md's table has broken verticals.
- **Should a shot of the floor or ceiling be a stated limit?** Of 293 rooms with a tilt over 80°, 115 were
  straightened, and not sent for review. The edges alone may not tell those from a level shot.
- **Should marks that overrule a more upright direction get a warning?** Marking the rafters in
  examples/attic.jsonl gives a tilt of -6.33° in place of 10.67°, as README.md warns that it will.
- **A photo for review needn't have the `--aspect` shape,** as README.md says. An uploader that doesn't
  read `status` would send it whole. The open question in NOTES.md is real too: a 4000×3 sliver gets
  `no_crop` at 1:1.

### Tried, with nothing found
- `--aspect` at six shapes on about 1,300 straightened photos, up to 100,000 pixels a side, against a
  separate exact search. Every size and place matched, and nothing else in a report changed. Their tilt and
  roll were right, and no crop of a photo's own shape could have been 2 pixels larger each way.
- 2.6 million small photos, most of them marked, with shared ends, overlaps, misses of 1.5°, slivers and
  extreme lenses. None crashed or hung, and marks that were built to agree never got `marks_disagree`.
- About 70,000 drawn rooms, with stairs, duplicates, clutter, panoramas and wide or long lenses. They showed
  nothing beyond the above and README.md's limits. 12,000 exactly level photos kept the whole picture.
- 100,000 awkward marks in one photo, and a 300 MB line. Each took under a second.
- Byte order marks, CR LF, UTF-16, odd ids, repeated and nested fields, wrong options, a file cut short,
  a link, a folder, a full disk, reports piped back in, and reports appended to the file being read.
