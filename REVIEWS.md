# Reviews

## 2027-01-08, at 380c4d2

### Bugs, worst first
**1. A nearly level room is tipped over to suit its roof, if its verticals come in pieces.** This is the
first photo in test/roofs.jsonl, shot with a tilt of -3° and a roll of 1°. It keeps five of its verticals,
each cut in three, as segments 0 to 14.

    {"id":"mansard","width":4000,"height":3000,"focal_px":2000,"segments":[[385,970,373,766],[373,766,361,562],[361,562,349,358],[2255,2512,2253,2316],[2253,2316,2251,2120],[2251,2120,2249,1924],[1490,1833,1484,1634],[1484,1634,1478,1434],[1478,1434,1472,1235],[1977,2164,1973,1966],[1973,1966,1970,1768],[1970,1768,1966,1570],[2529,1503,2528,1302],[2528,1302,2528,1100],[2528,1100,2527,899],[0,1296,728,1299],[677,747,1345,816],[1218,701,1822,775],[1658,637,2210,718],[2302,2580,2777,2430],[2717,2756,3143,2585],[3430,2154,3771,2055],[349,1489,374,931],[3416,1540,3236,980],[1601,836,1542,323],[1970,1672,1887,1102],[2502,2944,2383,2290],[3035,889,2880,372],[3721,982,3521,459],[290,613,477,963],[851,342,908,755],[1447,271,1365,700],[2109,107,1873,574],[2830,1976,2427,2009],[3278,1470,2770,1620],[3841,986,3203,1249]]}

- Right: review as `ambiguous_vertical`, or else straightened to the walls, by rule 5 in NOTES.md.
  README.md's limits excuse a roof that looks more upright than the walls, but this one leans 16° to their
  3°. It does go for review if the five edges are whole, or if two pieces of each are ignored, with
  `"ignore":[1,2,4,5,7,8,10,11,13,14]`.
- Got: `straightened`, with a tilt of 13.33° and a roll of 8.71°, so the walls lean by 20°. The walls'
  point isn't listed.
- With a pixel of noise on the pieces' ends, 1,000 tries each gave that answer 868 times for five
  verticals in halves, 626 times for six in thirds, and 128 times for all seven in fifths. Whole edges
  never gave it.

**2. A room with enough verticals and no clutter gets `too_few_verticals`, if they come in pieces.** This
has five exactly plumb posts, 600 pixels apart and in 12 pieces each, and 20 exactly level edges:

    python3 -c 'import json; print(json.dumps({"id":"posts","width":4000,"height":3000,"focal_px":2000,"segments":[[500+600*i,300+200*j,500+600*i,480+200*j] for i in range(5) for j in range(12)]+[[1200,100+45*k,2200,100+45*k] for k in range(20)]}))' | tmp/main

- Right: `straightened`, with no tilt or roll. NOTES.md counts an edge's pieces as one vertical, so five
  agree. That's the answer if the posts are whole, or if all but the first piece of each are ignored.
- Got: review as `too_few_verticals`, with only the level edges' point listed.
- Of 1,000 drawn rooms with six verticals in eight pieces each, 40 level edges, the usual noise and no
  strays, 970 got that reason. With the same verticals whole, 7 did.

**3. A mark of exactly the least length can be called too short.** This one is slight.

    {"id":"exact","width":4000,"height":3000,"plumb":[0,1,2],"segments":[[500,28.2,500,128.2],[2000,28.2,2000,128.2],[3500,28.2,3500,128.2]]}

- Right: `straightened`, as it is with marks from 0 to 100. They're 100 pixels long, which is 2% of the
  diagonal, and README.md refuses only a mark that's under that.
- Got: review as `mark_too_short`.

### For the owner to decide
- **Should short, noisy pieces cost so many reviews?** Apart from bug 2, rooms with only eight long
  verticals, in 12 pieces each, went for review 844 times in 1,000, mostly as `rests_on_one_line` or
  `ambiguous_vertical`. With whole edges it was 3 times. No room in README.md's table has broken verticals.
- **Should a shot of the floor or ceiling be a stated limit?** Of 293 rooms with a tilt over 80°, 115 were
  straightened, and not sent for review. The edges alone may not tell those from a level shot.
- **Should marks that overrule a more upright direction get a warning?** Marking the rafters in
  examples/attic.jsonl gives a tilt of -6.33° in place of 10.67°, as README.md warns that it will.
- **A photo for review needn't have the `--aspect` shape,** as README.md says. An uploader that doesn't
  read `status` would send it whole. The open question in NOTES.md is real too: a 4000×3 sliver gets
  `no_crop` at 1:1.

### Tried, with nothing found
- `--aspect` at six shapes on about 1,300 straightened photos, up to 100,000 pixels a side, against a
  separate exact search. Every size and place matched, and nothing else in a report changed. Their tilt and
  roll were right, and no crop of a photo's own shape could have been 2 pixels larger each way.
- 2.6 million small photos, most of them marked, with shared ends, overlaps, misses of 1.5°, slivers and
  extreme lenses. None crashed or hung, and marks that were built to agree never got `marks_disagree`.
- About 70,000 drawn rooms, with stairs, duplicates, clutter, panoramas and wide or long lenses. They showed
  nothing beyond the above and README.md's limits. 12,000 exactly level photos kept the whole picture.
- 100,000 awkward marks in one photo, and a 300 MB line. Each took under a second.
- Byte order marks, CR LF, UTF-16, odd ids, repeated and nested fields, wrong options, a file cut short,
  a link, a folder, a full disk, reports piped back in, and reports appended to the file being read.

## 2027-01-08, at 4b2e50c
The code is as it was for the review above, so its bugs are still open. Every edge below is whole.

### Bugs, worst first
**1. A nearly level room is tipped over to suit its roof, if it has some clutter.** This mansard room was
shot with a tilt of -2° and no roll. Segments 0 to 5 are six long, exact verticals, spread across the
picture. 6 to 11 are level and run along the ridge, 12 to 24 are the roof's two pitches, and 25 to 39 are
strays.

    {"id":"ridge","width":4000,"height":3000,"focal_px":2000,"segments":[[227,502,243,1030],[1392,1252,1397,1779],[2000,830,2000,1644],[2007,36,2007,783],[3068,1701,3053,2475],[3472,2219,3454,2902],[68,576,697,1114],[930,2546,1033,1707],[3567,2894,3136,2641],[1435,67,1304,551],[1549,391,1303,921],[40,155,740,1024],[1559,2154,1798,1208],[2287,2324,2462,1539],[3384,1110,3579,86],[1723,1901,1884,1254],[812,1856,1028,1098],[41,2955,333,1986],[451,1890,762,847],[1109,2187,599,2138],[2644,1384,2133,1198],[1169,2014,632,1943],[1576,2676,733,2676],[2483,1313,1928,1110],[1890,1540,1382,1407],[3389,2634,3126,2872],[2473,2111,1851,1913],[2108,1982,2042,2422],[2319,1374,1889,1406],[1478,1638,2217,1645],[872,2085,538,1652],[2037,2118,1941,2003],[1386,2404,530,2881],[416,1017,407,1168],[3159,726,2988,764],[2157,1090,2385,1392],[650,1197,299,620],[864,1314,216,1001],[1991,2206,1276,2533],[2765,2262,2857,1891]]}

- Right: review as `ambiguous_vertical`, or else straightened to the walls, by rule 5 in NOTES.md.
  README.md's limits excuse a roof that looks more upright than the walls, but this one leans 14° to their
  2°. It does go for review if the strays are ignored.
- Got: `straightened`, with a tilt of 4.36° and a roll of -13.59°, so the walls lean by 20°. The walls'
  point isn't listed.
- The harm is that of bug 1 above, but nothing is in pieces. README.md's table has such a roof only over 15
  to 25 verticals. This is how many of 500 drawn rooms were tipped, with the camera about level, a steep
  pitch of 70° to 80°, and `focal_px`:

| Verticals | No strays | 10 strays | 30 strays | 100 strays |
|-|-|-|-|-|
| 5 | 0 | 141 | 449 | 476 |
| 6 | 0 | 26 | 283 | 467 |
| 8 | 0 | 0 | 19 | 340 |
| 10 | 0 | 0 | 1 | 96 |

**2. In a shot up a stairwell, it's the stair rails that are stood upright.** The camera points up by 38°,
at a flight of 40° that climbs back over it. Segments 0 to 8 are plumb, 9 to 17 are that flight's rails
and underside, and 18 to 30 are treads and other level edges. There's no noise or clutter.

    {"id":"stairwell","width":4000,"height":3000,"focal_px":2000,"segments":[[1380,2955,1628,1346],[2620,2955,2372,1346],[1754,2439,1811,1626],[2246,2439,2189,1626],[2073,2970,2061,2289],[2077,2574,2064,1935],[2081,2137,2066,1551],[2086,1652,2069,1132],[2090,1110,2072,675],[2080,2971,2097,1272],[2073,2970,2090,1110],[2061,2289,2072,675],[2882,2971,3070,1272],[2807,2970,2996,1110],[2670,2289,2796,675],[2481,2971,2584,1272],[2280,2971,2341,1272],[2681,2971,2827,1272],[1754,2439,2246,2439],[1811,1626,2189,1626],[1831,1346,2169,1346],[2073,2970,2807,2970],[2075,2777,2826,2777],[2077,2574,2847,2574],[2079,2361,2869,2361],[2081,2137,2891,2137],[2083,1901,2915,1901],[2086,1652,2941,1652],[2088,1388,2967,1388],[1193,2970,1927,2970],[2090,1110,2996,1110],[1892,2953,1939,2289],[811,2953,1330,2289],[1338,10,1628,1346],[1193,2970,1374,2990],[2662,10,2372,1346],[2807,2970,2626,2990]]}

- Right: review, as for any deliberate angle. It gets `leans_too_far` without `focal_px`, or with
  `"plumb":[0,1,2,3]`. SPEC.md says that the vertical is found despite stair rails, and rule 5 allows only
  README.md's limits. Those let a roof pass for the walls, but let a rail leave them leaning by 8° at most.
  NOTES.md doesn't count a direction that leans over 35° as vertical, but that doesn't make the rails one.
- Got: `straightened`, with a tilt of -12°, which is 50° off. The walls lean by 44°. Yet their point is
  listed, and makes a corner with two other listed points, while the rails' point makes none.
- Of 1,000 drawn stairwells with `focal_px`, that happened to 355 at tilts of 35° to 40°, and 754 at 40°
  to 45°. Without it, it also happened to 172 at 30° to 35°, and 12 at 25° to 30°.

**3. Marks at the top and bottom of the picture can be called too close.** This one is slight. A reviewer
has marked three level edges by mistake, and they're over 1,900 pixels apart from first to last.

    {"id":"level","width":4000,"height":3000,"focal_px":2000,"plumb":[0,1,2],"segments":[[500,400,1500,500],[500,620,1500,700],[500,2600,1500,2500]]}

- Right: `leans_too_far`. README.md keeps `verticals_too_close` for marks that span under a tenth of the
  diagonal, which is 500 pixels here.
- Got: `verticals_too_close`, which sends the reviewer after the wrong mistake.

**4. An invalid line loses its id if some other field is repeated.** This one is slight too.

    {"id":"a","x":1,"x":2,"width":0,"height":3,"segments":[]}

- Right: an invalid line with `"id":"a"`. README.md gives the id if it could be read, and NOTES.md skips
  unknown fields. With a width of 4, the same line's id is read and returned.
- Got: `{"status":"invalid","line":1,"problem":"\"width\": must be 1 to 100000"}`.

### For the owner to decide
- **Should furniture be able to use up the 8 points?** Rooms with 10 to 14 good verticals, no strays, and
  three things set at an angle, such as a rug, a bed and a sofa, got `too_few_verticals` 409 times in
  1,000. With two such things, none did. Each level direction had 15 to 30 edges. NOTES.md gives the limit
  of 8, but the reason is untrue, and README.md's limits don't mention it.
- **Should nearly plumb clutter, such as draped curtains, be a stated limit?** Rooms with no verticals and
  30 folds, each about 5° off plumb, were straightened 100 times in 1,000. In 74 of those the walls then
  leaned by 2° to 6°. With strays in all directions, every such room went for review.
- **Should a wall or mirror that leans by 2° to 8° be one?** With 10 to 20 verticals, it left the walls
  leaning by 2° to 4° in 45 of 1,000 rooms. In 8 of those it won though it leaned more than the walls.

### Tried, with nothing found
- 48,000 marked photos of up to 100,000 pixels a side, through the widest and longest lenses, with tilts and
  rolls from a trillionth of a degree to 35°. Those that were straightened had the right angles and crop
  proportions, and matrices that undo each other. None crashed, with or without five `--aspect` shapes
  that included 1:10000 and 9999:10000.
- Hipped and gabled roofs, stairs at tilts of 10° to 20°, lenses of about 5 mm to 200 mm, and 1,200 strays.
  None left the walls leaning, with or without `focal_px`.
- Answers through a pipe that stays open, non-blocking input that comes in parts, and an interrupt or a
  termination in mid-batch, which left whole lines and a failing exit status.
- NaN, numbers out of range or in quotes, Latin-1 bytes, two photos on a line, and odd option values.
