test "with no limits a crop is centered, or else half a pixel up and to the left" {
  expect Leeway { max_left: 10, max_top: 6, limits: [] }.most_central() == Spot { left: 5, top: 3 }
  expect Leeway { max_left: 11, max_top: 7, limits: [] }.most_central() == Spot { left: 5, top: 3 }
}

test "a tie goes to the highest spot before the leftmost" {
  limits: List<Limit> = [Limit { per_left: 1, per_top: 1, base: -11 }]
  expect Leeway { max_left: 10, max_top: 10, limits }.most_central() == Spot { left: 6, top: 5 }
}

// The line 99,999 left = 100,000 top + 1 passes through just one whole spot on the canvas.
test "a sliver's one spot is found, however far it is from the center" {
  limits: List<Limit> = [
    Limit { per_left: 99_999, per_top: -100_000, base: -1 },
    Limit { per_left: -99_999, per_top: 100_000, base: 1 },
  ]

  expect Leeway { max_left: 100_000, max_top: 100_000, limits }.most_central()
    == Spot { left: 99_999, top: 99_998 }
  expect Leeway { max_left: 99_998, max_top: 100_000, limits }.most_central() is none
}

type Near = Int where 0 <= it <= 24
type Slope = Int where -9 <= it <= 9

// A limit that passes near (x, y), so that it's likely to cross the canvas.
data Cut { x: Near, y: Near, per_left: Slope, per_top: Slope, spare: Near }
type Cuts = List<Cut> where it.size <= 4

test "it finds the same spot as trying every one" (max_left: Near, max_top: Near, cuts: Cuts) {
  var allowed = List<Spot>()
  for top in 0..=max_top {
    for left in 0..=max_left {
      if cuts.all(cut => cut.per_left * (cut.x - left) + cut.per_top * (cut.y - top) <= cut.spare) {
        allowed.push(Spot { left, top })
      }
    }
  }

  limits = cuts.map(cut => Limit {
    per_left: cut.per_left,
    per_top: cut.per_top,
    base: cut.spare - cut.per_left * cut.x - cut.per_top * cut.y,
  })

  expect Leeway { max_left, max_top, limits }.most_central()
    == allowed.min_by(spot => (2 * spot.left - max_left).pow(2) + (2 * spot.top - max_top).pow(2))
}
