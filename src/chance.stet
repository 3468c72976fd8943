// Tells a real vanishing point from a coincidence. Among enough leaves and folds, some edges
// always happen to aim at one place.
import math { pi }
import ./edge

// The chance that an edge with a random direction aims at a given point.
const lucky_aim = 2.0 * edge.tolerance.asin() / pi

// A point is believed if random edges are expected to give fewer than this many that are as good.
const false_alarms = 0.1

fn ln_choose(n: Int, k: Int) -> F64 {
  F64(n + 1).ln_gamma() - F64(k + 1).ln_gamma() - F64(n - k + 1).ln_gamma()
}

// Whether luck could explain that `agreeing` lines share a point, when `others` don't.
pub fn is_coincidence(agreeing: Size, others: Size) -> Bool {
  // Any two lines meet somewhere, so only the rest are evidence.
  if agreeing <= 2 { return true }
  lines = agreeing + others
  lucky = agreeing - 2

  // This is a union bound, over each pair and each choice of the lucky lines.
  ln_choose(lines, 2) + ln_choose(lines - 2, lucky) + F64(lucky) * lucky_aim.ln()
    > false_alarms.ln()
}

test "a few lines are enough in a bare room, and more are needed among clutter" {
  expect not is_coincidence(3, 0) and not is_coincidence(5, 5) and not is_coincidence(25, 200)
  expect is_coincidence(2, 0) and is_coincidence(3, 5) and is_coincidence(12, 200)
}

test "one more agreeing line never makes a point less believable" (agreeing: u8, others: u8) {
  expect is_coincidence(agreeing, others) or not is_coincidence(Int(agreeing) + 1, others)
}
