// Tells a real vanishing point from a coincidence. Among enough leaves and folds, some edges
// always happen to aim at one place.
import math { pi }
import ./edge { Edge, Point }

// A point is believed if random edges are expected to give at most this many that are as good.
const false_alarms = 0.1

// The sines of the angles that edges are counted within. Real edges mostly aim far better than they
// have to, and lucky ones don't.
const precisions = [edge.tolerance, 0.4 * edge.tolerance, 0.16 * edge.tolerance]

// The longest edges are also judged apart from the rest, if there are this many to judge.
const fewest_judged = 8

fn ln_choose(n: Int, k: Int) -> F64 {
  F64(n + 1).ln_gamma() - F64(k + 1).ln_gamma() - F64(n - k + 1).ln_gamma()
}

// How many points random lines are expected to give, that `agreeing` of them aim at within the
// precision, when `others` don't.
fn lucky_points(agreeing: Size, others: Size, precision: F64 = edge.tolerance) -> F64 {
  // Any two lines meet somewhere, so only the rest are evidence.
  if agreeing <= 2 { return F64.infinity() }
  lines = agreeing + others
  lucky = agreeing - 2
  lucky_aim = 2.0 * precision.asin() / pi

  // This is a union bound, over each pair and each choice of the lucky lines.
  (ln_choose(lines, 2) + ln_choose(lines - 2, lucky) + F64(lucky) * lucky_aim.ln()).exp()
}

// How many points as good as this one luck is expected to give. Short strays mustn't drown out long
// edges, so it looks at all the edges, then at the longer half, and so on, at each precision.
pub fn luck(point: Point, longest_first: [Edge]) -> F64 {
  var looks = List<F64>(), count = longest_first.size
  while looks.is_empty() or count >= fewest_judged {
    aiming = longest_first[..count].filter(each => each.aims_at(point))
    for precision in precisions {
      agreeing = aiming.filter(each => each.miss(point) <= precision)
      looks.push(lucky_points(edge.separate_lines(agreeing).size, count - agreeing.size, precision))
    }

    count /= 2
  }

  // Each look gives luck another try.
  (looks.min() else panic("there's always a first look")) * F64(looks.size)
}

pub fn is_coincidence(point: Point, longest_first: [Edge]) -> Bool {
  luck(point, longest_first) > false_alarms
}

test "a few lines are enough in a bare room, and more are needed among clutter" {
  for (agreeing, others) in [(3, 0), (5, 5), (25, 200)] {
    expect lucky_points(agreeing, others) <= false_alarms
  }

  for (agreeing, others) in [(2, 0), (3, 5), (12, 200)] {
    expect lucky_points(agreeing, others) > false_alarms
  }
}

test "one more agreeing line never makes a point less believable" (agreeing: u8, others: u8) {
  expect lucky_points(agreeing, others) > false_alarms
    or lucky_points(Int(agreeing) + 1, others) <= false_alarms
}
