// Straightens thousands of drawn rooms, to hold down two rates that a few examples can't show: how
// often the walls are left leaning, and how often a photo goes for review. Either one alone is
// easily met, by reviewing every photo or none. It's a script because those run optimized.
import cores
import ../src/rooms { Kind }
import ./tally { Limits }

// A bare attic or mansard has too few verticals, and a stairwell is shot too steeply, so any number
// of those may go for review.
table limits(kind: Kind) -> Limits {
  :plain          => Limits { rooms: 3000, leaning: 2, reviewed: 360 }
  :stairs         => Limits { rooms: 3000, leaning: 4, reviewed: 465 }
  :sloped         => Limits { rooms: 2000, leaning: 8, reviewed: 690 }
  :attic          => Limits { rooms: 2000, leaning: 2, reviewed: 725 }
  :bare_attic     => Limits { rooms: 1000, leaning: 8, reviewed: 1000 }
  :leafy          => Limits { rooms: 200, leaning: 0, reviewed: 12 }
  :mansard        => Limits { rooms: 2000, leaning: 1, reviewed: 663 }
  :facing_slope   => Limits { rooms: 2000, leaning: 0, reviewed: 570 }
  :sparse_mansard => Limits { rooms: 1000, leaning: 6, reviewed: 606 }
  :sparse_facing  => Limits { rooms: 1000, leaning: 9, reviewed: 580 }
  :ridge_mansard  => Limits { rooms: 1000, leaning: 29, reviewed: 847 }
  :bare_mansard   => Limits { rooms: 1000, leaning: 30, reviewed: 1000 }
  :broken_mansard => Limits { rooms: 1000, leaning: 1, reviewed: 958 }
  :broken_posts   => Limits { rooms: 1000, leaning: 0, reviewed: 500 }
  :messy_mansard  => Limits { rooms: 1000, leaning: 54, reviewed: 922 }
  :stairwell      => Limits { rooms: 1000, leaning: 75, reviewed: 1000 }
  :furnished      => Limits { rooms: 1000, leaning: 0, reviewed: 275 }
}

fn main() -> u8 {
  // On one core, this can take over a minute.
  results =
    cores.map(Kind.all, kind => tally.is_within_limits(kind, limits(kind), room => room.photo))
  if results.has(false) { 1 } else { 0 }
}
