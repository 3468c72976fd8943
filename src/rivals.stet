// The ways in which another direction could as well be the vertical. Each public method is one of
// README.md's rules for `ambiguous_vertical`, and has that rule's name.
import ./edge { Edge, Point }
import ./lens { Direction, Lens, makes_a_corner, lean }
import ./second_look { FaintEdges }
import ./vanishing { VanishingPoint }
import ./vertical { max_candidate_lean, max_confirmed_lean, max_unconfirmed_lean }

// The vertical has to lean this many degrees less than any rival.
const clear_lead = 10.0

// Directions within this many degrees are two measurements of one, and not rivals.
const same_direction = 5.0

// Leans within this many degrees are equal, and differ only by rounding.
const same_lean = 1e-9

// The likeliest vertical, and all that could speak against it.
pub type Choice {
  point: Point,
  pub readonly direction: Direction,
  pub readonly is_confirmed: Bool,  // It makes a corner with two other listed points.
  listed: [VanishingPoint],
  directions: List<Direction>,  // those of the listed points
  leftovers: [Edge],
  camera_lens: Lens,
  possible_lenses: [Lens],
}
  claim identical(@direction, @camera_lens.direction(@point))
  claim @directions.size == @listed.size and every i, each in @listed {
    identical(@directions[i], @camera_lens.direction(each.point))
  }

pub fn Choice.new(
  index: Size,
  listed: [VanishingPoint],
  leftovers: [Edge],
  camera_lens: Lens,
  possible_lenses: [Lens],
) -> Choice {
  directions = listed.map(each => camera_lens.direction(each.point))
  direction = directions[index]
  Choice {
    point: listed[index].point,
    direction,
    is_confirmed: makes_a_corner(direction, directions),
    listed,
    directions,
    leftovers,
    camera_lens,
    possible_lenses,
  }
}

// A direction that would have been believed by itself is always a rival.
fn rival_lean(chosen: Direction, believed_lean: F64) -> F64 {
  max(lean(chosen) + clear_lead, believed_lean)
}

// The leans that a plain rival and a more upright direction have to be under.
fn Choice.plain_rival_lean(self) -> F64 { rival_lean(@direction, max_unconfirmed_lean) }
fn Choice.more_upright_lean(self) -> F64 { lean(@direction) - same_lean }

// Whether it's a different direction, and leans by less than `lean_limit` degrees.
fn is_rival(other: Direction, chosen: Direction, lean_limit: F64) -> Bool {
  lens.degrees_between(other, chosen) > same_direction and lean(other) < lean_limit
}

// Two walls say where the vertical is even if no edge shows it, so each right angle is a rival too.
fn has_rival(chosen: Direction, all: [Direction], lean_limit: F64) -> Bool {
  all.any(a => is_rival(a, chosen, lean_limit))
    or all.any(a => all.any(b => lens.is_square(a, b) and is_rival(a.cross(b), chosen, lean_limit)))
}

// If the lens isn't known, the room's own corner may show only through another one.
fn Choice.has_rival_corner_with(self, unlisted: [Point]) -> Bool {
  points = @listed.map(each => each.point) + unlisted
  @possible_lenses.any(tried => {
    direction = tried.direction(@point)
    all = points.map(point => tried.direction(point))
    lean_limit = rival_lean(direction, max_confirmed_lean)
    all.any(other => is_rival(other, direction, lean_limit) and makes_a_corner(other, all))
  })
}

pub fn Choice.has_close_fit(self) -> Bool {
  second_look.has_close_fit(@point, @listed, @leftovers, @camera_lens)
}

// With no corner to confirm the vertical, any direction that leans about as little is a rival.
pub fn Choice.has_plain_rival(self) -> Bool {
  not @is_confirmed and has_rival(@direction, @directions, @plain_rival_lean())
}

// A confirmed vertical is rivaled only by another corner, such as a mansard roof makes, even if
// that leans somewhat more.
pub fn Choice.has_rival_corner(self) -> Bool { @is_confirmed and @has_rival_corner_with([]) }

// A corner that leaves it out may be the room's, however far that leans, as in a stairwell.
pub fn Choice.is_left_out_of_a_corner(self) -> Bool {
  not @is_confirmed and @directions.any(other => makes_a_corner(other, @directions))
}

// Even a corner may be a roof's, so nothing is believed over a direction that's more upright.
pub fn Choice.has_more_upright_direction(self) -> Bool {
  claim result or vertical.is_most_upright(@point, @listed, @camera_lens)

  has_rival(@direction, @directions, @more_upright_lean())
}

// Edges that are too faint to be listed can be a rival corner's, a plain rival or a more upright
// direction. No other rule looks for them.
pub fn Choice.has_faint_rival(self) -> Bool {
  is_likeliest_a_rival = if @is_confirmed {
    // A wrong lens misjudges how far faint verticals lean, so they're sought among all candidates.
    @faint_within(max_candidate_lean).likeliest_point() is some(faint)
      and @has_rival_corner_with([faint])
  } else {
    @faint_within(@plain_rival_lean()).likeliest_point() is some(faint)
      and @is_rivaled_by(faint, @plain_rival_lean())
  }

  // The likeliest alone could hide one that's more upright.
  lean_limit = @more_upright_lean()
  is_likeliest_a_rival
    or @faint_within(lean_limit).all_points().any(other => @is_rivaled_by(other, lean_limit))
}

fn Choice.faint_within(self, max_lean: F64) -> FaintEdges {
  FaintEdges(@leftovers, max_lean, @camera_lens)
}

fn Choice.is_rivaled_by(self, other: Point, lean_limit: F64) -> Bool {
  is_rival(@camera_lens.direction(other), @direction, lean_limit)
}
