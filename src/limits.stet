// The limits that a piece has to stay within, whatever else is on the stage.
import vectors { Vec3 }
import ./piece { Piece, Rope }
import ./pose { Pose }
import ./refusal { Refusal }
import ./winch { Winch }

// Allows for floating-point error, so that something exactly at a limit is within it.
pub const rounding = 1e-9

const max_slope = 0.5  // The sine of 30 degrees.

// The tangent of 5 degrees. Beyond that, a rope leans too far to be treated as vertical.
const max_lean = (5.0).to_radians().tan()

// While the piece is still, every rope is taut and within its own winch's capacity.
pub spec fn is_carried(piece: Piece, pose: Pose) -> Bool {
  every rope in piece.ropes { 0.0 < piece.load(rope, pose) <= rope.winch.capacity + 1e-9 }
}

pub spec fn hangs_plumb(piece: Piece, pose: Pose) -> Bool {
  opaque

  every rope in piece.ropes { excess_lean(piece, rope, pose) <= 1e-9 }
}

pub spec fn stays_plumb(piece: Piece, from: Pose, to: Pose) -> Bool {
  opaque

  every rope in piece.ropes { not leans_between(piece, rope, from, to) }
}

pub fn check_pose(piece: Piece, pose: Pose) {
  claim if succeeds { is_carried(piece, pose) and hangs_plumb(piece, pose) }

  if pose.slope.length() > max_slope + rounding { fail Refusal.tilt(piece.name) }
  if piece.lowest(pose) < -rounding { fail Refusal.floor(piece.name) }
  for rope in piece.ropes {
    winch = rope.winch
    if piece.corners.any(corner => piece.locate(corner, pose).z > winch.at.z + rounding) {
      fail Refusal.grid(piece.name)
    }

    load = piece.load(rope, pose)
    if load < rounding { fail Refusal.slack(piece.name, winch.name) }
    check_load(piece, winch, load)
  }

  for rope in piece.ropes {
    if not (excess_lean(piece, rope, pose) <= rounding) {
      fail Refusal.lean(piece.name, rope.winch.name)
    }
  }
}

pub fn check_load(piece: Piece, winch: Winch, load: F64) {
  // Put this way round, it also refuses a load that isn't a number.
  if not (load <= winch.capacity + rounding) {
    fail Refusal.overload(piece.name, winch.name, load, winch.capacity)
  }
}

// Checks the way between two poses that have passed `check_pose`. The tilt and the top corners are
// at their greatest at one end or the other, but a bottom corner or a load can dip on the way, and
// a rope can lean further.
pub fn check_between(piece: Piece, from: Pose, to: Pose) {
  claim if succeeds { stays_plumb(piece, from, to) }

  for corner in piece.corners {
    if least_between(from, to, pose => piece.locate(corner, pose).z) < -rounding {
      fail Refusal.floor(piece.name)
    }
  }

  for rope in piece.ropes {
    if lightest_load(piece, rope, from, to) < rounding {
      fail Refusal.slack(piece.name, rope.winch.name)
    }

    if leans_between(piece, rope, from, to) { fail Refusal.lean(piece.name, rope.winch.name) }
  }
}

// By how many metres a rope's hook is further to the side of its winch than it may be.
fn excess_lean(piece: Piece, rope: Rope, pose: Pose) -> F64 {
  line = rope.winch.at - piece.locate(Vec3.of(rope.offset, 0.0), pose)
  line.xy().length() - line.z * max_lean
}

// A lean can rise and fall more than once, so a ternary search won't do. But a hook may be anywhere
// in a cone, so it's enough to halve the way until each part is too straight to leave that cone.
// allow(may-not-terminate): each halving quarters `stray`, so it goes about 20 deep at most.
fn leans_between(piece: Piece, rope: Rope, from: Pose, to: Pose) -> Bool {
  // A hook strays from its chord only sideways, and by at most an eighth of its second derivative.
  // This bound holds up to the greatest tilt. It's nothing for a hook on the axis of the turn,
  // which would otherwise take very long to clear if it were close under its winch.
  (start, end) = (from.slope.dot(rope.offset), to.slope.dot(rope.offset))
  turn = (to.slope - from.slope).length()
  stray = turn * (turn * max(start.abs(), end.abs()) + 2.0 * (end - start).abs()) / 8.0
  at_ends = max(excess_lean(piece, rope, from), excess_lean(piece, rope, to))
  if stray <= rounding or at_ends + stray <= rounding { return false }

  middle = from.mix(to, 0.5)
  excess_lean(piece, rope, middle) > rounding
    or leans_between(piece, rope, from, middle)
    or leans_between(piece, rope, middle, to)
}

// The most that a rope carries, wherever the piece stands still between two poses.
pub fn heaviest_load(piece: Piece, rope: Rope, from: Pose, to: Pose) -> F64 {
  -least_between(from, to, pose => -piece.load(rope, pose))
}

pub fn lightest_load(piece: Piece, rope: Rope, from: Pose, to: Pose) -> F64 {
  least_between(from, to, pose => piece.load(rope, pose))
}

// A ternary search, so `measure` must have at most one turning point on the way. That's true of a
// corner's height, which is convex, and of a load, which is linear over the root of a quadratic.
fn least_between(from: Pose, to: Pose, measure: fn(Pose) -> F64) -> F64 {
  at_ends = min(measure(from), measure(to))
  if from.slope == to.slope { return at_ends }

  var low = from, high = to
  for _ in 0..50 {
    early = low.mix(high, 1.0 / 3.0)
    late = high.mix(low, 1.0 / 3.0)
    if measure(early) < measure(late) { high = late } else { low = early }
  }

  min(at_ends, measure(low))
}
