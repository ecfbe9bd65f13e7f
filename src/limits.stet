// The limits that a piece has to stay within, whatever else is on the stage.
import ./piece { Piece, Rope }
import ./pose { Pose }
import ./refusal { Refusal }
import ./winch { Winch }

// Allows for floating-point error, so that something exactly at a limit is within it.
pub const rounding = 1e-9

// The sine of 30 degrees. Beyond that, ropes lean too far to be treated as vertical.
const max_slope = 0.5

// While the piece is still, every rope is taut and within its own winch's capacity.
pub spec fn is_carried(piece: Piece, pose: Pose) -> Bool {
  every rope in piece.ropes { 0.0 < piece.load(rope, pose) <= rope.winch.capacity + 1e-9 }
}

pub fn check_pose(piece: Piece, pose: Pose) {
  claim if succeeds { is_carried(piece, pose) }

  if pose.slope.length() > max_slope + rounding { fail Refusal.tilt(piece.name) }
  if piece.lowest(pose) < -rounding { fail Refusal.floor(piece.name) }
  for rope in piece.ropes {
    winch = rope.winch
    if piece.corners.any(corner => piece.locate(corner, pose).z > winch.at.z + rounding) {
      fail Refusal.grid(piece.name)
    }

    load = piece.load(rope, pose)
    if load < rounding { fail Refusal.slack(piece.name, winch.name) }
    check_load(piece, winch, load)
  }
}

pub fn check_load(piece: Piece, winch: Winch, load: F64) {
  // Put this way round, it also refuses a load that isn't a number.
  if not (load <= winch.capacity + rounding) {
    fail Refusal.overload(piece.name, winch.name, load, winch.capacity)
  }
}

// Checks the way between two poses that have passed `check_pose`. The tilt and the top corners are
// at their greatest at one end or the other, but a bottom corner can dip, and so can a load.
pub fn check_between(piece: Piece, from: Pose, to: Pose) {
  for corner in piece.corners {
    if least_between(from, to, pose => piece.locate(corner, pose).z) < -rounding {
      fail Refusal.floor(piece.name)
    }
  }

  for rope in piece.ropes {
    if lightest_load(piece, rope, from, to) < rounding {
      fail Refusal.slack(piece.name, rope.winch.name)
    }
  }
}

// The most that a rope carries, wherever the piece stands still between two poses.
pub fn heaviest_load(piece: Piece, rope: Rope, from: Pose, to: Pose) -> F64 {
  -least_between(from, to, pose => -piece.load(rope, pose))
}

pub fn lightest_load(piece: Piece, rope: Rope, from: Pose, to: Pose) -> F64 {
  least_between(from, to, pose => piece.load(rope, pose))
}

// A ternary search, so `measure` must have at most one turning point on the way. That's true of a
// corner's height, which is convex, and of a load, which is linear over the root of a quadratic.
fn least_between(from: Pose, to: Pose, measure: fn(Pose) -> F64) -> F64 {
  at_ends = min(measure(from), measure(to))
  if from.slope == to.slope { return at_ends }

  var low = from, high = to
  for _ in 0..50 {
    early = low.mix(high, 1.0 / 3.0)
    late = high.mix(low, 1.0 / 3.0)
    if measure(early) < measure(late) { high = late } else { low = early }
  }

  min(at_ends, measure(low))
}
