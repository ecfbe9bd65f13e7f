// The limits that a piece has to stay within, whatever else is on the stage.
import ./piece { Piece }
import ./pose { Pose }
import ./refusal { Refusal }

// Allows for floating-point error, so that something exactly at a limit is within it.
pub const rounding = 1e-9

// The sine of 30 degrees. Beyond that, ropes lean too far to be treated as vertical.
const max_slope = 0.5

pub fn check_pose(piece: Piece, pose: Pose) {
  if pose.slope.length() > max_slope + rounding { fail Refusal.tilt(piece.name) }
  if piece.lowest(pose) < -rounding { fail Refusal.floor(piece.name) }
  for rope in piece.ropes {
    winch = rope.winch
    if piece.corners.any(corner => piece.locate(corner, pose).z > winch.at.z + rounding) {
      fail Refusal.grid(piece.name)
    }

    load = piece.load(rope, pose)
    if load < rounding { fail Refusal.slack(piece.name, winch.name) }
    if load > winch.capacity + rounding {
      fail Refusal.overload(piece.name, winch.name, load, winch.capacity)
    }
  }
}
