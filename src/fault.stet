// What can go wrong with a winch once a cue has been accepted.
import vectors { Vec2 }
import ./limits { rounding }
import ./move { Move }
import ./plan { Plan }
import ./pose { Pose }

pub type Fault =
  | tripped  // The winch itself failed.
  | snag     // Its rope's end of the piece caught on something on the way up.
  | slack    // Its rope's end of the piece landed on something on the way down.

// Something in one rope's way. Cues are checked without it, since it stands for what nobody
// expected.
pub data Obstacle { piece: Text, offset: Vec2<F64>, height: F64, is_overhead: Bool }

fn Obstacle.blocks(self, pose: Pose) -> Bool {
  above = pose.height_at(@offset) - @height
  if @is_overhead { above > rounding } else { above < -rounding }
}

// Returns the last moment before the obstacle blocks the move, if it does so by `end`.
fn Obstacle.reached_at(self, move: Move, start: Duration, end: Duration) -> Duration? {
  claim if result is some(elapsed) { elapsed <= max(start, end) }

  if not @blocks(move.pose_at(end)) { return none }

  // A rope never turns back during a move.
  var free = start, blocked = end
  while blocked - free > 1us {
    middle = free + (blocked - free) / 2
    if @blocks(move.pose_at(middle)) { blocked = middle } else { free = middle }
  }

  free
}

pub data Catch { winch: Text, fault: Fault, elapsed: Duration }

// Returns the first obstacle that a cue meets between two of its own times.
pub fn first_catch(
  plan: Plan,
  obstacles: Map<Text, Obstacle>,
  start: Duration,
  end: Duration,
) -> Catch? {
  claim if result is some(found) { found.elapsed <= max(start, end) }

  var first: Catch? = none
  for winch, obstacle in obstacles {
    move = plan.move_of(obstacle.piece) else continue
    elapsed = obstacle.reached_at(move, start, first?.elapsed else end) else continue
    first = Catch { winch, fault: if obstacle.is_overhead { :snag } else { :slack }, elapsed }
  }

  first
}
