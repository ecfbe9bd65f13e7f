// What can go wrong with a winch once a cue has been accepted.
import vectors { Vec2 }
import ./limits { rounding }
import ./plan { Plan }
import ./pose { Pose }

pub type Fault =
  | tripped  // The winch itself failed.
  | snag     // Its rope's end of the piece caught on something on the way up.
  | slack    // Its rope's end of the piece landed on something on the way down.

// Something in one rope's way. Cues are checked without it, since it stands for what nobody
// expected.
pub data Obstacle { piece: Text, offset: Vec2<F64>, height: F64, is_overhead: Bool }

fn Obstacle.blocks(self, pose: Pose) -> Bool {
  above = pose.height_at(@offset) - @height
  if @is_overhead { above > rounding } else { above < -rounding }
}

fn Obstacle.blocks_cue(self, plan: Plan, elapsed: Duration) -> Bool {
  plan.move_of(@piece) is some(move) and @blocks(move.pose_at(elapsed))
}

fn is_blocked(plan: Plan, obstacles: Map<Text, Obstacle>, elapsed: Duration) -> Bool {
  obstacles.any((_, obstacle) => obstacle.blocks_cue(plan, elapsed))
}

// The last moment at which a cue is free, and the fault of each winch whose rope is blocked next.
pub data Catch { elapsed: Duration, faults: Map<Text, Fault> }

// Returns where a cue first meets an obstacle between two of its own times.
pub fn first_catch(
  plan: Plan,
  obstacles: Map<Text, Obstacle>,
  start: Duration,
  end: Duration,
) -> Catch? {
  claim if result is some(found) { found.elapsed <= max(start, end) }

  // A rope never turns back during a move, so a cue that's free at the end was free throughout.
  if not is_blocked(plan, obstacles, end) { return none }

  var free = start, blocked = end
  while blocked - free > 1us {
    middle = free + (blocked - free) / 2
    if is_blocked(plan, obstacles, middle) { blocked = middle } else { free = middle }
  }

  var faults = Map<Text, Fault>()
  for winch, obstacle in obstacles {
    if obstacle.blocks_cue(plan, blocked) {
      faults[winch] = if obstacle.is_overhead { :snag } else { :slack }
    }
  }

  Catch { elapsed: free, faults }
}
