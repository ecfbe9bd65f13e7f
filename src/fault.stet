// What can go wrong with a winch once a cue has been accepted.
import vectors { Vec2 }
import ./fields { Quantity }
import ./limits { rounding }
import ./piece { Hung }
import ./plan { Plan }
import ./pose { Pose }

pub type Fault =
  | tripped  // The winch itself failed.
  | snag     // Its rope's end of the piece caught on something on the way up.
  | slack    // Its rope's end of the piece landed on something on the way down.

// Something in one rope's way. Cues are checked without it, since it stands for what nobody
// expected.
pub data Obstacle { piece: Text, offset: Vec2<F64>, height: F64, is_overhead: Bool }

// The obstacle is in the way of this winch's own rope.
pub spec fn Obstacle.is_on(self, winch: Str, pieces: [Hung]) -> Bool {
  any hung in pieces, rope in hung.piece.ropes {
    hung.piece.name == @piece and rope.winch.name == winch and identical(rope.offset, @offset)
  }
}

pub spec fn Obstacle.is_passed_at(self, pose: Pose) -> Bool {
  (@is_overhead and pose.height_at(@offset) - @height > 1e-9)
    or (not @is_overhead and pose.height_at(@offset) - @height < -1e-9)
}

pub spec fn Obstacle.is_passed_by(self, plan: Plan, elapsed: Duration) -> Bool {
  plan.move_of(@piece) is some(move) and @is_passed_at(move.pose_at(elapsed))
}

pub spec fn passes_any(plan: Plan, obstacles: Map<Text, Obstacle>, elapsed: Duration) -> Bool {
  any _, obstacle in obstacles { obstacle.is_passed_by(plan, elapsed) }
}

// The rope's wait is over, its target is past the obstacle, and it's within half a millimetre.
spec fn Obstacle.is_met_by(self, plan: Plan, elapsed: Duration) -> Bool {
  plan.move_of(@piece) is some(move)
    and elapsed > move.timing.wait
    and @is_passed_at(move.path.to)
    and (move.pose_at(elapsed).height_at(@offset) - @height).abs() <= 0.0005 + 1e-9
}

// The fault that a winch is due if an obstacle keeps a cue from getting to `elapsed`.
pub spec fn fault_due(
  winch: Str,
  plan: Plan,
  obstacles: Map<Text, Obstacle>,
  elapsed: Duration,
) -> Fault? {
  obstacle = obstacles.get(winch) else return none
  if not (obstacle.is_passed_by(plan, elapsed) or obstacle.is_met_by(plan, elapsed)) { return none }
  if obstacle.is_overhead { :snag } else { :slack }
}

// A cue's pieces are a microsecond short of passing an obstacle, and each winch whose rope was
// running into one has its fault.
pub spec fn is_caught(
  plan: Plan,
  elapsed: Duration,
  pieces: [Hung],
  obstacles: Map<Text, Obstacle>,
  faults: Map<Text, Fault>,
) -> Bool {
  plan.has_placed(pieces, elapsed)
    and passes_any(plan, obstacles, elapsed + 1us)
    and every winch: Text {
      if fault_due(winch, plan, obstacles, elapsed + 1us) is some(due) { faults.get(winch) == due }
    }
}

// A rope that's running into an obstacle has met it once it's this many metres away.
const meeting_distance = 0.0005 + rounding

// The furthest that a rope goes in a microsecond, at the highest speed that a winch may have.
const max_travel_per_microsecond = Quantity.speed.most / 1e6

// The rope's end is on top of it. A cue stops a microsecond short, which may leave that end just
// outside the distance at which it met the obstacle.
pub fn Obstacle.bears(self, pose: Pose) -> Bool {
  -rounding <= pose.height_at(@offset) - @height <= meeting_distance + max_travel_per_microsecond
}

fn Obstacle.blocks(self, pose: Pose) -> Bool {
  above = pose.height_at(@offset) - @height
  if @is_overhead { above > rounding } else { above < -rounding }
}

fn Obstacle.blocks_cue(self, plan: Plan, elapsed: Duration) -> Bool {
  plan.move_of(@piece) is some(move) and @blocks(move.pose_at(elapsed))
}

fn Obstacle.catches(self, plan: Plan, elapsed: Duration) -> Bool {
  claim result == (@is_passed_by(plan, elapsed) or @is_met_by(plan, elapsed))

  move = plan.move_of(@piece) else return false
  pose = move.pose_at(elapsed)
  is_running_into = elapsed > move.timing.wait and @blocks(move.path.to)
  @blocks(pose)
    or (is_running_into and (pose.height_at(@offset) - @height).abs() <= meeting_distance)
}

fn is_blocked(plan: Plan, obstacles: Map<Text, Obstacle>, elapsed: Duration) -> Bool {
  claim result == passes_any(plan, obstacles, elapsed)

  obstacles.any((_, obstacle) => obstacle.blocks_cue(plan, elapsed))
}

// The last moment at which a cue is free, and the fault of each winch whose rope is then caught.
pub data Catch { elapsed: Duration, faults: Map<Text, Fault> }

// Returns where a cue first meets an obstacle between two of its own times.
pub fn first_catch(
  plan: Plan,
  obstacles: Map<Text, Obstacle>,
  start: Duration,
  end: Duration,
) -> Catch? {
  proved require start <= end and not passes_any(plan, obstacles, start)

  claim (result is not none) == passes_any(plan, obstacles, end)
  claim if result is some(found) {
    start <= found.elapsed < end
      and not passes_any(plan, obstacles, found.elapsed)
      and passes_any(plan, obstacles, found.elapsed + 1us)
  }

  claim if result is some(found) {
    every winch: Text {
      found.faults.get(winch) == fault_due(winch, plan, obstacles, found.elapsed + 1us)
    }
  }

  // A rope never turns back during a move, so a cue that's free at the end was free throughout.
  if not is_blocked(plan, obstacles, end) { return none }

  var free = start, blocked = end
  while blocked - free > 1us {
    middle = free + (blocked - free) / 2
    if is_blocked(plan, obstacles, middle) { blocked = middle } else { free = middle }
  }

  var faults = Map<Text, Fault>()
  for winch, obstacle in obstacles {
    if obstacle.catches(plan, blocked) {
      faults[winch] = if obstacle.is_overhead { :snag } else { :slack }
    }
  }

  Catch { elapsed: free, faults }
}
