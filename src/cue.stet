// A cue as the operator loaded it. It says where pieces go, and not where they start, so it's
// planned afresh each time that it's used.
import vectors { Vec2 }
import ./limits
import ./piece { Piece }
import ./pose { Pose }
import ./refusal { Refusal }
import ./spread { Spread, rigging_tolerance }

pub data RopeHeight { winch: Text, height: F64 }
pub type Target = level(F64) | by_ropes(List<RopeHeight>)

// Without a `time`, the server chooses one.
pub data Order { piece: Text, target: Target, wait: Duration = 0s, time: Duration? = none }
pub data Cue { name: Text, orders: List<Order> }

// Returns where the target puts the piece, provided that it can hang there.
pub fn Target.pose_for(self, piece: Piece) -> Pose {
  claim if succeeds {
    limits.is_carried(piece, result) and limits.hangs_plumb(piece, result)
  }

  pose = match self {
    :level(height) => Pose { height }
    :by_ropes(heights) => fit_pose(piece, heights)
  }

  limits.check_pose(piece, pose)
  pose
}

// Works out the tilt from the ropes that are named. In any direction that they don't settle, the
// piece stays level.
fn fit_pose(piece: Piece, heights: [RopeHeight]) -> Pose {
  offsets = heights.map(given => {
    rope = piece.rope_on(given.winch) else fail Refusal.not_on(piece.name, given.winch)
    rope.offset
  })

  named = Spread(offsets)
  mean = heights.sum(given => given.height) / F64(heights.size)

  var moment = Vec2<F64>.zero()
  for i, given in heights {
    moment += (offsets[i] - named.middle) * (given.height - mean)
  }

  slope = piece.spread.along(named.gradient_for(moment))
  pose = Pose { height: mean - slope.dot(named.middle), slope }

  for i, given in heights {
    if (pose.height_at(offsets[i]) - given.height).abs() > rigging_tolerance {
      fail Refusal.twist(piece.name)
    }
  }

  pose
}
