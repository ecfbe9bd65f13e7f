// The space that part of a piece passes through between two poses.
import arrays
import vectors { Vec3, vec3 }
import ./fixed { Fixed }
import ./limits { rounding }
import ./piece { Piece, corners_of }
import ./pose { Pose }
import ./shape { Cuboid, Line, Shape }

pub type Part =
  | body
  | rope(index: Int)
  | point(Vec3<F64>)  // A point of the stage, which stays put however the piece moves.
  | fixed(Fixed)      // This stays put too.

// Everything that's swept is within `bulge` of the convex hull of `points`.
pub type Sweep {
  points: List<Vec3<F64>>,
  pub readonly bulge: F64,
  edges: List<Vec3<F64>>,  // The directions of the part's edges, at the start.
  winch: Vec3<F64>?,       // Where a rope hangs from.
  low: Vec3<F64>,          // With `high`, an upright box around it all.
  high: Vec3<F64>,
  pub readonly travel: F64,  // The furthest that any point of the part goes.
}

const stage_axes = [vec3(1.0, 0.0, 0.0), vec3(0.0, 1.0, 0.0), vec3(0.0, 0.0, 1.0)]

// Where a part is, in one pose of its piece.
pub fn Part.shape(self, piece: Piece, pose: Pose) -> Shape {
  match self {
    :body => :cuboid(Cuboid {
      center: piece.locate(piece.center, pose),
      axes: arrays.map(stage_axes, axis => pose.turn(axis)),
      half: piece.size / 2.0,
    })
    :rope(index) => {
      rope = piece.ropes[index]
      :line(Line { from: piece.locate(Vec3.of(rope.offset, 0.0), pose), to: rope.winch.at })
    }
    :point(at) => :line(Line { from: at, to: at })
    :fixed(Fixed { low, high, .. }) =>
      :cuboid(Cuboid { center: low.mix(high, 0.5), axes: stage_axes, half: (high - low) / 2.0 })
  }
}

pub fn Sweep.new(piece: Piece, part: Part, from: Pose, to: Pose) -> Sweep {
  match part {
    :body => sweep_of(piece, piece.corners, from, to, none, stage_axes.map(axis => from.turn(axis)))
    :rope(index) => {
      rope = piece.ropes[index]
      hook = vec3(rope.offset.x, rope.offset.y, 0.0)
      direction = (rope.winch.at - piece.locate(hook, from)).normalize_or_zero()
      sweep_of(piece, [hook], from, to, rope.winch.at, [direction])
    }
    :point(at) => Sweep.of_point(at)
    :fixed(thing) => Sweep.of_fixed(thing)
  }
}

pub fn Sweep.of_point(at: Vec3<F64>) -> Sweep {
  Sweep { points: [at], bulge: 0.0, edges: [], winch: none, low: at, high: at, travel: 0.0 }
}

pub fn Sweep.of_fixed(thing: Fixed) -> Sweep {
  Fixed { low, high, .. } = thing
  points = corners_of(low.mix(high, 0.5), (high - low) / 2.0)
  Sweep { points, bulge: 0.0, edges: copy stage_axes[..], winch: none, low, high, travel: 0.0 }
}

// `moving` has points of the piece, and `winch` is a point of the stage.
fn sweep_of(
  piece: Piece,
  moving: [Vec3<F64>],
  from: Pose,
  to: Pose,
  winch: Vec3<F64>?,
  take edges: List<Vec3<F64>>,
) -> Sweep {
  var points = List<Vec3<F64>>(), travel = 0.0, radius = 0.0
  if winch is some(at) { points.push(at) }
  for point in moving {
    start = piece.locate(point, from)
    end = piece.locate(point, to)
    points.extend([start, end])
    travel = max(travel, (end - start).length())
    radius = max(radius, point.length())
  }

  // A curve strays from its chord by at most an eighth of its second derivative. Up to the greatest
  // tilt, that derivative is under twice the radius times the square of the change in slope.
  bulge = radius * (to.slope - from.slope).length_squared() / 4.0

  var low = points[0], high = points[0]
  for point in points {
    low = low.min(point)
    high = high.max(point)
  }

  margin = vec3(bulge, bulge, bulge)
  Sweep { points, bulge, edges, winch, low: low - margin, high: high + margin, travel }
}

// A quick test, which settles most pairs.
pub fn Sweep.is_far_from(self, other: Sweep) -> Bool {
  gap = (@low - other.high).max(other.low - @high)
  gap.x > rounding or gap.y > rounding or gap.z > rounding
}

// True only if there's a plane between the two. For parts that are still, the planes that it tries
// are all that are needed (the separating axis theorem). For those that move, it may miss one.
pub fn Sweep.is_clear_of(self, other: Sweep) -> Bool {
  @is_far_from(other)
    or @edges.any(edge => @is_clear_along(edge, other))
    or other.edges.any(edge => @is_clear_along(edge, other))
    or @edges.any(edge => other.edges.any(across => @is_clear_along(edge.cross(across), other)))
    or @is_rope_beside(other)
    or other.is_rope_beside(self)
}

// Two ropes in one plane have no edges whose cross product parts them. So this looks straight out
// from one rope, toward the other's winch.
fn Sweep.is_rope_beside(self, other: Sweep) -> Bool {
  (some(own), some(others)) = (@winch, other.winch) else return false
  gap = others - own
  @edges.any(rope => @is_clear_along(gap - rope * rope.dot(gap), other))
}

fn Sweep.is_clear_along(self, direction: Vec3<F64>, other: Sweep) -> Bool {
  axis = direction.normalize() else return false
  (low, high) = @extent(axis)
  (other_low, other_high) = other.extent(axis)
  max(low - other_high, other_low - high) > rounding
}

fn Sweep.extent(self, axis: Vec3<F64>) -> (F64, F64) {
  var low = F64.infinity(), high = -F64.infinity()
  for point in @points {
    distance = point.dot(axis)
    low = min(low, distance)
    high = max(high, distance)
  }

  (low - @bulge, high + @bulge)
}
