// The space that part of a piece passes through between two poses.
import vectors { Vec3, vec3 }
import ./fixed { Fixed }
import ./fixture { Fixture }
import ./limits { rounding }
import ./piece { Piece, corners_of }
import ./pose { Pose }
import ./shape { Cuboid, Line, Shape, stage_axes }

pub type Part = body | rope(index: Int)

// Everything that's swept is within `bulge` of the convex hull of `points`.
pub type Sweep {
  points: List<Vec3<F64>>,
  pub readonly bulge: F64,
  edges: List<Vec3<F64>>,  // The directions of the part's edges, at the start.
  start: Shape,
  winch: Vec3<F64>?,  // Where a rope hangs from.
  low: Vec3<F64>,     // With `high`, an upright box around it all.
  high: Vec3<F64>,
  pub readonly travel: F64,  // The furthest that any point of the part goes.
}

// Where a part is, in one pose of its piece.
pub fn Part.shape(self, piece: Piece, pose: Pose) -> Shape {
  match self {
    :body => :cuboid(Cuboid {
      center: piece.locate(piece.center, pose),
      axes: [pose.turn(stage_axes[0]), pose.turn(stage_axes[1]), pose.turn(stage_axes[2])],
      half: piece.size / 2.0,
    })
    :rope(index) => {
      rope = piece.ropes[index]
      :line(Line { from: piece.locate(Vec3.of(rope.offset, 0.0), pose), to: rope.winch.at })
    }
  }
}

pub fn Sweep.new(piece: Piece, part: Part, from: Pose, to: Pose) -> Sweep {
  match part {
    :body =>
      sweep_of(piece, part, piece.corners, from, to, none, stage_axes.map(axis => from.turn(axis)))
    :rope(index) => {
      rope = piece.ropes[index]
      hook = vec3(rope.offset.x, rope.offset.y, 0.0)
      direction = (rope.winch.at - piece.locate(hook, from)).normalize_or_zero()
      sweep_of(piece, part, [hook], from, to, rope.winch.at, [direction])
    }
  }
}

// A fixture sweeps only the space that it's in.
pub fn Sweep.of_fixture(fixture: Fixture) -> Sweep {
  match fixture {
    :idle_winch(at) => Sweep.of_point(at)
    :fixed(thing) => Sweep.of_fixed(thing)
  }
}

fn Sweep.of_point(at: Vec3<F64>) -> Sweep {
  start: Shape = :line(Line { from: at, to: at })
  Sweep { points: [at], bulge: 0.0, edges: [], start, winch: none, low: at, high: at, travel: 0.0 }
}

fn Sweep.of_fixed(thing: Fixed) -> Sweep {
  box = thing.cuboid()
  Sweep {
    points: corners_of(box.center, box.half),
    bulge: 0.0,
    edges: copy stage_axes[..],
    start: :cuboid(box),
    winch: none,
    low: thing.low,
    high: thing.high,
    travel: 0.0,
  }
}

// `moving` has points of the piece, and `winch` is a point of the stage.
fn sweep_of(
  piece: Piece,
  part: Part,
  moving: [Vec3<F64>],
  from: Pose,
  to: Pose,
  winch: Vec3<F64>?,
  take edges: List<Vec3<F64>>,
) -> Sweep {
  var points = List<Vec3<F64>>(), travel = 0.0, radius = 0.0
  if winch is some(at) { points.push(at) }
  for point in moving {
    start = piece.locate(point, from)
    end = piece.locate(point, to)
    points.extend([start, end])
    travel = max(travel, (end - start).length())
    radius = max(radius, point.length())
  }

  // A curve strays from its chord by at most an eighth of its second derivative. Up to the greatest
  // tilt, that derivative is under twice the radius times the square of the change in slope.
  bulge = radius * (to.slope - from.slope).length_squared() / 4.0

  var low = points[0], high = points[0]
  for point in points {
    low = low.min(point)
    high = high.max(point)
  }

  margin = vec3(bulge, bulge, bulge)
  Sweep {
    points,
    bulge,
    edges,
    start: part.shape(piece, from),
    winch,
    low: low - margin,
    high: high + margin,
    travel,
  }
}

// No point of the part gets further than this from where it starts.
pub fn Sweep.motion(self) -> F64 { @travel + @bulge }

// How far apart the upright boxes around the two are, along each axis.
fn Sweep.box_gap(self, other: Sweep) -> Vec3<F64> { (@low - other.high).max(other.low - @high) }

pub fn Sweep.box_distance(self, other: Sweep) -> F64 { @box_gap(other).max(Vec3.zero()).length() }

// Things may be exactly their clearance apart, but may not touch.
fn room_needed(clearance: F64) -> F64 { max(clearance - rounding, rounding) }

// A quick test, which settles most pairs. It's exact for level things side by side.
pub fn Sweep.is_far_from(self, other: Sweep, clearance: F64) -> Bool {
  (gap, room) = (@box_gap(other), room_needed(clearance))
  gap.x > room or gap.y > room or @box_distance(other) > room
}

// True only if the two don't touch, and are at least `clearance` apart. It's exact for parts that
// are still. For those that move, it may miss a way to tell.
pub fn Sweep.is_clear_of(self, other: Sweep, clearance: F64) -> Bool {
  if @is_far_from(other, clearance) { return true }
  if clearance == 0.0 { return @has_plane_between(other) }
  @is_clear_along(@start.offset_from(other.start), other, clearance)
}

// These planes are all that still parts need (the separating axis theorem).
fn Sweep.has_plane_between(self, other: Sweep) -> Bool {
  @edges.any(edge => @is_clear_along(edge, other))
    or other.edges.any(edge => @is_clear_along(edge, other))
    or @edges.any(edge => other.edges.any(across => @is_clear_along(edge.cross(across), other)))
    or @is_rope_beside(other)
    or other.is_rope_beside(self)
}

// Two ropes in one plane have no edges whose cross product parts them. So this looks straight out
// from one rope, toward the other's winch.
fn Sweep.is_rope_beside(self, other: Sweep) -> Bool {
  (some(own), some(others)) = (@winch, other.winch) else return false
  gap = others - own
  @edges.any(rope => @is_clear_along(gap - rope * rope.dot(gap), other))
}

fn Sweep.is_clear_along(self, direction: Vec3<F64>, other: Sweep, clearance: F64 = 0.0) -> Bool {
  axis = direction.normalize() else return false
  (low, high) = @extent(axis)
  (other_low, other_high) = other.extent(axis)
  max(low - other_high, other_low - high) > room_needed(clearance)
}

fn Sweep.extent(self, axis: Vec3<F64>) -> (F64, F64) {
  var low = F64.infinity(), high = -F64.infinity()
  for point in @points {
    distance = point.dot(axis)
    low = min(low, distance)
    high = max(high, distance)
  }

  (low - @bulge, high + @bulge)
}
