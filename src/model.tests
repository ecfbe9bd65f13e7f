// A plain model of contact, distance and loads, which shares no arithmetic with the server. It
// turns boxes with quaternions, and two of them meet if an edge of one passes through the other.
import vectors { Vec2, Vec3, vec2, vec3 }
import extra/space { Quat }
import extra/space/shapes { closest_point_on_segment }
import ./piece { Design }
import ./pose { Pose }
import ./winch { Winch }

type Point = Vec3<F64>

pub type Solid {
  center: Point,
  half: Point,
  margin: F64,
  rotation: Quat<F64>,
  ropes: List<(Point, Point)>,  // Each one's hook and winch.
  weight: F64,
  center_of_gravity: Point,
}

// `margin` is added to the box and its ropes on every side.
pub fn Solid.new(design: Design, winches: [Winch], pose: Pose, margin: F64 = 0.0) -> Solid {
  count = F64(winches.size)
  x = winches.sum(winch => winch.at.x) / count
  y = winches.sum(winch => winch.at.y) / count
  pivot = vec3(x, y, pose.height + design.size.z)
  axis = vec3(pose.slope.y, -pose.slope.x, 0.0)
  rotation = Quat.from_axis_angle(axis, pose.slope.length().asin()) else Quat<F64>.identity()
  center = vec3((design.at?.x else x) - x, (design.at?.y else y) - y, -design.size.z / 2.0)
  Solid {
    center: pivot + rotation.rotate(center),
    half: design.size / 2.0 + vec3(margin, margin, margin),
    margin,
    rotation,
    ropes: winches.map(winch => {
      (pivot + rotation.rotate(vec3(winch.at.x - x, winch.at.y - y, 0.0)), winch.at)
    }),
    weight: design.weight,
    center_of_gravity: pivot + rotation.rotate(center + design.balance),
  }
}

// A fixed thing, or with no size, a winch.
pub fn Solid.upright(center: Vec3<F64>, size: Vec3<F64>) -> Solid {
  Solid {
    center,
    half: size / 2.0,
    margin: 0.0,
    rotation: Quat<F64>.identity(),
    ropes: [],
    weight: 0.0,
    center_of_gravity: center,
  }
}

pub fn Solid.without_ropes(self) -> Solid { Solid { ..self, ropes: [] } }

fn Solid.corner(self, bits: Int) -> Point {
  signs = [1, 2, 4].map(bit => if (bits & bit) == 0 { -1.0 } else { 1.0 })
  @center + @rotation.rotate(@half.times(vec3(signs[0], signs[1], signs[2])))
}

pub fn Solid.corners(self) -> List<Vec3<F64>> { List.filled_by(8, bits => @corner(bits)) }

pub fn Solid.rope_ends(self, index: Int) -> List<Vec3<F64>> { [@ropes[index].0, @ropes[index].1] }

pub fn Solid.lowest(self) -> F64 { @corners().map(corner => corner.z).min() else 0.0 }

pub fn Solid.hook_heights(self) -> List<F64> { @ropes.map(rope => rope.0.z) }

// Each rope's angle from the vertical, in degrees.
pub fn Solid.leans(self) -> List<F64> {
  @ropes.map(((hook, winch)) => (winch - hook).xy().length().atan2(winch.z - hook.z).to_degrees())
}

fn Solid.lines(self) -> List<(Point, Point)> {
  var lines = copy @ropes
  for bits in 0..8 {
    for bit in [1, 2, 4] {
      if (bits & bit) == 0 { lines.push((@corner(bits), @corner(bits | bit))) }
    }
  }

  lines
}

// Clips the line to each pair of faces in turn, and sees whether any is left.
fn Solid.is_crossed_by(self, line: (Point, Point)) -> Bool {
  start = @rotation.inverse().rotate(line.0 - @center)
  step = @rotation.inverse().rotate(line.1 - line.0)
  var enter = 0.0, leave = 1.0
  for axis in 0..3 {
    (at, change, half) = (start.component(axis), step.component(axis), @half.component(axis))
    if change == 0.0 {
      if at.abs() > half { return false }
      continue
    }

    enter = max(enter, min((-half - at) / change, (half - at) / change))
    leave = min(leave, max((-half - at) / change, (half - at) / change))
  }

  enter <= leave
}

pub fn Solid.holds(self, point: Vec3<F64>) -> Bool { @is_crossed_by((point, point)) }

// The level line from one rope to another, at the lowest and highest heights that both reach.
data Gap { low: Vec2<F64>, high: Vec2<F64> }

fn gap_between(a: (Point, Point), b: (Point, Point)) -> Gap? {
  heights = [max(a.0.z, b.0.z), min(a.1.z, b.1.z)]
  if heights[0] >= heights[1] { return none }
  lines = heights.map(z => (point_at(b, z) - point_at(a, z)).xy())
  Gap { low: lines[0], high: lines[1] }
}

fn point_at(rope: (Point, Point), z: F64) -> Point {
  rope.0.mix(rope.1, (z - rope.0.z) / (rope.1.z - rope.0.z))
}

fn Gap.narrowest(self) -> F64 {
  change = @high - @low
  if @low.dot(change) >= 0.0 { return @low.length() }
  if @high.dot(change) <= 0.0 { return @high.length() }
  @low.cross(@high).abs() / change.length()
}

pub fn Solid.touches(self, other: Solid) -> Bool {
  other.lines().any(line => @is_crossed_by(line))
    or @lines().any(line => other.is_crossed_by(line))
    or any a in @ropes, b in other.ropes {
      gap_between(a, b) is some(gap) and gap.narrowest() <= @margin + other.margin
    }
}

// The least distance between two solids, with their ropes. If they don't touch, it's between two
// lines, or from the end of a line to a face.
pub fn Solid.distance(self, other: Solid) -> F64 {
  if @touches(other) { return 0.0 }

  (own, others) = (@lines(), other.lines())
  var least = F64.infinity()
  for (start, end) in own {
    least = min(least, min(other.reach_to(start), other.reach_to(end)))
  }

  for (start, end) in others { least = min(least, min(@reach_to(start), @reach_to(end))) }
  for a in own {
    for b in others { least = min(least, distance_between(a, b)) }
  }

  least
}

fn Solid.reach_to(self, point: Point) -> F64 {
  (@rotation.inverse().rotate(point - @center).abs() - @half).max(Vec3.zero()).length()
}

// It's from the end of one line, unless they pass across each other.
fn distance_between(a: (Point, Point), b: (Point, Point)) -> F64 {
  (along_a, along_b, across) = (a.1 - a.0, b.1 - b.0, b.0 - a.0)
  normal = along_a.cross(along_b)
  passing = across.cross(along_b).dot(normal) / normal.dot(normal)
  nearest = if 0.0 < passing < 1.0 { a.0 + along_a * passing } else { a.0 }

  var least = F64.infinity()
  for (point, line) in [(a.0, b), (a.1, b), (b.0, a), (b.1, a), (nearest, b)] {
    least = min(least, (point - closest_point_on_segment(point, line.0, line.1)).length())
  }

  least
}

// Ropes have no thickness, so no sample catches two in contact. This sees whether any that make an
// X have changed sides, between two close samples of a pair of pieces.
pub fn have_ropes_crossed(before: (Solid, Solid), after: (Solid, Solid)) -> Bool {
  any i, a in before.0.ropes, j, b in before.1.ropes {
    gap_between(a, b) is some(was)
      and gap_between(after.0.ropes[i], after.1.ropes[j]) is some(now)
      and was.low.dot(was.high) < 0.0
      and now.low.dot(now.high) < 0.0
      and was.low.cross(was.high) * now.low.cross(now.high) <= 0.0
  }
}

// Says that the ropes' loads, each times its factor, add up to `total`.
data Equation { factors: List<F64>, total: F64 }

fn Equation.dot(self, other: Equation) -> F64 {
  List.filled_by(@factors.size, i => @factors[i] * other.factors[i]).sum()
}

// What each rope carries while the piece is still.
pub fn Solid.loads(self) -> List<F64> { @loads_for(@weight, Vec2.zero()) }

// What each rope carries by Newton's laws, given where the piece is `step` seconds either side of
// now. A solid, even box is a third as hard to turn as one with its weight at its corners.
pub fn Solid.loads_in_motion(self, before: Solid, after: Solid, step: F64) -> List<F64> {
  per_metre = @weight / (step * step) / 9.81
  var torque = Vec3<F64>.zero()
  for bits in 0..8 {
    arm = @corner(bits) - @center
    swerve = (before.corner(bits) - before.center) + (after.corner(bits) - after.center) - arm * 2.0
    torque += arm.cross(swerve) * (per_metre / 8.0 / 3.0)
  }

  lift = before.center_of_gravity.z + after.center_of_gravity.z - @center_of_gravity.z * 2.0
  @loads_for(@weight + lift * per_metre, vec2(-torque.y, torque.x))
}

// Of all the loads that add up to `force`, and have this moment about the center of gravity,
// equally stretchy ropes take those that store the least energy, which have the least sum of
// squares. Gram-Schmidt finds them.
pub fn Solid.loads_for(self, force: F64, moment: Vec2<F64>) -> List<F64> {
  // If the ropes are in a row, this is its direction.
  along = (@ropes[@ropes.size - 1].0 - @ropes[0].0).xy().normalize_or_zero()
  across = along.perpendicular()
  arms = @ropes.map(rope => (rope.0 - @center_of_gravity).xy())
  balance = [
    Equation { factors: arms.map(_ => 1.0), total: force },
    Equation { factors: arms.map(arm => arm.dot(along)), total: moment.dot(along) },
    Equation { factors: arms.map(arm => arm.dot(across)), total: moment.dot(across) },
  ]

  var loads = @ropes.map(_ => 0.0), solved = List<Equation>()
  for equation in balance {
    var rest = copy equation
    for earlier in solved {
      share = rest.dot(earlier) / earlier.dot(earlier)
      for i, factor in earlier.factors { rest.factors[i] -= share * factor }
      rest.total -= share * earlier.total
    }

    // One rope, or a row of them, leaves fewer than three equations.
    if rest.dot(rest) < 1e-12 { continue }
    for i, factor in rest.factors { loads[i] += factor * rest.total / rest.dot(rest) }
    solved.push(rest)
  }

  loads
}
