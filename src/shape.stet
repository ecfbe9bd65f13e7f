// The shortest straight line between two things that are still.
import vectors { Vec3, vec3 }

pub const stage_axes = [vec3(1.0, 0.0, 0.0), vec3(0.0, 1.0, 0.0), vec3(0.0, 0.0, 1.0)]

// Both ends may be the same point.
pub data Line { from: Vec3<F64>, to: Vec3<F64> }

// `half` is how far it reaches along each of its axes, which are square to each other.
pub data Cuboid { center: Vec3<F64>, axes: [Vec3<F64>; 3], half: Vec3<F64> }

pub type Shape = line(Line) | cuboid(Cuboid)

// Returns the shortest line from `other` to this shape, which is zero if they touch.
pub fn Shape.offset_from(self, other: Shape) -> Vec3<F64> {
  match (self, other) {
    (:line(a), :line(b)) => b.as_cuboid().offset_of_line(a)
    (:line(a), :cuboid(b)) => b.offset_of_line(a)
    (:cuboid(a), :line(b)) => -a.offset_of_line(b)

    // One end or the other can always be on an edge.
    (:cuboid(a), :cuboid(b)) => shorter(b.offset_of_edges(a), -a.offset_of_edges(b))
  }
}

fn shorter(a: Vec3<F64>, b: Vec3<F64>) -> Vec3<F64> {
  if b.length_squared() < a.length_squared() { b } else { a }
}

fn Line.as_cuboid(self) -> Cuboid {
  step = @to - @from
  across = step.unit_perpendicular()
    else return Cuboid { center: @from, axes: stage_axes, half: Vec3.zero() }
  along = step / step.length()
  Cuboid {
    center: @from.mix(@to, 0.5),
    axes: [along, across, along.cross(across)],
    half: vec3(step.length() / 2.0, 0.0, 0.0),
  }
}

fn Cuboid.to_own_axes(self, vector: Vec3<F64>) -> Vec3<F64> {
  vec3(vector.dot(@axes[0]), vector.dot(@axes[1]), vector.dot(@axes[2]))
}

fn Cuboid.to_stage_axes(self, vector: Vec3<F64>) -> Vec3<F64> {
  @axes[0] * vector.x + @axes[1] * vector.y + @axes[2] * vector.z
}

fn Cuboid.offset_of_line(self, line: Line) -> Vec3<F64> {
  start = @to_own_axes(line.from - @center)
  @to_stage_axes(least_overhang(@half, start, @to_own_axes(line.to - line.from)))
}

fn Cuboid.offset_of_edges(self, other: Cuboid) -> Vec3<F64> {
  center = @to_own_axes(other.center - @center)
  x = @to_own_axes(other.axes[0] * other.half.x)
  y = @to_own_axes(other.axes[1] * other.half.y)
  z = @to_own_axes(other.axes[2] * other.half.z)

  var least = overhang(@half, center)
  for (along, second, third) in [(x, y, z), (y, z, x), (z, x, y)] {
    for side in [second + third, second - third, third - second, -second - third] {
      least = shorter(least, least_overhang(@half, center + side - along, along * 2.0))
    }
  }

  @to_stage_axes(least)
}

// The shortest line to a point, from an upright box that's centered on the origin.
fn overhang(half: Vec3<F64>, point: Vec3<F64>) -> Vec3<F64> { point - point.max(-half).min(half) }

// The least overhang from `start` to `start + step`. The slope of its square only rises on the way,
// and does so evenly between the planes of the box's faces. This finds where that slope is zero.
fn least_overhang(half: Vec3<F64>, start: Vec3<F64>, step: Vec3<F64>) -> Vec3<F64> {
  var early = 0.0, early_slope = overhang(half, start).dot(step)
  if early_slope >= 0.0 { return overhang(half, start) }

  var late = 1.0, late_slope = overhang(half, start + step).dot(step)
  if late_slope <= 0.0 { return overhang(half, start + step) }

  for crossings in [(half - start).over(step), (-half - start).over(step)] {
    for crossing in [crossings.x, crossings.y, crossings.z] {
      // Put this way round, it also skips the 0 / 0 of a line that lies in the plane.
      if not (early < crossing < late) { continue }

      slope = overhang(half, start + step * crossing).dot(step)
      if slope < 0.0 {
        early = crossing
        early_slope = slope
      } else {
        late = crossing
        late_slope = slope
      }
    }
  }

  overhang(half, start + step * (early + (late - early) * early_slope / (early_slope - late_slope)))
}
