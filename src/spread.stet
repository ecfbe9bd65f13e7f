// How a set of ropes is spread out, seen from above. One rope has no leverage on a piece, a row of
// them has it in one direction, and any other set has it in two.
import vectors { Vec2, vec2 }
import ./limits { rounding }

// Measurements that agree to within this many metres are taken to be the same.
pub const rigging_tolerance = 0.005 + rounding

// A principal direction of the ropes, and the sum of their squared distances along it.
data Lever { direction: Vec2<F64>, moment: F64 }

pub type Spread { pub readonly middle: Vec2<F64>, levers: List<Lever> }

pub fn Spread.new(points: [Vec2<F64>]) -> Spread {
  require not points.is_empty()

  middle = vec2(points.sum(point => point.x), points.sum(point => point.y)) / F64(points.size)
  offsets = points.map(point => point - middle)
  skew = offsets.sum(offset => 2.0 * offset.x * offset.y)
  stretch = offsets.sum(offset => offset.x * offset.x - offset.y * offset.y)

  // Ropes that spread equally every way get the stage's axes, so that rounding errors don't choose.
  angle = if vec2(stretch, skew).length() > rounding { skew.atan2(stretch) / 2.0 } else { 0.0 }

  var levers = List<Lever>()
  for direction in [vec2(angle.cos(), angle.sin()), vec2(-angle.sin(), angle.cos())] {
    distances = offsets.map(offset => offset.dot(direction))
    if distances.any(distance => distance.abs() > rigging_tolerance) {
      levers.push(Lever { direction, moment: distances.sum(distance => distance * distance) })
    }
  }

  Spread { middle, levers }
}

// Returns the part of `vector` that lies along the directions in which the ropes have leverage.
pub fn Spread.along(self, vector: Vec2<F64>) -> Vec2<F64> {
  var part = Vec2<F64>.zero()
  for lever in @levers { part += lever.direction * lever.direction.dot(vector) }
  part
}

// Returns the gradient of the amount that varies evenly from rope to rope, and has this moment
// about their middle. Both the ropes' loads and their heights vary in that way.
pub fn Spread.gradient_for(self, moment: Vec2<F64>) -> Vec2<F64> {
  var gradient = Vec2<F64>.zero()
  for lever in @levers {
    gradient += lever.direction * (lever.direction.dot(moment) / lever.moment)
  }

  gradient
}
