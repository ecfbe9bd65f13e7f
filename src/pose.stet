// How a piece hangs. It turns about the middle of its ropes, on its top face, and points on it are
// measured from there.
import vectors { Vec2, Vec3, vec2, vec3 }

// `height` is that of the piece's underside, if it were level. `slope` is how much its top face
// rises for each metre along that face, so its length is the sine of the tilt. That makes every
// rope's height linear in the pose, and so winches that move in proportion keep the piece flat.
pub data Pose { height: F64, slope: Vec2<F64> = Vec2.zero() }

// The height of the rope that's tied on at `offset`, measured as the piece's own is.
pub fn Pose.height_at(self, offset: Vec2<F64>) -> F64 { @height + @slope.dot(offset) }

pub fn Pose.mix(self, other: Pose, fraction: F64) -> Pose {
  Pose {
    height: @height + (other.height - @height) * fraction,
    slope: @slope + (other.slope - @slope) * fraction,
  }
}

pub fn Pose.cos_tilt(self) -> F64 { (1.0 - @slope.length_squared()).sqrt() }

// Turns a point of the piece about the level axis that gives this slope.
pub fn Pose.turn(self, point: Vec3<F64>) -> Vec3<F64> {
  rise = @slope.x * point.x + @slope.y * point.y
  cos_tilt = @cos_tilt()
  sideways = rise / (1.0 + cos_tilt) + point.z
  vec3(point.x - @slope.x * sideways, point.y - @slope.y * sideways, rise + cos_tilt * point.z)
}

// Returns the pose, on the way to another, in which a point below the top face is lowest. Its
// height is a straight line less an arc of a circle, so that's where the two are equally steep.
pub fn Pose.lowest_for(self, point: Vec3<F64>, other: Pose) -> Pose {
  climb = other.height_at(point.xy()) - @height_at(point.xy())
  turn = other.slope - @slope
  along = turn.normalize() else return if climb < 0.0 { other } else { self }
  across = @slope.cross(along)
  radius = (1.0 - across * across).sqrt()
  slope_there = -radius * climb / vec2(climb, point.z * turn.length()).length()
  @mix(other, ((slope_there - @slope.dot(along)) / turn.length()).clamp(0.0, 1.0))
}
