import vectors { Vec3 }
import ./limits { rounding }
import ./shape { Cuboid, stage_axes }

// An upright box that never moves, such as a lighting bridge or part of the set.
pub data Fixed {
  low: Vec3<F64>,  // With `high`, two opposite corners.
  high: Vec3<F64>,
  clearance: F64,
  is_platform: Bool,  // Scenery may land on it.
}

pub fn Fixed.cuboid(self) -> Cuboid {
  Cuboid { center: @low.mix(@high, 0.5), axes: stage_axes, half: (@high - @low) / 2.0 }
}

// A piece whose lowest corner is at this height needs no clearance from it, and has no gap.
pub fn Fixed.is_platform_under(self, lowest: F64) -> Bool {
  claim result == (@is_platform and lowest >= @high.z - 1e-9)

  @is_platform and lowest >= @high.z - rounding
}
