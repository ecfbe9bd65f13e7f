import vectors { Vec3 }

// An upright box that never moves, such as a lighting bridge or part of the set.
pub data Fixed {
  low: Vec3<F64>,  // With `high`, two opposite corners.
  high: Vec3<F64>,
  clearance: F64,
}
