import vectors { Vec3 }

// A winch on the grid. x runs across the stage, y upstage, and z up from the floor.
pub data Winch {
  name: Text,
  at: Vec3<F64>,  // Where its rope leaves the grid.
  capacity: F64,  // The most that its rope may carry.
  speed: F64,     // Its top speed, in metres a second.
}
