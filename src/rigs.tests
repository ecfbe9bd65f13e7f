// Random scenery and cues. A test keeps its own record of what it asked for, to judge the stage by.
import random { Rng }
import vectors { Vec2, vec2, vec3 }
import ./cue { Cue }
import ./helpers
import ./model { Solid }
import ./piece { Design }
import ./pose { Pose }
import ./stage { Stage }
import ./winch { Winch }

pub data Scenery { design: Design, winches: List<Winch> }

pub fn Scenery.solid(self, pose: Pose, margin: F64 = 0.0) -> Solid {
  Solid(@design, @winches, pose, margin)
}

// Measured as the protocol measures them.
pub fn Scenery.rope_heights(self, pose: Pose) -> List<F64> {
  @solid(pose).hook_heights().map(height => height - @design.size.z)
}

// The piece at even steps between two poses, including both.
pub fn Scenery.course(self, from: Pose, to: Pose, steps: Int, margin: F64 = 0.0) -> List<Solid> {
  List.filled_by(steps + 1, step => {
    done = F64(step) / F64(steps)
    height = from.height * (1.0 - done) + to.height * done
    @solid(Pose { height, slope: from.slope * (1.0 - done) + to.slope * done }, margin)
  })
}

pub fn Scenery.hang_on(self, edit stage: Stage, height: F64) {
  for winch in @winches { stage.add_winch(winch) }
  stage.hang(@design, height)
}

pub fn between(edit rng: Rng, least: F64, most: F64) -> F64 { least + (most - least) * rng.float() }

pub fn toward(angle: F64) -> Vec2<F64> { vec2(angle.cos(), angle.sin()) }

// Places for one rope, a row of two or three, or a ring of three to five, around a center of
// gravity at the origin. They're uneven, so that every rope has a different load.
fn random_hooks(edit rng: Rng) -> List<Vec2<F64>> {
  angle = between(edit rng, 0.0, 6.3)
  match rng.below(5) {
    0 => [Vec2<F64>.zero()]
    1 | 2 => [-1.0, 1.0, 0.2][..2 + rng.below(2)].map(side => {
      toward(angle) * (side * between(edit rng, 0.8, 2.5))
    })
    else => {
      count = 3 + rng.below(3)
      List.filled_by(count, i => {
        toward(angle + 6.3 * F64(i) / F64(count)) * between(edit rng, 1.0, 2.5)
      })
    }
  }
}

// An off-center piece whose winches all differ in height, speed and capacity. They have little to
// spare, so a tilt or a quick start may overload one.
pub fn random_scenery(edit rng: Rng, name: Str) -> Scenery {
  place = vec2(between(edit rng, -3.5, 3.5), between(edit rng, -2.5, 2.5))
  hooks = random_hooks(edit rng)
  shift = toward(between(edit rng, 0.0, 6.3)) * 0.1
  var half = vec2(0.3, 0.3)
  for hook in hooks { half = half.max(hook.abs() + vec2(0.2, 0.2)) }
  tallness = between(edit rng, 0.2, 3.0)
  design = Design {
    name,
    size: vec3(2.0 * half.x, 2.0 * half.y, tallness),
    weight: between(edit rng, 20.0, 900.0),
    winches: List.filled_by(hooks.size, i => "{name}{i + 1}"),
    at: place + shift,
    balance: vec3(-shift.x, -shift.y, tallness * between(edit rng, -0.5, 0.5)),
  }

  var winches = List.filled_by(hooks.size, i => Winch {
    name: design.winches[i],
    at: vec3(place.x + hooks[i].x, place.y + hooks[i].y, between(edit rng, 17.0, 20.0)),
    capacity: 0.0,
    speed: between(edit rng, 0.5, 4.0),
  })

  for i, load in Solid(design, winches, Pose { height: 0.0 }).loads() {
    winches[i].capacity = load * between(edit rng, 1.03, 1.7)
  }

  Scenery { design, winches }
}

// What follows `to=` in a cue. Most tilt the piece.
pub fn Scenery.random_target(self, edit rng: Rng, height: F64) -> Text {
  if rng.below(4) == 0 { return height.to_fixed(3) }
  slope = toward(between(edit rng, 0.0, 6.3)) * (0.45 * rng.float() * rng.float())
  heights = @winches.map(winch => {
    offset = winch.at - @winches[0].at
    "{winch.name}:{max(height + slope.dot(vec2(offset.x, offset.y)), 0.0).to_fixed(3)}"
  })

  heights.join(",")
}

// A stage, and each of its pieces in the same order.
pub data Rig { stage: Stage = Stage(), scenery: List<Scenery> = [] }

// Four pieces, close enough to get in each other's way.
pub fn random_rig(edit rng: Rng) -> Rig {
  var rig = Rig {}
  while rig.scenery.size < 4 {
    scenery = random_scenery(edit rng, ["a", "b", "c", "d"][rig.scenery.size])
    var stage = copy rig.stage
    scenery.hang_on(edit stage, between(edit rng, 0.0, 13.0)) catch :clash(_) { continue }

    rig.stage = stage
    rig.scenery.push(scenery)
  }

  rig
}

pub fn Rig.poses(self) -> List<Pose> { @stage.pieces.map(hung => hung.pose) }

pub fn Rig.solids(self, poses: [Pose], margin: F64 = 0.0) -> List<Solid> {
  List.filled_by(poses.size, i => @scenery[i].solid(poses[i], margin))
}

pub fn Rig.random_cue(self, edit rng: Rng) -> Cue {
  var orders = List<Text>()
  first = rng.below(@scenery.size)
  for i, scenery in @scenery {
    if i != first and rng.below(4) > 0 { continue }
    height = between(edit rng, 0.5, 12.5)
    timing = ["", "", "wait=1.5", "time={3 + rng.below(9)}"][rng.below(4)]
    orders.push("{scenery.design.name} to={scenery.random_target(edit rng, height)} {timing}")
  }

  helpers.cue("c {orders.join("; ")}")
}
