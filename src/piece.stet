// A piece of scenery on its ropes, and the load that it puts on each.
import vectors { Vec2, Vec3, vec2, vec3 }
import ./pose { Pose }
import ./refusal { Refusal }
import ./spread { Spread, rigging_tolerance }
import ./winch { Winch }

// A piece as its designer describes it.
pub data Design {
  name: Text,
  size: Vec3<F64>,
  weight: F64,
  winches: List<Text>,
  at: Vec2<F64>? = none,             // Its center, if that isn't under the middle of its ropes.
  balance: Vec3<F64> = Vec3.zero(),  // Its center of gravity, measured from its center.
  clearance: F64 = 0.0,              // The room that it and its ropes need around them.
}

// A rope is tied to the piece's top face, directly below its winch.
pub data Rope { winch: Winch, offset: Vec2<F64> }

pub type Piece {
  pub readonly name: Text,
  pub readonly size: Vec3<F64>,
  pub readonly weight: F64,
  pub readonly clearance: F64,
  pub readonly ropes: List<Rope>,
  pub readonly spread: Spread,
  pub readonly center: Vec3<F64>,
  pub readonly corners: List<Vec3<F64>>,
  center_of_gravity: Vec3<F64>,
}

pub spec fn Piece.is_sized_as(self, design: Design) -> Bool {
  @name == design.name
    and identical(@size, design.size)
    and identical(@weight, design.weight)
    and identical(@clearance, design.clearance)
}

// It has a rope from each of these winches, and no other.
pub spec fn Piece.is_roped_to(self, winches: [Text]) -> Bool {
  @ropes.size == winches.size and every i, rope in @ropes { rope.winch.name == winches[i] }
}

pub fn Piece.new(design: Design, winches: [Winch]) -> Piece {
  require not winches.is_empty()

  claim if succeeds { result.is_sized_as(design) }
  claim if succeeds {
    result.ropes.size == winches.size
      and every i, rope in result.ropes { identical(winches[i], rope.winch) }
  }

  spread = Spread(winches.map(winch => from_above(winch.at)))
  ropes = winches.map(winch => Rope { winch, offset: from_above(winch.at) - spread.middle })
  shift = (design.at else spread.middle) - spread.middle
  half = design.size / 2.0
  for rope in ropes {
    overhang = (rope.offset - shift).abs() - from_above(half)
    if max(overhang.x, overhang.y) > rigging_tolerance {
      fail Refusal.out_of_reach(design.name, rope.winch.name)
    }
  }

  // In a direction where the ropes have no leverage, the piece would swing round to balance itself.
  center = vec3(shift.x, shift.y, -half.z)
  center_of_gravity = center + design.balance
  off_center = from_above(center_of_gravity)
  if (off_center - spread.along(off_center)).length() > rigging_tolerance {
    fail Refusal.unbalanced(design.name)
  }

  Piece {
    name: design.name,
    size: design.size,
    weight: design.weight,
    clearance: design.clearance,
    ropes,
    spread,
    center,
    corners: corners_of(center, half),
    center_of_gravity,
  }
}

fn from_above(point: Vec3<F64>) -> Vec2<F64> { vec2(point.x, point.y) }

pub fn corners_of(center: Vec3<F64>, half: Vec3<F64>) -> List<Vec3<F64>> {
  var corners = List<Vec3<F64>>()
  for x in [-half.x, half.x] {
    for y in [-half.y, half.y] {
      for z in [-half.z, half.z] { corners.push(center + vec3(x, y, z)) }
    }
  }

  corners
}

pub fn Piece.hangs_from(self, winch: Str) -> Bool { @ropes.any(rope => rope.winch.name == winch) }

pub fn Piece.rope_on(self, winch: Str) -> read Rope? {
  @ropes.first_where(rope => rope.winch.name == winch)
}

// Returns where a point of the piece is on the stage.
pub fn Piece.locate(self, point: Vec3<F64>, pose: Pose) -> Vec3<F64> {
  vec3(@spread.middle.x, @spread.middle.y, pose.height + @size.z) + pose.turn(point)
}

pub fn Piece.lowest(self, pose: Pose) -> F64 {
  @corners.map(corner => @locate(corner, pose).z).min() else panic("a box has corners")
}

// The lowest that any corner gets between two poses, which may be partway.
pub fn Piece.lowest_between(self, from: Pose, to: Pose) -> F64 {
  var lowest = F64.infinity()
  for corner in @corners {
    if corner.z < 0.0 {
      lowest = min(lowest, @locate(corner, from.lowest_for(corner, to)).z)
    }
  }

  lowest
}

// The load on a rope while the piece is still. It's negative if the rope would have to push.
pub fn Piece.load(self, rope: Rope, pose: Pose) -> F64 {
  // The weight acts where the vertical through the center of gravity meets the top face, so
  // tilting a tall piece moves its weight toward the higher ropes.
  depth = -@center_of_gravity.z
  weight_at = from_above(@center_of_gravity) + pose.slope * (depth / pose.cos_tilt())
  @weight * (1.0 / F64(@ropes.size) + @spread.gradient_for(weight_at).dot(rope.offset))
}

// A piece, and where it is.
pub data Hung { piece: Frozen<Piece>, pose: Pose }

pub spec fn have_own_names(pieces: [Hung]) -> Bool {
  every j in 0..pieces.size, i in 0..j { pieces[i].piece.name != pieces[j].piece.name }
}

pub spec fn have_own_winches(pieces: [Hung]) -> Bool {
  every a in pieces, b in pieces, rope in a.piece.ropes {
    if b.piece.hangs_from(rope.winch.name) { a.piece.name == b.piece.name }
  }
}

pub fn find(pieces: [Hung], name: Str) -> read Hung {
  pieces.first_where(hung => hung.piece.name == name) else fail Refusal.unknown("piece", name)
}

pub spec fn is_idle(winch: Str, pieces: [Hung]) -> Bool {
  every hung in pieces { not hung.piece.hangs_from(winch) }
}

// The winches that hold none of these pieces.
pub fn idle_winches(winches: Map<Text, Winch>, pieces: [Hung]) -> List<Winch> {
  claim every winch in result { is_idle(winch.name, pieces) }
  claim every _, winch in winches {
    if is_idle(winch.name, pieces) {
      any each in result { identical(each, winch) }
    }
  }

  in_use = winches_in_use(pieces)
  winches.values().filter(winch => not in_use.has(winch.name))
}

fn winches_in_use(pieces: [Hung]) -> Set<Text> {
  claim every name: Text { result.has(name) == not is_idle(name, pieces) }

  var names = Set<Text>()
  for hung in pieces { names.extend(hung.piece.ropes.map(rope => rope.winch.name)) }

  names
}
