// One piece's part in a cue. The piece has a single pose at each moment, so its winches start, run
// and stop in proportion.
import ./limits { rounding }
import ./piece { Hung, Piece, Rope }
import ./pose { Pose }
import ./refusal { Refusal }
import ./timing { Timing, max_time, ramp }

const gravity = 9.81

pub data Path { piece: Frozen<Piece>, from: Pose, to: Pose }

fn Path.travel(self, rope: Rope) -> F64 {
  (@to.height_at(rope.offset) - @from.height_at(rope.offset)).abs()
}

fn Path.longest_travel(self) -> F64 {
  @piece.ropes.map(rope => @travel(rope)).max() else panic("a piece has ropes")
}

fn Path.heaviest(self, rope: Rope) -> F64 { limits.heaviest_load(@piece, rope, @from, @to) }

// The shortest time, in tenths of a second, in which no winch runs too fast and no rope is
// overloaded by the acceleration. If there's none, `Move.check` refuses the time that this returns.
pub fn Path.quickest_time(self) -> Duration {
  longest_travel = @longest_travel()
  var cruising = ramp.float_seconds()
  for rope in @piece.ropes {
    cruising = max(cruising, @travel(rope) / rope.winch.speed)
    spare_acceleration = gravity * (rope.winch.capacity / @heaviest(rope) - 1.0)
    if spare_acceleration > 0.0 {
      cruising = max(cruising, longest_travel / (spare_acceleration * ramp.float_seconds()))
    }
  }

  tenths = (cruising * 10.0 - rounding).ceil().to_int_clamped(0, (max_time - ramp) / 100ms)
  ramp + 100ms * tenths
}

pub data Move { path: Path, timing: Timing }

pub fn Move.pose_at(self, elapsed: Duration) -> Pose {
  claim if elapsed <= 0s { identical(result, @path.from) }
  claim if elapsed >= @timing.wait + @timing.time { identical(result, @path.to) }

  if elapsed <= @timing.wait { return @path.from }
  if elapsed >= @timing.end() { return @path.to }
  @path.from.mix(@path.to, @timing.progress(elapsed))
}

pub spec fn Move.at(self, elapsed: Duration) -> Hung {
  Hung { piece: @path.piece, pose: @pose_at(elapsed) }
}

// What a move asks of one winch, at the most.
pub data Demand { rope: Rope, speed: F64, load: F64 }

// Each rope is allowed for at its heaviest, while the piece accelerates as its fastest rope does.
pub fn Move.demands(self) -> List<Demand> {
  cruising = @timing.cruising_time().float_seconds()
  acceleration = @path.longest_travel() / cruising / ramp.float_seconds()
  @path.piece.ropes.map(rope => Demand {
    rope,
    speed: @path.travel(rope) / cruising,
    load: @path.heaviest(rope) * (1.0 + acceleration / gravity),
  })
}

pub spec fn Move.top_speed(self, rope: Rope) -> F64 {
  @path.travel(rope) / (@timing.time - 1s).float_seconds()
}

// A rope's heaviest load, while the piece gains its fastest rope's speed in a second.
pub spec fn Move.peak_load(self, rope: Rope) -> F64 {
  acceleration = @path.longest_travel() / (@timing.time - 1s).float_seconds() / 1s.float_seconds()
  @path.heaviest(rope) * (1.0 + acceleration / 9.81)
}

pub spec fn Move.suits_every_winch(self) -> Bool {
  every rope in @path.piece.ropes {
    @peak_load(rope) <= rope.winch.capacity + 1e-9 and @top_speed(rope) <= rope.winch.speed + 1e-9
  }
}

pub fn Move.check(self) {
  claim succeeds
    == (limits.check_between(@path.piece, @path.from, @path.to) succeeds and @suits_every_winch())

  piece = @path.piece
  limits.check_between(piece, @path.from, @path.to)
  for Demand { rope, speed, load } in @demands() {
    winch = rope.winch
    if not (speed <= winch.speed + rounding) {
      fail Refusal.too_fast(piece.name, winch.name, speed, winch.speed)
    }

    limits.check_load(piece, winch, load)
  }
}
