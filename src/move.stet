// One piece's part in a cue. The piece has a single pose at each moment, so its winches start, run
// and stop in proportion.
import vectors { vec2 }
import ./limits { rounding }
import ./piece { Hung, Piece, Rope }
import ./pose { Pose }
import ./refusal { Refusal }
import ./timing { Timing, max_time, ramp }

const gravity = 9.81

pub data Path { piece: Frozen<Piece>, from: Pose, to: Pose }

fn Path.travel(self, rope: Rope) -> F64 {
  (@to.height_at(rope.offset) - @from.height_at(rope.offset)).abs()
}

fn Path.longest_travel(self) -> F64 {
  @piece.ropes.map(rope => @travel(rope)).max() else panic("a piece has ropes")
}

fn Path.heaviest(self, rope: Rope) -> F64 { limits.heaviest_load(@piece, rope, @from, @to) }

fn Path.lightest(self, rope: Rope) -> F64 { limits.lightest_load(@piece, rope, @from, @to) }

// A rope's share of the effort of turning the piece, times the move's cruising time in seconds.
// Starting the turn adds it to the rope's load and ending it takes it off, or the other way round.
fn Path.turning(self, rope: Rope) -> F64 {
  // A solid, even box would have 12 in place of 9. The third more is for steep tilts.
  squares = @piece.size.times(@piece.size)
  inertia = vec2(squares.x + squares.z, squares.y + squares.z) * (@piece.weight / 9.0)
  effort = inertia.times(@to.slope - @from.slope) / ramp.float_seconds() / gravity
  @piece.spread.gradient_for(effort).dot(rope.offset).abs()
}

// The shortest time, in tenths of a second, in which no winch runs too fast and no rope is
// overloaded or goes slack. If there's none, `Move.check` refuses the time that this returns.
pub fn Path.quickest_time(self) -> Duration {
  // The acceleration as a part of gravity, times the cruising time.
  surge = @longest_travel() / ramp.float_seconds() / gravity
  var cruising = ramp.float_seconds(), slack_at = 0.0
  for rope in @piece.ropes {
    cruising = max(cruising, @travel(rope) / rope.winch.speed)
    (heaviest, lightest, turning) = (@heaviest(rope), @lightest(rope), @turning(rope))
    if heaviest < rope.winch.capacity {
      cruising = max(cruising, (heaviest * surge + turning) / (rope.winch.capacity - heaviest))
    }

    if lightest > rounding {
      slack_at = max(slack_at, (lightest * surge + turning) / (lightest - rounding))
    }
  }

  // A winch may be exactly at its limits, but a rope mayn't be exactly slack.
  tenths = max((cruising * 10.0 - rounding).ceil(), (slack_at * 10.0).floor() + 1.0)
  ramp + 100ms * tenths.to_int_clamped(0, (max_time - ramp) / 100ms)
}

pub data Move { path: Path, timing: Timing }

pub fn Move.pose_at(self, elapsed: Duration) -> Pose {
  claim if elapsed <= 0s { identical(result, @path.from) }
  claim if elapsed >= @timing.wait + @timing.time { identical(result, @path.to) }

  if elapsed <= @timing.wait { return @path.from }
  if elapsed >= @timing.end() { return @path.to }
  @path.from.mix(@path.to, @timing.progress(elapsed))
}

// A move may have time left and nowhere to go, if its piece began at its target.
pub fn Move.has_further_to_go(self, elapsed: Duration) -> Bool {
  rest = Path { ..@path, from: @pose_at(elapsed) }
  @path.piece.ropes.any(rope => rest.travel(rope) > rounding)
}

pub spec fn Move.at(self, elapsed: Duration) -> Hung {
  Hung { piece: @path.piece, pose: @pose_at(elapsed) }
}

// What a move asks of one winch at the most, and the least that it leaves on the rope.
pub data Demand { rope: Rope, speed: F64, load: F64, least_load: F64 }

// Each rope is allowed for at its heaviest and its lightest, while the piece turns, and accelerates
// as its fastest rope does.
pub fn Move.demands(self) -> List<Demand> {
  cruising = @timing.cruising_time().float_seconds()
  acceleration = @path.longest_travel() / cruising / ramp.float_seconds()
  @path.piece.ropes.map(rope => {
    share = @path.turning(rope) / cruising
    Demand {
      rope,
      speed: @path.travel(rope) / cruising,
      load: @path.heaviest(rope) * (1.0 + acceleration / gravity) + share,
      least_load: @path.lightest(rope) * (1.0 - acceleration / gravity) - share,
    }
  })
}

pub spec fn Move.top_speed(self, rope: Rope) -> F64 {
  @path.travel(rope) / (@timing.time - 1s).float_seconds()
}

// The piece gains its fastest rope's speed in a second.
spec fn Move.acceleration(self) -> F64 {
  @path.longest_travel() / (@timing.time - 1s).float_seconds() / 1s.float_seconds()
}

spec fn Move.turning_share(self, rope: Rope) -> F64 {
  @path.turning(rope) / (@timing.time - 1s).float_seconds()
}

pub spec fn Move.peak_load(self, rope: Rope) -> F64 {
  @path.heaviest(rope) * (1.0 + @acceleration() / 9.81) + @turning_share(rope)
}

pub spec fn Move.keeps_ropes_taut(self) -> Bool {
  every rope in @path.piece.ropes {
    @path.lightest(rope) * (1.0 - @acceleration() / 9.81) - @turning_share(rope) > 1e-9
  }
}

pub spec fn Move.suits_every_winch(self) -> Bool {
  every rope in @path.piece.ropes {
    @peak_load(rope) <= rope.winch.capacity + 1e-9 and @top_speed(rope) <= rope.winch.speed + 1e-9
  }
}

pub fn Move.check(self) {
  claim succeeds
    == (limits.check_between(@path.piece, @path.from, @path.to) succeeds
      and @suits_every_winch()
      and @keeps_ropes_taut())
  claim if succeeds { limits.stays_plumb(@path.piece, @path.from, @path.to) }

  piece = @path.piece
  limits.check_between(piece, @path.from, @path.to)
  demands = @demands()
  for Demand { rope, speed, load, .. } in demands {
    winch = rope.winch
    if not (speed <= winch.speed + rounding) {
      fail Refusal.too_fast(piece.name, winch.name, speed, winch.speed)
    }

    limits.check_load(piece, winch, load)
  }

  // This comes last, since a move that's far too fast would also leave its ropes slack.
  for Demand { rope, least_load, .. } in demands {
    if not (least_load > rounding) { fail Refusal.slack(piece.name, rope.winch.name) }
  }
}
