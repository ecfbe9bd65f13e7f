// Random sessions on a crowded stage. They judge only what can be seen from outside: where the
// pieces are from one moment to the next.
import random { Rng }
import ./cue { Cue }
import ./helpers { hang, request }
import ./model { Solid }
import ./move { Move, Path }
import ./piece { Design }
import ./pose { Pose }
import ./run { Operator }
import ./stage { Stage }
import ./timing { Timing }

// Each piece's name, its winches' places, and its other fields.
const scenery = [
  ("floor", "-4,0 4,0", "size=9,1,1.5 weight=420 height=1"),
  ("roof", "-2,-1 2,-1 0,1.5", "size=5,3,0.3 weight=500 height=6 at=0,0.1"),
  ("moon", "0.5,0", "size=1,0.4,1 weight=240 height=11"),
  ("sail", "3.2,0.9 4.6,2.3", "size=1.6,1.6,3 weight=90 height=7"),
]

fn crowded_stage() -> Stage {
  var stage = Stage()
  for (name, places, fields) in scenery {
    hang(edit stage, name, places, fields, "capacity=250 speed=2")
  }

  stage
}

fn designs() -> List<Design> {
  scenery.map(((name, _, fields)) => {
    :hang(design, _) = request("PIECE {name} on=any {fields}") else panic("that's a PIECE request")
    design
  })
}

fn solids(stage: Stage, all: [Design], poses: [Pose], margin: F64 = 0.0) -> List<Solid> {
  List.filled_by(poses.size, i => {
    Solid(all[i], stage.pieces[i].piece.ropes.map(rope => rope.winch), poses[i], margin)
  })
}

fn any_touch(all: [Solid]) -> Bool {
  any i in 0..all.size {
    any j in 0..i { all[i].touches(all[j]) }
  }
}

fn random_cue(edit rng: Rng, stage: Stage) -> Cue {
  var orders = List<Text>()
  first = rng.below(scenery.size)
  for i, hung in stage.pieces {
    if i != first and rng.below(4) > 0 { continue }
    height = 0.5 + 12.0 * rng.float()
    heights = hung.piece.ropes.map(rope => {
      rise = (rng.float() - 0.5) * min(rope.offset.length(), 1.0)
      "{rope.winch.name}:{(height + rise).to_fixed(3)}"
    })

    timing = ["", "", "wait=1.5", "time={3 + rng.below(9)}"][rng.below(4)]
    orders.push("{hung.piece.name} to={heights.join(",")} {timing}")
  }

  helpers.cue("c {orders.join("; ")}")
}

const tick = 50ms

// What the test knows of a session, from what it has asked for.
type Session {
  stage: Stage = crowded_stage(),
  pressed: List<Duration?> = [none, none],  // When each operator last gave a good signal.
  movers: Map<Text, Int> = Map(),           // The pieces that may move, and on whose hold.
  speeds: Map<Text, F64> = Map(),           // Each rope's speed in the last tick.
}

fn Session.act(edit self, edit rng: Rng) {
  who = rng.below(2)
  winch = @stage.winches.keys()[rng.below(@stage.winches.size)]
  match rng.below(200) {
    0 => @stage.trip(winch)
    1 => @stage.obstruct(winch, 12.0 * rng.float())
    2 => {
      @stage.stop_all()
      @movers.clear()
    }
    3 => {
      @stage.release(Operator(who))
      @movers.retain((_, operator) => operator != who)
    }
    4..=29 => @stage.reset(winch)
    30..=59 => {
      wanted = random_cue(edit rng, @stage)
      @stage.go(Operator(who), wanted) catch _ { return }
      for order in wanted.orders { @movers[order.piece] = who }
    }
    60..=169 => {
      @stage.signal(Operator(who), none, 1)
      @stage.signal(Operator(who), 1, 2)
      @pressed[who] = @stage.now
    }
    else => @stage.signal(Operator(who), 3, 4)
  }
}

// Lets a tick pass, and returns whether anything moved.
fn Session.check_tick(edit self, all: [Design]) -> Bool {
  for hung in @stage.pieces {
    if hung.piece.ropes.any(rope => @stage.faults.has(rope.winch.name)) {
      @movers.swap_remove(hung.piece.name)
    }
  }

  @movers.retain((_, who) => @pressed[who] is some(at) and @stage.now - at < 500ms)
  earlier = @stage.pieces.map(hung => hung.pose)
  @stage.advance(@stage.now + tick)
  for hung in @stage.pieces {
    if hung.piece.ropes.any(rope => @stage.faults.has(rope.winch.name)) {
      expect @stage.runs.all(run => not run.plan.moves_piece(hung.piece.name))
    }
  }

  poses = @stage.pieces.map(hung => hung.pose)
  (before, after) = (solids(@stage, all, earlier), solids(@stage, all, poses))
  expect not any_touch(after)
  for i, hung in @stage.pieces {
    expect poses[i] == earlier[i] or @movers.has(hung.piece.name)
    expect after[i].lowest() > -1e-6
    for j, rope in hung.piece.ropes {
      speed = (after[i].hook_heights()[j] - before[i].hook_heights()[j]) / tick.float_seconds()
      expect speed.abs() < 2.0 + 1e-6

      // A stop is instant, so only speeding up counts.
      previous = @speeds.get(rope.winch.name) else 0.0
      gain = if speed > 0.0 { speed - max(previous, 0.0) } else { 0.0 }
      acceleration = max(gain, 0.0) / tick.float_seconds()
      expect 0.0 < hung.piece.load(rope, hung.pose) * (1.0 + acceleration / 9.81) < 250.001
      @speeds[rope.winch.name] = speed
    }
  }

  poses != earlier
}

test "whatever operators do, nothing collides, is overloaded or moves unbidden" {
  set_time_limit(120s)
  all = designs()
  var rng = random.new(each(0..12)), session = Session {}, moving_ticks = 0
  for _ in 0..3000 {
    session.act(edit rng)
    if session.check_tick(all) { moving_ticks += 1 }
  }

  expect moving_ticks > 1000
}

// Where every piece is at each 20 ms of a cue, whether or not it would be allowed.
fn poses_during(stage: Stage, wanted: Cue) -> List<List<Pose>> {
  moves = stage.pieces.map(hung => {
    order = wanted.orders.first_where(each => each.piece == hung.piece.name)
    to = if order is some(given) { given.target.pose_for(hung.piece) } else { hung.pose }
    timing = Timing { wait: order?.wait else 0s, time: 40s }
    Move { path: Path { piece: hung.piece, from: hung.pose, to }, timing }
  })

  List.filled_by(2100, step => moves.map(move => move.pose_at(20ms * step)))
}

test "a cue is refused for a clash if the model sees one, and otherwise only for a near miss" {
  set_time_limit(120s)
  all = designs()
  stage = crowded_stage()
  var rng = random.new(7), accepted = 0, clashes = 0
  for _ in 0..120 {
    var wanted = random_cue(edit rng, stage)
    for edit order in wanted.orders { order.time = 40s }
    _ = stage.rehearse([wanted]) catch refusal {
      if refusal is :in_cue(_, :clash(_, _, _, _)) {
        expect poses_during(stage, wanted).any(poses => any_touch(solids(stage, all, poses, 0.01)))
        clashes += 1
      }

      continue
    }

    expect not poses_during(stage, wanted).any(poses => any_touch(solids(stage, all, poses)))
    accepted += 1
  }

  expect accepted > 20 and clashes > 20
}
