// Random sessions on crowded stages. They judge only what can be seen from outside: where the
// pieces are from one moment to the next, and which winches have faults.
import random { Rng }
import ./cue { Cue, Target }
import ./helpers { hang, press, request }
import ./model { Solid }
import ./move { Move, Path }
import ./pose { Pose }
import ./rigs { Rig, Scenery, random_rig }
import ./run { Operator }
import ./stage { Stage }
import ./timing { Timing }

// Each piece's name, its winches' places, and its other fields.
const crowd = [
  ("floor", "-4,0 4,0", "size=9,1,1.5 weight=420 height=1"),
  ("roof", "-2,-1 2,-1 0,1.5", "size=5,3,0.3 weight=500 height=6 at=0,0.1"),
  ("moon", "0.5,0", "size=1,0.4,1 weight=240 height=11"),
  ("sail", "3.2,0.9 4.6,2.3", "size=1.6,1.6,3 weight=90 height=7"),
]

fn crowded_rig() -> Rig {
  var rig = Rig {}
  for (name, places, fields) in crowd {
    hang(edit rig.stage, name, places, fields, "capacity=250 speed=2")
    :hang(design, _) = request("PIECE {name} on=any {fields}") else panic("that's a PIECE request")
    winches = rig.stage.winches.values().filter(winch => winch.name.starts_with(name))
    rig.scenery.push(Scenery { design, winches })
  }

  rig
}

fn any_touch(all: [Solid]) -> Bool {
  any i in 0..all.size {
    any j in 0..i { all[i].touches(all[j]) }
  }
}

const tick = 50ms

// No two cues start in the same tick, so `started` tells them apart.
data Mover {
  who: Int,
  started: Duration,
  target: Target,
  speeds: Map<Text, F64> = Map(),  // Each rope's speed in the last tick.
}

// What the test knows of a session, from what it has asked for.
type Session {
  rig: Rig,
  pressed: List<Duration?> = [none, none],  // When each operator last gave a good signal.
  movers: Map<Text, Mover> = Map(),         // The pieces that should be on their way.
  arrivals: Int = 0,
}

fn Session.act(edit self, edit rng: Rng) {
  who = rng.below(2)
  winch = @rig.stage.winches.keys()[rng.below(@rig.stage.winches.size)]
  match rng.below(200) {
    0 => @rig.stage.trip(winch)
    1 => @rig.stage.obstruct(winch, 12.0 * rng.float())
    2 => {
      @rig.stage.stop_all()
      @movers.clear()
    }
    3 => {
      @rig.stage.release(Operator(who))
      @movers.retain((_, mover) => mover.who != who)
    }
    4..=29 => @rig.stage.reset(winch)
    30..=59 => {
      wanted = @rig.random_cue(edit rng)
      @rig.stage.go(Operator(who), wanted) catch _ { return }
      for order in wanted.orders {
        @movers[order.piece] = Mover { who, started: @rig.stage.now, target: order.target }
      }
    }
    60..=169 => {
      press(edit @rig.stage, Operator(who))
      @pressed[who] = @rig.stage.now
    }
    170 => @halt(@rig.scenery[rng.below(@rig.scenery.size)].design.name)
    else => @rig.stage.signal(Operator(who), 3, 4)
  }
}

// halts.tests judges whether the rest of the cue should go on.
fn Session.halt(edit self, name: Str) {
  @rig.stage.halt(name)
  started = @movers.swap_remove(name)?.started else return
  if @rig.stage.runs.all(run => run.started != started) {
    @movers.retain((_, mover) => mover.started != started)
  }
}

// A fault stops its winch's whole cue.
fn Session.forget_faulted_movers(edit self) {
  for Scenery { design, winches } in @rig.scenery {
    if winches.any(winch => @rig.stage.faults.has(winch.name)) {
      started = @movers.get(design.name)?.started else continue
      @movers.retain((_, mover) => mover.started != started)
    }
  }
}

// Lets a tick pass, and returns whether anything moved.
fn Session.check_tick(edit self) -> Bool {
  @forget_faulted_movers()
  before = @rig.poses()
  @rig.stage.advance(@rig.stage.now + tick)
  after = @rig.poses()
  solids = @rig.solids(after)
  expect not any_touch(solids)
  expect solids.all(solid => solid.lowest() > -1e-6)
  for i, scenery in @rig.scenery {
    expect after[i] == before[i] or @movers.has(scenery.design.name)
  }

  @forget_faulted_movers()
  for i in 0..after.size { @check_ropes(@rig.scenery[i], before[i], after[i]) }

  @movers.retain((_, mover) => @pressed[mover.who] is some(at) and @rig.stage.now - at < 500ms)
  for i in 0..after.size { @check_progress(@rig.scenery[i], after[i]) }
  after != before
}

fn Session.check_ropes(edit self, scenery: Scenery, before: Pose, after: Pose) {
  (start, end) = (scenery.rope_heights(before), scenery.rope_heights(after))

  // Speeding up on the way out adds to the loads, and so does slowing down on the way in. Only the
  // instant stop of a cue that's cut short doesn't count.
  var acceleration = 0.0
  for i, winch in scenery.winches {
    speed = (end[i] - start[i]) / tick.float_seconds()
    expect speed.abs() < winch.speed + 1e-6
    if edit @movers.get(scenery.design.name) is some(mover) {
      previous = mover.speeds.put(winch.name, speed) else 0.0
      acceleration = max(acceleration, (speed - previous) / tick.float_seconds())
    }
  }

  for i, load in scenery.solid(before).loads() {
    expect 0.0 < load * (1.0 + acceleration / 9.81) < scenery.winches[i].capacity + 0.001
  }
}

// Unless something has stopped it, a piece's cue runs until the piece is where it was sent.
fn Session.check_progress(edit self, scenery: Scenery, pose: Pose) {
  name = scenery.design.name
  if @rig.stage.runs.any(run => run.plan.moves_piece(name)) {
    expect @movers.has(name)
    return
  }

  mover = @movers.swap_remove(name) else return
  for i, height in scenery.rope_heights(pose) {
    wanted = match mover.target {
      :level(level) => level
      :by_ropes(heights) => heights[i].height
    }

    expect height.is_near(wanted, 0.005)
  }

  @arrivals += 1
}

fn play(take rig: Rig, edit rng: Rng) {
  var session = Session { rig }, moving_ticks = 0
  for _ in 0..3000 {
    session.act(edit rng)
    if session.check_tick() { moving_ticks += 1 }
  }

  expect moving_ticks > 1000 and session.arrivals > 0
}

test "whatever operators do on a crowded stage, nothing collides, is overloaded or moves unbidden" {
  set_time_limit(120s)
  var rng = random.new(each(0..12))
  play(crowded_rig(), edit rng)
}

test "whatever operators do on a random rig, nothing collides, is overloaded or moves unbidden" {
  set_time_limit(120s)
  var rng = random.new(each(0..24))
  rig = random_rig(edit rng)
  play(rig, edit rng)
}

// Where every piece is at each 20 ms of a cue, whether or not it would be allowed.
fn poses_during(stage: Stage, wanted: Cue) -> List<List<Pose>> {
  moves = stage.pieces.map(hung => {
    order = wanted.orders.first_where(each => each.piece == hung.piece.name)
    to = if order is some(given) { given.target.pose_for(hung.piece) } else { hung.pose }
    timing = Timing { wait: order?.wait else 0s, time: 40s }
    Move { path: Path { piece: hung.piece, from: hung.pose, to }, timing }
  })

  List.filled_by(2100, step => moves.map(move => move.pose_at(20ms * step)))
}

type Verdict = accepted | clash | other_refusal

fn judge_lone_cue(rig: Rig, edit rng: Rng) -> Verdict {
  var wanted = rig.random_cue(edit rng)
  for edit order in wanted.orders { order.time = 40s }
  _ = rig.stage.rehearse([wanted]) catch refusal {
    if refusal is not :in_cue(_, :clash(_)) { return :other_refusal }
    expect poses_during(rig.stage, wanted).any(poses => any_touch(rig.solids(poses, 0.01)))
    return :clash
  }

  expect not poses_during(rig.stage, wanted).any(poses => any_touch(rig.solids(poses)))
  :accepted
}

test "a cue is refused for a clash if the model sees one, and otherwise only for a near miss" {
  set_time_limit(120s)
  is_random = each(false, true)
  var rng = random.new(7)
  verdicts = List.filled_by(120, _ => {
    rig = if is_random { random_rig(edit rng) } else { crowded_rig() }
    judge_lone_cue(rig, edit rng)
  })

  expect verdicts.count(verdict => verdict is :accepted) > 20
  expect verdicts.count(verdict => verdict is :clash) > 20
}
