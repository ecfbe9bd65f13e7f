// Compares what a move asks of its winches with the model, on random pieces.
import random { Rng }
import vectors { Vec2, vec2, vec3 }
import ./helpers { cue }
import ./piece { Design }
import ./rigs { Scenery, between, random_scenery, toward }
import ./stage { Stage }
import ./winch { Winch }

data Peak { speed: F64, load: F64, least_load: F64 }

fn turning_shares(scenery: Scenery, from: Pose, to: Pose, time: Duration) -> List<F64> {
  size = scenery.design.size
  squares = vec2(size.x.powi(2) + size.z.powi(2), size.y.powi(2) + size.z.powi(2))
  efforts = (squares * scenery.design.weight / 9.0).times(to.slope - from.slope)
    / (time.float_seconds() - 1.0) / 9.81
  scenery.solid(Pose { height: 0.0 }).loads_for(0.0, efforts).map(share => share.abs())
}

// Each rope's top speed and range of loads, worked out as README.md describes them.
fn peaks(scenery: Scenery, from: Pose, to: Pose, time: Duration) -> List<Peak> {
  (start, end) = (scenery.rope_heights(from), scenery.rope_heights(to))
  speeds = List.filled_by(start.size, i => (end[i] - start[i]).abs() / (time.float_seconds() - 1.0))
  acceleration = speeds.max() else panic("a piece has ropes")  // It takes a second to reach.
  loads = scenery.course(from, to, 100).map(solid => solid.loads())
  shares = turning_shares(scenery, from, to, time)
  List.filled_by(start.size, i => {
    heaviest = loads.map(all => all[i]).max() else panic("a course has steps")
    lightest = loads.map(all => all[i]).min() else panic("a course has steps")
    Peak {
      speed: speeds[i],
      load: heaviest * (1.0 + acceleration / 9.81) + shares[i],
      least_load: lightest * (1.0 - acceleration / 9.81) - shares[i],
    }
  })
}

// The greatest share of any winch's speed or capacity that's asked for.
fn strain(scenery: Scenery, all: [Peak]) -> F64 {
  var most = 0.0
  for i, winch in scenery.winches {
    most = max(most, max(all[i].speed / winch.speed, all[i].load / winch.capacity))
  }

  most
}

fn are_taut(all: [Peak]) -> Bool { all.all(peak => peak.least_load > 0.0) }

// The same piece, made to stick far out past its ropes, on winches so strong that a rope may go
// slack before any is overloaded.
fn hard_to_turn(take scenery: Scenery) -> Scenery {
  scenery.design.size = scenery.design.size.times(vec3(14.0, 9.0, 1.0))
  for edit winch in scenery.winches {
    winch.at.z += 100.0
    winch.capacity *= 1.5
  }

  scenery
}

// A piece, a cue that slowly takes it to `from`, and a target for the cue that's to be tried.
data Trial { scenery: Scenery, stage: Stage, preset: Text, target: Text, from: Pose, to: Pose }

// Returns none if the piece couldn't go that way however slowly it went.
fn random_trial(edit rng: Rng, is_hard_to_turn: Bool) -> Trial? {
  drawn = random_scenery(edit rng, "p")
  (scenery, start) = if is_hard_to_turn { (hard_to_turn(drawn), 50.0) } else { (drawn, 7.0) }
  var stage = Stage()
  scenery.hang_on(edit stage, start)
  preset = "preset p to={scenery.random_target(edit rng, start)} time=3600"
  height = between(edit rng, start - 4.0, start + 4.0)
  target = scenery.random_target(edit rng, height)
  plans = stage.rehearse([cue(preset), cue("c p to={target} time=3600")]) catch _ { return none }
  Path { from, to, .. } = plans[1].moves[0].path
  Trial { scenery, stage, preset, target, from, to }
}

fn Trial.move(self, timing: Str) -> Move {
  @stage.rehearse([cue(@preset), cue("c p to={@target} {timing}")])[1].moves[0]
}

fn Trial.peaks(self, time: Duration) -> List<Peak> { peaks(@scenery, @from, @to, time) }

test "a timed move is refused exactly if the model finds it too much for a winch or a rope" {
  is_hard_to_turn = each(false, true)
  var rng = random.new(1), accepted = 0, overloads = 0, too_fast = 0, slack = 0
  for _ in 0..600 {
    trial = random_trial(edit rng, is_hard_to_turn) else continue
    time = 2s + 100ms * rng.below(25)
    expected = trial.peaks(time)
    winches = trial.scenery.winches
    move = trial.move("time={time.float_seconds()}") catch refusal {
      match refusal {
        :in_cue(_, :overload(_, name, _, _)) => {
          expect any i, winch in winches {
            winch.name == name and expected[i].load > winch.capacity
          }

          overloads += 1
        }
        :in_cue(_, :too_fast(_, name, _, _)) => {
          expect any i, winch in winches { winch.name == name and expected[i].speed > winch.speed }
          too_fast += 1
        }
        :in_cue(_, :slack(_, name)) => {
          expect any i, winch in winches { winch.name == name and expected[i].least_load <= 0.0 }
          slack += 1
        }
        else => fail refusal
      }

      continue
    }

    expect strain(trial.scenery, expected) <= 1.0 and are_taut(expected)
    expect move.demands().size == winches.size
    for i, demand in move.demands() {
      expect demand.speed.is_near(expected[i].speed, 1e-9)
      expect demand.load.is_near(expected[i].load, 0.001)
    }

    accepted += 1
  }

  expect accepted > 50 and overloads > 50 and too_fast > 50
  expect slack > 5 or not is_hard_to_turn
}

test "an untimed move takes the shortest time that the model allows" {
  is_hard_to_turn = each(false, true)
  var rng = random.new(2), slowed = 0
  for _ in 0..300 {
    trial = random_trial(edit rng, is_hard_to_turn) else continue
    time = trial.move("").timing.time
    expect strain(trial.scenery, trial.peaks(time)) <= 1.0 and are_taut(trial.peaks(time))
    if time > 2s {
      hurried = trial.peaks(time - 100ms)
      expect strain(trial.scenery, hurried) > 1.0 or not are_taut(hurried)
      slowed += 1
    }
  }

  expect slowed > 100
}

// Each rope's least and greatest load by Newton's laws, which know nothing of the allowances for
// acceleration and turning.
fn newton_loads(scenery: Scenery, move: Move) -> List<(F64, F64)> {
  time = move.timing.time
  var ranges = scenery.winches.map(_ => (F64.infinity(), -F64.infinity()))
  for at in [10ms, 500ms, 990ms, time / 2, time - 990ms, time - 500ms, time - 10ms] {
    solids = [at - 10ms, at, at + 10ms].map(elapsed => scenery.solid(move.pose_at(elapsed)))
    for i, load in solids[1].loads_in_motion(solids[0], solids[2], 0.01) {
      ranges[i] = (min(ranges[i].0, load), max(ranges[i].1, load))
    }
  }

  ranges
}

test "by Newton's laws, the quickest move on widely spread ropes leaves none overloaded or slack" {
  is_hard_to_turn = each(false, true)
  var rng = random.new(3), tried = 0
  for _ in 0..300 {
    trial = random_trial(edit rng, is_hard_to_turn) else continue
    for i, (least, most) in newton_loads(trial.scenery, trial.move("")) {
      expect 0.0 < least and most <= trial.scenery.winches[i].capacity
    }

    tried += 1
  }

  expect tried > 100
}

// ## Where the allowance for turning falls short

// Hangs a piece on these winches and plans the cues. For the last one, returns each rope's listed
// load, and its least and greatest by Newton's laws.
fn listed_and_real(winches: [Str], fields: Str, cues: [Str]) -> List<Text> {
  var stage = Stage()
  for winch in winches { helpers.rig(edit stage, "WINCH {winch} speed=1") }
  :hang(design, height) = helpers.request("PIECE p on=a,b,c weight=300 height=8 {fields}")
    else panic("that's a PIECE request")
  stage.hang(design, height)
  move = stage.rehearse(cues.map(cue))[cues.size - 1].moves[0]
  real = newton_loads(Scenery { design, winches: stage.winches.values() }, move)
  List.filled_by(real.size, i => {
    "{move.demands()[i].load.to_fixed(1)} for {real[i].0.to_fixed(1)} to {real[i].1.to_fixed(1)}"
  })
}

fn tip_truss(order: Str) -> List<Text> {
  winches = ["a at=-2,0,18 capacity=250", "b at=2,0,18 capacity=250", "c at=0,0.3,18 capacity=125"]
  listed_and_real(winches, "size=16,0.4,0.2", ["tip p {order}"])
}

test "a truss that tips about both axes can need far more than is listed, unless it goes slowly" {
  target = "to=a:7.2,b:8.8,c:7.94"
  expect tip_truss(target) == tip_truss("{target} time=2")
  expect tip_truss(target)[1..] == ["211.1 for -7.5 to 207.5", "108.6 for 35.3 to 165.0"]
  expect tip_truss("{target} time=10")[2] == "101.0 for 86.4 to 99.9"
}

test "a truss on close ropes can need more than is listed, even for a tilt of under 5 degrees" {
  winches = ["a at=-2,0,18 capacity=250", "b at=2,0,18 capacity=250", "c at=0,0.05,18 capacity=250"]
  tip = "tip p to=a:7.88,b:8.12,c:7.997"  // 3.4 degrees each way, and 4.9 in all.
  expect listed_and_real(winches, "size=24,0.1,0.02", [tip])[2] == "101.3 for 93.6 to 102.8"
}

test "a row's middle rope can need more than is listed, when a tall piece tips from side to side" {
  winches = [
    "a at=-0.5,0,18 capacity=250",
    "b at=0,0,18 capacity=250",
    "c at=0.5,0,18 capacity=250",
  ]
  cues = ["left p to=a:7.8,c:8.2", "right p to=a:8.2,c:7.8"]
  expect listed_and_real(winches, "size=1,0.2,1.35", cues)[1] == "104.1 for 97.6 to 104.4"
}

// The kinds of move that README.md calls safe.
type Kind = same_tilt | two_ropes_along_x | two_ropes_along_y

// Each power of ten is as likely as any other.
fn any_scale(edit rng: Rng, least: F64, most: F64) -> F64 {
  least * (most / least).pow(rng.float())
}

// A piece of any shape, from 20 cm to 100 m each way, on ropes that may be close together.
fn extreme_scenery(edit rng: Rng, kind: Kind) -> Scenery {
  sides = List.filled_by(3, _ => any_scale(edit rng, 0.2, 100.0))
  reach = vec2(any_scale(edit rng, 0.1, sides[0] / 2.0), any_scale(edit rng, 0.1, sides[1] / 2.0))
  hooks: List<Vec2<F64>> = match kind {
    :same_tilt => {
      count = 1 + rng.below(5)
      List.filled_by(
        count,
        i => reach.times(toward(6.3 * (F64(i) + rng.float() / 2.0) / F64(count))),
      )
    }
    :two_ropes_along_x => [vec2(-reach.x, 0.0), vec2(reach.x, 0.0)]
    :two_ropes_along_y => [vec2(0.0, -reach.y), vec2(0.0, reach.y)]
  }

  var weight_at = Vec2<F64>.zero()
  for hook in hooks { weight_at += hook / F64(hooks.size) }
  weight_at = weight_at.mix(hooks[0], rng.float() * rng.float())
  winches = List.filled_by(hooks.size, i => {
    Winch { name: "p{i}", at: vec3(hooks[i].x, hooks[i].y, 200.0), capacity: 9000.0, speed: 5.0 }
  })

  design = Design {
    name: "p",
    size: vec3(sides[0], sides[1], sides[2]),
    weight: 300.0,
    winches: winches.map(winch => winch.name),
    at: Vec2<F64>.zero(),
    balance: vec3(weight_at.x, weight_at.y, sides[2] * between(edit rng, -0.5, 0.5)),
  }

  Scenery { design, winches }
}

test "a move that keeps its tilt, or is on two ropes along an axis, needs no more than is listed" {
  set_time_limit(120s)
  kind = each(Kind.all)
  var rng = random.new(4), tried = 0
  for _ in 0..5000 {
    scenery = extreme_scenery(edit rng, kind)
    piece = Frozen.of(Piece(scenery.design, scenery.winches)) catch _ { continue }
    slopes = List.filled_by(2, _ => {
      piece.spread.along(toward(between(edit rng, 0.0, 6.3)) * between(edit rng, 0.0, 0.5))
    })

    from = Pose { height: 60.0, slope: slopes[0] }
    to = Pose {
      height: 60.0 + [0.0, between(edit rng, -6.0, 6.0)][rng.below(2)],
      slope: if kind is :same_tilt { slopes[0] } else { slopes[1] },
    }

    path = Path { piece, from, to }
    move = Move { path, timing: Timing { wait: 0s, time: path.quickest_time() } }
    move.check() catch _ { continue }
    for i, (least, most) in newton_loads(scenery, move) {
      // The model's own arithmetic is good to about a gram.
      demand = move.demands()[i]
      expect demand.least_load - 0.001 <= least and most <= demand.load + 0.001
    }

    tried += 1
  }

  expect tried > 1000
}
