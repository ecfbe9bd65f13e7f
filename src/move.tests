// Compares what a move asks of its winches with the model, on random pieces.
import random { Rng }
import vectors { vec2, vec3 }
import ./helpers { cue }
import ./rigs { Scenery, between, random_scenery }
import ./stage { Stage }

data Peak { speed: F64, load: F64, least_load: F64 }

fn turning_shares(scenery: Scenery, from: Pose, to: Pose, time: Duration) -> List<F64> {
  size = scenery.design.size
  squares = vec2(size.x.powi(2) + size.z.powi(2), size.y.powi(2) + size.z.powi(2))
  efforts = (squares * scenery.design.weight / 9.0).times(to.slope - from.slope)
    / (time.float_seconds() - 1.0) / 9.81
  scenery.solid(Pose { height: 0.0 }).loads_for(0.0, efforts).map(share => share.abs())
}

// Each rope's top speed and range of loads, worked out as README.md and NOTES.md describe them.
fn peaks(scenery: Scenery, from: Pose, to: Pose, time: Duration) -> List<Peak> {
  (start, end) = (scenery.rope_heights(from), scenery.rope_heights(to))
  speeds = List.filled_by(start.size, i => (end[i] - start[i]).abs() / (time.float_seconds() - 1.0))
  acceleration = speeds.max() else panic("a piece has ropes")  // It takes a second to reach.
  loads = scenery.course(from, to, 100).map(solid => solid.loads())
  shares = turning_shares(scenery, from, to, time)
  List.filled_by(start.size, i => {
    heaviest = loads.map(all => all[i]).max() else panic("a course has steps")
    lightest = loads.map(all => all[i]).min() else panic("a course has steps")
    Peak {
      speed: speeds[i],
      load: heaviest * (1.0 + acceleration / 9.81) + shares[i],
      least_load: lightest * (1.0 - acceleration / 9.81) - shares[i],
    }
  })
}

// The greatest share of any winch's speed or capacity that's asked for.
fn strain(scenery: Scenery, all: [Peak]) -> F64 {
  var most = 0.0
  for i, winch in scenery.winches {
    most = max(most, max(all[i].speed / winch.speed, all[i].load / winch.capacity))
  }

  most
}

fn are_taut(all: [Peak]) -> Bool { all.all(peak => peak.least_load > 0.0) }

// The same piece, made to stick far out past its ropes, on winches so strong that a rope may go
// slack before any is overloaded.
fn hard_to_turn(take scenery: Scenery) -> Scenery {
  scenery.design.size = scenery.design.size.times(vec3(14.0, 9.0, 1.0))
  for edit winch in scenery.winches {
    winch.at.z += 100.0
    winch.capacity *= 1.5
  }

  scenery
}

// A piece, a cue that slowly takes it to `from`, and a target for the cue that's to be tried.
data Trial { scenery: Scenery, stage: Stage, preset: Text, target: Text, from: Pose, to: Pose }

// Returns none if the piece couldn't go that way however slowly it went.
fn random_trial(edit rng: Rng, is_hard_to_turn: Bool) -> Trial? {
  drawn = random_scenery(edit rng, "p")
  (scenery, start) = if is_hard_to_turn { (hard_to_turn(drawn), 50.0) } else { (drawn, 7.0) }
  var stage = Stage()
  scenery.hang_on(edit stage, start)
  preset = "preset p to={scenery.random_target(edit rng, start)} time=3600"
  height = between(edit rng, start - 4.0, start + 4.0)
  target = scenery.random_target(edit rng, height)
  plans = stage.rehearse([cue(preset), cue("c p to={target} time=3600")]) catch _ { return none }
  Path { from, to, .. } = plans[1].moves[0].path
  Trial { scenery, stage, preset, target, from, to }
}

fn Trial.move(self, timing: Str) -> Move {
  @stage.rehearse([cue(@preset), cue("c p to={@target} {timing}")])[1].moves[0]
}

fn Trial.peaks(self, time: Duration) -> List<Peak> { peaks(@scenery, @from, @to, time) }

test "a timed move is refused exactly if the model finds it too much for a winch or a rope" {
  is_hard_to_turn = each(false, true)
  var rng = random.new(1), accepted = 0, overloads = 0, too_fast = 0, slack = 0
  for _ in 0..600 {
    trial = random_trial(edit rng, is_hard_to_turn) else continue
    time = 2s + 100ms * rng.below(25)
    expected = trial.peaks(time)
    winches = trial.scenery.winches
    move = trial.move("time={time.float_seconds()}") catch refusal {
      match refusal {
        :in_cue(_, :overload(_, name, _, _)) => {
          expect any i, winch in winches {
            winch.name == name and expected[i].load > winch.capacity
          }

          overloads += 1
        }
        :in_cue(_, :too_fast(_, name, _, _)) => {
          expect any i, winch in winches { winch.name == name and expected[i].speed > winch.speed }
          too_fast += 1
        }
        :in_cue(_, :slack(_, name)) => {
          expect any i, winch in winches { winch.name == name and expected[i].least_load <= 0.0 }
          slack += 1
        }
        else => fail refusal
      }

      continue
    }

    expect strain(trial.scenery, expected) <= 1.0 and are_taut(expected)
    expect move.demands().size == winches.size
    for i, demand in move.demands() {
      expect demand.speed.is_near(expected[i].speed, 1e-9)
      expect demand.load.is_near(expected[i].load, 0.001)
    }

    accepted += 1
  }

  expect accepted > 50 and overloads > 50 and too_fast > 50
  expect slack > 5 or not is_hard_to_turn
}

test "an untimed move takes the shortest time that the model allows" {
  is_hard_to_turn = each(false, true)
  var rng = random.new(2), slowed = 0
  for _ in 0..300 {
    trial = random_trial(edit rng, is_hard_to_turn) else continue
    time = trial.move("").timing.time
    expect strain(trial.scenery, trial.peaks(time)) <= 1.0 and are_taut(trial.peaks(time))
    if time > 2s {
      hurried = trial.peaks(time - 100ms)
      expect strain(trial.scenery, hurried) > 1.0 or not are_taut(hurried)
      slowed += 1
    }
  }

  expect slowed > 100
}

// This knows nothing of the allowances for acceleration and turning.
test "by Newton's laws, the quickest move neither overloads a rope nor lets one go slack" {
  is_hard_to_turn = each(false, true)
  var rng = random.new(3), tried = 0
  for _ in 0..300 {
    trial = random_trial(edit rng, is_hard_to_turn) else continue
    move = trial.move("")
    time = move.timing.time
    for at in [10ms, 500ms, 990ms, time / 2, time - 990ms, time - 500ms, time - 10ms] {
      solids = [at - 10ms, at, at + 10ms].map(elapsed => trial.scenery.solid(move.pose_at(elapsed)))
      for i, load in solids[1].loads_in_motion(solids[0], solids[2], 0.01) {
        expect 0.0 < load <= trial.scenery.winches[i].capacity
      }
    }

    tried += 1
  }

  expect tried > 100
}
