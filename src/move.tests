// Compares what a move asks of its winches with the model, on random pieces.
import random { Rng }
import ./helpers { cue }
import ./rigs { Scenery, between, random_scenery }
import ./stage { Stage }

data Peak { speed: F64, load: F64 }

// Each rope's top speed and greatest load, worked out as README.md and NOTES.md describe them.
fn peaks(scenery: Scenery, from: Pose, to: Pose, time: Duration) -> List<Peak> {
  (start, end) = (scenery.rope_heights(from), scenery.rope_heights(to))
  speeds = List.filled_by(start.size, i => (end[i] - start[i]).abs() / (time.float_seconds() - 1.0))
  acceleration = speeds.max() else panic("a piece has ropes")  // It takes a second to reach.
  loads = scenery.course(from, to, 100).map(solid => solid.loads())
  List.filled_by(start.size, i => {
    heaviest = loads.map(all => all[i]).max() else panic("a course has steps")
    Peak { speed: speeds[i], load: heaviest * (1.0 + acceleration / 9.81) }
  })
}

// The greatest share of any winch's speed or capacity that's asked for.
fn strain(scenery: Scenery, all: [Peak]) -> F64 {
  var most = 0.0
  for i, winch in scenery.winches {
    most = max(most, max(all[i].speed / winch.speed, all[i].load / winch.capacity))
  }

  most
}

// A piece, a cue that slowly takes it to `from`, and a target for the cue that's to be tried.
data Trial { scenery: Scenery, stage: Stage, preset: Text, target: Text, from: Pose, to: Pose }

// Returns none if the piece couldn't go that way however slowly it went.
fn random_trial(edit rng: Rng) -> Trial? {
  scenery = random_scenery(edit rng, "p")
  var stage = Stage()
  scenery.hang_on(edit stage, 7.0)
  preset = "preset p to={scenery.random_target(edit rng, 7.0)} time=3600"
  height = between(edit rng, 3.0, 11.0)
  target = scenery.random_target(edit rng, height)
  plans = stage.rehearse([cue(preset), cue("c p to={target} time=3600")]) catch _ { return none }
  Path { from, to, .. } = plans[1].moves[0].path
  Trial { scenery, stage, preset, target, from, to }
}

fn Trial.move(self, timing: Str) -> Move {
  @stage.rehearse([cue(@preset), cue("c p to={@target} {timing}")])[1].moves[0]
}

fn Trial.peaks(self, time: Duration) -> List<Peak> { peaks(@scenery, @from, @to, time) }

test "a timed move is refused exactly if the model finds it too much for one of its winches" {
  var rng = random.new(1), accepted = 0, overloads = 0, too_fast = 0
  for _ in 0..600 {
    trial = random_trial(edit rng) else continue
    time = 2s + 100ms * rng.below(25)
    expected = trial.peaks(time)
    winches = trial.scenery.winches
    move = trial.move("time={time.float_seconds()}") catch refusal {
      match refusal {
        :in_cue(_, :overload(_, name, _, _)) => {
          expect any i, winch in winches {
            winch.name == name and expected[i].load > winch.capacity
          }

          overloads += 1
        }
        :in_cue(_, :too_fast(_, name, _, _)) => {
          expect any i, winch in winches { winch.name == name and expected[i].speed > winch.speed }
          too_fast += 1
        }
        else => fail refusal
      }

      continue
    }

    expect strain(trial.scenery, expected) <= 1.0
    expect move.demands().size == winches.size
    for i, demand in move.demands() {
      expect demand.speed.is_near(expected[i].speed, 1e-9)
      expect demand.load.is_near(expected[i].load, 0.001)
    }

    accepted += 1
  }

  expect accepted > 50 and overloads > 50 and too_fast > 50
}

test "an untimed move takes the shortest time that the model allows" {
  var rng = random.new(2), slowed = 0
  for _ in 0..300 {
    trial = random_trial(edit rng) else continue
    time = trial.move("").timing.time
    expect strain(trial.scenery, trial.peaks(time)) <= 1.0
    if time > 2s {
      expect strain(trial.scenery, trial.peaks(time - 100ms)) > 1.0
      slowed += 1
    }
  }

  expect slowed > 100
}
