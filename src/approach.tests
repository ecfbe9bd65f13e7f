import random { Rng }
import ./move { Move, Path }
import ./piece { Piece }
import ./pose { Pose }
import ./rigs { between, random_scenery, toward }
import ./timing { Timing }

fn random_pose(edit rng: Rng) -> Pose {
  slope = toward(between(edit rng, 0.0, 6.3)) * [0.0, 0.1, 0.5][rng.below(3)]
  Pose { height: between(edit rng, 0.0, 9.0), slope }
}

fn random_track(edit rng: Rng) -> Track {
  scenery = random_scenery(edit rng, "p")
  piece = Frozen.of(Piece(scenery.design, scenery.winches))
  path = Path { piece, from: random_pose(edit rng), to: random_pose(edit rng) }
  timing = Timing { wait: 500ms * rng.below(3), time: 2s + 500ms * rng.below(5) }
  Track(Move { path, timing }, 0s)
}

fn random_window(edit rng: Rng) -> Window {
  start = 1ms * rng.below(3000)
  Window { start, end: start + 1ms * rng.below([30, 300, 3000][rng.below(3)]) }
}

test "two parts are never closer within a stretch than its ends allow" {
  set_time_limit(120s)
  pace = each(Pace.all)
  (a_part, b_part) = (each(Part.body, :rope(0)), each(Part.body, :rope(0)))
  var rng = random.new(1)
  for _ in 0..3000 {
    (a, b) = (random_track(edit rng), random_track(edit rng))
    pairing = Pairing { a, a_part, b: :part(b, b_part, pace) }
    window = random_window(edit rng)
    stretch = Stretch {
      a: window,
      b: if pace is :in_step { window } else { random_window(edit rng) },
    }

    least = pairing.least_between(
      stretch,
      pairing.samples(stretch, true),
      sweep_in(a.move, a_part, stretch.a),
      sweep_in(b.move, b_part, stretch.b),
    )

    for step in 0..=30 {
      a_time = stretch.a.start + (stretch.a.end - stretch.a.start) * step / 30
      b_step = if pace is :in_step { step } else { rng.below(31) }
      b_time = stretch.b.start + (stretch.b.end - stretch.b.start) * b_step / 30
      expect pairing.sample(a_time, b_time).offset.length() >= least - 1e-9
    }
  }
}

test "no moment brings two parts over 0.2 mm closer than the distance that's found for GAPS" {
  set_time_limit(120s)
  var rng = random.new(2)
  for _ in 0..300 {
    (a, b) = (random_track(edit rng), random_track(edit rng))
    pairing = Pairing { a, a_part: :body, b: :part(b, :body, :in_step) }
    var found = Approach { distance: F64.infinity(), time: 0s }
    found.narrow(pairing)
    expect pairing.sample(found.time, found.time).offset.length() == found.distance
    for step in 0..=1000 {
      expect pairing.sample(5ms * step, 5ms * step).offset.length() >= found.distance - 0.0002
    }
  }
}
