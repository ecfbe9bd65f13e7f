import random
import vectors { vec2 }
import ./helpers { hung, stage_with }
import ./rigs { Scenery, random_scenery }

type Step = Int where -10 <= it <= 10

fn pose_of(steps: [Step; 3]) -> Pose {
  slope = vec2(F64(steps[1]), F64(steps[2])) * 0.05
  Pose { height: F64(steps[0]), slope: slope * min(1.0, 0.5 / slope.length()) }
}

test "a sweep holds every corner all the way" (start: [Step; 3], end: [Step; 3]) {
  piece = hung(stage_with("-1,-1 1,-1 0,2", "size=9,7,5 weight=9 height=0"), "p").piece
  (from, to) = (pose_of(start), pose_of(end))
  sweep = Sweep(piece, :body, from, to)
  for corner in piece.corners {
    for tenths in 0..=10 {
      fraction = F64(tenths) / 10.0
      on_chord = piece.locate(corner, from).mix(piece.locate(corner, to), fraction)
      expect (piece.locate(corner, from.mix(to, fraction)) - on_chord).length()
        <= sweep.bulge + 1e-9
    }
  }
}

// The proof that pieces stay apart takes this for granted.
test "seen from any side, a sweep holds the model's body or rope all the way" (
  seed: u16,
  start: [Step; 3],
  end: [Step; 3],
  side: [Step; 3],
) {
  var rng = random.new(Int(seed))
  scenery = random_scenery(edit rng, "p")
  piece = Piece(scenery.design, scenery.winches)
  (from, to) = (pose_of(start), pose_of(end))
  axis = vec3(F64(side[0]), F64(side[1]), F64(side[2])).normalize_or_zero()
  for solid in scenery.course(from, to, 10) {
    expect_within(Sweep(piece, :body, from, to), solid.corners(), axis)
    for index in 0..piece.ropes.size {
      expect_within(Sweep(piece, :rope(index), from, to), solid.rope_ends(index), axis)
    }
  }
}

fn expect_within(sweep: Sweep, points: [Vec3<F64>], axis: Vec3<F64>) {
  (low, high) = sweep.extent(axis)
  for point in points {
    expect low - 1e-9 <= point.dot(axis) <= high + 1e-9
    expect (point.max(sweep.low).min(sweep.high) - point).length() <= 1e-9
  }
}

fn shapes_of(scenery: Scenery, pose: Pose) -> List<Shape> {
  piece = Piece(scenery.design, scenery.winches)
  List.filled_by(piece.ropes.size, i => Part.rope(i).shape(piece, pose))
    + [Part.body.shape(piece, pose)]
}

test "two pieces' shapes are as far apart as the model says" (
  seed: u16,
  first: [Step; 3],
  second: [Step; 3],
) {
  var rng = random.new(Int(seed))
  for b_pose in [pose_of(second), Pose { ..pose_of(first), height: F64(second[0]) }] {
    (a, b) = (random_scenery(edit rng, "a"), random_scenery(edit rng, "b"))
    distances = shapes_of(a, pose_of(first)).flat_map(own => {
      shapes_of(b, b_pose).map(other => own.offset_from(other).length())
    })

    expect distances.min() is some(least)
      and least.is_near(a.solid(pose_of(first)).distance(b.solid(b_pose)), 1e-9)
  }
}

test "the shortest line runs from the other shape, and is nothing from one that's around it" {
  piece = hung(stage_with("0,0", "size=2,2,2 weight=9 height=0"), "p").piece
  pose = Pose { height: 0.0 }
  (body, rope) = (Part.body.shape(piece, pose), Part.rope(0).shape(piece, pose))
  outside = Fixture.idle_winch(vec3(4.0, -5.0, 1.0)).shape()
  inside = Fixture.idle_winch(vec3(0.0, 0.0, 1.0)).shape()
  expect outside.offset_from(body) == vec3(3.0, -4.0, 0.0)
  expect body.offset_from(outside) == vec3(-3.0, 4.0, 0.0)
  expect rope.offset_from(outside) == vec3(-4.0, 5.0, 1.0)
  expect inside.offset_from(body).length() == 0.0
}

test "two still bodies are clear by their distance, and by no more" (
  seed: u16,
  first: [Step; 3],
  second: [Step; 3],
) {
  var rng = random.new(Int(seed))
  sweeps = [pose_of(first), pose_of(second)].map(pose => {
    scenery = random_scenery(edit rng, "p")
    Sweep(Piece(scenery.design, scenery.winches), :body, pose, pose)
  })

  distance = sweeps[0].start.offset_from(sweeps[1].start).length()
  expect distance < 1e-6 or sweeps[0].is_clear_of(sweeps[1], distance)
  expect not sweeps[0].is_clear_of(sweeps[1], distance + 1e-6)
}

test "a piece's lowest point on the way is the model's" (
  seed: u16,
  start: [Step; 3],
  end: [Step; 3],
) {
  var rng = random.new(Int(seed))
  scenery = random_scenery(edit rng, "p")

  // A corner dips only if the piece hardly rises or falls.
  from = pose_of(start)
  to = Pose { ..pose_of(end), height: from.height + F64(end[0]) / 10.0 }
  lowest = Piece(scenery.design, scenery.winches).lowest_between(from, to)
  expect scenery.course(from, to, 500).map(solid => solid.lowest()).min() is some(sampled)
    and sampled - 1e-5 <= lowest <= sampled + 1e-12
}
