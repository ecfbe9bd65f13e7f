import extra/space { Quat }
import ./helpers { hung, outcome, rig, stage_with }
import ./stage { Stage }

fn loads(places: Str, fields: Str, slope: Vec2<F64> = Vec2.zero()) -> Text {
  piece = hung(stage_with(places, "height=0 {fields}"), "p").piece
  piece.ropes.map(rope => piece.load(rope, Pose { height: 5.0, slope }).to_fixed(1)).join(" ")
}

fn hanging(places: Str, fields: Str) -> Text {
  outcome(() => { _ = stage_with(places, fields) })
}

test "ropes share the weight by the law of the lever" {
  expect loads("0,0", "size=1,1,1 weight=80") == "80.0"
  expect loads("-4,0 4,0", "size=10,0.2,5 weight=300") == "150.0 150.0"
  expect loads("-4,0 4,0", "size=10,0.2,5 weight=300 balance=2,0,0") == "75.0 225.0"
  expect loads("-4,0 4,0", "size=10,0.2,5 weight=300 at=-1,0") == "187.5 112.5"
  expect loads("-3,-3 0,0 3,3", "size=6,6,1 weight=300 balance=1,1,0") == "50.0 100.0 150.0"
  expect loads("0,0 4,0 0,4", "size=4,4,1 weight=200 at=2,2 balance=-1,-1,0") == "100.0 50.0 50.0"
  expect loads("-2,-1 2,-1 -2,1 2,1", "size=4,2,1 weight=400 balance=1,0,0")
    == "50.0 150.0 50.0 150.0"
}

test "tilting a tall piece loads its higher rope" {
  // At 30 degrees, the weight acts 2.5 tan(30) = 1.443 m from the middle.
  expect loads("-4,0 4,0", "size=10,0.2,5 weight=300", vec2(0.5, 0.0)) == "95.9 204.1"
}

test "a piece that can't hang is refused" {
  expect hanging("-4,0 4,0", "size=7,1,1 weight=9 height=0") == "ERR out-of-reach piece=p winch=p1"
  expect hanging("0,0", "size=1,1,1 weight=9 height=0 balance=0.1,0,0") == "ERR unbalanced piece=p"
  expect hanging("-4,0 4,0", "size=8,1,1 weight=9 height=0 at=0,0.2") == "ERR unbalanced piece=p"
  expect hanging("0,0 2,0", "size=8,1,1 weight=9 height=0 at=3,0") == "ERR slack piece=p winch=p1"
  expect hanging("0,0", "size=1,1,3 weight=250 height=15") == "OK"
  expect hanging("0,0", "size=1,1,3 weight=250 height=15.001") == "ERR grid piece=p"
  expect hanging("0,0", "size=1,1,3 weight=250.1 height=0")
    == "ERR overload piece=p winch=p1 load=250.1 capacity=250.0"
}

test "a piece can't rise above the lowest of its winches" {
  var stage = Stage()
  rig(edit stage, "WINCH high at=-1,0,18 capacity=99 speed=1")
  rig(edit stage, "WINCH low at=1,0,12 capacity=99 speed=1")
  request = "PIECE p on={each("high,low", "low,high")} size=2,1,3 weight=9"
  expect outcome(() => rig(edit stage, "{request} height=9.001")) == "ERR grid piece=p"
  expect outcome(() => rig(edit stage, "{request} height=9")) == "OK"
}

type Step = Int where -10 <= it <= 10

fn slope_of(x: Step, y: Step) -> Vec2<F64> { vec2(F64(x), F64(y)) * 0.035 }

test "a pose turns a piece as a quaternion does" (x: Step, y: Step, at: [Step; 3]) {
  slope = slope_of(x, y)
  point = vec3(F64(at[0]), F64(at[1]), F64(at[2]))
  axis = vec3(slope.y, -slope.x, 0.0)
  rotation = Quat.from_axis_angle(axis, slope.length().asin()) else Quat<F64>.identity()
  expect (Pose { height: 0.0, slope }.turn(point) - rotation.rotate(point)).length() < 1e-9
}

test "the loads balance the weight and its moment" (more: List<(Step, Step)>, x: Step, y: Step) {
  winches = ([(-9, -9), (9, -8), (1, 9)] + more.map(((a, b)) => (Int(a), Int(b)))).map(((a, b)) => {
    Winch { name: "w", at: vec3(F64(a), F64(b), 18.0), capacity: 1.0, speed: 1.0 }
  })

  design = Design {
    name: "p",
    size: vec3(20.0, 20.0, 3.0),
    weight: 100.0,
    winches: [],
    at: vec2(0.0, 0.0),
    balance: vec3(1.0, -2.0, 0.5),
  }

  piece = Piece(design, winches)
  pose = Pose { height: 5.0, slope: slope_of(x, y) }

  weight_at = piece.locate(piece.center_of_gravity, pose)
  var force = 0.0, moment = Vec2<F64>.zero()
  for rope in piece.ropes {
    hook = piece.locate(vec3(rope.offset.x, rope.offset.y, 0.0), pose)
    force += piece.load(rope, pose)
    moment += from_above(hook - weight_at) * piece.load(rope, pose)
  }

  expect (force - 100.0).abs() < 1e-6 and moment.length() < 1e-6
}
