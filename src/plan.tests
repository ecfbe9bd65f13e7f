import vectors { vec2 }
import ./helpers { check, hang, hung, stage_with }
import ./pose { Pose }
import ./stage { Stage }

const wall = "size=10,0.2,5 weight=300 height=0"

test "winches run in proportion, and untimed pieces arrive together" {
  var stage = stage_with("-4,0 4,0", wall)
  hang(edit stage, "moon", "0,3", "size=1,0.2,1 weight=20 height=12", "capacity=50 speed=2")
  expect check(stage, ["c p to=p1:4,p2:6; moon to=9 wait=1"]) == """
    OK 6
    cue c time=8.000
    move p height=5.000 lowest=3.909 tilt=14.5,0.0 wait=0.000 time=7.000
    rope p1 speed=0.667 load=167.5 capacity=250.0
    rope p2 speed=1.000 load=194.2 capacity=250.0
    move moon height=9.000 lowest=9.000 tilt=0.0,0.0 wait=1.000 time=7.000
    rope moon1 speed=0.500 load=21.0 capacity=50.0
    """
}

test "a time that's too short for a winch is refused" {
  stage = stage_with("-4,0 4,0", wall)
  expect check(stage, ["c p to=9 time=10"]).starts_with("OK")
  expect check(stage, ["c p to=9 time=9"])
    == "ERR too-fast piece=p winch=p1 speed=1.125 limit=1.000 cue=c"
  expect check(stage_with("-4,0 4,0", wall, "capacity=250 speed=0.001"), ["c p to=9"])
    == "ERR too-fast piece=p winch=p1 speed=0.003 limit=0.001 cue=c"
}

test "acceleration counts toward a rope's load" {
  stage = stage_with("0,0", "size=1,1,1 weight=245 height=0")
  expect check(stage, ["c p to=9 time=10"])
    == "ERR overload piece=p winch=p1 load=270.0 capacity=250.0 cue=c"

  // Left to itself, the server goes gently enough.
  expect check(stage, ["c p to=9"]).starts_with("OK 3\ncue c time=46.000")
  expect check(stage_with("0,0", "size=1,1,1 weight=250 height=0"), ["c p to=9"])
    .starts_with("ERR overload")
}

// It's far longer than its ropes are apart, so it's hard to turn.
fn truss(capacity: Int) -> Stage {
  stage_with("-0.5,0 0.5,0", "size=12,0.3,0.3 weight=300 height=8", "capacity={capacity} speed=1")
}

// The cue's time, and then each rope's load, as CHECK lists them.
fn time_and_loads(stage: Stage, cue: Str) -> Text {
  reply = check(stage, [cue])
  time = reply.words().first_where(word => word.starts_with("time=")) else return reply
  "{time} {reply.words().filter_map(word => word.strip_prefix("load=")).join(" ")}"
}

test "turning counts toward a rope's load" {
  expect check(truss(200), ["tip p to=p1:7.8,p2:8.2 time=6"])
    == "ERR overload piece=p winch=p2 load=209.5 capacity=200.0 cue=tip"
  expect time_and_loads(truss(200), "tip p to=p1:7.8,p2:8.2") == "time=7.600 180.1 199.8"
}

test "a piece can't turn so quickly that a rope goes slack" {
  expect check(truss(500), ["tip p to=p1:7.8,p2:8.2 time=2.5"])
    == "ERR slack piece=p winch=p1 cue=tip"
  expect time_and_loads(truss(500), "tip p to=p1:7.8,p2:8.2") == "time=2.600 274.3 294.2"
}

test "a turn that would leave a rope with exactly nothing is too quick" {
  // Its weight is in its top face, so each rope carries 150 kg at any tilt.
  fields = "size=13.2,0.3,0.3 weight=300 height=8 balance=0,0,0.15"
  stage = stage_with("-0.5,0 0.5,0", fields, "capacity=500 speed=1")
  expect check(stage, ["c p to=p1:7.8,p2:8.2 time=2.6"]) == "ERR slack piece=p winch=p1 cue=c"
  expect time_and_loads(stage, "c p to=p1:7.8,p2:8.2") == "time=2.700 291.2 291.2"
}

test "a move that's far too fast is refused as too-fast, and not as slack" {
  expect check(stage_with("-4,0 4,0", wall), ["c p to=12 time=2"]).starts_with("ERR too-fast")
}

test "ropes share the efforts along x and y together" {
  stage =
    stage_with("-2,-1 2,-1 -2,1 2,1", "size=6,4,0.2 weight=400 height=8", "capacity=500 speed=1")
  expect time_and_loads(stage, "tip p to=p1:7.6,p2:8,p3:8,p4:8.4 time=2")
    == "time=2.000 109.8 105.7 107.3 112.4"
}

test "in a CHECK, each cue starts where the last one ended" {
  stage = stage_with("-4,0 4,0", wall)
  expect check(stage, ["out p to=9", "in p to=8 time=2"]).starts_with("OK 8")
  expect check(stage, ["in p to=8 time=2"]).starts_with("ERR too-fast")
}

test "a piece that would scrape the floor only partway is refused" {
  // Its low corner dips before it swings clear.
  stage = stage_with("-0.1,0 0.1,0", "size=2,1,6 weight=9 height=0 balance=0,0,2.95")
  expect check(stage, ["c p to=p1:0,p2:0.08"]) == "ERR floor piece=p cue=c"
  expect check(stage, ["up p to=1", "c p to=p1:0,p2:0.08"]).starts_with("OK")
}

test "a rope that would lean too far only partway is refused" {
  // p2 starts upright and ends at 4.4 degrees, but passes 5.7 on the way.
  stage = stage_with("-20,0 20,0 0,-0.3 0,0.3", "size=40,0.6,0.1 weight=90 height=9")
  expect check(stage, ["roll p to=p3:16.45,p4:16.75", "c p to=p1:12.6,p2:16.6"])
    == "ERR lean piece=p winch=p2 cue=c"
  expect check(stage, ["c p to=p1:12.6,p2:16.6"]).starts_with("OK")
}

test "a rope's heaviest load can come partway through a move" {
  // The piece leans away from p3, and less steeply halfway through its swing than at either end.
  piece = hung(stage_with("-3,-1 3,-1 0,2", "size=6,4,2 weight=300 height=6"), "p").piece
  from = Pose { height: 6.0, slope: vec2(-0.35, -0.3) }
  to = Pose { height: 6.0, slope: vec2(0.35, -0.3) }
  move = Move { path: Path { piece, from, to }, timing: Timing { wait: 0s, time: 1h } }
  expect piece.load(piece.ropes[2], from).to_fixed(1) == "66.2"
  expect piece.load(piece.ropes[2], to).to_fixed(1) == "66.2"
  expect move.demands()[2].load.to_fixed(1) == "68.6"
}
