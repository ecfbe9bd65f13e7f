import ./helpers { hang, stage_with, wall_and }
import ./report
import ./stage { Stage }

// Returns "OK", or the refusal.
fn verdict(stage: Stage, cues: [Str]) -> Text {
  reply = helpers.check(stage, cues)
  if reply.starts_with("OK") { "OK" } else { reply }
}

// A wide piece, p, whose ropes pass on either side of a cloud that's 3 m above it.
fn stacked() -> Stage {
  var stage = stage_with("-4,0 4,0", "size=10,1,2 weight=100 height=0")
  hang(edit stage, "cloud", "-1,0 1,0", "size=4,1,1 weight=20 height=5")
  stage
}

fn beside_wall(places: Str, fields: Str) -> Text {
  var stage = stage_with("-4,0 4,0", "size=10,0.2,5 weight=100 height=2")
  hang(edit stage, "q", places, "weight=9 {fields}") catch refusal {
    return report.refused(refusal)
  }

  "OK"
}

// ## Pieces and their ropes

test "a piece can't be hung in contact with another, or with a rope" {
  expect beside_wall("0,0.2", "size=1,0.2,1 height=3") == "ERR clash piece=q with=p time=0.0"
  expect beside_wall("0,0.201", "size=1,0.2,1 height=3") == "OK"
  expect beside_wall("0,0", "size=1,1,1 height=7.001") == "OK"
  expect beside_wall("0,0", "size=1,1,1 height=0") == "ERR clash piece=q with=p rope=q1 time=0.0"
  expect beside_wall("4.2,0", "size=1,1,1 height=9") == "ERR clash piece=q with=p rope=p2 time=0.0"
}

test "a piece can't be flown into one that's still, or through it" {
  expect verdict(stacked(), ["c p to=2.999"]) == "OK"
  expect verdict(stacked(), ["c p to=3"]) == "ERR clash piece=p with=cloud time=4.0 cue=c"
  expect verdict(stacked(), ["c p to=12"]) == "ERR clash piece=p with=cloud time=3.5 cue=c"
}

test "in one cue, a piece may follow another into the space that it leaves" {
  expect verdict(stacked(), ["c p to=9; cloud to=12"]) == "OK"
  expect verdict(stacked(), ["c p to=9; cloud to=14 wait=2.9"]) == "OK"
  expect verdict(stacked(), ["c p to=9; cloud to=14 wait=3.1"]).starts_with("ERR clash")
  expect verdict(stacked(), ["c p to=9 wait=20; cloud to=10"]).starts_with("ERR clash")
}

test "a piece that's all but touching can still move away" {
  expect verdict(stacked(), ["close p to=2.999", "away p to=p1:1,p2:2.5"]) == "OK"
}

test "a tall piece swings sideways as it tilts" {
  var stage = stage_with("-2,0 2,0", "size=4,0.2,4 weight=100 height=3")
  hang(edit stage, "q", "3,0", "size=1,0.2,9 weight=20 height=0")
  expect verdict(stage, ["c p to=p1:3,p2:3.4"]) == "OK"
  expect verdict(stage, ["c p to=p1:3,p2:3.6"]).starts_with("ERR clash piece=p with=q")
}

test "tilted pieces may nest, though upright boxes around them would overlap" {
  var stage = stage_with("-6,0 6,0", "size=12,0.3,0.3 weight=100 height=5")
  hang(edit stage, "q", "-4,0 4,0", "size=8,0.3,0.3 weight=20 height=5.5")
  expect verdict(stage, ["c p to=p1:2,p2:8; q to=q1:3.5,q2:7.5"]) == "OK"
}

test "a thin, fast piece doesn't skip through another" {
  var stage = stage_with("-4,0 4,0", "size=9,1,0.001 weight=9 height=0", "capacity=99 speed=5")
  hang(edit stage, "q", "0,0", "size=1,1,0.001 weight=9 height=8.123")
  expect verdict(stage, ["c p to=17"]).starts_with("ERR clash piece=p with=q")
}

test "one piece's rope can't be taken through another's" {
  var stage = Stage()
  hang(edit stage, "a", "-4,0 4,0", "size=8,0.2,0.2 weight=100 height=8")
  hang(edit stage, "b", "3.8,-0.12 3.8,7.88", "size=0.2,8,0.2 weight=100 height=2")
  (one, two) = ("one a to=a1:9.6,a2:6.4", "two b to=b1:0.4,b2:3.6")
  expect verdict(stage, [one]) == "OK"
  expect verdict(stage, [one, two]) == "ERR clash piece=b with=a rope=b1 time=2.2 cue=two"
}

test "ropes may lean side by side in one plane" {
  // b1 passes 1 cm from the end of a, and leans in under a2's winch as they tilt.
  var stage = Stage()
  hang(edit stage, "a", "-4,0 4,0", "size=8,0.01,0.001 weight=100 height=8")
  hang(edit stage, "b", "4.01,0 -7.99,0", "size=12,0.01,0.001 weight=100 height=4")
  rake = "rake a to=a1:9.6,a2:6.4; b to=b1:1.8,b2:6.2"
  expect verdict(stage, [rake, "up a to=a1:9.7,a2:6.5"]) == "OK"
}

test "a piece may tip both ways about a rope that's close beside another piece" {
  var stage = stage_with("-4,0 4,0", "size=10,0.2,1 weight=100 height=6")
  hang(edit stage, "q", each("-4.253,0", "-4,0.253"), "size=0.5,0.5,0.5 weight=5 height=12")
  expect verdict(stage, ["a p to=p1:6,p2:4", "b p to=p1:6,p2:8"]) == "OK"
}

// ## Idle winches and fixed things

test "a rope may pass through an idle winch, but its piece can't touch one" {
  var stage = Stage()
  helpers.rig(edit stage, "WINCH low at=4,0,9 capacity=1 speed=1")
  hang(edit stage, "p", "-4,0 4,0", "size=10,1,2 weight=100 height=0")
  helpers.rig(edit stage, "WINCH high at=-4,0,12 capacity=1 speed=1")
  expect verdict(stage, ["c p to=6.999"]) == "OK"
  expect verdict(stage, ["c p to=1", "d p to=7"]) == "ERR clash piece=p winch=low time=7.0 cue=d"
}

test "a winch is idle once its piece is taken down" {
  var stage = stacked()
  stage.remove_piece("cloud")
  expect verdict(stage, ["c p to=15.999"]) == "OK"
  expect verdict(stage, ["c p to=16"]) == "ERR clash piece=p winch=cloud1 time=17.0 cue=c"
}

test "a rope can't lean into a fixed thing" {
  var stage = stage_with("-4,0 4,0", "size=8,0.2,0.2 weight=100 height=8")
  helpers.rig(edit stage, "FIXED bar at=3.4,0 size=1,1,1 height=11")
  expect verdict(stage, ["c p to=p1:8.4,p2:7.6"]) == "OK"
  expect verdict(stage, ["c p to=p1:9.6,p2:6.4"]).starts_with("ERR clash piece=p with=bar rope=p2")
}

test "a piece may tip both ways about a rope that's close beside a fixed thing" {
  var stage = stage_with("-4,0 4,0", "size=10,0.2,1 weight=100 height=6")
  helpers.rig(edit stage, "FIXED lamp at=-4,0.053 size=1,0.1,0.1 height=14")
  expect verdict(stage, ["a p to=p1:6,p2:4", "b p to=p1:6,p2:8"]) == "OK"
}

// ## Clearances

const wall_in = "in wall to=0"

fn rigging_verdict(line: Str) -> Text {
  helpers.outcome(() => { _ = wall_and([line]) })
}

test "level things side by side may be exactly their clearance apart, and no less" {
  expect verdict(wall_and(["FIXED bridge at=0,5.65 size=16,1,2 height=9"]), [wall_in])
    == "ERR clash piece=wall with=bridge clear=0.100 time=1.4 cue=in"
  expect verdict(wall_and(["FIXED bridge at=0,5.699 size=16,1,2 height=9"]), [wall_in]) != "OK"
  expect verdict(wall_and(["FIXED bridge at=0,5.7 size=16,1,2 height=9"]), [wall_in]) == "OK"
}

test "a clearance is measured along the shortest straight line" {
  expect verdict(wall_and(["FIXED post at=5.57,5.67 size=1,1,8 height=0"]), [wall_in])
    == "ERR clash piece=wall with=post clear=0.100 time=4.5 cue=in"
  expect verdict(wall_and(["FIXED post at=5.56,5.68 size=1,1,8 height=0"]), [wall_in]) == "OK"
}

test "a pair keeps the larger of its clearances, by ropes and from idle winches too" {
  expect rigging_verdict("FIXED lamp at=4,5.3 size=0.4,0.4,0.4 height=17.5 clear=0.3")
    == "ERR clash piece=wall with=lamp rope=r clear=0.300 time=0.0"
  expect rigging_verdict("FIXED lamp at=4,5.29 size=0.4,0.4,0.4 height=17.5 clear=0.05")
    == "ERR clash piece=wall with=lamp rope=r clear=0.100 time=0.0"
  expect rigging_verdict("WINCH low at=0,5.16,14 capacity=500 speed=1")
    == "ERR clash piece=wall winch=low clear=0.100 time=0.0"

  stage = wall_and([
    "WINCH s at=0,5.5,18 capacity=500 speed=1",
    "PIECE moon on=s size=2,0.2,2 weight=25 height=2 clear=0.35",
  ])
  expect verdict(stage, [wall_in]) == "ERR clash piece=wall with=moon clear=0.350 time=8.3 cue=in"
}

test "a piece needs no clearance from the floor or its own winches" {
  expect verdict(wall_and([]), [wall_in, "out wall to=13"]) == "OK"
}

// ## Platforms

const deck = "FIXED deck at=0,5 size=12,4,0.6 height=0"
const land = "land wall to=0.6"

test "a piece can land exactly on a platform, from a tilt too, and go no lower" {
  stage = wall_and(["{deck} platform=yes"])
  rake = "rake wall to=l:4,r:5"
  expect verdict(stage, [land]) == "OK" and verdict(stage, [rake, land, rake]) == "OK"
  expect verdict(stage, [wall_in]) == "ERR clash piece=wall with=deck clear=0.100 time=11.9 cue=in"
  expect verdict(stage, ["c wall to=0.599"]).starts_with("ERR clash")
  expect verdict(wall_and([deck + each("", " platform=no")]), [land]).starts_with("ERR clash")
}

test "a piece can be hung on a platform, and a platform placed under a piece" {
  var stage = wall_and(["{deck} platform=yes"])
  hang(edit stage, "box", "0,6", "size=1,1,1 weight=9 height=0.6")
  helpers.rig(edit stage, "FIXED shelf at=0,5 size=1,1,0.3 height=11.7 clear=0.5 platform=yes")
}

test "below its top, a platform needs its clearance" {
  stage = wall_and(["FIXED deck at=0,7.15 size=12,4,0.6 height=0 platform=yes"])
  expect verdict(stage, [land]) == "OK"
  expect verdict(stage, [wall_in]) == "ERR clash piece=wall with=deck clear=0.100 time=11.9 cue=in"
}

test "a piece that would scrape a platform only partway is refused" {
  var stage = stage_with("-0.1,0 0.1,0", "size=2,1,6 weight=9 height=1 balance=0,0,2.95")
  helpers.rig(edit stage, "FIXED deck at=0,0 size=20,20,1 height=0 platform=yes")
  expect verdict(stage, ["c p to=p1:1,p2:1.08"]).starts_with("ERR clash piece=p with=deck")
  expect verdict(stage, ["up p to=2", "c p to=p1:1,p2:1.08"]) == "OK"
}
