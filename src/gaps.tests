import ./helpers { cue, hang, press_and_go, rig, stage_with, wall_and }
import ./report
import ./stage { Stage }

// The reply to a GAPS of these cues.
fn reply(stage: Stage, cues: [Str]) -> Text {
  report.tight_spots(stage.find_gaps(cues.map(cue))) catch refusal { report.refused(refusal) }
}

// The same without the times, since several may be right.
fn untimed(stage: Stage, cues: [Str]) -> List<Text> {
  reply(stage, cues).lines().map(line => copy line.cut_text(" time=").0)
}

fn times(stage: Stage, cues: [Str]) -> List<F64> {
  reply(stage, cues).words().filter_map(word => word.strip_prefix("time=")?.to_float())
}

const wall_in = "in wall to=0"
const rating = "capacity=500 speed=1"

test "GAPS has CHECK's refusals, and otherwise lists the tight spots" {
  expect reply(wall_and(["FIXED bridge at=0,5.65 size=16,1,2 height=9"]), [wall_in])
    == "ERR clash piece=wall with=bridge clear=0.100 time=1.4 cue=in"

  stage = wall_and(["FIXED bridge at=0,5.7 size=16,1,2 height=9"])
  expect untimed(stage, [wall_in]) == ["OK 1", "gap wall with=bridge distance=0.100 cue=in"]
  expect 1.5 <= times(stage, [wall_in])[0] <= 8.5
}

test "the closest pair comes first, and one that stays over a metre apart is left out" {
  stage = wall_and([
    "FIXED post at=5.58,5.68 size=1,1,8 height=0",
    "WINCH low at=0,5.5,9 {rating}",
    "WINCH far at=0,6.2,9 {rating}",
    "WINCH by_rope at=4,5.2,18 {rating}",  // Only a piece's body is checked against an idle winch.
  ])
  expect untimed(stage, [wall_in]) == [
    "OK 2",
    "gap wall with=post distance=0.113 cue=in",
    "gap wall winch=low distance=0.400 cue=in",
  ]
  expect times(stage, [wall_in]) is [post, low] and 4.5 <= post <= 13.0 and 3.5 <= low <= 8.5
}

test "pairs at one printed distance go by their names, and a winch may share one" {
  stage = wall_and([
    "WINCH b at=0,6.1,9 {rating}",
    "FIXED b at=0,6.6 size=1,1,1 height=0",
    "FIXED beyond at=0,6.601 size=1,1,1 height=0",
    "FIXED c at=6.207,6.307 size=1,1,1 height=0",  // This is 0.2 mm closer than the rest.
    "WINCH a at=0,3.9,9 {rating}",
  ])
  expect untimed(stage, [wall_in])[1..] == ["winch=a", "with=b", "winch=b", "with=c"].map(
    other => "gap wall {other} distance=1.000 cue=in"
  )
}

fn wall_and_moon() -> Stage {
  wall_and([
    "WINCH s at=0,5.5,18 {rating}",
    "PIECE moon on=s size=2,0.2,2 weight=25 height=2 clear=0.35",
  ])
}

test "a pair has one line, for its closest cue, which begins with the piece that's first there" {
  (stage, half) = (wall_and_moon(), "half wall to=4.2")
  expect reply(stage, [half]) == "OK 1\ngap wall with=moon distance=0.361 cue=half time=8.8"

  // By its rope.
  expect untimed(stage, ["a wall to=11"])[1] == "gap wall with=moon distance=0.400 cue=a"
  expect reply(stage, [half, "b moon to=2.01; wall to=4.2", "c wall to=4.3; moon to=0"])
    == "OK 1\ngap moon with=wall distance=0.355 cue=b time=2.0"
}

test "a tilt swings a piece's foot toward what's beside it" {
  stage = wall_and(["FIXED leg at=6.5,5 size=1,2,10 height=0"])
  expect reply(stage, ["down wall to=8", "rake wall to=l:4,r:5"])
    == "OK 1\ngap wall with=leg distance=0.414 cue=rake time=5.0"
}

test "a platform has a gap only while a piece is below its top" {
  deck = "size=12,4,0.6 height=0 platform=yes"
  (land, rake) = ("land wall to=0.6", "rake wall to=l:4,r:5")
  expect reply(wall_and(["FIXED deck at=0,5 {deck}"]), [land]) == "OK 0"
  expect reply(wall_and(["FIXED deck at=0,5 {deck}"]), [rake, land, rake]) == "OK 0"

  beside = wall_and(["FIXED deck at=0,7.3 {deck}"])
  expect reply(beside, [land]) == "OK 0"
  expect reply(beside, [land, "dip wall to=0.599"])
    == "OK 1\ngap wall with=deck distance=0.200 cue=dip time=2.0"
}

test "a wait counts, though the pieces are far apart at both ends of the cue" {
  var stage = stage_with("-4,0 4,0", "size=10,1,2 weight=100 height=0")
  hang(edit stage, "cloud", "-1,0 1,0", "size=4,1,1 weight=20 height=5")
  expect reply(stage, ["c p to=9; cloud to=14"]) == "OK 0"

  late = "c p to=9; cloud to=14 wait=2.9"
  expect untimed(stage, [late]) == ["OK 1", "gap p with=cloud distance=0.100 cue=c"]
  expect 3.9 <= times(stage, [late])[0] <= 9.0
}

test "everywhere that a running cue has yet to go counts for the first cue, and its end after that" {
  var stage = stage_with("-4,0 4,0", "size=10,1,2 weight=100 height=0")
  hang(edit stage, "cloud", "-1,0 1,0", "size=4,1,1 weight=20 height=5")
  rig(edit stage, "FIXED lamp at=0,1.2 size=1,1,1 height=14.6")  // Only the cloud comes near this.
  press_and_go(edit stage, cue("out cloud to=14"))
  stage.advance(400ms)
  expect reply(stage, ["up p to=2.5"]) == "OK 1\ngap p with=cloud distance=0.580 cue=up time=3.5"
  expect reply(stage, ["first p to=1", "up p to=11.5"])
    == "OK 1\ngap p with=cloud distance=0.500 cue=up time=11.5"
}
