// The stage's rules, by example, with a section for each.
import ./helpers { ann, check, cue, hang, hold_for, outcome, press, press_and_go, stage_with }
import ./report

const bob = Operator(2)

// A wide piece, p, whose ropes pass on either side of a cloud, and a moon that's clear of both.
fn scene() -> Stage {
  var stage = stage_with("-4,0 4,0", "size=10,1,2 weight=100 height=0")
  hang(edit stage, "cloud", "-1,0 1,0", "size=4,1,1 weight=20 height=5")
  hang(edit stage, "moon", "0,4", "size=1,1,1 weight=20 height=0")
  stage
}

fn Stage.start(edit self, operator: Operator, text: Str) -> Text {
  outcome(() => press_and_go(edit self, cue(text), operator))
}

fn Stage.height(self, name: Str) -> Text { @find_piece(name).pose.height.to_fixed(3) }

// ## Holding

test "a held cue runs to its end" {
  var stage = scene()
  expect stage.start(ann, "up moon to=9") == "OK"
  hold_for(edit stage, 5s)
  expect stage.height("moon") == "4.500"
  hold_for(edit stage, 5s)
  expect stage.height("moon") == "9.000" and stage.runs.is_empty()
}

test "GO needs the operator's own fresh hold" {
  var stage = scene()
  up = cue("up moon to=9")
  press(edit stage, bob)
  expect stage.go(ann, up) fails :no_hold
  stage.signal(ann, none, 7)
  expect stage.go(ann, up) fails :no_hold
  stage.signal(ann, 6, 8)
  expect stage.go(ann, up) fails :no_hold
  stage.advance(500ms)
  stage.signal(ann, 8, 9)
  expect stage.go(ann, up) fails :no_hold
  stage.advance(999ms)
  stage.signal(ann, 9, 10)
  expect stage.is_held(ann)
  stage.advance(1499ms)
  expect stage.go(ann, up) fails :no_hold
}

test "a cue stops where its hold ran out, however late the server notices, and stays there" {
  var stage = scene()
  expect stage.start(ann, "up moon to=9") == "OK"
  hold_for(edit stage, 2s)
  press(edit stage, ann)
  stage.advance(1h)
  expect stage.height("moon") == "2.000"
  hold_for(edit stage, 3s)
  expect stage.height("moon") == "2.000"

  expect stage.start(ann, "up moon to=9") == "OK"
  hold_for(edit stage, 8s)
  expect stage.height("moon") == "9.000"
}

test "each operator's hold covers only their own cues, and anyone can stop them all" {
  var stage = scene()
  expect stage.start(ann, "up moon to=9") == "OK" and stage.start(bob, "out cloud to=14") == "OK"
  hold_for(edit stage, 2s, [ann, bob])
  stage.release(ann)
  hold_for(edit stage, 1s, [ann, bob])
  expect (stage.height("moon"), stage.height("cloud")) == ("1.500", "7.500")
  stage.stop_all()
  hold_for(edit stage, 1s, [ann, bob])
  expect stage.height("cloud") == "7.500"
}

type Signal = stop | bare | latest_stamp | earlier_stamp

test "GO works exactly if its operator has quoted a stamp that was given since the last STOP" (
  steps: [(Bool, Signal); 12],
) {
  var stage = scene(), last_stop = -1
  var stamps = [-1, -1], quoted = [-1, -1]  // Each stamp is the number of the step that gave it.
  for step, (is_ann, signal) in steps {
    (who, operator) = if is_ann { (0, ann) } else { (1, bob) }
    match signal {
      :stop => stage.stop_all()
      :bare => stage.signal(operator, none, step)
      :earlier_stamp => stage.signal(operator, stamps[who] - 1, step)
      :latest_stamp => {
        stage.signal(operator, stamps[who], step)
        quoted[who] = stamps[who]
      }
    }

    if signal is :stop { last_stop = step } else { stamps[who] = step }
    for i, each_operator in [ann, bob] {
      var trial = copy stage
      expect outcome(() => trial.go(each_operator, cue("up moon to=9")))
        == if quoted[i] > last_stop { "OK" } else { "ERR no-hold" }
    }
  }
}

// ## Cues that run together

test "a piece in a running cue can't be given another, or taken down" {
  var stage = scene()
  expect stage.start(ann, "up moon to=9 wait=5") == "OK"
  expect stage.start(bob, "down moon to=1") == "ERR busy piece=moon running=up"
  expect outcome(() => stage.remove_piece("moon")) == "ERR busy piece=moon running=up"
}

test "a cue can't count on another to get out of its way, since that one may stop" {
  var stage = scene()
  expect stage.start(ann, "out cloud to=14") == "OK"
  hold_for(edit stage, 2s)
  expect stage.start(bob, "up p to=6 wait=30").starts_with("ERR clash piece=p with=cloud")
  expect check(stage, ["up p to=6"]).starts_with("ERR clash piece=p with=cloud")
  expect check(stage, ["first moon to=1", "up p to=6"]).starts_with("OK")

  // What the cloud has already left is free, and no more.
  hold_for(edit stage, 2s)
  expect stage.start(bob, "up p to=6.5").starts_with("ERR clash piece=p with=cloud")
  expect stage.start(bob, "up p to=6.499") == "OK"
}

test "nothing can be moved or hung where a running cue has yet to go" {
  var stage = scene()
  expect stage.start(ann, "in cloud to=3 time=60") == "OK"
  expect stage.start(bob, "up p to=1.5").starts_with("ERR clash piece=p with=cloud")
  expect stage.start(bob, "up moon to=9") == "OK"
  expect outcome(() => hang(edit stage, "star", "0.3,4", "size=0.1,0.1,0.1 weight=1 height=8"))
    .starts_with("ERR clash piece=star with=moon")
}

// ## Halting

// Halts the piece that far into the cue, and returns whether the cue goes on.
fn goes_on(take stage: Stage, text: Str, piece_name: Str, time: Duration) -> Bool {
  expect stage.start(ann, text) == "OK"
  hold_for(edit stage, time)
  stage.halt(piece_name)
  not stage.runs.is_empty()
}

test "a halted piece stays put, and the rest of its cue and every other cue go on" {
  var stage = scene()
  expect stage.start(ann, "out moon to=9; cloud to=14") == "OK"
  expect stage.start(bob, "up p to=2 time=6") == "OK"
  hold_for(edit stage, 2s, [ann, bob])
  stage.halt("moon")
  hold_for(edit stage, 2s, [ann, bob])
  expect ["p", "cloud", "moon"].map(name => stage.height(name)) == ["1.400", "8.500", "1.500"]
  hold_for(edit stage, 6s, [ann, bob])
  expect ["p", "cloud", "moon"].map(name => stage.height(name)) == ["2.000", "14.000", "1.500"]
  expect stage.runs.is_empty() and stage.faults.is_empty()
}

test "a cue ends if the halted piece is left in another's way, and only then" {
  out = "out p to=6; cloud to=14; moon to=9"
  expect not goes_on(scene(), out, "cloud", each(0s, 2s, 3.5s))
  expect goes_on(scene(), out, "cloud", 3.6s)
  expect goes_on(scene(), out, "p", 2s) and goes_on(scene(), out, "moon", 2s)
  expect not goes_on(scene(), "late p to=6 wait=60; cloud to=14", "cloud", 2s)
}

test "a halted piece keeps its clearance from the rest of its cue" {
  var stage = stage_with("-4,0 4,0", "size=10,1,2 weight=100 height=0")
  hang(edit stage, "cloud", "-1,0 1,0", "size=4,1,1 weight=20 height=5 clear=0.5")
  expect not goes_on(stage, "out p to=6; cloud to=14", "cloud", 3.9s)
  expect goes_on(stage, "out p to=6; cloud to=14", "cloud", 4s)
}

test "a cue ends at a halt unless another piece is on its way, or waiting to go somewhere" {
  expect not goes_on(scene(), "c moon to=9", "moon", 1s)
  expect not goes_on(scene(), "c moon to=9; cloud to=6 time=2", "moon", 2s)
  expect not goes_on(scene(), "c moon to=9; cloud to=5", "moon", 1s)
  expect goes_on(scene(), "c moon to=9; cloud to=6 time=2", "moon", 1.9s)
  expect goes_on(scene(), "c moon to=9; cloud to=5.001 wait=60", "moon", 1s)
  expect goes_on(scene(), "c moon to=9; cloud to=6 time=2", "cloud", 3s)
}

test "a halted piece can be taken down, and one that takes its name is in no cue" {
  var stage = scene()
  expect stage.start(ann, "out moon to=9; cloud to=14") == "OK"
  stage.halt("moon")
  helpers.rig(edit stage, "FIXED shelf at=0.4,4 size=0.2,1,1 height=6")  // It was to pass here.
  stage.remove_piece("moon")
  helpers.rig(edit stage, "PIECE moon on=moon1 size=1,1,1 weight=9 height=2")
  stage.obstruct("moon1", 3.0)
  hold_for(edit stage, 10s)
  expect (stage.height("moon"), stage.height("cloud")) == ("2.000", "14.000")
}

// ## Faults

test "a fault stops its whole cue, and no other" {
  var stage = scene()
  expect stage.start(ann, "out p to=9; cloud to=14") == "OK"
  expect stage.start(ann, "up moon to=9") == "OK"
  hold_for(edit stage, 2s)
  stage.trip(each("p1", "p2", "cloud1"))
  hold_for(edit stage, 2s)
  expect ["p", "cloud", "moon"].map(name => stage.height(name)) == ["1.500", "6.500", "3.500"]
  expect stage.find_piece("p").pose.slope.length() == 0.0
}

test "a fault blocks its piece until it's reset, and a reset moves nothing" {
  var stage = scene()
  expect stage.start(ann, "up p to=2") == "OK"
  hold_for(edit stage, 1s)
  stage.trip("p2")
  expect stage.start(ann, "up p to=p1:2") == "ERR faulted winch=p2"
  expect check(stage, ["up p to=2"]) == "ERR faulted winch=p2 cue=up"
  stage.reset("p2")
  hold_for(edit stage, 2s)
  expect stage.height("p") == "0.500"
  expect stage.start(ann, "up p to=2") == "OK"
}

test "taking the piece down doesn't get round a fault" {
  var stage = scene()
  stage.trip("moon1")
  stage.remove_piece("moon")
  expect stage.remove_winch("moon1") fails :faulted(_)
  expect helpers.rig(edit stage, "PIECE sun on=moon1 size=1,1,1 weight=1 height=0") fails :faulted(
    _
  )
  expect stage.obstruct("moon1", 3.0) fails :no_piece(_)
  expect stage.trip("moon2") fails :unknown(_, _)
}

// ## Obstacles

test "a rising piece snags on the first obstacle, and can only back away until it's cleared" {
  var stage = scene()
  stage.obstruct(each("p1", "p2"), 3.01)
  stage.obstruct("cloud2", 8.0)
  expect stage.start(ann, "out p to=9; cloud to=14") == "OK"
  hold_for(edit stage, 9s)
  expect (stage.height("p"), stage.height("cloud")) == ("3.000", "8.000")
  expect stage.faults == Map.of_pairs([("cloud2", Fault.snag)])

  stage.reset("cloud2")
  expect stage.start(ann, "out cloud to=14") == "OK"
  hold_for(edit stage, 1s)
  expect stage.height("cloud") == "8.000" and stage.faults.has("cloud2")

  stage.reset("cloud2")
  expect stage.start(ann, "back cloud to=7") == "OK"
  hold_for(edit stage, 3s)
  expect stage.height("cloud") == "7.000"
  stage.clear_obstacle("cloud2")
  expect stage.start(ann, "out cloud to=14") == "OK"
  hold_for(edit stage, 8s)
  expect stage.height("cloud") == "14.000" and stage.faults.is_empty()
}

test "an obstacle that's behind a moving rope, or exactly at its target, doesn't stop it" {
  var stage = scene()
  expect stage.start(ann, "up moon to=9") == "OK"
  hold_for(edit stage, 4s)
  stage.obstruct("moon1", each(2.0, 9.0))
  hold_for(edit stage, 6s)
  expect stage.height("moon") == "9.000" and stage.faults.is_empty()
}

test "every rope that meets its obstacle in the same instant has a fault" {
  (height, target, fault) = each((6.0, 9, Fault.snag), (4.0, 3, Fault.slack))
  var stage = scene()
  stage.obstruct("cloud1", height)
  stage.obstruct("cloud2", height)
  expect stage.start(ann, "fly cloud to={target}") == "OK"
  hold_for(edit stage, 5s)
  expect stage.height("cloud") == height.to_fixed(3)
  expect stage.faults == Map.of_pairs([("cloud1", fault), ("cloud2", fault)])
}

test "saying again where an obstacle is doesn't let a piece that has landed on it through" {
  var stage = scene()
  for _ in 0..2 {
    stage.obstruct("cloud1", 4.0)
    stage.reset("cloud1")
    expect stage.start(ann, "in cloud to=3") == "OK"
    hold_for(edit stage, 3s)
    expect stage.height("cloud") == "4.000" and stage.faults.get("cloud1") == Fault.slack
  }
}

type Level = Int where 0 <= it <= 4
type Mishap = fly(to: Level) | obstruct(at: Level) | clear | trip | reset

test "STATUS puts a piece's weight on its rope, unless an obstacle has taken it" (
  steps: [Mishap; 6],
) {
  var stage = stage_with("0,0", "size=1,1,1 weight=80 height=3"), obstacle: Text? = none
  var all: List<Mishap> = [:obstruct(2), :fly(0)]
  all.extend(steps)
  for step in all {
    match step {
      :fly(to) => {
        _ = stage.start(ann, "c p to={to}")
        hold_for(edit stage, 5s)
      }
      :obstruct(at) => {
        stage.obstruct("p1", F64(at))
        obstacle = "{at}.000"
      }
      :clear => {
        stage.clear_obstacle("p1")
        obstacle = none
      }
      :trip => stage.trip("p1")
      :reset => stage.reset("p1")
    }

    is_resting = stage.faults.get("p1") == Fault.slack and obstacle == stage.height("p")
    expect report.status(stage).contains(if is_resting { "load=0.0" } else { "load=80.0" })
  }
}
