// Sets up stages for tests, from requests written as a client would write them, and runs their
// cues.
import ./cue { Cue }
import ./piece { Hung }
import ./protocol { Request, Verb }
import ./refusal { Refusal }
import ./report
import ./run { Operator }
import ./stage { Stage }

pub fn request(line: Str) -> Request {
  words = protocol.words_of(line)
  verb = Verb.from_name(words[0].lower_ascii()) else panic("no such verb: {line}")
  protocol.parse(verb, words[1..])
}

pub fn cue(text: Str) -> Cue {
  :load(parsed) = request("CUE {text}") else panic("that's a CUE request")
  parsed
}

// Carries out a WINCH, a PIECE or a FIXED request.
pub fn rig(edit stage: Stage, line: Str) {
  match request(line) {
    :add_winch(winch) => stage.add_winch(winch)
    :hang(design, height) => stage.hang(design, height)
    :add_fixed(name, thing) => stage.add_fixed(name, thing)
    else => panic("that isn't rigging: {line}")
  }
}

// Hangs a piece from new winches, named after it and numbered from 1, at these places on an 18 m
// grid.
pub fn hang(
  edit stage: Stage,
  name: Str,
  places: Str,
  fields: Str,
  rating: Str = "capacity=250 speed=1",
) {
  var winches = List<Text>()
  for i, place in places.words().list() {
    winches.push("{name}{i + 1}")
    rig(edit stage, "WINCH {name}{i + 1} at={place},18 {rating}")
  }

  rig(edit stage, "PIECE {name} on={winches.join(",")} {fields}")
}

// A stage with one piece, named p.
pub fn stage_with(places: Str, fields: Str, rating: Str = "capacity=250 speed=1") -> Stage {
  var stage = Stage()
  hang(edit stage, "p", places, fields, rating)
  stage
}

// A stage with a wall that's flown out, and then these requests.
pub fn wall_and(lines: [Str]) -> Stage {
  var stage = Stage()
  rig(edit stage, "WINCH l at=-4,5,18 capacity=500 speed=1")
  rig(edit stage, "WINCH r at=4,5,18 capacity=500 speed=1")
  rig(edit stage, "PIECE wall on=l,r size=10,0.2,5 weight=300 height=12 clear=0.1")
  for line in lines { rig(edit stage, line) }
  stage
}

pub fn hung(stage: Stage, name: Str) -> Hung { stage.find_piece(name) }

// Returns "OK", or the reply that refuses the action.
pub fn outcome(action: fn() fails Refusal) -> Text {
  action() catch refusal { return report.refused(refusal) }
  "OK"
}

// Returns the reply to a CHECK of these cues.
pub fn check(stage: Stage, cues: [Str]) -> Text {
  report.rehearsal(stage.rehearse(cues.map(cue))) catch refusal { report.refused(refusal) }
}

// ## Holding

// The operator, unless a test names another.
pub const ann = Operator(1)

// Takes a stamp and quotes it, so the operator is holding for the next half second.
pub fn press(edit stage: Stage, operator: Operator = ann) {
  stage.signal(operator, none, 1)
  stage.signal(operator, 1, 2)
}

pub fn press_and_go(edit stage: Stage, wanted: Cue, operator: Operator = ann) {
  press(edit stage, operator)
  stage.go(operator, wanted)
}

// Lets time pass, while these operators press once in each step.
pub fn hold_for(
  edit stage: Stage,
  time: Duration,
  operators: [Operator] = [ann],
  step: Duration = 100ms,
) {
  for _ in 0..time / step {
    for operator in operators { press(edit stage, operator) }
    stage.advance(stage.now + step)
  }
}

// Holds until no cue is running, in steps that are nearly as long as a hold.
pub fn hold_to_the_end(edit stage: Stage) {
  while not stage.runs.is_empty() { hold_for(edit stage, 400ms, step: 400ms) }
}
