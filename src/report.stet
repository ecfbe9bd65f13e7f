// Words everything that the server says.
import ./event { Ending, Event }
import ./gaps { Gap }
import ./label { Label }
import ./move { Demand, Move }
import ./piece { Hung, Rope }
import ./plan { Plan }
import ./pose { Pose }
import ./refusal { Clash, Refusal }
import ./run { Operator, Run }
import ./stage { Stage }
import ./winch { Winch }

// Adding zero turns -0 into 0.
fn with_decimals(number: F64, places: Int) -> Text {
  require 0 <= places <= 3

  (number.round_to(places) + 0.0).to_fixed(places)
}

fn metres(length: F64) -> Text { with_decimals(length, 3) }

fn seconds(time: Duration) -> Text { with_decimals(time.float_seconds(), 3) }

fn moment(time: Duration) -> Text { with_decimals(time.float_seconds(), 1) }

fn kilograms(weight: F64) -> Text { with_decimals(weight, 1) }

// The angles by which the piece rises toward +x and toward +y.
fn tilt(pose: Pose) -> Text {
  [pose.slope.x, pose.slope.y].map(sine => with_decimals(sine.asin().to_degrees(), 1)).join(",")
}

// A reply of several lines begins by saying how many follow.
fn listing(lines: [Text]) -> Text { "OK {lines.size}" + lines.map(line => "\n{line}").join("") }

pub fn refused(refusal: Refusal) -> Text {
  match refusal {
    :syntax(problem) => "ERR syntax {problem}"
    :exists(kind, name) => "ERR exists {kind}={name}"
    :full(kind, limit) => "ERR full {kind}={limit}"
    :unknown(kind, name) => "ERR unknown {kind}={name}"
    :in_use(piece, winch) => "ERR in-use piece={piece} winch={winch}"
    :out_of_reach(piece, winch) => "ERR out-of-reach piece={piece} winch={winch}"
    :unbalanced(piece) => "ERR unbalanced piece={piece}"
    :not_on(piece, winch) => "ERR not-on piece={piece} winch={winch}"
    :twist(piece) => "ERR twist piece={piece}"
    :tilt(piece) => "ERR tilt piece={piece}"
    :floor(piece) => "ERR floor piece={piece}"
    :lean(piece, winch) => "ERR lean piece={piece} winch={winch}"
    :too_fast(piece, winch, speed, limit) => {
      "ERR too-fast piece={piece} winch={winch} speed={metres(speed)} limit={metres(limit)}"
    }
    :clash(Clash { piece, other, rope, clearance, time }) => {
      fields = "{other_field(other)}{rope_field(rope)}{clear_field(clearance)}"
      "ERR clash piece={piece}{fields} time={moment(time)}"
    }
    :too_close(piece, other) => "ERR too-close piece={piece}{other_field(other)}"
    :no_hold => "ERR no-hold"
    :busy(piece, cue) => "ERR busy piece={piece} running={cue}"
    :faulted(winch) => "ERR faulted winch={winch}"
    :no_piece(winch) => "ERR no-piece winch={winch}"
    :in_cue(cue, reason) => "{refused(reason)} cue={cue}"
    :grid(piece) => "ERR grid piece={piece}"
    :slack(piece, winch) => "ERR slack piece={piece} winch={winch}"
    :overload(piece, winch, load, capacity) => {
      "ERR overload piece={piece} winch={winch} load={kilograms(load)} capacity={kilograms(capacity)}"
    }
  }
}

fn other_field(other: Label) -> Text {
  match other.kind {
    :piece_or_fixed => " with={other.name}"
    :winch => " winch={other.name}"
  }
}

fn rope_field(rope: Text?) -> Text { rope.map(winch => " rope={winch}") else "" }

fn clear_field(clearance: F64) -> Text {
  if clearance == 0.0 { "" } else { " clear={metres(clearance)}" }
}

pub fn hold(stage: Stage, operator: Operator, stamp: Int) -> Text {
  held = if stage.is_held(operator) { "yes" } else { "no" }
  running = stage.runs.count(run => run.operator == operator)
  "OK {stamp} held={held} running={running}"
}

pub fn status(stage: Stage) -> Text {
  pieces = stage.pieces.map(hung => "piece {position(hung)}")
  winches = stage.winches.map((_, winch) => winch_status(stage, winch))
  fixed_things = stage.fixed.map((name, thing) => {
    "fixed {name} height={metres(thing.low.z)} top={metres(thing.high.z)}"
  })

  listing(stage.runs.map(run => run_status(run, stage.now)) + pieces + winches + fixed_things)
}

fn run_status(run: Run, now: Duration) -> Text {
  "running {run.plan.cue} elapsed={seconds(now - run.started)} time={seconds(run.plan.length())}"
}

fn position(hung: Hung) -> Text {
  Hung { piece, pose } = hung
  "{piece.name} height={metres(pose.height)} lowest={metres(piece.lowest(pose))} tilt={tilt(pose)}"
}

// What a slack rope carried is on the obstacle instead.
fn load_on(stage: Stage, hung: Hung, rope: Rope) -> F64 {
  if stage.is_slack(rope.winch.name, hung.pose) { return 0.0 }
  hung.piece.load(rope, hung.pose)
}

fn winch_status(stage: Stage, winch: Winch) -> Text {
  var line = "winch {winch.name} capacity={kilograms(winch.capacity)}"
  if stage.piece_on(winch.name) is some(hung) {
    rope = hung.piece.rope_on(winch.name) else panic("the piece hangs from this winch")
    line.add(" piece={hung.piece.name} height={metres(hung.pose.height_at(rope.offset))}")
    line.add(" load={kilograms(load_on(stage, hung, rope))}")
  }

  if stage.faults.get(winch.name) is some(fault) { line.add(" fault={fault.name}") }
  line
}

pub fn rehearsal(plans: [Plan]) -> Text {
  var lines = List<Text>()
  for plan in plans {
    lines.push("cue {plan.cue} time={seconds(plan.length())}")
    for move in plan.moves {
      lines.push(move_line(move))
      lines.append(move.demands().map(demand_line))
    }
  }

  listing(lines)
}

fn move_line(move: Move) -> Text {
  Move { path, timing } = move
  target = position(Hung { piece: path.piece, pose: path.to })
  "move {target} wait={seconds(timing.wait)} time={seconds(timing.time)}"
}

fn demand_line(demand: Demand) -> Text {
  winch = demand.rope.winch
  loads = "load={kilograms(demand.load)} capacity={kilograms(winch.capacity)}"
  "rope {winch.name} speed={metres(demand.speed)} {loads}"
}

// They go by the distance as it's printed. A winch comes after another thing of the same name.
pub fn tight_spots(take found: List<Gap>) -> Text {
  found.sort_by(
    gap => (
      gap.closest.distance.round_to(3),
      gap.piece[..],
      gap.other.name[..],
      Int(gap.other.kind),
    )
  )
  listing(found.map(gap_line))
}

fn gap_line(gap: Gap) -> Text {
  pair = "{gap.piece}{other_field(gap.other)}"
  "gap {pair} distance={metres(gap.closest.distance)} cue={gap.cue} time={moment(gap.closest.time)}"
}

// ## Events

// Where a piece is now, and what its ropes carry.
fn piece_line(stage: Stage, hung: Hung) -> Text {
  loads = hung.piece.ropes.map(rope => "{rope.winch.name}:{kilograms(load_on(stage, hung, rope))}")
  "EVENT piece {position(hung)} loads={loads.join(",")}"
}

pub fn heights(stage: Stage, plan: Plan) -> List<Text> {
  stage.pieces
    .filter(hung => plan.moves_piece(hung.piece.name))
    .map(hung => piece_line(stage, hung))
}

pub fn event(stage: Stage, happened: Event) -> List<Text> {
  match happened {
    :started(cue) => ["EVENT started {cue}"]
    :halted(hung, cue) => [piece_line(stage, hung), "EVENT halted {hung.piece.name} cue={cue}"]
    :ended(plan, ending) => heights(stage, plan) + [ending_line(plan.cue, ending)]
    :faulted(winch, fault) => ["EVENT fault {winch} kind={fault.name}"]
    :reset(winch) => ["EVENT reset {winch}"]
  }
}

fn ending_line(cue: Str, ending: Ending) -> Text {
  match ending {
    :done => "EVENT done {cue}"
    :hold_lapsed => "EVENT stopped {cue} reason=hold-lapsed"
    :released | :stop | :fault | :halt => "EVENT stopped {cue} reason={ending.name}"
  }
}

pub fn missed(count: Int) -> Text { "EVENT missed lines={count}" }
