// The stage, and every rule about what may happen on it.
import ./clash { Track }
import ./cue { Cue }
import ./hold { Button }
import ./limits
import ./piece { Design, Hung, Piece }
import ./plan { Plan }
import ./pose { Pose }
import ./refusal { Refusal }
import ./run { Operator, Run, tracks }
import ./winch { Winch }

const max_winches = 256

// Every method acts at `now`, which only `advance` changes.
pub type Stage {
  pub readonly now: Duration = 0s,
  pub readonly winches: Map<Text, Winch> = Map(),
  pub readonly pieces: List<Hung> = [],
  pub readonly runs: List<Run> = [],
  buttons: Map<Operator, Button> = Map(),
}

pub fn Stage.new() -> Stage { Stage {} }

fn Stage.find_winch(self, name: Str) -> read Winch {
  @winches.get(name) else fail Refusal.unknown("winch", name)
}

pub fn Stage.find_piece(self, name: Str) -> read Hung { piece.find(@pieces, name) }

pub fn Stage.piece_on(self, winch: Str) -> read Hung? {
  @pieces.first_where(hung => hung.piece.hangs_from(winch))
}

// ## Rigging

pub fn Stage.add_winch(edit self, take winch: Winch) {
  if @winches.has(winch.name) { fail Refusal.exists("winch", winch.name) }
  if @winches.size >= max_winches { fail Refusal.full("winches", max_winches) }
  @winches[winch.name] = winch
}

fn Stage.free_winch(self, name: Str) -> read Winch {
  if @piece_on(name) is some(hung) { fail Refusal.in_use(hung.piece.name, name) }
  @find_winch(name)
}

pub fn Stage.remove_winch(edit self, name: Str) {
  _ = @free_winch(name)
  @winches.retain((each, _) => each != name)
}

pub fn Stage.hang(edit self, design: Design, height: F64) {
  if @pieces.any(hung => hung.piece.name == design.name) {
    fail Refusal.exists("piece", design.name)
  }

  piece = Piece(design, design.winches.map(name => @free_winch(name)))
  hung = Hung { piece: Frozen.of(piece), pose: Pose { height } }
  limits.check_pose(hung.piece, hung.pose)
  clash.check([Track.still(hung)], tracks(@pieces, @runs, @now))
  @pieces.push(hung)
}

pub fn Stage.remove_piece(edit self, name: Str) {
  _ = @find_piece(name)
  check_idle(name, @runs)
  @pieces.retain(hung => hung.piece.name != name)
}

// ## Cues

fn check_idle(piece_name: Str, runs: [Run]) {
  if runs.first_where(run => run.plan.moves_piece(piece_name)) is some(run) {
    fail Refusal.busy(piece_name, run.plan.cue)
  }
}

// GO and CHECK both ask this, so they agree.
fn Stage.plan_among(self, cue: Cue, pieces: [Hung], runs: [Run]) -> Plan {
  for order in cue.orders { check_idle(order.piece, runs) }
  Plan(cue, pieces, tracks(pieces, runs, @now))
}

// Plans the first cue as if it started now, and each of the others as if everything before it had
// finished. Nothing moves.
pub fn Stage.rehearse(self, cues: [Cue]) -> List<Plan> {
  var pieces = copy @pieces, runs = copy @runs, plans = List<Plan>()
  for cue in cues {
    plan = @plan_among(cue, pieces, runs) catch refusal { fail Refusal.in_cue(cue.name, refusal) }
    for run in runs { run.plan.place(edit pieces, run.plan.length()) }
    runs.clear()
    plan.place(edit pieces, plan.length())
    plans.push(plan)
  }

  plans
}

pub fn Stage.go(edit self, operator: Operator, cue: Cue) {
  if not @is_held(operator) { fail Refusal.no_hold }
  plan = @plan_among(cue, @pieces, @runs)
  @runs.push(Run { plan: Frozen.of(plan), operator, started: @now })
}

pub fn Stage.stop_all(edit self) { @runs.clear() }

// ## Holding

pub fn Stage.is_held(self, operator: Operator) -> Bool {
  @buttons.get(operator) is some(button) and button.is_held(@now)
}

pub fn Stage.signal(edit self, operator: Operator, quoted: Int?, next_stamp: Int) {
  if edit @buttons.get(operator) is some(button) {
    button.signal(quoted, next_stamp, @now)
  } else {
    @buttons[operator] = Button(next_stamp, @now)
  }
}

pub fn Stage.release(edit self, operator: Operator) {
  @runs.retain(run => run.operator != operator)
  @buttons.swap_remove(operator)
}

// ## Time

// Each cue goes only as far as its hold allowed, so it doesn't matter how late this is called.
pub fn Stage.advance(edit self, now: Duration) {
  require now >= @now

  var continuing = List<Run>()
  for run in @runs {
    button = @buttons.get(run.operator) else panic("a running cue's operator is holding")
    run.plan.place(edit @pieces, min(now, button.held_until) - run.started)
    if button.is_held(now) and now < run.ends() { continuing.push(run) }
  }

  @runs = continuing
  @now = now
}
