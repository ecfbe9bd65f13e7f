// The stage, and every rule about what may happen on it.
import ./clash { Track }
import ./cue { Cue }
import ./event { Ending, Event }
import ./fault { Fault, Obstacle, first_catch }
import ./hold { Button }
import ./limits { rounding }
import ./piece { Design, Hung, Piece }
import ./plan { Plan }
import ./pose { Pose }
import ./refusal { Refusal }
import ./run { Operator, Run, tracks }
import ./winch { Winch }

const max_winches = 256

// Every method acts at `now`, which only `advance` changes.
pub type Stage {
  pub readonly now: Duration = 0s,
  pub readonly winches: Map<Text, Winch> = Map(),
  pub readonly pieces: List<Hung> = [],
  pub readonly runs: List<Run> = [],
  pub readonly faults: Map<Text, Fault> = Map(),  // By winch, as the obstacles are.
  obstacles: Map<Text, Obstacle> = Map(),
  buttons: Map<Operator, Button> = Map(),
  events: List<Event> = [],
}

pub fn Stage.new() -> Stage { Stage {} }

fn Stage.find_winch(self, name: Str) -> read Winch {
  @winches.get(name) else fail Refusal.unknown("winch", name)
}

pub fn Stage.find_piece(self, name: Str) -> read Hung { piece.find(@pieces, name) }

pub fn Stage.piece_on(self, winch: Str) -> read Hung? {
  @pieces.first_where(hung => hung.piece.hangs_from(winch))
}

pub fn Stage.take_events(edit self) -> List<Event> { replace(edit @events, []) }

// ## Rigging

pub fn Stage.add_winch(edit self, take winch: Winch) {
  if @winches.has(winch.name) { fail Refusal.exists("winch", winch.name) }
  if @winches.size >= max_winches { fail Refusal.full("winches", max_winches) }
  @winches[winch.name] = winch
}

fn Stage.free_winch(self, name: Str) -> read Winch {
  if @piece_on(name) is some(hung) { fail Refusal.in_use(hung.piece.name, name) }
  if @faults.has(name) { fail Refusal.faulted(name) }
  @find_winch(name)
}

pub fn Stage.remove_winch(edit self, name: Str) {
  _ = @free_winch(name)
  @winches.retain((each, _) => each != name)
}

pub fn Stage.hang(edit self, design: Design, height: F64) {
  if @pieces.any(hung => hung.piece.name == design.name) {
    fail Refusal.exists("piece", design.name)
  }

  piece = Piece(design, design.winches.map(name => @free_winch(name)))
  hung = Hung { piece: Frozen.of(piece), pose: Pose { height } }
  limits.check_pose(hung.piece, hung.pose)
  clash.check([Track.still(hung)], tracks(@pieces, @runs, @now))
  @pieces.push(hung)
}

pub fn Stage.remove_piece(edit self, name: Str) {
  _ = @find_piece(name)
  check_idle(name, @runs)
  @pieces.retain(hung => hung.piece.name != name)
  @obstacles.retain((_, obstacle) => obstacle.piece != name)
}

// ## Cues

fn check_idle(piece_name: Str, runs: [Run]) {
  if runs.first_where(run => run.plan.moves_piece(piece_name)) is some(run) {
    fail Refusal.busy(piece_name, run.plan.cue)
  }
}

// GO and CHECK both ask this, so they agree.
fn Stage.plan_among(self, cue: Cue, pieces: [Hung], runs: [Run]) -> Plan {
  for order in cue.orders { check_idle(order.piece, runs) }
  plan = Plan(cue, pieces, tracks(pieces, runs, @now))
  if faulted_winch(plan, pieces, @faults) is some(winch) { fail Refusal.faulted(winch) }
  plan
}

// Plans the first cue as if it started now, and each of the others as if everything before it had
// finished. Nothing moves.
pub fn Stage.rehearse(self, cues: [Cue]) -> List<Plan> {
  var pieces = copy @pieces, runs = copy @runs, plans = List<Plan>()
  for cue in cues {
    plan = @plan_among(cue, pieces, runs) catch refusal { fail Refusal.in_cue(cue.name, refusal) }
    for run in runs { run.plan.place(edit pieces, run.plan.length()) }
    runs.clear()
    plan.place(edit pieces, plan.length())
    plans.push(plan)
  }

  plans
}

pub fn Stage.go(edit self, operator: Operator, cue: Cue) {
  if not @is_held(operator) { fail Refusal.no_hold }
  plan = @plan_among(cue, @pieces, @runs)
  @runs.push(Run { plan: Frozen.of(plan), operator, started: @now })
  @events.push(:started(cue.name))
}

// Ends the runs that match, and returns the events that say so.
fn end_runs(edit runs: List<Run>, ending: Ending, matches: fn(Run) -> Bool) -> List<Event> {
  events = runs.filter(matches).map(run => Event.ended(run.plan, ending))
  runs.retain(run => not matches(run))
  events
}

pub fn Stage.stop_all(edit self) { @events.append(end_runs(edit @runs, :stop, _ => true)) }

// ## Holding

pub fn Stage.is_held(self, operator: Operator) -> Bool {
  @buttons.get(operator) is some(button) and button.is_held(@now)
}

pub fn Stage.signal(edit self, operator: Operator, quoted: Int?, next_stamp: Int) {
  if edit @buttons.get(operator) is some(button) {
    button.signal(quoted, next_stamp, @now)
  } else {
    @buttons[operator] = Button(next_stamp, @now)
  }
}

pub fn Stage.release(edit self, operator: Operator) {
  @events.append(end_runs(edit @runs, :released, run => run.operator == operator))
  @buttons.swap_remove(operator)
}

// ## Faults

// Returns a winch that has a fault and holds one of the cue's pieces.
fn faulted_winch(plan: Plan, pieces: [Hung], faults: Map<Text, Fault>) -> Text? {
  for hung in pieces {
    for rope in hung.piece.ropes {
      if faults.has(rope.winch.name) and plan.moves_piece(hung.piece.name) {
        return rope.winch.name
      }
    }
  }

  none
}

// Stops the winch's whole cue, since its other pieces may count on this one keeping out of the way.
pub fn Stage.trip(edit self, winch: Str) {
  _ = @find_winch(winch)
  if @faults.has(winch) { return }
  @faults[winch] = :tripped
  @events.push(:faulted(winch, :tripped))
  ended = end_runs(edit @runs, :fault, run => faulted_winch(run.plan, @pieces, @faults) is not none)
  @events.append(ended)
}

pub fn Stage.reset(edit self, winch: Str) {
  _ = @find_winch(winch)
  if @faults.swap_remove(winch) is not none { @events.push(:reset(winch)) }
}

// A rope has one obstacle at most, so this replaces any other.
pub fn Stage.obstruct(edit self, winch: Str, height: F64) {
  _ = @find_winch(winch)
  Hung { piece, pose } = @piece_on(winch) else fail Refusal.no_piece(winch)
  offset = piece.rope_on(winch)?.offset else panic("the piece hangs from this winch")
  is_overhead = height >= pose.height_at(offset) - rounding
  @obstacles[winch] = Obstacle { piece: piece.name, offset, height, is_overhead }
}

pub fn Stage.clear_obstacle(edit self, winch: Str) {
  _ = @find_winch(winch)
  @obstacles.swap_remove(winch)
}

// ## Time

// Each cue goes only as far as its hold allowed, so it doesn't matter how late this is called.
pub fn Stage.advance(edit self, now: Duration) {
  require now >= @now

  var continuing = List<Run>()
  for run in @runs {
    button = @buttons.get(run.operator) else panic("a running cue's operator is holding")
    allowed = min(now, button.held_until) - run.started
    caught = first_catch(run.plan, @obstacles, @now - run.started, allowed)
    run.plan.place(edit @pieces, caught?.elapsed else allowed)
    if caught is some(found) {
      @faults[found.winch] = found.fault
      @events.extend([:faulted(found.winch, found.fault), :ended(run.plan, :fault)])
    } else if allowed >= run.plan.length() {
      @events.push(:ended(run.plan, :done))
    } else if not button.is_held(now) {
      @events.push(:ended(run.plan, :hold_lapsed))
    } else {
      continuing.push(run)
    }
  }

  @runs = continuing
  @now = now
}
