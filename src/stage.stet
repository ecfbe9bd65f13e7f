// The stage, and every rule about what may happen on it.
part proofs/stage

import ./clash { Track, are_apart, misses }
import ./cue { Cue }
import ./event { Ending, Event }
import ./fault { Fault, Obstacle, fault_due, is_caught, passes_any }
import ./fixed { Fixed }
import ./gaps { Gap, Survey }
import ./hold { Button }
import ./limits { rounding }
import ./piece { Design, Hung, Piece, idle_winches }
import ./plan { Plan, carry_out, moves_for, pass_checks }
import ./pose { Pose }
import ./progress { Progress, time_allowed }
import ./refusal { Refusal }
import ./run {
  Operator, Run, are_all_apart, avoid_fixed_things, can_stop_anywhere, has_run, have_own_pieces,
  is_possible, miss_idle_winches, tracks,
}
import ./winch { Winch }

const max_winches = 256
const max_fixed = 256

// Every method acts at `now`, which only `advance` changes.
pub type Stage {
  pub readonly now: Duration = 0s,
  pub readonly winches: Map<Text, Winch> = Map(),
  pub readonly pieces: List<Hung> = [],
  pub readonly fixed: Map<Text, Fixed> = Map(),
  pub readonly runs: List<Run> = [],
  pub readonly faults: Map<Text, Fault> = Map(),  // By winch, as the obstacles are.
  obstacles: Map<Text, Obstacle> = Map(),
  buttons: Map<Operator, Button> = Map(),
  events: List<Event> = [],
}
  claim every name, winch in @winches { winch.name == name }
  claim every method except [advance] { @now == old @now }

  // **The rig.** A running cue was planned for the very pieces that are hung, and those hang from
  // the very winches that are rigged. So what Plan claims about loads holds on the stage.
  claim piece.have_own_names(@pieces)
  claim piece.have_own_winches(@pieces)
  claim every hung in @pieces, rope in hung.piece.ropes {
    @winches.get(rope.winch.name) is some(winch) and identical(winch, rope.winch)
  }

  claim every run in @runs, move in run.plan.moves {
    any hung in @pieces { identical(hung.piece, move.path.piece) }
  }

  // **Following the plan.** A piece is in one running cue at most, and is where that cue has it.
  claim have_own_pieces(@runs)
  claim every run in @runs {
    run.started <= @now and run.plan.has_placed(@pieces, @now - run.started)
  }

  // **Contact.** No two pieces touch, whichever cues run together and wherever any of them stops.
  // Here and below, coming inside a clearance counts as touching.
  claim are_all_apart(@pieces)
  claim can_stop_anywhere(@pieces, @runs, @now)

  // Nor does any piece touch an idle winch.
  claim miss_idle_winches(@pieces, @runs, @now, @winches)

  // **Fixed things.** No piece or rope touches one, wherever any cue stops. They never move, and
  // none has a piece's name.
  claim avoid_fixed_things(@pieces, @runs, @now, @fixed)
  claim every method except [add_fixed, remove_fixed] { identical(@fixed, old @fixed) }
  claim every hung in @pieces { not @fixed.has(hung.piece.name) }

  // **Holding.** A cue is running only while the operator who started it is holding.
  claim every run in @runs { holds(@buttons, run.operator, @now) }
  claim every _, button in @buttons { button.held_until <= @now + 500ms }

  // **Faults.** A piece with a fault on any of its winches is in no running cue.
  claim every run in @runs { is_fault_free(run.plan, @pieces, @faults) }

  // **Obstacles.** No rope is ever past its obstacle, which stays until it's taken away.
  claim every winch, obstacle in @obstacles { obstacle.is_on(winch, @pieces) }
  claim every _, obstacle in @obstacles, hung in @pieces {
    if hung.piece.name == obstacle.piece { not obstacle.is_passed_at(hung.pose) }
  }

  claim every method except [obstruct, clear_obstacle, remove_piece] {
    identical(@obstacles, old @obstacles)
  }

  // **No resuming.** Only GO sets a piece going.
  claim every method except [go] {
    every name: Text {
      if is_running(@runs, name) { is_running(old @runs, name) }
    }
  }

  // A run keeps its plan, its start and its operator for as long as it lasts. `halt` says what it
  // takes out of a plan.
  claim every method except [go, halt] {
    every run in @runs {
      any was in old @runs { identical(was, run) }
    }
  }

  // **No needless stops.** Only these five can end a cue, and each says which ones it leaves.
  claim every method except [advance, halt, release, stop_all, trip] {
    every run in old @runs { has_run(@runs, run) }
  }

  claim every method except [release, signal, stop_all] { identical(@buttons, old @buttons) }
  claim every method except [advance, reset, trip] { identical(@faults, old @faults) }

  // Only the passing of time moves a piece, and only a signal makes a hold last longer.
  claim every method except [advance, hang, remove_piece] { identical(@pieces, old @pieces) }
  claim every method except [signal] {
    every operator, button in @buttons { (old @buttons).get(operator) == button }
  }

  // Only a reset clears a fault.
  claim every method except [reset] {
    every winch, _ in old @faults { @faults.has(winch) }
  }

spec fn holds(buttons: Map<Operator, Button>, operator: Operator, now: Duration) -> Bool {
  buttons.get(operator) is some(button) and now < button.held_until
}

spec fn has_fault(hung: Hung, faults: Map<Text, Fault>) -> Bool {
  any rope in hung.piece.ropes { faults.has(rope.winch.name) }
}

spec fn is_fault_free(plan: Plan, pieces: [Hung], faults: Map<Text, Fault>) -> Bool {
  every hung in pieces {
    not (has_fault(hung, faults) and plan.moves_piece(hung.piece.name))
  }
}

spec fn is_running(runs: [Run], piece_name: Str) -> Bool {
  any run in runs { run.plan.moves_piece(piece_name) }
}

// None of the cue's pieces is running, or has a fault.
spec fn are_free(cue: Cue, pieces: [Hung], runs: [Run], faults: Map<Text, Fault>) -> Bool {
  every order in cue.orders {
    not is_running(runs, order.piece) and every hung in pieces {
      hung.piece.name != order.piece or not has_fault(hung, faults)
    }
  }
}

pub fn Stage.new() -> Stage { Stage {} }

fn Stage.find_winch(self, name: Str) -> read Winch {
  @winches.get(name) else fail Refusal.unknown("winch", name)
}

pub fn Stage.find_piece(self, name: Str) -> read Hung { piece.find(@pieces, name) }

pub fn Stage.piece_on(self, winch: Str) -> read Hung? {
  @pieces.first_where(hung => hung.piece.hangs_from(winch))
}

pub fn Stage.take_events(edit self) -> List<Event> { replace(edit @events, []) }

// ## Rigging

pub fn Stage.add_winch(edit self, take winch: Winch) {
  claim if succeeds { identical(@winches[winch.name], winch) }

  if @winches.has(winch.name) { fail Refusal.exists("winch", winch.name) }
  if @winches.size >= max_winches { fail Refusal.full("winches", max_winches) }
  clash.check_new_fixture(tracks(@pieces, @runs, @now), winch.name, :idle_winch(winch.at))
  proof tracks_cover(self)
  @winches[winch.name] = winch
}

fn Stage.free_winch(self, name: Str) -> read Winch {
  if @piece_on(name) is some(hung) { fail Refusal.in_use(hung.piece.name, name) }
  if @faults.has(name) { fail Refusal.faulted(name) }
  @find_winch(name)
}

pub fn Stage.remove_winch(edit self, name: Str) {
  _ = @free_winch(name)
  @winches.retain((each, _) => each != name)
}

fn Stage.new_piece(self, design: Design) -> Piece {
  claim if succeeds {
    result.is_sized_as(design) and result.is_roped_to(design.winches)
  }

  claim if succeeds {
    every rope in result.ropes {
      @winches.get(rope.winch.name) is some(winch)
        and identical(winch, rope.winch)
        and every hung in @pieces { not hung.piece.hangs_from(winch.name) }
    }
  }

  Piece(design, design.winches.map(name => @free_winch(name)))
}

// Pieces and fixed things share their names.
fn Stage.check_name_is_free(self, name: Str) {
  if @pieces.any(hung => hung.piece.name == name) { fail Refusal.exists("piece", name) }
  if @fixed.has(name) { fail Refusal.exists("fixed", name) }
}

pub fn Stage.hang(edit self, design: Design, height: F64) {
  claim every i, hung in old @pieces { i < @pieces.size and identical(@pieces[i], hung) }
  claim if succeeds {
    @pieces.last() is some(hung)
      and hung.piece.is_sized_as(design)
      and hung.piece.is_roped_to(design.winches)
      and identical(hung.pose.height, height)
      and limits.is_carried(hung.piece, hung.pose)
  }

  @check_name_is_free(design.name)
  hung = Hung { piece: Frozen.of(@new_piece(design)), pose: Pose { height } }
  limits.check_pose(hung.piece, hung.pose)
  idle = idle_winches(@winches, @pieces + [hung])
  own = [Track.still(hung)]
  others = tracks(@pieces, @runs, @now)
  clash.check(own, others, idle, @fixed)
  prove every track in others { clash.stay_apart(own[0], track, :independent) }
  prove every track in others, place: Hung {
    if track.reaches(place) { are_apart(hung, place) }
  }

  prove every _, thing in @fixed { clash.avoids(hung, thing) }
  proof tracks_cover(self)
  proof hanging_keeps_apart(self, hung)
  @pieces.push(hung)
}

pub fn Stage.remove_piece(edit self, name: Str) {
  claim if succeeds {
    every hung in @pieces { hung.piece.name != name }
  }

  claim every was in old @pieces {
    was.piece.name == name or any hung in @pieces { identical(was, hung) }
  }

  claim every hung in @pieces {
    any was in old @pieces { identical(was, hung) }
  }

  claim every winch, obstacle in old @obstacles {
    obstacle.piece == name or (@obstacles.get(winch) is some(kept) and identical(kept, obstacle))
  }

  _ = @find_piece(name)
  check_idle(name, @runs)
  @pieces.retain(hung => hung.piece.name != name)
  @obstacles.retain((_, obstacle) => obstacle.piece != name)
}

pub fn Stage.add_fixed(edit self, name: Str, thing: Fixed) {
  claim if succeeds {
    not (old @fixed).has(name) and identical(@fixed[name], thing)
  } else {
    identical(self, old self)
  }

  claim every other: Text {
    other == name or identical(@fixed.get(other), (old @fixed).get(other))
  }

  @check_name_is_free(name)
  if @fixed.size >= max_fixed { fail Refusal.full("fixed", max_fixed) }
  clash.check_new_fixture(tracks(@pieces, @runs, @now), name, :fixed(thing))
  proof tracks_cover(self)
  @fixed[name] = thing
}

pub fn Stage.remove_fixed(edit self, name: Str) {
  claim succeeds == (old @fixed).has(name) and not @fixed.has(name)
  claim every other: Text {
    other == name or identical(@fixed.get(other), (old @fixed).get(other))
  }

  if not @fixed.has(name) { fail Refusal.unknown("fixed", name) }
  @fixed.retain((each, _) => each != name)
}

// ## Cues

fn check_idle(piece_name: Str, runs: [Run]) {
  if runs.first_where(run => run.plan.moves_piece(piece_name)) is some(run) {
    fail Refusal.busy(piece_name, run.plan.cue)
  }
}

// GO and CHECK both ask this, so they agree.
fn Stage.plan_among(self, cue: Cue, pieces: [Hung], runs: [Run]) -> Plan {
  for order in cue.orders { check_idle(order.piece, runs) }
  plan = Plan(cue, pieces, tracks(pieces, runs, @now), idle_winches(@winches, pieces), @fixed)
  if faulted_winch(plan, pieces, @faults) is some(winch) { fail Refusal.faulted(winch) }
  plan
}

// Plans the first cue as if it started now, and each of the others as if everything before it had
// finished. Nothing moves.
pub fn Stage.rehearse(self, cues: [Cue]) -> List<Plan> {
  var pieces = copy @pieces, runs = copy @runs, plans = List<Plan>()
  for cue in cues {
    plan = @plan_among(cue, pieces, runs) catch refusal { fail Refusal.in_cue(cue.name, refusal) }
    finish(plan, edit pieces, edit runs)
    plans.push(plan)
  }

  plans
}

// Takes the plan, and every run, to its end.
fn finish(plan: Plan, edit pieces: List<Hung>, edit runs: List<Run>) {
  for run in runs { run.plan.place(edit pieces, run.plan.length()) }
  runs.clear()
  plan.place(edit pieces, plan.length())
}

// Rehearses the cues, and then finds their tight spots. Nothing moves.
pub fn Stage.find_gaps(self, cues: [Cue]) -> List<Gap> {
  claim succeeds == (@rehearse(cues) succeeds)

  var pieces = copy @pieces, runs = copy @runs, survey = Survey()
  idle = idle_winches(@winches, @pieces)
  for plan in @rehearse(cues) {
    others = tracks(pieces, runs, @now).filter(track => not plan.moves_piece(track.name()))
    survey.add_cue(plan.cue, plan.moves.map(move => Track(move, 0s)), others, idle, @fixed)
    finish(plan, edit pieces, edit runs)
  }

  survey.list()
}

pub fn Stage.go(edit self, operator: Operator, cue: Cue) {
  claim if fails { identical(self, old self) }
  claim if succeeds {
    @runs.last() is some(run)
      and run.operator == operator
      and run.started == @now
      and carry_out(run.plan.moves, cue, @pieces)
      and identical(@runs, old @runs + [run])
  }

  // An operator who's holding can start any cue that passes its checks, if its pieces are free.
  claim if holds(@buttons, operator, @now)
      and are_free(cue, @pieces, old @runs, @faults)
      and moves_for(cue, @pieces) returns moves
      and tracks(@pieces, old @runs, @now) returns others
      and idle_winches(@winches, @pieces) returns idle
      and pass_checks(moves, others, idle, @fixed) {
    succeeds
  }

  if not @is_held(operator) { fail Refusal.no_hold }
  plan = @plan_among(cue, @pieces, @runs)
  run = Run { plan: Frozen.of(plan), operator, started: @now }
  proof tracks_cover(self)
  proof starting_keeps_apart(self, run)
  @runs.push(run)
  @events.push(:started(cue.name))
}

// Ends the runs that match, and returns the events that say so.
fn end_runs(edit runs: List<Run>, ending: Ending, matches: fn(Run) -> Bool) -> List<Event> {
  events = runs.filter(matches).map(run => Event.ended(run.plan, ending))
  runs.retain(run => not matches(run))
  events
}

pub fn Stage.stop_all(edit self) {
  claim @runs.is_empty()

  // Nobody is holding, and nobody has a stamp that `signal` would accept.
  claim every operator: Operator { @buttons.get(operator) is none }

  @events.append(end_runs(edit @runs, :stop, _ => true))
  @buttons.clear()
}

// Takes one piece out of its cue. Another may have been following it into the space that it was to
// leave, and then the whole cue has to stop.
pub fn Stage.halt(edit self, name: Str) {
  claim succeeds == any hung in @pieces { hung.piece.name == name }
  claim not is_running(@runs, name)
  claim is_running(old @runs, name) or identical(self, old self)

  // Every other cue keeps running, and whatever still moves keeps its path, timing and operator.
  claim every run in old @runs { run.plan.moves_piece(name) or has_run(@runs, run) }
  claim every run in @runs {
    any was in old @runs { run.is_rest_of(was, name) }
  }

  // The rest of its own cue goes on, if it has further to go and the piece isn't in the way.
  claim every was in old @runs, hung in @pieces {
    if hung.piece.name == name
        and was.plan.moves_piece(name)
        and was.without(name) returns rest
        and rest.has_further_to_go(@now)
        and (was.is_done_with(name, @now) or rest.keeps_clear_of(hung, @now)) {
      has_run(@runs, rest)
    }
  }

  hung = piece.find(@pieces, name)
  index = @runs.find_where(run => run.plan.moves_piece(name)) else return
  rest = @runs[index].without(name)
  prove every move in rest.plan.moves {
    any each in @pieces { identical(each.piece, move.path.piece) }
  }

  @events.push(:halted(hung, rest.plan.cue))

  // If its move is over, the cue was checked with the piece staying there.
  if rest.has_further_to_go(@now)
      and (@runs[index].is_done_with(name, @now) or rest.keeps_clear_of(hung, @now)) {
    @runs[index] = rest
    proof halting_keeps_apart(old self, hung, index, @runs)
  } else {
    @runs.remove(index)
    @events.push(:ended(rest.plan, :halt))
  }
}

// ## Holding

pub fn Stage.is_held(self, operator: Operator) -> Bool {
  @buttons.get(operator) is some(button) and button.is_held(@now)
}

pub fn Stage.signal(edit self, operator: Operator, quoted: Int?, next_stamp: Int) {
  // A signal renews its own operator's hold exactly when it quotes a stamp that's still fresh.
  claim @buttons.get(operator) is some(button)
    and button.stamp == next_stamp
    and button.stamped_at == @now
    and button.held_until == match (old @buttons).get(operator) {
      some(was) if quoted == was.stamp and @now - was.stamped_at < 500ms => @now + 500ms
      some(was) => was.held_until
      none => @now
    }

  claim every other: Operator {
    other == operator or @buttons.get(other) == (old @buttons).get(other)
  }

  if edit @buttons.get(operator) is some(button) {
    button.signal(quoted, next_stamp, @now)
  } else {
    @buttons[operator] = Button(next_stamp, @now)
  }
}

pub fn Stage.release(edit self, operator: Operator) {
  claim every run in @runs { run.operator != operator }
  claim every run in old @runs { run.operator == operator or has_run(@runs, run) }
  claim every other: Operator {
    @buttons.get(other) == if other == operator { none } else { (old @buttons).get(other) }
  }

  @events.append(end_runs(edit @runs, :released, run => run.operator == operator))
  @buttons.swap_remove(operator)
}

// ## Faults

// Returns a winch that has a fault and holds one of the cue's pieces.
fn faulted_winch(plan: Plan, pieces: [Hung], faults: Map<Text, Fault>) -> Text? {
  claim (result is none) == is_fault_free(plan, pieces, faults)

  for hung in pieces {
    for rope in hung.piece.ropes {
      if faults.has(rope.winch.name) and plan.moves_piece(hung.piece.name) {
        return rope.winch.name
      }
    }
  }

  none
}

// Stops the winch's whole cue, since its other pieces may count on this one keeping out of the way.
pub fn Stage.trip(edit self, winch: Str) {
  claim succeeds == (old @winches).has(winch)
  claim if succeeds { @faults.has(winch) }
  claim every other: Text {
    other == winch or @faults.get(other) == (old @faults).get(other)
  }

  claim every run in old @runs {
    if is_fault_free(run.plan, @pieces, @faults) { has_run(@runs, run) }
  }

  _ = @find_winch(winch)
  if @faults.has(winch) { return }
  @faults[winch] = :tripped
  @events.push(:faulted(winch, :tripped))
  ended = end_runs(edit @runs, :fault, run => faulted_winch(run.plan, @pieces, @faults) is not none)
  @events.append(ended)
}

pub fn Stage.reset(edit self, winch: Str) {
  claim if @winches.has(winch) { succeeds and not @faults.has(winch) }
  claim every other: Text {
    other == winch or @faults.get(other) == (old @faults).get(other)
  }

  _ = @find_winch(winch)
  if @faults.swap_remove(winch) is not none { @events.push(:reset(winch)) }
}

// A rope has one obstacle at most, so this replaces any other.
pub fn Stage.obstruct(edit self, winch: Str, height: F64) {
  claim succeeds == any hung in @pieces { hung.piece.hangs_from(winch) }
  claim if succeeds {
    @obstacles.get(winch) is some(obstacle) and identical(obstacle.height, height)
  }

  // An obstacle that hasn't been moved bars the same places as before.
  claim every pose: Pose {
    if (old @obstacles).get(winch) is some(was) and identical(was.height, height) {
      @obstacles[winch].is_passed_at(pose) == was.is_passed_at(pose)
    }
  }

  claim every other: Text {
    other == winch or identical(@obstacles.get(other), (old @obstacles).get(other))
  }

  _ = @find_winch(winch)
  Hung { piece, pose } = @piece_on(winch) else fail Refusal.no_piece(winch)
  if @obstacles.get(winch)?.height.bits() == height.bits() { return }  // It keeps its side.

  offset = piece.rope_on(winch)?.offset else panic("the piece hangs from this winch")
  is_overhead = pose.height_at(offset) - height <= rounding
  @obstacles[winch] = Obstacle { piece: piece.name, offset, height, is_overhead }
}

pub fn Stage.clear_obstacle(edit self, winch: Str) {
  claim if @winches.has(winch) { succeeds and not @obstacles.has(winch) }
  claim every other: Text {
    other == winch or identical(@obstacles.get(other), (old @obstacles).get(other))
  }

  _ = @find_winch(winch)
  @obstacles.swap_remove(winch)
}

// The fault stays until it's reset, but the rope takes the weight again once the obstacle has gone.
pub fn Stage.is_slack(self, winch: Str, pose: Pose) -> Bool {
  @faults.get(winch) is some(:slack)
    and @obstacles.get(winch) is some(obstacle)
    and obstacle.bears(pose)
}

// ## Time

// Each cue goes only as far as its hold allowed, so it doesn't matter how late this is called.
pub fn Stage.advance(edit self, now: Duration) {
  require now >= @now

  claim @now == now

  // A piece stays exactly where it is unless it's in a running cue. So a fault on one of its
  // winches holds all of the others still.
  claim @pieces.size == (old @pieces).size
  claim every i, hung in old @pieces {
    if not is_running(old @runs, hung.piece.name) { identical(@pieces[i], hung) }
  }

  claim every i, hung in old @pieces {
    if has_fault(hung, old @faults) { identical(@pieces[i], hung) }
  }

  // No cue is taken past the moment when its operator's hold ran out.
  claim before Plan.place(plan, _, elapsed) {
    any run in old @runs {
      identical(run.plan.value, plan)
        and elapsed <= (old @buttons)[run.operator].held_until - run.started
    }
  }

  // With nothing in its way, a cue goes exactly as far as its hold allows. It then keeps running,
  // unless it has finished or that hold has run out.
  claim every run in old @runs {
    allowed = time_allowed(run, @buttons[run.operator], now)
    if not passes_any(run.plan, @obstacles, allowed) {
      run.plan.has_placed(@pieces, allowed)
        and (has_run(@runs, run)
          or run.plan.is_finished(allowed)
          or not holds(@buttons, run.operator, now))
    }
  }

  // A cue that would have taken a rope past an obstacle stops right at it, and each rope that was
  // then running into one is snagged or slack. No other fault comes by itself.
  claim every run in old @runs {
    if passes_any(run.plan, @obstacles, time_allowed(run, @buttons[run.operator], now)) {
      any elapsed: Duration { is_caught(run.plan, elapsed, @pieces, @obstacles, @faults) }
    }
  }

  claim every winch, fault in @faults {
    (old @faults).get(winch) == fault or any run in old @runs, elapsed: Duration {
      elapsed < time_allowed(run, @buttons[run.operator], now)
        and is_caught(run.plan, elapsed, @pieces, @obstacles, @faults)
        and fault_due(winch, run.plan, @obstacles, elapsed + 1us) == fault
    }
  }

  all = @runs.map(run => {
    button = @buttons.get(run.operator) else panic("a running cue's operator is holding")
    Progress(run, button, @obstacles, @now, now)
  })

  progress.place_pieces(all, edit @pieces)
  prove every i, hung in old @pieces {
    any placed in @pieces { identical(placed.piece, hung.piece) }
  } by {
    prove identical(@pieces[i].piece, hung.piece)
  }

  // Each cue stopped short of its obstacles.
  prove every each in all, _, obstacle in @obstacles, hung in @pieces {
    if each.run.plan.moves_piece(hung.piece.name) and hung.piece.name == obstacle.piece {
      not obstacle.is_passed_at(hung.pose)
    }
  }

  progress.add_faults(all, edit @faults)
  prove every each in all {
    if each.ending is some(:fault) {
      is_caught(each.run.plan, each.elapsed, @pieces, @obstacles, @faults)
    }
  }

  proof others_stay_fault_free(old self, all, @faults)
  prove every i, run in old @runs { identical(all[i].run, run) }

  @events.append(progress.events(all))
  @runs = progress.continuing(all)
  @now = now
  proof moving_keeps_apart(old self, all, @pieces, @runs, now)
}
