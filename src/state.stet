// The state that all connections share. A change runs on a draft, so if it fails or panics, the
// state stays as it was and the other connections carry on.
import shared_state { SharedState, Table, Visitor }
import ./cue { Cue }
import ./refusal { Refusal }
import ./run { Operator }
import ./stage { Stage }

const max_cues = 1000

pub shared port Shared = SharedState<State>

pub type State {
  started: MonotonicTime,
  pub stage: Stage = Stage(),
  cues: Table<Text, Cue> = Table(),
  operator_count: Int = 0,
}

fn State.visit_tables(edit self, edit visitor: Visitor) { @cues.visit(edit visitor) }

pub fn new() -> SharedState<State> {
  shared_state.new(State { started: Clock.monotonic() }, State.visit_tables)
}

// Brings the stage up to the present first, so a signal that comes late finds its cue stopped.
pub fn change<R: Owned, E>(action: pure fn(edit State) -> R fails E) -> R fails E {
  shared_state.change(Shared, (state, _) => {
    state.stage.advance(Clock.monotonic() - state.started)
    action(edit state)
  })
}

pub fn State.new_operator(edit self) -> Operator {
  @operator_count += 1
  Operator(@operator_count)
}

fn State.find_cue(self, name: Str) -> read Cue {
  @cues.get(name) else fail Refusal.unknown("cue", name)
}

pub fn State.find_cues(self, names: [Text]) -> List<Cue> { names.map(name => copy @find_cue(name)) }

// Replaces any cue of the same name. Only the targets can be checked now, since the rest depends on
// where the pieces start.
pub fn State.load(edit self, take cue: Cue) {
  if @cues.size() >= max_cues and not @cues.has(cue.name) { fail Refusal.full("cues", max_cues) }
  for order in cue.orders {
    _ = order.target.pose_for(@stage.find_piece(order.piece).piece)
  }

  @cues.put(cue.name, cue)
}

pub fn State.remove_cue(edit self, name: Str) {
  _ = @find_cue(name)
  @cues.remove(name)
}

pub fn State.go(edit self, operator: Operator, name: Str) { @stage.go(operator, @find_cue(name)) }
