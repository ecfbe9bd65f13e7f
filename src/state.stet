// The state that all connections share. A change runs on a draft, so if it fails or panics, the
// state stays as it was and the other connections carry on.
import shared_state { SharedState, Table, Tx, Visitor }
import tasks
import ./cue { Cue }
import ./news { News }
import ./refusal { Refusal }
import ./report
import ./run { Operator }
import ./stage { Stage }

const max_cues = 1000
const report_interval = 100ms

pub shared port Shared = SharedState<State>

pub type State {
  started: MonotonicTime,
  pub stage: Stage = Stage(),
  cues: Table<Text, Cue> = Table(),
  pub readonly news: News = News(),
  operator_count: Int = 0,
}
  claim every method {
    @operator_count >= old @operator_count and @started == old @started
  }

fn State.visit_tables(edit self, edit visitor: Visitor) {
  @cues.visit(edit visitor)
  @news.visit_tables(edit visitor)
}

pub fn new() -> SharedState<State> {
  shared_state.new(State { started: Clock.monotonic() }, State.visit_tables)
}

// Brings the stage up to the present first, so a signal that comes late finds its cue stopped.
pub fn change<R: Owned, E>(action: pure fn(edit State) -> R fails E) -> R fails E {
  claim before State.act(state, _) {
    last Clock.monotonic returned time and state.stage.now == time - state.started
  }

  shared_state.change(Shared, (state, tx) => {
    state.catch_up(edit tx)
    outcome = state.act(action)
    state.publish_events(edit tx)
    outcome
  })
}

// This is a function so that a claim can name it.
fn State.act<R, E>(edit self, action: pure fn(edit State) -> R fails E) -> R fails E {
  action(edit self)
}

fn State.catch_up(edit self, edit tx: Tx) {
  @stage.advance(Clock.monotonic() - @started)
  @publish_events(edit tx)
}

fn State.publish_events(edit self, edit tx: Tx) {
  for event in @stage.take_events() { @news.publish(edit tx, report.event(@stage, event)) }
}

// While any cue runs, tells the watchers where its pieces are. No rule depends on this being
// prompt.
pub fn report_motion() {
  while news.published.wait_until(forever, is_any_cue_running)
      and tasks.sleep(report_interval) is :woke {
    shared_state.change(Shared, (state, tx) => {
      state.catch_up(edit tx)
      for run in state.stage.runs {
        state.news.publish(edit tx, report.heights(state.stage, run.plan))
      }
    })
  }
}

fn is_any_cue_running() -> Bool {
  shared_state.read(Shared, state => not state.stage.runs.is_empty())
}

pub fn State.new_operator(edit self) -> Operator {
  // The count never falls, so no two connections share an operator.
  claim @operator_count > old @operator_count and result == Operator(@operator_count)

  @operator_count += 1
  Operator(@operator_count)
}

fn State.find_cue(self, name: Str) -> read Cue {
  @cues.get(name) else fail Refusal.unknown("cue", name)
}

pub fn State.find_cues(self, names: [Text]) -> List<Cue> { names.map(name => copy @find_cue(name)) }

// Replaces any cue of the same name. Only the targets can be checked now, since the rest depends on
// where the pieces start.
pub fn State.load(edit self, take cue: Cue) {
  if @cues.size() >= max_cues and not @cues.has(cue.name) { fail Refusal.full("cues", max_cues) }
  for order in cue.orders {
    _ = order.target.pose_for(@stage.find_piece(order.piece).piece)
  }

  @cues.put(cue.name, cue)
}

pub fn State.remove_cue(edit self, name: Str) {
  _ = @find_cue(name)
  @cues.remove(name)
}

pub fn State.go(edit self, operator: Operator, name: Str) { @stage.go(operator, @find_cue(name)) }
