// The state that all connections share. A change runs on a draft, so if it fails or panics, the
// state stays as it was and the other connections carry on.
import shared_state { SharedState }
import ./stage { Stage }

pub shared port Shared = SharedState<State>

pub type State { stage: Stage = Stage() }

pub fn new() -> SharedState<State> { shared_state.new(State {}) }

pub fn change_stage<R: Owned, E>(change: pure fn(edit Stage) -> R fails E) -> R fails E {
  shared_state.change(Shared, (state, _) => change(edit state.stage))
}
