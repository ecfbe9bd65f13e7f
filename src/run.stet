// A cue that's in motion. A run can't be paused: stopping discards it, so there's nothing to
// resume.
import ./clash { Track }
import ./piece { Hung }
import ./plan { Plan }

// Each connection is one operator.
pub type Operator = distinct Int

pub data Run { plan: Frozen<Plan>, operator: Operator, started: Duration }

pub spec fn has_run(runs: [Run], run: Run) -> Bool {
  any each in runs { identical(each, run) }
}

pub spec fn have_own_pieces(runs: [Run]) -> Bool {
  every i, a in runs, j, b in runs, name: Text {
    if a.plan.moves_piece(name) and b.plan.moves_piece(name) { i == j }
  }
}

// What every piece has yet to do.
pub fn tracks(pieces: [Hung], runs: [Run], now: Duration) -> List<Track> {
  pieces.map(hung => {
    for run in runs {
      if run.plan.move_of(hung.piece.name) is some(move) { return Track(move, now - run.started) }
    }

    Track.still(hung)
  })
}
