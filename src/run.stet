// A cue that's in motion. A run can't be paused: stopping discards it, so there's nothing to
// resume.
import ./clash { Track, are_apart, avoids, misses }
import ./fixed { Fixed }
import ./piece { Hung }
import ./plan { Plan }
import ./winch { Winch }

// Each connection is one operator.
pub type Operator = distinct Int

pub data Run { plan: Frozen<Plan>, operator: Operator, started: Duration }

pub spec fn has_run(runs: [Run], run: Run) -> Bool {
  any each in runs { identical(each, run) }
}

pub spec fn have_own_pieces(runs: [Run]) -> Bool {
  every i, a in runs, j, b in runs, name: Text {
    if a.plan.moves_piece(name) and b.plan.moves_piece(name) { i == j }
  }
}

// The run could yet stop with one of its pieces there.
pub spec fn Run.reaches(self, place: Hung, now: Duration) -> Bool {
  @plan.move_of(place.piece.name) is some(move) and any elapsed: Duration {
    elapsed >= now - @started and identical(move.at(elapsed), place)
  }
}

// A piece is there, or could be if its cue stopped at the right moment.
pub spec fn is_possible(place: Hung, pieces: [Hung], runs: [Run], now: Duration) -> Bool {
  (any hung in pieces { identical(hung, place) }) or any run in runs { run.reaches(place, now) }
}

pub spec fn are_all_apart(pieces: [Hung]) -> Bool {
  every a in pieces, b in pieces { a.piece.name == b.piece.name or are_apart(a, b) }
}

// Wherever a run stops, its pieces are apart from wherever any other piece could then be.
pub spec fn can_stop_anywhere(pieces: [Hung], runs: [Run], now: Duration) -> Bool {
  every run in runs, own: Hung, other: Hung {
    if run.reaches(own, now)
        and is_possible(other, pieces, runs, now)
        and not run.plan.moves_piece(other.piece.name) {
      are_apart(own, other)
    }
  }
}

// Wherever a piece could yet be, it misses every winch that holds nothing.
pub spec fn miss_idle_winches(
  pieces: [Hung],
  runs: [Run],
  now: Duration,
  winches: Map<Text, Winch>,
) -> Bool {
  every _, winch in winches, place: Hung {
    if piece.is_idle(winch.name, pieces) and is_possible(place, pieces, runs, now) {
      misses(place, winch)
    }
  }
}

// Wherever a piece could yet be, it and its ropes keep clear of every fixed thing.
pub spec fn avoid_fixed_things(
  pieces: [Hung],
  runs: [Run],
  now: Duration,
  fixed: Map<Text, Fixed>,
) -> Bool {
  every _, thing in fixed, place: Hung {
    if is_possible(place, pieces, runs, now) { avoids(place, thing) }
  }
}

// What every piece has yet to do.
pub fn tracks(pieces: [Hung], runs: [Run], now: Duration) -> List<Track> {
  claim result.size == pieces.size
  claim every i, hung in pieces {
    (result[i].reaches(hung) and not (any run in runs { run.plan.moves_piece(hung.piece.name) }))
      or any run in runs {
        run.plan.move_of(hung.piece.name) is some(move)
          and identical(result[i].move, move)
          and result[i].window.start == now - run.started
      }
  }

  pieces.map(hung => {
    for run in runs {
      if run.plan.move_of(hung.piece.name) is some(move) { return Track(move, now - run.started) }
    }

    Track.still(hung)
  })
}

pub spec fn Run.is_rest_of(self, whole: Run, piece_name: Str) -> Bool {
  @operator == whole.operator
    and @started == whole.started
    and @plan.is_rest_of(whole.plan, piece_name)
}

pub fn Run.without(self, piece_name: Str) -> Run {
  claim result.is_rest_of(self, piece_name)

  Run { ..self, plan: Frozen.of(@plan.without(piece_name)) }
}

pub fn Run.has_further_to_go(self, now: Duration) -> Bool {
  @plan.moves.any(move => move.has_further_to_go(now - @started))
}

pub fn Run.is_done_with(self, piece_name: Str, now: Duration) -> Bool {
  @plan.move_of(piece_name) is some(move) and now - @started >= move.timing.end()
}

// Whether all that the run has yet to do keeps clear of a piece that stays there. If it would take
// too long to tell, the answer is no.
pub fn Run.keeps_clear_of(self, still: Hung, now: Duration) -> Bool {
  claim if result {
    every place: Hung {
      if @reaches(place, now) { are_apart(place, still) }
    }
  }

  own = @plan.moves.map(move => Track(move, now - @started))
  clash.check([Track.still(still)], own, [], Map()) catch _ { return false }
  true
}
