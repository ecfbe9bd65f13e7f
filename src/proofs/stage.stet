// Why hanging a piece, starting a cue, a halt and the passing of time keep the stage's rules.
part of stage

// A winch holds one piece, which is in one cue, so a snag in one cue needn't stop any other.
proof fn others_stay_fault_free(stage: Stage, all: [Progress], faults: Map<Text, Fault>) {
  require progress.share_no_piece(all)
  require every each in all { is_fault_free(each.run.plan, stage.pieces, stage.faults) }
  require every winch, _ in faults {
    stage.faults.has(winch) or any each in all {
      each.ending is not none
        and stage.obstacles.get(winch) is some(obstacle)
        and each.run.plan.moves_piece(obstacle.piece)
    }
  }

  claim every each in all {
    if each.ending is none { is_fault_free(each.run.plan, stage.pieces, faults) }
  }

  prove every winch, obstacle in stage.obstacles, hung in stage.pieces {
    if hung.piece.hangs_from(winch) { hung.piece.name == obstacle.piece }
  }
}

// What a new piece or cue is checked against includes everywhere that any piece could be.
proof fn tracks_cover(stage: Stage) {
  claim if tracks(stage.pieces, stage.runs, stage.now) returns all {
    every place: Hung {
      if is_possible(place, stage.pieces, stage.runs, stage.now) {
        any track in all { track.reaches(place) }
      }
    }
  }
}

proof fn hanging_keeps_apart(stage: Stage, hung: Hung) {
  require every place: Hung {
    if is_possible(place, stage.pieces, stage.runs, stage.now) { are_apart(hung, place) }
  }

  claim are_all_apart(stage.pieces + [hung])
  claim can_stop_anywhere(stage.pieces + [hung], stage.runs, stage.now)
}

proof fn starting_keeps_apart(stage: Stage, run: Run) {
  require every name: Text {
    not (run.plan.moves_piece(name) and is_running(stage.runs, name))
  }

  require every own: Hung, other: Hung {
    if run.reaches(own, stage.now)
        and is_possible(other, stage.pieces, stage.runs, stage.now)
        and not run.plan.moves_piece(other.piece.name) {
      are_apart(own, other)
    }
  }

  claim can_stop_anywhere(stage.pieces, stage.runs + [run], stage.now)
}

// A piece whose move is over is already where the rest of its cue expects it to stay.
proof fn arrived_piece_stays_apart(stage: Stage, run: Run, arrived: Hung) {
  require has_run(stage.runs, run) and run.is_done_with(arrived.piece.name, stage.now)
  require any hung in stage.pieces { identical(hung, arrived) }

  claim every place: Hung {
    if run.reaches(place, stage.now) and place.piece.name != arrived.piece.name {
      are_apart(place, arrived)
    }
  }

  move = run.plan.move_of(arrived.piece.name) else return
  prove every elapsed: Duration {
    if elapsed >= stage.now - run.started { identical(move.at(elapsed), arrived) }
  }
}

proof fn halting_keeps_apart(stage: Stage, halted: Hung, index: Int, runs: [Run]) {
  require any hung in stage.pieces { identical(hung, halted) }
  require 0 <= index < runs.size and runs.size == stage.runs.size
  require every i, run in runs { i == index or identical(run, stage.runs[i]) }
  require stage.runs[index].plan.moves_piece(halted.piece.name)
  require runs[index].is_rest_of(stage.runs[index], halted.piece.name)
  require stage.runs[index].is_done_with(halted.piece.name, stage.now) or every place: Hung {
    if runs[index].reaches(place, stage.now) { are_apart(place, halted) }
  }

  claim can_stop_anywhere(stage.pieces, runs, stage.now)
  claim miss_idle_winches(stage.pieces, runs, stage.now, stage.winches)
  claim avoid_fixed_things(stage.pieces, runs, stage.now, stage.fixed)

  prove every i, run in runs, place: Hung {
    if run.reaches(place, stage.now) {
      stage.runs[i].reaches(place, stage.now) and place.piece.name != halted.piece.name
    }
  }

  // No place has become possible, and the halted piece has only the one where it is.
  prove every place: Hung {
    if is_possible(place, stage.pieces, runs, stage.now) {
      is_possible(place, stage.pieces, stage.runs, stage.now)
        and (place.piece.name != halted.piece.name or identical(place, halted))
    }
  }

  if stage.runs[index].is_done_with(halted.piece.name, stage.now) {
    arrived_piece_stays_apart(stage, stage.runs[index], halted)
  }

  prove every place: Hung {
    if runs[index].reaches(place, stage.now) { are_apart(place, halted) }
  }
}

proof fn moving_keeps_apart(
  stage: Stage,
  all: [Progress],
  pieces: [Hung],
  runs: [Run],
  now: Duration,
) {
  require now >= stage.now
  require every run in runs { has_run(stage.runs, run) }
  require every each in all {
    has_run(stage.runs, each.run)
      and each.elapsed >= stage.now - each.run.started
      and each.run.plan.has_placed(pieces, each.elapsed)
  }

  require pieces.size == stage.pieces.size
  require every i, hung in stage.pieces {
    identical(pieces[i].piece, hung.piece)
      and (identical(pieces[i], hung)
        or any each in all { each.run.plan.moves_piece(hung.piece.name) })
  }

  claim are_all_apart(pieces)
  claim can_stop_anywhere(pieces, runs, now)
  claim miss_idle_winches(pieces, runs, now, stage.winches)
  claim avoid_fixed_things(pieces, runs, now, stage.fixed)

  prove every each in all, hung in pieces {
    if each.run.plan.move_of(hung.piece.name) is some(move) {
      identical(move.at(each.elapsed), hung)
    }
  }

  prove every each in all, hung in pieces {
    if each.run.plan.moves_piece(hung.piece.name) { each.run.reaches(hung, stage.now) }
  }

  prove every place: Hung {
    if is_possible(place, pieces, runs, now) {
      is_possible(place, stage.pieces, stage.runs, stage.now)
    }
  }

  // Two pieces in one cue are at the same moment of it. Any other two are at places that were
  // possible before.
  prove every each in all, a in pieces, b in pieces {
    if each.run.plan.moves_piece(a.piece.name) and each.run.plan.moves_piece(b.piece.name) {
      a.piece.name == b.piece.name or are_apart(a, b)
    }
  }

  prove every hung in pieces { is_possible(hung, stage.pieces, stage.runs, stage.now) }
  prove every each in all, a in pieces, b in pieces {
    if each.run.plan.moves_piece(a.piece.name) and not each.run.plan.moves_piece(b.piece.name) {
      are_apart(a, b)
    }
  }
}
